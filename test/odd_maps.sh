#!/bin/sh
# Maps that are nothing like a continent have to build quickly and give exact routes too.
set -eu

# Makes a map of $1 junctions, in which the awk code $2 prints the roads of junction i. Any
# more arguments are options for the build.
try_map() {
  awk -v n="$1" 'BEGIN {
    print "junctions " n
    for (i = 0; i < n; i++) { printf "%d:", i; '"$2"'; print "" }
  }' > odd.map
  shift 2
  timeout 60 "$PROGRAM" build odd.map odd.ch "$@"
  "$PROGRAM" check odd.map odd.ch --routes 20
}

echo "no roads"
try_map 100000 ''
echo "one long road, at the longest time"
try_map 100000 'if (i > 0) printf " %d/4294967295", i - 1'
echo "a wheel, whose hub has a road to every junction"
wheel='if (i > 0) printf " 0/%d %d/%d", 50 + i % 7, i % (n - 1) + 1, 1 + i % 5'
try_map 20000 "$wheel"
try_map 100000 "$wheel" --witness-limit 4000  # slow/shapes.sh builds it with the default.
echo "a grid on which everything ties"
try_map 10000 'if (i % 100 > 0) printf " %d/1", i - 1; if (i >= 100) printf " %d/1", i - 100'
echo "a road between every two junctions"
try_map 100 'for (j = 0; j < i; j++) printf " %d/%d", j, 1 + (i * j) % 97'
echo "a star, whose roads are all on one line that's too long for the quick reader"
try_map 50000 'if (i == 0) for (j = 1; j < n; j++) printf " %d/%d", j, 1 + j % 9'
