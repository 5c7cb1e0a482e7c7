#!/bin/sh
# Maps that are nothing like a continent have to build quickly and give exact routes too.
set -eu
. "$(dirname "$0")/helpers.sh"

# Builds and checks the map on standard input. Any arguments are options for the build.
try_map() {
  cat > odd.map
  timeout 60 "$PROGRAM" build odd.map odd.ch "$@"
  "$PROGRAM" check odd.map odd.ch --routes 20
}

echo "no roads"
print_map 100000 '' | try_map
echo "one long road, at the longest time"
print_map 100000 'if (i > 0) printf " %d/4294967295", i - 1' | try_map
echo "a wheel, whose hub has a road to every junction"
print_wheel 20000 | try_map
print_wheel 100000 | try_map --witness-limit 4000  # slow/shapes.sh builds it with the default.
echo "a grid on which everything ties"
print_grid 100 1 | try_map
echo "a road between every two junctions"
print_map 100 'for (j = 0; j < i; j++) printf " %d/%d", j, 1 + (i * j) % 97' | try_map
echo "a star, whose roads are all on one line that's too long for the quick reader"
print_map 50000 'if (i == 0) for (j = 1; j < n; j++) printf " %d/%d", j, 1 + j % 9' | try_map
