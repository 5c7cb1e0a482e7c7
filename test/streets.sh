#!/bin/sh
# On a city's streets, a search that gives up adds spare shortcuts, which make the next searches give
# up too. So the default witness limit has to be high enough that this doesn't start.
set -eu

# Makes a map of $1 by $1 junctions, in which the awk code $2 prints the roads of junction i.
make_map() {
  awk -v s="$1" '
    function drawn() { x = x * 16807 % 2147483647; return 55 + x % 11 }
    BEGIN {
      x = 1; print "junctions " s * s
      for (i = 0; i < s * s; i++) { printf "%d:", i; '"$2"'; print "" }
    }' > city.map
}

# At these sizes, the default has to do just as well as no limit at all.
compare() {
  echo "$1"
  make_map "$2" "$3"
  "$PROGRAM" build city.map default.ch
  "$PROGRAM" build city.map unlimited.ch --witness-limit 4294967295
  cmp default.ch unlimited.ch
  "$PROGRAM" check city.map default.ch --routes 20
}

compare "blocks with both diagonals" 100 'if (i % s) printf " %d/100", i - 1
  if (i >= s) printf " %d/100", i - s
  if (i >= s && i % s) printf " %d/141", i - s - 1
  if (i >= s && i % s < s - 1) printf " %d/141", i - s + 1'
compare "ring roads and spokes" 150 'printf " %d/%d", i - i % s + (i + 1) % s, drawn()
  if (i >= s) printf " %d/%d", i - s, drawn()'
compare "blocks" 150 'if (i % s) printf " %d/%d", i - 1, drawn()
  if (i >= s) printf " %d/%d", i - s, drawn()'

# The checksums are those that the version whose default was 4000 wrote with each limit.
"$PROGRAM" build city.map 4000.ch --witness-limit 4000
cksum default.ch 4000.ch > sums
diff - sums <<END
3770574774 2662664 default.ch
2718242869 2713256 4000.ch
END
