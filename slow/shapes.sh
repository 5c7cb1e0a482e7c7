#!/bin/sh
# Times two maps that each take about half a minute with the default witness limit. The checksums are
# those that the version whose default was 4000 wrote with --witness-limit 100000.
#
#   PROGRAM=tmp/main slow/shapes.sh
set -eu

folder=$(mktemp -d)
trap 'rm -r "$folder"' EXIT

# Makes a map called $1 of $2 junctions, in which the awk code $3 prints the roads of junction i.
measure() {
  awk -v n="$2" '
    function drawn() { x = x * 16807 % 2147483647; return 55 + x % 11 }
    BEGIN {
      x = 1; print "junctions " n
      for (i = 0; i < n; i++) { printf "%d:", i; '"$3"'; print "" }
    }' > "$folder/map"
  env time -f "$1: %e s, %M KB" "$PROGRAM" build "$folder/map" "$folder/$1.ch"
  "$PROGRAM" check "$folder/map" "$folder/$1.ch"
}

measure grid 250000 'if (i % 500) printf " %d/%d", i - 1, drawn()
  if (i >= 500) printf " %d/%d", i - 500, drawn()'
measure wheel 100000 'if (i > 0) printf " 0/%d %d/%d", 50 + i % 7, i % (n - 1) + 1, 1 + i % 5'

cd "$folder"
cksum grid.ch wheel.ch > sums
diff - sums <<END
831287105 31709624 grid.ch
2148255305 5523080 wheel.ch
END
