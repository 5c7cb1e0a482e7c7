#!/bin/sh
# Times two maps that each take about half a minute with the default witness limit.
#
#   PROGRAM=tmp/main slow/shapes.sh
set -eu
. "$(dirname "$0")/../test/helpers.sh"

folder=$(mktemp -d)
trap 'rm -r "$folder"' EXIT

# Builds and checks the map on standard input, and calls it $1.
measure() {
  cat > "$folder/map"
  env time -f "$1: %e s, %M KB" "$PROGRAM" build "$folder/map" "$folder/$1.ch"
  "$PROGRAM" check "$folder/map" "$folder/$1.ch"
}

print_grid 500 'drawn()' | measure grid
print_wheel 100000 | measure wheel

cd "$folder"
expect_checksums grid.ch wheel.ch <<END
831287105 31709624 grid.ch
2148255305 5523080 wheel.ch
END
