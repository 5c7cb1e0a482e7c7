#!/bin/sh
# Times the load that the tool is tuned for: four million junctions, built on one thread and on all
# cores, and then ten routes.
#
#   PROGRAM=tmp/main slow/load.sh
set -eu
. "$(dirname "$0")/../test/helpers.sh"

folder=$(mktemp -d)
trap 'rm -r "$folder"' EXIT
"$PROGRAM" generate "$folder/map" --junctions 4000000

measure() {
  name=$1
  shift
  env time -f "$name: %e s, %M KB" "$@"
}

measure "one thread" "$PROGRAM" build "$folder/map" "$folder/one.ch" --threads 1
measure "all cores" "$PROGRAM" build "$folder/map" "$folder/all.ch"
measure "ten routes" sh -ec '
  for to in 2000007 2004500 2020000 2100000 2400000 3000000; do "$0" route "$1" 2000000 $to; done
  for from in 1000000 500000 100000 0; do "$0" route "$1" $from $((3999999 - from)); done
' "$PROGRAM" "$folder/all.ch" > "$folder/routes"
"$PROGRAM" build "$folder/map" "$folder/4000.ch" --witness-limit 4000

cd "$folder"
cmp one.ch all.ch
expect_checksums 4000.ch all.ch routes <<END
725400917 190560344 4000.ch
1293306320 190558456 all.ch
2723481803 231192 routes
END
