#!/bin/sh
# Checks that more cores build a million junctions faster, and into the same bytes. It compares
# times, so run it by hand on an idle machine with four cores or more:
#
#   PROGRAM=tmp/main slow/scaling.sh
set -eu

folder=$(mktemp -d)
trap 'rm -r "$folder"' EXIT
"$PROGRAM" generate "$folder/map" --junctions 1000000

# Prints how many milliseconds a build takes on $1 threads.
time_build() {
  start=$(date +%s%N)
  "$PROGRAM" build "$folder/map" "$folder/$1.ch" --threads "$1"
  echo $((($(date +%s%N) - start) / 1000000))
}

one=$(time_build 1)
four=$(time_build 4)
echo "one thread: $one ms, four threads: $four ms"
cmp "$folder/1.ch" "$folder/4.ch"
"$PROGRAM" check "$folder/map" "$folder/4.ch"
[ $((2 * four)) -lt "$one" ] || { echo "four threads aren't twice as fast as one"; exit 1; }
