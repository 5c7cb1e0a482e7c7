#!/bin/sh
# On a city's streets, a search that gives up adds spare shortcuts, which make the next searches give
# up too. So the default witness limit has to be high enough that this doesn't start.
set -eu
. "$(dirname "$0")/helpers.sh"

# Builds the map on standard input, which is called $1. At these sizes, the default has to do just as
# well as no limit at all.
compare() {
  echo "$1"
  cat > city.map
  "$PROGRAM" build city.map default.ch
  "$PROGRAM" build city.map unlimited.ch --witness-limit 4294967295
  cmp default.ch unlimited.ch
  "$PROGRAM" check city.map default.ch --routes 20
}

print_map $((100 * 100)) 'if (i % s) printf " %d/100", i - 1
  if (i >= s) printf " %d/100", i - s
  if (i >= s && i % s) printf " %d/141", i - s - 1
  if (i >= s && i % s < s - 1) printf " %d/141", i - s + 1' | compare "blocks with both diagonals"
print_map $((150 * 150)) 'printf " %d/%d", i - i % s + (i + 1) % s, drawn()
  if (i >= s) printf " %d/%d", i - s, drawn()' | compare "ring roads and spokes"
print_grid 150 'drawn()' | compare "blocks"

# On the blocks, a limit of 4000 is low enough to add shortcuts.
"$PROGRAM" build city.map 4000.ch --witness-limit 4000
expect_checksums default.ch 4000.ch <<END
3770574774 2662664 default.ch
2718242869 2713256 4000.ch
END
