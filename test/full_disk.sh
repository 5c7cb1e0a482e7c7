#!/bin/sh
# Output that can't be written has to exit 3.
set -eu

[ -w /dev/full ] || { echo "there's no /dev/full" > "$SKIP_FILE"; exit 0; }

expect_3() {
  status=0
  "$PROGRAM" "$@" > /dev/full 2> message || status=$?
  [ $status = 3 ] || { echo "$*: exit code $status"; exit 1; }
  grep -q '^shortcuts: .*the disk is full$' message
}

expect_3 --help
expect_3 tour --help
