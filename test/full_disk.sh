#!/bin/sh
# Output that can't be written has to exit 3.
set -eu

[ -w /dev/full ] || { echo "there's no /dev/full" > "$SKIP_FILE"; exit 0; }

expect_3() {
  status=0
  "$PROGRAM" "$@" > /dev/full 2> message || status=$?
  [ $status = 3 ] || { echo "$*: exit code $status"; exit 1; }
  grep -q '^shortcuts: .*the disk is full$' message
}

for help in --help -h help; do expect_3 $help; done

# The commands are taken from the help, so that one that's added is tried too.
commands=$("$PROGRAM" --help | sed -n 's/^  \([a-z][a-z]*\) .*/\1/p')
[ -n "$commands" ]
for command in $commands; do
  expect_3 "$command" --help
  expect_3 "$command" -h
  expect_3 help "$command"
done

"$PROGRAM" generate a.map --junctions 10
"$PROGRAM" build a.map a.ch
printf 'depot 0\nparcel 0 9 1 by 0 urgent\n' > a.jobs
expect_3 generate /dev/stdout --junctions 10
expect_3 build a.map /dev/stdout
expect_3 route a.ch 0 9
expect_3 tour a.ch a.jobs
expect_3 check a.map a.ch
