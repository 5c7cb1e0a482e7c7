#!/bin/sh
# Runs the built program, $PROGRAM, at the size that the spec speaks of.
set -eu

"$PROGRAM" generate a.map
"$PROGRAM" generate b.map --junctions 100000 --seed 1
cmp a.map b.map
test "$(head -n 1 a.map)" = "junctions 100000"
