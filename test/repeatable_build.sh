#!/bin/sh
# A continent of the size that the spec speaks of has to build in seconds, and into the same bytes on
# any number of real threads.
set -eu
. "$(dirname "$0")/helpers.sh"

"$PROGRAM" generate a.map --junctions 100000 --seed 1

# It takes well under a second on an idle machine.
timeout 20 "$PROGRAM" build a.map alone.ch --threads 1

# These run at once, so that their threads are interrupted at different points. No build gets more
# threads than there are cores, so STET_CORES makes this machine act like one with that many.
builds=
for threads in 2 3 4 7 16; do
  STET_CORES=$threads "$PROGRAM" build a.map $threads.ch --threads $threads &
  builds="$builds $!"
done
for build in $builds; do wait "$build"; done
for threads in 2 3 4 7 16; do cmp alone.ch $threads.ch; done

expect_checksums a.map alone.ch <<END
2050530687 1902318 a.map
3659061116 4695864 alone.ch
END
