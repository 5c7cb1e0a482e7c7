#!/bin/sh
# Runs the built program, $PROGRAM, on real threads and at the size that the spec speaks of.
set -eu

fail() { echo "$1"; exit 1; }

"$PROGRAM" generate a.map --junctions 100000 --seed 1

# It takes well under a second on an idle machine.
timeout 20 "$PROGRAM" build a.map alone.ch --threads 1

# These run at once, so that their threads are interrupted at different points. No build gets more
# threads than there are cores, so STET_CORES makes this machine act like one with that many.
builds=
for threads in 2 3 4 7 16; do
  STET_CORES=$threads "$PROGRAM" build a.map $threads.ch --threads $threads &
  builds="$builds $!"
done
for build in $builds; do wait "$build"; done
for threads in 2 3 4 7 16; do cmp alone.ch $threads.ch; done

# Every machine has to get these bytes. A change that alters them means that depots on the old and
# the new version no longer match, so make one only on purpose.
cksum a.map alone.ch > sums
diff - sums <<END
2050530687 1902318 a.map
3659061116 4695864 alone.ch
END

"$PROGRAM" check a.map alone.ch --routes 300 > report
most=$(sed -n 's/.*, \([0-9]*\) at most$/\1/p' report)
[ "$most" -lt 500 ] || fail "a query visited $most junctions, which is over 0.5% of the map"

# One changed road is noticed, though no route that's tried rides it, and however many are asked for.
sed '2s|^0: 1/49|0: 1/9999|' a.map > slower.map
for routes in 100 4294967295; do
  status=0
  STET_MEMORY=1G "$PROGRAM" check slower.map alone.ch --routes $routes > report 2> message || status=$?
  [ $status = 1 ] && [ ! -s report ] || fail "a hierarchy that's out of date gave exit code $status"
  grep -q '^shortcuts: from 0 to 1: ' message
done

# A pipe can't be read in pieces, so it's read whole.
"$PROGRAM" route alone.ch 0 99999 > route
cat alone.ch | "$PROGRAM" route /dev/stdin 0 99999 | cmp - route

# Searches that give up early cost space, and nothing else.
"$PROGRAM" build a.map hasty.ch --witness-limit 20
[ "$(wc -c < hasty.ch)" -gt "$(wc -c < alone.ch)" ] || fail "the low limit added no shortcuts"
"$PROGRAM" check a.map hasty.ch
