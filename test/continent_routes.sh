#!/bin/sh
# On a continent of the size that the spec speaks of, routes have to be right and visit little of the
# map, and `check` has to notice a changed road.
set -eu

fail() { echo "$1"; exit 1; }

"$PROGRAM" generate a.map --junctions 100000 --seed 1
"$PROGRAM" build a.map a.ch --threads 1

"$PROGRAM" check a.map a.ch --routes 300 > report
most=$(sed -n 's/.*, \([0-9]*\) at most$/\1/p' report)
[ "$most" -lt 500 ] || fail "a query visited $most junctions, which is over 0.5% of the map"

# One changed road is noticed, though no route that's tried rides it, and however many are asked for.
sed '2s|^0: 1/49|0: 1/9999|' a.map > slower.map
for routes in 100 4294967295; do
  status=0
  STET_MEMORY=1G "$PROGRAM" check slower.map a.ch --routes $routes > report 2> message || status=$?
  [ $status = 1 ] && [ ! -s report ] || fail "a hierarchy that's out of date gave exit code $status"
  grep -q '^shortcuts: from 0 to 1: ' message
done

# A pipe can't be read in pieces, so it's read whole.
"$PROGRAM" route a.ch 0 99999 > route
cat a.ch | "$PROGRAM" route /dev/stdin 0 99999 | cmp - route

# Searches that give up early cost space, and nothing else.
"$PROGRAM" build a.map hasty.ch --witness-limit 20
[ "$(wc -c < hasty.ch)" -gt "$(wc -c < a.ch)" ] || fail "the low limit added no shortcuts"
"$PROGRAM" check a.map hasty.ch
