#!/bin/sh
# Plans tours of twelve parcels, which is the most that there can be. The totals were confirmed
# by a separate solver, from the times that `route` prints.
set -eu

# Writes jobs whose places are spread over $1 junctions.
spread() {
  echo "depot $(($1 / 2))"
  for i in 1 2 3 4 5 6 7 8 9 10 11 12; do
    echo "parcel $((i * i * 1299709 % $1)) $((i * 15485863 % $1)) $((i % 4))"
  done
}

# With times of 1 or 2 seconds, many routes tie, and which one is found depends on the hierarchy.
"$PROGRAM" generate plain.map --junctions 10000
sed 's|/[0-9]*[0-4]\b|/1|g; s|/[0-9]*[5-9]\b|/2|g' plain.map > a.map
{ spread 10000 | sed '2,4s/$/ by 400/'; echo "bag 6"; echo "handling 2"; } > a.jobs

for limit in 20 63 4000; do
  "$PROGRAM" build a.map a.ch --witness-limit $limit
  for cores in 1 16; do
    status=0
    STET_CORES=$cores "$PROGRAM" tour a.ch a.jobs > tour || status=$?
    [ $status = 1 ]
    grep -q '^1176 seconds, 11 parcels, ' tour
    sed -n 's/, [0-9]* roads$//; /seconds/p' tour > stops.$limit.$cores
    cmp stops.20.1 stops.$limit.$cores
  done

  # Its roads are those that `route` prints from each stop to the next.
  here=5000
  for next in $(sed -n 's/.* at \([0-9]*\) after .*/\1/p' tour) 5000; do
    "$PROGRAM" route a.ch $here "$next" | sed 1d
    here=$next
  done > roads
  grep -v -e seconds -e left tour | cmp - roads
done

# With no bag and no deadlines, the search can rule nothing out. It takes under a second on an idle
# machine.
"$PROGRAM" generate large.map --junctions 4000000
"$PROGRAM" build large.map large.ch
spread 4000000 > large.jobs
timeout 20 "$PROGRAM" tour large.ch large.jobs > tour
grep -q '^646912 seconds, 12 parcels, ' tour

# All twelve fit, so marking some or all of them urgent changes nothing.
for lines in '8,$' '2,$'; do
  sed "${lines}s/\$/ urgent/" large.jobs > urgent.jobs
  timeout 20 "$PROGRAM" tour large.ch urgent.jobs > urgent.tour
  cmp urgent.tour tour
done
