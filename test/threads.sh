#!/bin/sh
# Large maps that the quick search can't handle alone have to get the same bytes on any number of
# threads too. The checksums are those of the first, untuned version, which ran every search in full
# and had no pages or windows.
set -eu

"$PROGRAM" generate small.map --junctions 100000 --seed 2
"$PROGRAM" generate large.map --junctions 850000 --seed 3  # This takes two windows.

# Rewrites the map $1. The awk code $2 may change a road's `time`, or add `more` roads to junction
# i. Junction i then gets the number i * $3, modulo their count.
reshape() {
  awk -v stride="$3" '
    function road(to, time) { return sprintf(" %d/%.0f", to * stride % n, time) }
    NR == 1 { n = $2; print; next }
    {
      i = NR - 2; roads = ""; more = ""
      for (k = 2; k <= NF; k++) {
        split($k, part, "/"); time = part[2]
        '"$2"'
        roads = roads road(part[1], time)
      }
      rows[i * stride % n] = roads more
    }
    END { for (i = 0; i < n; i++) print i ":" rows[i] }
  ' "$1" > odd.map
}

# Builds odd.map with the witness limit $2, three times at once, and records it under the name $1.
# STET_CORES lets a build have more threads than this machine has cores.
compare() {
  builds=
  for threads in 1 3 16; do
    STET_CORES=16 "$PROGRAM" build odd.map $threads.ch --threads $threads --witness-limit "$2" &
    builds="$builds $!"
  done
  for build in $builds; do wait "$build"; done
  cmp 1.ch 3.ch
  cmp 1.ch 16.ch
  "$PROGRAM" check odd.map 1.ch --routes 5
  echo "$1, limit $2: $(cksum < 1.ch)" >> sums
}

# A quick search needs a limit of 63, and often gives up on one that's a little higher.
"$PROGRAM" generate odd.map --junctions 20000 --seed 4
for limit in 20 62 63 90; do compare "plain" $limit; done

reshape small.map '' 7919
compare "shuffled" 4000

# These have from 60 to 67 more roads, around the 63 that a window holds, or else from 250 to 257,
# around the 256 whose pairs are tried.
hubs='if (k == 2 && i % 2500 == 0)
  for (j = 0; j < (i % 5000 ? 60 : 250) + i / 5000 % 8; j++)
    more = more road((i + 3 * j + 1) % n, 200 + j)'
reshape small.map "$hubs" 1
compare "hubs" 4000

reshape small.map 'time *= 300' 1
compare "times around 16 bits" 4000
reshape small.map 'time *= 2000000' 1
compare "times that outgrow 32 bits" 4000

ferries='if (k == 2 && i % 40009 == 0) more = more road((i + 400000) % n, 4294967295)'
reshape large.map "$ferries; if (i % 101 == 0) time *= 1000; if (i % 50000 < 5000) $hubs" 1
compare "two windows" 1000

diff - sums <<END
plain, limit 20: 4210592093 1225416
plain, limit 62: 2968463330 1036280
plain, limit 63: 823027716 1039656
plain, limit 90: 453010274 990824
shuffled, limit 4000: 3236922485 4877208
hubs, limit 4000: 3578939520 5105528
times around 16 bits, limit 4000: 3129078354 4878280
times that outgrow 32 bits, limit 4000: 4152663834 4878280
two windows, limit 1000: 676962708 40257416
END
