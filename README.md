# Repeatable Shortcuts for Cycle Couriers

Makes up a continent's cycle routes, and contracts them into a hierarchy that answers route queries
quickly. The work is done in parallel rounds, and the file has the same bytes on any number of cores.

    stet build -o tmp/shortcuts

    tmp/shortcuts generate tmp/continent.map --junctions 100000 --seed 1
    tmp/shortcuts build tmp/continent.map tmp/continent.ch --threads 4
    tmp/shortcuts route tmp/continent.ch 0 3
    tmp/shortcuts check tmp/continent.map tmp/continent.ch --routes 100

`route` prints its total, and then each road as its start, its end and its time in seconds:

    157 seconds, 3 roads, 8 junctions visited
    0 1 49
    1 2 51
    2 3 57

`check` compares random routes with plain Dijkstra's on the map. `build --witness-limit N` sets how
many links each witness search may look at. The exit code is 1 if there's no route or a check fails,
2 for a bad option or input file, and 3 if the output can't be written. It's 141 if the output
is a pipe that closes early.

A map is text, and you can write your own. The formats are described at the top of
src/road_map.stet and src/hierarchy_file.stet.

## How a round works
src/contraction.stet repeats these steps until no junction is left.
1. Estimate the importance of each junction whose links have changed, as closely as it takes to
   compare it with its neighbors (src/importance.stet).
2. Choose each junction that's less important than all of its neighbors. Ties go by a hash of its number.
3. Search the frozen graph for detours that avoid every chosen junction, and propose a shortcut
   wherever none is at least as quick (src/witness.stet).
4. Merge the proposals, in the order of their junctions, into the next round's graph (src/overlay.stet).

Most searches are small, and run on a copy of part of the graph that's laid out for vectors
(src/window.stet, src/quick_search.stet). One that comes near the witness limit, a hub, a very long
time or a distant number is run again in full (src/full_search.stet), so the bytes don't depend on
which ran. Maps build fastest if junctions that are close together have close numbers. Some
that are nothing like a continent cost far more than their size, and three such shapes are known:
- A road of 20,000 equal steps, numbered in the order of the hash that breaks ties, takes 10,008
  rounds and 10 s.
- A sparse map with no geography, whose 10,000 junctions are joined at random, takes 19 s.
- Two groups of 300 junctions, with a road from each of one to each of the other, take 1.2 GB.

These are from a four-core machine, and include reading and writing the files.

| Junctions | Build, 1 thread | 2 threads | 4 threads | Memory | Junctions that a query visits, on average |
|-:|-:|-:|-:|-:|-:|
| 100,000 | 0.16 s | 0.09 s | 0.07 s | 22 MB | 119 |
| 1,000,000 | 1.5 s | 0.85 s | 0.53 s | 105 MB | 219 |
| 4,000,000 | 6.5 s | | 2.3 s | 285 MB | 322 |
| 20,000,000 | | | 12 s | 1.2 GB | 544 |

At four million junctions, `route` takes 0.05 s and 140 MB, nearly all of it to read and check the
whole hierarchy. slow/load.sh times that load.

## What's proved
A route passes through four stages. Reading the map, building and querying are proved. The file in
between is only tested.

**Reading a map** (src/road_map.stet, src/tidy_map.stet)
- The plain reader accepts just the texts that src/map_text.stet describes, and gives their roads.
- Any map that the quick reader gives is the one that the plain reader would, if the file doesn't
  change meanwhile.

**Building,** for every map and witness limit (`build` in src/contraction.stet)
- Every link has its twin. A round always contracts something, and never two neighbors.
- A witness is a real detour that's quick enough and passes through no chosen junction, whether a
  quick search or a full one finds it. Each pair of a chosen junction's links has one, or a shortcut,
  unless the two take 2^62 seconds or more.
- A merge keeps each pair's quickest link, and makes none up.
- Each junction ends up with one row, whose links lead to different later junctions. Each link is a
  road of the map, or takes as long as its two halves.
- No link, in any round, takes 2^62 seconds or more, which a hierarchy's file can't hold.
- No quickest ride is lost: one from any junction to a later one can start with a link in its row.

**Querying** (`find` in src/routing.stet)
- If a hierarchy has the rows that were built from a map, a query gives a route of that map's roads,
  which join up from its start to its end and add up to its total. No ride is quicker, and it finds
  none only if there's none of under 2^62 seconds, which any that repeats no junction is.
  src/rides.stet says what a ride is, and `built_is_exact` in src/exactness.stet joins the stages.

**Bad files**
- No file can make the readers of maps or of hierarchies panic, or the `route` command, short of
  running out of memory.
- A hierarchy is accepted only if every junction has a rank, its links lead upward, and each shortcut
  takes as long as its two halves.

The claims about building and querying are about runs that finish. None says how long that takes.
src/proofs/ has the reasons for the modules of the same names.

## What's checked on every run
- A hierarchy is used only if its checksum matches.
- The range of a junction's importance is never empty. The proof that a round contracts something
  relies on that.

## What's only tested
- A hierarchy's file reads back as the rows that were built. That includes that it's accepted.
  src/main.stet passes each stage's result to the next, and prints the route that was found.
- `build`, `generate` and `check` don't panic, and a build or a query comes to an end.
- The bytes are the same on any number of threads. The compiler checks that generating, building and
  encoding can't ask for the thread count or the time, and that a parallel step edits only its own
  part. The scripts in test/ compare real threads with each other and with checksums from the first,
  untuned version: on continents, and in test/threads.sh with shuffled numbers, hubs, very long times
  and low witness limits.
- The builder writes the same bytes as the plain one in src/plain_contraction.tests. That covers which
  junctions are chosen, which link wins a tie, and that a quick search finds just what a full one does.
- A full witness search proposes no shortcut that isn't needed.
- Routes also match the graph library's Dijkstra, on continents and on the shapes in test/odd_maps.sh.
- The quick reader takes tidy maps itself, and a hierarchy with a changed byte is refused.
- A crash or a power cut leaves the old file or the new one.
- A query visits under 0.5% of 100,000 junctions. slow/scaling.sh, which is run by hand, checks that
  four threads are at least twice as fast as one.
