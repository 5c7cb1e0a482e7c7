# Repeatable Shortcuts for Cycle Couriers

Makes up a continent's cycle routes, and contracts them into a hierarchy that answers route queries
quickly. The work is done in parallel rounds, and the file has the same bytes on any number of cores.

    stet build -o tmp/shortcuts

    tmp/shortcuts generate tmp/continent.map --junctions 100000 --seed 1
    tmp/shortcuts build tmp/continent.map tmp/continent.ch --threads 4
    tmp/shortcuts route tmp/continent.ch 0 3
    tmp/shortcuts check tmp/continent.map tmp/continent.ch --routes 100

`route` prints its total, and then each road as its start, its end and its time in seconds:

    157 seconds, 3 roads, 8 junctions visited
    0 1 49
    1 2 51
    2 3 57

`check` compares random routes with plain Dijkstra's on the map. `build --witness-limit N` sets how
many links each witness search may look at. The exit code is 1 if there's no route or a check fails,
2 for a bad option or input file, and 3 if the output can't be written.

A map is text, and you can write your own. The formats are described at the top of
src/road_map.stet and src/hierarchy_file.stet.

## How a round works
src/contraction.stet repeats these steps until no junction is left.
1. Estimate the importance of each junction whose links have changed, as closely as it takes to
   compare it with its neighbors (src/importance.stet).
2. Choose each junction that's less important than all of its neighbors. Ties go by a hash of its number.
3. Search the frozen graph for detours that avoid every chosen junction, and propose a shortcut
   wherever none is at least as quick (src/witness.stet).
4. Merge the proposals, in the order of their junctions, into the next round's graph (src/overlay.stet).

Most searches are small, and run on a copy of part of the graph that's laid out for vectors
(src/window.stet, src/quick_search.stet). One that comes near the witness limit, a hub, a very long
time or a distant number is run again in full (src/full_search.stet), so the bytes don't depend on
which ran. Maps build fastest if junctions that are close together have close numbers.

These are from a four-core machine, and include reading and writing the files.

| Junctions | Build, 1 thread | 2 threads | 4 threads | Memory | Junctions that a query visits, on average |
|-:|-:|-:|-:|-:|-:|
| 100,000 | 0.16 s | 0.09 s | 0.07 s | 22 MB | 119 |
| 1,000,000 | 1.5 s | 0.85 s | 0.53 s | 105 MB | 219 |
| 4,000,000 | 6.5 s | | 2.3 s | 285 MB | 322 |
| 20,000,000 | | | 12 s | 1.2 GB | 544 |

At four million junctions, `route` takes 0.05 s and 140 MB, nearly all of it to read and check the
whole hierarchy. slow/load.sh times that load.

## What's proved
- No file can make the readers of maps or of hierarchies panic, short of running out of memory. That
  they accept good files is only tested.

## What's checked on every run
- A hierarchy is used only if its checksum matches, its links lead upward, and each shortcut takes
  as long as its two halves.

## What's only tested
- Two junctions that have links to each other are never chosen in the same round, every road and
  shortcut is linked from both of its ends, and a round always chooses something.
- The builder writes the same bytes as the plain one in src/plain_contraction.tests, the quick reader
  of maps agrees with the plain one, and so do the checks of a hierarchy. test/large.sh compares a
  build of a million junctions with a recorded checksum.
- The bytes are the same on any number of threads. By design, the builder never sees the thread
  count, and the compiler lets a parallel step edit only its own part. test/run.sh compares builds
  of 100,000 junctions on real threads with each other and with a recorded checksum.
- Routes take the quickest time and unpack into real roads, however early the searches give up.
  They're compared with plain versions on small generated maps, and with Dijkstra on a continent and
  on the odd shapes in test/odd_maps.sh.
- A full witness search proposes just the shortcuts that are needed, and a short one at least those.
- A damaged hierarchy is refused, and a forged one doesn't crash a query.
- A crash or a power cut leaves the old file or the new one.
- A query visits under 0.5% of 100,000 junctions. slow/scaling.sh, which is run by hand, checks that
  four threads are at least twice as fast as one.
