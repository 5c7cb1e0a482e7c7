# Repeatable Shortcuts for Cycle Couriers

This is a command-line tool for courier depots that each prepare their own routing data, and need
their files to match exactly. It turns a map of cycle routes into a contraction hierarchy, which is
the map with shortcuts added so that a route can be found quickly. The hierarchy's file has the same
bytes on any number of cores. The tool can then find the quickest route between two junctions, or
plan a courier's tour with up to twelve parcels.

Its routes are proved to be the quickest, and its tours are proved to be the best. That the bytes are
the same on any number of cores is only tested. [What's proved](#whats-proved) has the details.

## Getting started
Run these commands from the top of the project. They build the tool, make up a continent, build the
continent's hierarchy, check it against the map, and ask for a route.

```sh
stet build -o tmp/shortcuts
tmp/shortcuts generate tmp/continent.map --junctions 100000 --seed 1
tmp/shortcuts build tmp/continent.map tmp/continent.ch --threads 4
tmp/shortcuts check tmp/continent.map tmp/continent.ch --routes 100
tmp/shortcuts route tmp/continent.ch 0 3
```

`route` prints its total, and then each road as its start, its end and its time in seconds:

```text
157 seconds, 3 roads, 8 junctions visited
0 1 49
1 2 51
2 3 57
```

`check` tells whether a hierarchy is still right for a map. It compares all their roads, and names
two junctions between which they disagree. It then compares `--routes` random routes with plain
Dijkstra's on the map. A change to the map that no route depends on may pass or fail.

`build` leaves a shortcut out if it finds a detour that's at least as quick, which is called a
witness. `--witness-limit N` sets how many roads and shortcuts each search for one may look at, which
is 100000 by default. The limit never changes how long a route takes, but it affects the bytes, so
depots have to agree on it. A low one can make a build [far slower](#how-long-it-takes). An earlier
version's default was 4000, so `--witness-limit 4000` matches a depot that still has that version.

## Writing your own map
A map is text. Its first line gives the number of junctions, and each junction then has a line, in
order. In this town, `0: 1/40 4/70` says that junction 0 has a 40-second road to junction 1 and a
70-second road to junction 4.

```sh
cat > tmp/town.map <<END
junctions 8
0: 1/40 4/70
1: 2/30 4/55
2: 3/50
3: 4/65 5/20
4:
5:
6: 7/10
7:
END
tmp/shortcuts build tmp/town.map tmp/town.ch
```

A road is listed at either of its ends. It can be ridden both ways in the same time, which is a whole
number of seconds, from 1 up. A map has no checksum, so a change that leaves it well formed just
makes it another map. The formats are described at the top of src/road_map.stet and
src/hierarchy_file.stet.

## Planning a tour
These commands plan a day's jobs in the town above.

```sh
cat > tmp/today.jobs <<END
depot 0
handling 10
parcel 0 1 1
parcel 0 2 1 urgent
END
tmp/shortcuts tour tmp/town.ch tmp/today.jobs
```

Each stop is printed with the time at which it ends, after the roads that `route` gives to it:

```text
180 seconds, 2 parcels, 4 roads
pick up 1 at 0 after 10 seconds
pick up 2 at 0 after 20 seconds
0 1 40
drop 1 at 1 after 70 seconds
1 2 30
drop 2 at 2 after 110 seconds
2 1 30
1 0 40
```

A jobs file has these lines, in any order. Numbers go from 0 to 2^32 - 1.

| Line | How many | What it says |
|-|-|-|
| `depot J` | 1 | The tour starts at junction J, at 0 seconds with an empty bag, and ends there. |
| `bag W` | 0 or 1 | At most this weight may be carried at once. Without it there's no limit. |
| `handling S` | 0 or 1 | Each pickup and each drop takes S seconds. The default is 0. |
| `parcel FROM TO WEIGHT` | 0 to 12 | With `by SECONDS` after it, its drop has to end by then. The line may end in `urgent`. Parcels are numbered from 1. |

`tour` takes every urgent parcel, as in `parcel 0 4 1 by 70 urgent`, or as many as it can if no tour
takes them all. Of those tours, it chooses the one that delivers the most parcels, then the one that's
back soonest, and then the one with the lower parcel number at the first stop where they differ. So
an urgent parcel gets no earlier place in the order. A tour has to take under 2^62 seconds.

Each parcel that's left has a line at the end, such as `left 2: too heavy`. Its reason is `no route`
if an end of it can't be reached from the depot, `too heavy` if it alone overfills the bag, or else
`no time`, which includes giving way to an urgent one. An urgent parcel has `, urgent` after its
reason, as in `left 1: no time, urgent`, and the exit code is then 4.

## When something goes wrong
| Exit code | Why |
|-:|-|
| 1 | There's no route, a check fails, or a tour leaves only ordinary parcels. |
| 2 | An option or an input file is bad. |
| 3 | The output can't be written, which includes the help. |
| 4 | A tour leaves an urgent parcel. |
| 102 | Memory runs out. |
| 141 | The output is a pipe that closes early. |

A map or a jobs file needs no last line feed, since many editors write none. So if one is cut short
and what's left is well formed, the cut goes unnoticed. A map that ends in `1: 0/4` and not `1: 0/45`
builds with a 4-second road, a parcel that loses its `urgent` is an ordinary one, and parcels whose
whole lines are lost are never planned.

## How long it takes
These figures are from four-core machines, and include reading and writing the files. The table is
for generated continents, with the default witness limit.

| Junctions | Build, 1 thread | 2 threads | 4 threads | Memory | Junctions that a query visits, on average |
|-:|-:|-:|-:|-:|-:|
| 100,000 | 0.17 s | 0.11 s | 0.08 s | 22 MB | 121 |
| 1,000,000 | 1.6 s | 1.2 s | 0.7 s | 105 MB | 212 |
| 4,000,000 | 7.3 s | 4.5 s | 2.5 s | 285 MB | 317 |
| 20,000,000 | | | 14 s | 1.2 GB | 574 |

On four million generated junctions, `route` takes 0.06 s and 140 MB, nearly all of it to read and
check the whole hierarchy. A tour of twelve parcels takes 0.5 to 1 s and 220 MB, most of it to order
the stops. A tour is held in memory before it's printed, so very long routes cost more. On one road
of four million junctions, twelve parcels from end to end with `bag 1` take 6 to 8 s and 2.9 GB.

A low witness limit can slow the build of any map, since its spare shortcuts add work to every later
round. Four million generated junctions take 50 to 60 s with `--witness-limit 63`, against 2.5 s by
default.

Maps build fastest if junctions that are close together have close numbers. Some shapes cost far
more than a continent of their size, and these five are known:
- A street grid of 500 by 500 junctions, with roads of 55 to 65 seconds, takes about 30 s, for a 32 MB
  file. With `--witness-limit 4000` it takes four to five minutes, for 136 MB.
- A wheel of 100,000 junctions, whose hub has a road to each, takes about 20 s. Here a lower limit
  helps, and 4000 takes 1 to 2 s.
- A map with no geography, whose 10,000 junctions each list two roads to random others, takes about
  90 s. With 15,000 such roads and not 20,000, it takes about 20 s.
- A road of 20,000 equal steps, numbered in the order of the hash that breaks ties, takes 10,008
  rounds and 5 to 10 s.
- Two groups of 300 junctions, with a road from each of one to each of the other, take 1.2 GB. That
  grows as the cube of the groups' size.

## What's proved
Reading a map, building its hierarchy, finding a route, planning a tour and checking a hierarchy are
proved to give right answers. Four gaps apply throughout:
- That the bytes are the same on any number of threads is tested, and not proved.
- The proofs of routes and tours assume that the hierarchy was built from your map, or that it was
  built from another and passes `check` against yours. Saving it and reading it back are only tested.
  `route` and `tour` never see the map, so only `check` can tell if a hierarchy is out of date.
- Reading the jobs, including which are urgent, and printing a route or a tour are only tested.
- The proofs are about runs that finish. None says how long a run takes, or that a build can't crash.

**Reading a map** (src/road_map.stet, src/tidy_map.stet)
- Every well-formed map is accepted with just the roads that it lists, and any other text is refused.
  src/map_text.stet says what's well formed.
- Reading it on several cores gives the same map, if the file doesn't change meanwhile.

**Building,** for every map and witness limit (`build` in src/contraction.stet)
- Each round contracts at least one junction, and never two neighbors. Each junction is contracted once.
- A round leaves out a shortcut only if a real detour is at least as quick and avoids every junction
  chosen in that round, or if the shortcut would take 2^62 seconds or more.
- Each link in the hierarchy is a road of the map, or a shortcut that takes as long as its two halves.
  None takes 2^62 seconds or more, which the file can't hold.
- Each road between two junctions keeps a link between them that's at least as quick.
- Contracting never changes the quickest time between the junctions that are left, even if a witness
  search gives up early.

**Finding a route** (`find` in src/routing.stet, and `built_is_exact` in src/exactness.stet)
- A route's roads are the map's. They join up from its start to its end, and add up to its total.
- No way along the map's roads is quicker.
- A route is found whenever there's one of under 2^62 seconds. No map is large enough to need longer.

**Planning a tour** (`plan` in src/tour.stet, and the rules in src/tour_rules.stet)
- The tour's roads are the map's, and join up from the depot through each stop and back. Its times
  add up, to under 2^62 seconds. Each parcel that it takes is picked up once and later dropped on
  time, and the bag is never overfull.
- The tour is the best of all the tours that keep those rules, by any roads of the map. That means the most
  urgent parcels, then the most parcels, then the soonest back, and then the lower parcel number at
  the first difference.
- If any tour takes all the urgent parcels, this one does. If none does, leaving ordinary parcels
  wouldn't make room for one more urgent one, though they can decide which of the urgent ones go.
- Jobs with no urgent parcel are ranked by parcels, time and parcel numbers alone.
- The same map and jobs give the same stops at the same times, whatever the cores or witness limit.
  The roads between the stops may differ where routes tie.
- Each parcel that's left gets the first reason that fits: no route, too heavy, or else no time.
- Each urgent parcel that's left is marked, and no other. Once a tour is printed, the exit code is 4
  just if it leaves an urgent parcel (`plan_tour` in src/main.stet). Printing the mark is only tested.

**Checking a hierarchy** (`check` in src/audit.stet, and src/agreement.stet)
- If a hierarchy that `build` wrote passes, whichever map it was built from, then all that's said
  above of routes and tours holds on the map that it was checked against. That doesn't depend on
  which routes were tried. A file that `build` didn't write gets no such promise.
- A hierarchy gets through the comparison of roads against those that it was built from, in any order
  and at either end, whatever its witness limit was. That the routes which are tried next then match
  the graph library's Dijkstra is only tested.
- A road that's named as a difference is in one of the files. The other lacks it, or has another time.

**Bad files**
- No file can crash `route`, `tour` or the reading of a map, short of running out of memory.
- A hierarchy is accepted only if it lists every junction, each link leads to a junction that was
  contracted later, and each shortcut takes as long as its two halves.

## What's checked on every run
- A hierarchy is used only if its checksum matches.
- The range of a junction's importance is never empty. The proof that a round contracts something
  relies on that.

## What's only tested
- A hierarchy's file reads back as the rows that were built. That includes that it's accepted.
  src/main.stet passes each stage's result to the next, and prints the route that was found.
- `build`, `generate` and `check` don't panic, and a build, a query or a tour's search comes to an end.
- A jobs file is read as described above, or else its first bad line is named. `tour` prints the tour
  that was planned, with the right exit code, and its roads are the very ones that `route` prints.
- Tours also match those that src/plain_tour.tests finds by trying every one, for up to four parcels.
  test/tour.sh plans twelve, on four million junctions and across cores and witness limits.
- The bytes are the same on any number of threads. The compiler checks that generating, building and
  encoding can't ask for the thread count or the time, and that a parallel step edits only its own
  part. The scripts in test/ compare real threads with each other and with fixed checksums.
  test/repeatable_build.sh does so on a continent, and test/threads.sh with shuffled numbers, hubs,
  very long times and low witness limits.
- The builder writes the same bytes as the plain one in src/plain_contraction.tests. That covers which
  junctions are chosen, which link wins a tie, and that a quick search finds just what a full one does.
- On the small cities in test/streets.sh, the default witness limit gives the same bytes as no limit.
- A full witness search proposes no shortcut that isn't needed.
- Routes also match the graph library's Dijkstra, on continents and on the shapes in test/odd_maps.sh.
- The quick reader takes tidy maps itself, and a hierarchy with a changed byte is refused.
- Each command and each form of help exits 3 on a full disk (test/full_disk.sh).
- A crash or a power cut leaves the old file or the new one.
- A query visits under 0.5% of 100,000 junctions. slow/scaling.sh, which is run by hand, checks that
  four threads are at least twice as fast as one.

## For programmers
Start at src/main.stet, which has the commands and is the only module that opens files or prints.
From there, `build` leads to src/contraction.stet, `route` to src/routing.stet, `tour` to src/tour.stet
and `check` to src/audit.stet. Each file begins by saying what it's for.

These modules in src/ are never run: detours, exactness, first_steps, graphs, kept_roads, layout,
map_text, order_rules, rides, rounds, rows and tour_rules. They define the words that the claims use,
and prove facts about them. Nor is anything in src/proofs/, which has the longer proofs for the
modules of the same names. `stet doc FILE --code` prints a module without its claims and proofs.

src/first_overlay.stet turns the map into a graph called an overlay (src/overlay.stet), and
src/contraction.stet then repeats these steps until no junction is left.
1. It estimates the importance of each junction whose links have changed, as closely as it takes to
   compare it with its neighbors (src/importance.stet).
2. It chooses each junction that's less important than all of its neighbors. Ties go by a hash of the
   junction's number.
3. It searches the frozen graph for detours that avoid every chosen junction, and proposes a shortcut
   wherever none is at least as quick (src/witness.stet).
4. It merges the proposals, in the order of their junctions, into the next graph (src/merging.stet).

Most searches are small, and run on a copy of part of the graph that's laid out for vectors
(src/window.stet, src/quick_search.stet). One that comes near the witness limit, a hub, a very long
time or a distant number is run again in full (src/full_search.stet), so the bytes don't depend on
which ran.

A module's tests are beside it, and each command's are in src/commands/. The src/plain_*.tests files
are slow, simple models that the real code is compared with. The scripts in test/ run the built tool.
A change has to pass `stet prove --thorough` and `stet test --thorough --scripts`. The scripts in slow/
time the tool, and are run by hand.
