# Notes

## Open questions about the spec
None.

## Rules that must always hold
1. Two depots that start from the same map and options get the same bytes, however many threads they use and however those are timed.
2. A route takes exactly as long as the quickest one that plain Dijkstra finds on the original map, and there's no route only if Dijkstra finds none.
3. A route is made of real roads, which join up from its start to its end, and whose times add up to its total.
4. A witness search that gives up early may add a spare shortcut, but never changes how long a route takes.
5. No two junctions that are contracted in the same round are neighbors, and no witness passes through any of them.
6. A damaged hierarchy, or a malformed map or jobs file, is refused, and never crashes the tool.
7. A generated map of a hundred thousand junctions builds in seconds, faster with more cores, and a query visits only a small part of the map. Other maps may take longer.
8. A tour can be ridden as printed: its roads are real and join up from the depot back to it, its times add up, each parcel taken is picked up and later dropped on time, and the bag is never overfull.
9. No tour on the original map that keeps those rules, and takes under 2^62 seconds, delivers more urgent parcels, or as many and more parcels in all, or as many of both and is back sooner.
10. Depots with the same map and jobs get the same stops, in the same order at the same times, whatever their cores or witness limits.
11. A tour takes as many urgent parcels as any tour can. Ordinary parcels may decide which of them go, but never how many.
12. Jobs with no urgent parcel get exactly the output that they got before parcels could be urgent.
13. `tour` marks every urgent parcel that it leaves, and no other, and then exits 4.
14. If `check` passes a hierarchy that `build` wrote, every route from it is right on that map, whatever `--routes` and `--seed` are.
15. A hierarchy always passes `check` against the roads that it was built from, however they're listed and whatever its witness limit was.

## Other rules
- Each road can be ridden both ways in the same time, which is a whole number of seconds, from 1 up.
- The same seed and junction count give the same map on every machine, and it's all in one piece.
- The witness limit, 100,000 by default, affects the bytes, so depots have to agree on it. `--threads` doesn't, and gives no more threads than there are cores.
- The formats hold up to 2^30 junctions, and roads of up to 2^32 - 1 seconds. Memory runs out long before the first of those.
- A shortcut of 2^62 seconds or more is never proposed, even if no witness was found, since no quickest route takes that long.
- A map that's written by hand may have islands, loops and doubled roads. Loops are ignored, and the quickest of doubled roads is used.
- A map has no checksum, so a change that leaves it well formed just makes it another map.
- `check` names the first road of the map for which the hierarchy has no link that's as quick, or else a road of the hierarchy that the map doesn't have with that time. It does so before it tries any route.
- Of equally quick links between two junctions, the older one stays, or else the one that was proposed first.
- "Junctions visited" counts each junction that a query's two searches reach, twice if both do.
- `generate` and `build` replace an existing file, but `build` refuses to replace its own map. Both print a summary on standard error.
- Between two stops, a tour has the roads that `route` prints. Where routes tie, those may depend on the witness limit.
- A tour of twelve parcels on four million junctions takes about two seconds at most to plan.
- In a jobs file, a line may start or end with spaces or tabs, and a number may have leading zeros. A byte order mark, or a CR that no LF follows, makes its line bad.
- Of two `depot`, `bag` or `handling` lines, the second is the bad one, even if they agree.
- The message for a malformed jobs line lists `[urgent]` in a parcel's form, even if the file has no urgent parcel.
- `tour` reports a bad hierarchy before a bad line, and a bad line before a missing depot.
