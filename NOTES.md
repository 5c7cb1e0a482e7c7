# Notes

## Open questions about the spec
None.

## Rules that must always hold
1. Two depots that start from the same map and options get the same bytes, however many threads they use and however those are timed.
2. A route takes exactly as long as the quickest one that plain Dijkstra finds on the original map, and there's no route only if Dijkstra finds none. So a witness search that gives up early can only add a spare shortcut.
3. A route is made of real roads, which join up from its start to its end, and whose times add up to its total.
4. No two junctions that are contracted in the same round are neighbors, and no witness passes through any of them.
5. A damaged hierarchy, or a malformed map or jobs file, is refused, and never crashes the tool.
6. With the default witness limit, a generated map of a hundred thousand junctions builds in seconds, faster with more cores, and a query visits only a small part of it. A tour of twelve parcels on a generated map of four million takes about two seconds at most. Other maps may take far longer.
7. A tour can be ridden as printed: its roads are real and join up from the depot back to it, its times add up, each parcel taken is picked up and later dropped on time, and the bag is never overfull.
8. No tour on the original map that keeps rule 7, and takes under 2^62 seconds, delivers more urgent parcels, or as many and more parcels in all, or as many of both and is back sooner. So ordinary parcels may decide which urgent ones go, but never how many.
9. Depots with the same map and jobs get the same stops, in the same order at the same times, whatever their cores or witness limits.
10. `tour` marks every urgent parcel that it leaves, and no other, and then exits 4.
11. If `check` passes a hierarchy that `build` wrote, every route from it is right on that map, whatever `--routes` and `--seed` are.
12. A hierarchy always passes `check` against the roads that it was built from, however they're listed and whatever its witness limit was.

## Other rules
- The same seed and junction count give the same map on every machine, and it's all in one piece.
- `--threads` gives no more threads than there are cores.
- The formats hold up to 2^30 junctions, and roads of up to 2^32 - 1 seconds. Memory runs out long before the first of those.
- A map that's written by hand may have islands, loops and doubled roads. Loops are ignored, and the quickest of doubled roads is used.
- Before it tries any route, `check` names the first road of the map for which the hierarchy has no link that's as quick, or else a road of the hierarchy that the map doesn't have with that time.
- Of equally quick links between two junctions, the older one stays, or else the one that was proposed first.
- "Junctions visited" counts each junction that a query's two searches reach, twice if both do.
- `generate` and `build` replace an existing file, but `build` refuses to replace its own map. Both print a summary on standard error.
- In a jobs file, a line may start or end with spaces or tabs, and a number may have leading zeros. A byte order mark, or a CR that no LF follows, makes its line bad.
- Of two `depot`, `bag` or `handling` lines, the second is the bad one, even if they agree.
- The message for a jobs line with a wrong, missing or extra word lists every form that a line may take.
- `tour` reports a bad hierarchy before a bad line, and a bad line before a missing depot.
