# Notes

## Open questions about the spec
- Do roads have a direction? The spec doesn't say. Here each road can be ridden both ways, in the same time.
- Can a road take no time? Here it can't: a riding time is a whole number of seconds, from 1 up.
- Do maps that are written by hand have to build in seconds too? Here only generated ones do, and three kinds are known to cost far more than their size. A cure for the first would change every file's bytes.
  - A road of 20,000 equal steps, numbered in the order of the hash that breaks ties, takes 10,008 rounds and 10 s. Mixing the round's number into the hash should break up that order.
  - A sparse map with no geography, whose 10,000 junctions are joined at random, takes 19 s. The usual answer is to leave a dense core uncontracted.
  - Two groups of 300 junctions, with a road from each of one to each of the other, take 1.2 GB. A round holds all its proposals before it merges the doubled ones.

## Rules that must always hold
1. Two depots that start from the same map and options get the same bytes, however many threads they use and however those are timed.
2. A route takes exactly as long as the quickest one that plain Dijkstra finds on the original map, and there's no route only if Dijkstra finds none.
3. A route is made of real roads, which join up from its start to its end, and whose times add up to its total.
4. A witness search that gives up early may add a spare shortcut, but never changes how long a route takes.
5. No two junctions that are contracted in the same round are neighbors, and no witness passes through any of them.
6. A damaged hierarchy or a malformed map is refused, and never crashes the tool.
7. A generated map of a hundred thousand junctions builds in seconds, faster with more cores, and a query visits only a small part of the map.

## Other rules
- The same seed and junction count give the same map on every machine, and it's all in one piece.
- The witness limit, 4,000 by default, affects the bytes, so depots have to agree on it. `--threads` doesn't, and gives no more threads than there are cores.
- The formats hold up to 2^30 junctions, and roads of up to 2^32 - 1 seconds. Memory runs out long before the first of those.
- A shortcut of 2^62 seconds or more is never proposed, even if no witness was found, since no quickest route takes that long.
- A map that's written by hand may have islands, loops and doubled roads. Loops are ignored, and the quickest of doubled roads is used.
- A map has no checksum, so a change that leaves it well formed just makes it another map.
- Of equally quick links between two junctions, the older one stays, or else the one that was proposed first.
- "Junctions visited" counts each junction that a query's two searches reach, twice if both do.
- `generate` and `build` replace an existing file, but `build` refuses to replace its own map. Both print a summary on standard error.
