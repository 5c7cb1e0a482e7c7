# Reviews

## 2027-01-07, of df72d7f
No bug was found.

### What was tried
- 7,000 drawn maps of up to 300 junctions, with islands, loops, doubled roads, hubs, ties, times up to
  2^32 - 1 and witness limits from 0 up. Each had the same bytes on one thread and on seven. On them,
  96,000 routes matched a separate Dijkstra, and 28,000 tours of up to five parcels, some urgent,
  matched a separate solver that tries every order, in their whole output and exit code.
- 560 continents of up to 131,073 junctions. Each was in one piece. With changed times, hubs, long
  roads or shuffled numbers, each had the same bytes on one thread and on five, and passed `check`.
- Twelve parcels on four million junctions: urgent, ordinary, mixed and all alike. Each took under 1 s.
- Odd and malformed jobs, maps and options, a thirteenth parcel, and the same content twice. A small
  hierarchy cut or changed at every byte, and 3,000 forgeries with a good checksum.
- Files replaced or rewritten while they're read, two builds writing one file while one is killed,
  links to the map as the output, a full disk, and `generate`, `build` and `route` joined by pipes.

### For the owner to decide
These were all seen, and none was counted as a bug. The likeliest to hurt comes first. The town is
the eight-junction map in the ticket's cases.

1. **Should a tour say when it leaves an urgent parcel?** This is the open question in NOTES.md. On
   the town, `depot 0`, `parcel 0 1 1 by 39 urgent` and `parcel 0 4 1 by 70` give `left 1: no time`
   and exit 1, just as an ordinary full day does. So a depot can miss that the medicine stayed behind.
   And if two urgent parcels clash, an ordinary one can decide between them. With `bag 1`,
   `parcel 0 1 1 by 40 urgent` and `parcel 0 4 1 by 70 urgent`, the tour takes the first. Add
   `parcel 4 3 1 by 135`, and it leaves the first. The count is the same, but the ticket's "never left
   for the sake of ordinary ones" could be read to forbid that.
2. **Should `check` notice a hierarchy that's out of date?** Generate and build the default continent,
   and then change the map's `0: 1/49` to `0: 1/9999`. `check` on the new map and the old hierarchy
   prints `100 routes match plain Dijkstra` and exits 0, while `route` from 0 to 1 still says 49
   seconds. It only samples routes, as README.md says, and nothing else ties the two files together.
3. **Should a text file that's cut short be refused?** A jobs file that ends in
   `parcel 0 4 1 by 70 urgent` and loses its last 8 bytes is accepted, and that parcel then gives way
   to an ordinary one. A hand-written map whose last line is cut from `1: 0/45` to `1: 0/4` builds
   with a 4-second road. Neither then ends in a line feed. A generated map is refused if it loses
   more than its last line feed.
4. **Should a low witness limit come with a warning?** Four million generated junctions build in 4 s
   by default, in 72 s with `--witness-limit 63`, and in 352 s with 0. A tour on the last takes 2 to
   2.4 s, and has the same total. At 100,000 junctions, no limit that was tried took over 2.1 s.
5. **Are the known slow shapes still acceptable?** Only generated maps have to build in seconds, but
   these go further than README.md's figures.
   - Two groups of 450 junctions, with a road from each of one to each of the other, take 3.9 GB. With
     300 they take 1.2 GB, so memory grows as the cube.
   - 10,000 junctions that each list two random roads take 80 s.
   - On one road of four million junctions, twelve parcels from end to end with `bag 1` take 13 s and
     2.8 GB, for 96 million roads. NOTES.md's "about two seconds at most" doesn't make that exception.

## 2027-01-07, of ba97e45
No bug was found. This review looked where the one above didn't, and its five questions still stand.

### What was tried
- 2,172 drawn maps of 23 shapes, each of which got the very bytes that a separate plain builder
  writes. They had hubs of around 63 and 256 roads, times around 2^15, 2^16 and 2^31, scattered
  numbers, witness limits from 0 to 2^32 - 1, and 1 to 17 threads. Another 15 weren't compared, since
  one of the builders took over 20 s.
- 4,892 tours of six to twelve parcels, 666 of them with twelve. Each matched a separate solver in its
  whole output and exit code. The 1,866 with no urgent parcel also matched the program from before the
  ticket (c98bd50), and twelve urgent parcels took no longer than twelve ordinary ones did then.
- A continent of 120 million junctions, whose hierarchy is 5.7 GB. It built in 244 s and 8.5 GB. Ten
  routes matched a separate Dijkstra, a tour was planned, and the file could be read from a pipe.
- 300 seeds at 100,000 junctions. The slowest build took 0.25 s, and no sampled query visited over 244.
- The default continent on valgrind's processor, and with 64 threads on one core: the same bytes.
- Closed, full and non-blocking streams, named pipes, odd file names, more ways to name the map as
  its own output, and low limits on file size, open files and stack. No file was lost or spoiled.
- Street grids, ring roads, trees, hubs and ferries, at 100,000 junctions. See question 6.

### For the owner to decide
6. **Should an ordinary street grid take minutes to build?** This isn't counted as a bug, since the
   ticket for tours settled that only generated maps must build in seconds. But README.md warns only
   of maps that are "nothing like a continent", and these are sparse, flat and numbered in rows. On
   the grids, most of the cost goes away with `--witness-limit 100000`, and nothing tells a depot to
   try that. Every hierarchy that was checked gave right routes.

   | Map, on four cores | Junctions | By default | With that limit |
   |-|-:|-:|-:|
   | A square grid, with roads of 55 to 65 seconds | 99,856 | 35 s, a 26 MB file | 10 s, 12 MB |
   | The same, larger | 250,000 | 360 s, 136 MB | 39 s, 32 MB |
   | A square grid of 100 seconds, with both diagonals of 141 | 99,856 | about 200 s, 87 MB | 20 s, 18 MB |
   | 316 ring roads and 316 spokes | 99,856 | 327 s | |

   The default hierarchy is also slower to use: on the third map, twelve parcels take 2.9 s and not
   0.7 s. This writes the second map, and with `s=316` the first:

       awk -v s=500 'function t() { x = x * 16807 % 2147483647; return 55 + x % 11 }
         BEGIN { x = 1; print "junctions " s * s; for (i = 0; i < s * s; i++) { printf "%d:", i
           if (i % s) printf " %d/%d", i - 1, t(); if (i >= s) printf " %d/%d", i - s, t()
           print "" } }' > grid.map

7. **Should README.md list two more exit codes?** Running out of memory exits 102, as
   `check --routes 4294967295` did with `STET_MEMORY=2G`. And `--help` onto a full disk exits 101,
   where `tour` exits 3, as README.md says. Both print a clear message.
