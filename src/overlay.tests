import ./small_maps { Pace, Sketch, map_of }

// The plain version has the time and the `via` of the link between each pair of junctions.
type Table = Map<(u32, u32), (Int, u32)>

fn offer(edit table: Table, a: u32, b: u32, seconds: Int, via: u32) {
  if a == b or (table.get((a, b)) is some((best, _)) and best <= seconds) { return }
  table[(a, b)] = (seconds, via)
  table[(b, a)] = (seconds, via)
}

fn expect_links(overlay: Overlay, expected: Table) {
  var found = Table()
  for node, junction in overlay.junctions {
    expect overlay.links_of(node).is_sorted_by(link => link.seconds)
    for link in overlay.links_of(node) {
      ends = (junction, overlay.junctions[link.to])
      expect not found.has(ends)
      found[ends] = (link.seconds, link.via)
    }
  }

  expect found == expected
}

test "merging agrees with a plain table of links" (
  sketch: Sketch,
  removed_bits: u16,
  offers: List<(u8, u8, Pace)>,
) {
  map = sketch.road_map()
  overlay = Overlay.of(map)
  var table = Table()
  for road in map.roads {
    offer(edit table, road.from, road.to, road.seconds, no_junction)
  }

  expect_links(overlay, table)

  is_removed = List.filled_by(map.junction_count, node => (Int(removed_bits) >> node) & 1 == 1)
  table.retain(((a, b), _) => not is_removed[a] and not is_removed[b])
  var proposals = List<Proposal>()
  for via, (a, b, pace) in offers {
    (from, to) = (u32(Int(a) % map.junction_count), u32(Int(b) % map.junction_count))
    if from == to or is_removed[from] or is_removed[to] { continue }
    proposals.push(Proposal { from, link: Link { to, via: u32(via), seconds: pace.seconds } })
    offer(edit table, from, to, pace.seconds, u32(via))
  }

  merged = overlay.merge(is_removed, proposals)
  expect merged.junctions == overlay.junctions.filter(junction => not is_removed[junction])
  expect_links(merged, table)
}

test "a tie goes to the old link, or else to the first proposal" {
  overlay = Overlay.of(map_of(3, [(0, 1, 5)]))
  proposals = [(1, 7), (2, 9), (2, 8)].map(((to, via)) => Proposal {
    from: 0,
    link: Link { to: u32(to), via: u32(via), seconds: 5 },
  })

  expect overlay.merge([false, false, false], proposals).links_of(0).map(link => link.via)
    == [no_junction, 9]
}
