import ./first_overlay { overlay_of }
import ./page { Link }
import ./proposed_links { Proposal }
import ./small_maps { Pace, Sketch, map_of }

// The plain version has the time and the `via` of the link between each pair of junctions.
type Table = Map<(u32, u32), (Int, u32)>

fn offer(edit table: Table, a: u32, b: u32, seconds: Int, via: u32) {
  if a == b or (table.get((a, b)) is some((best, _)) and best <= seconds) { return }
  table[(a, b)] = (seconds, via)
  table[(b, a)] = (seconds, via)
}

// Puts each proposal in a batch of its own if `is_spread`, and otherwise all in one.
fn batched(proposals: [Proposal<Int>], node_count: Size, is_spread: Bool) -> List<Proposals<Int>> {
  proposals.chunks(if is_spread { 1 } else { proposals.size + 1 }).map(chunk => {
    var batch = Proposals<Int>.new(node_count)
    for proposal in chunk { batch.add(proposal) }
    batch
  })
}

fn expect_links(overlay: Overlay<Int>, expected: Table) {
  var found = Table()
  for node, junction in overlay.junctions {
    expect overlay.links_of(u32(node)).is_sorted_by(link => (link.seconds, link.to))
    overlay.each_link(u32(node), (link, via) => {
      ends = (junction, overlay.junctions[link.to])
      expect not found.has(ends)
      found[ends] = (link.seconds, via)
    })
  }

  expect found == expected
}

test "merging agrees with a plain table of links" (
  sketch: Sketch,
  removed_bits: u16,
  offers: List<(u8, u8, Pace)>,
) {
  map = sketch.road_map()
  var overlay = overlay_of<Int>(map)
  var table = Table()
  for road in map.roads {
    offer(edit table, road.from, road.to, road.seconds, no_junction)
  }

  expect_links(overlay, table)

  is_removed = List.filled_by(map.junction_count, node => (Int(removed_bits) >> node) & 1 == 1)
  table.retain(((a, b), _) => not is_removed[a] and not is_removed[b])
  var proposals = List<Proposal<Int>>()
  for via, (a, b, pace) in offers {
    (from, to) = (u32(Int(a) % map.junction_count), u32(Int(b) % map.junction_count))
    if from == to or is_removed[from] or is_removed[to] { continue }
    proposals.push(Proposal { from, via: u32(via), link: Link { to, seconds: pace.seconds } })
    offer(edit table, from, to, pace.seconds, u32(via))
  }

  before = overlay.junctions
  var retired = List<Section>()
  merge(edit overlay, is_removed, batched(proposals, before.size, each(false, true)), edit retired)
  expect overlay.junctions == before.filter(junction => not is_removed[junction])
  expect retired.flat_map(section => section.junctions)
    == before.filter(junction => is_removed[junction])
  expect_links(overlay, table)
}

test "a tie goes to the old link, or else to the first proposal" {
  var overlay = overlay_of<Int>(map_of(3, [(0, 1, 5)]))
  proposals = [(1, 7), (2, 9), (2, 8)].map(((to, via)) => Proposal {
    from: 0,
    via: u32(via),
    link: Link { to: u32(to), seconds: 5 },
  })

  var retired = List<Section>()
  merge(edit overlay, [false, false, false], batched(proposals, 3, each(false, true)), edit retired)
  var vias = List<u32>()
  overlay.each_link(0, (_, via) => vias.push(via))
  expect vias == [no_junction, 9]
}

test "a hub's long row agrees with the table too, and so do links between pages" {
  count = 2 * page_size + 9
  ends = List.filled_by(150, i => u32(count - 1 - i % 50 * 160))
  var overlay = overlay_of<Int>(map_of(count, ends[..40].map(end => (0, Int(end), 2))))
  var table = Table(), proposals = List<Proposal<Int>>(), retired = List<Section>()
  for end in ends[..40] { offer(edit table, 0, end, 2, no_junction) }
  for via, end in ends {
    seconds = 1 + via % 7 / 2
    proposals.push(Proposal { from: end, via: u32(via), link: Link { to: 0, seconds } })
    offer(edit table, end, 0, seconds, u32(via))
  }

  is_removed = List.filled_by(count, node => node % 4 == 1)
  merge(edit overlay, is_removed, batched(proposals, count, each(false, true)), edit retired)
  expect_links(overlay, table)
}

test "a dense page, which is made in parts, keeps each pair's quickest link" {
  set_time_limit(120s)
  count = 170
  roads = List.filled_by(count * count, i => (i / count, i % count, 1 + i % 97))
  var overlay = overlay_of<Int>(map_of(count, roads)), table = Table(), retired = List<Section>()
  for (a, b, seconds) in roads { offer(edit table, u32(a), u32(b), seconds, no_junction) }
  expect_links(overlay, table)

  var proposals = List<Proposal<Int>>()
  for via, (a, b, _) in roads {
    if a == 0 or a >= b { continue }
    link = Link { to: u32(b), seconds: 1 + via % 31 }
    proposals.push(Proposal { from: u32(a), via: u32(via), link })
    offer(edit table, u32(a), link.to, link.seconds, u32(via))
  }

  table.retain(((a, b), _) => a != 0 and b != 0)
  is_removed = List.filled_by(count, node => node == 0)
  merge(edit overlay, is_removed, batched(proposals, count, false), edit retired)
  expect_links(overlay, table)
}
