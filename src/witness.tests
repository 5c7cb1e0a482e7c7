import random
import ./continent
import ./first_overlay { overlay_of }
import ./page { page_size }
import ./plain_contraction
import ./road_map { RoadMap }
import ./small_maps { Sketch, map_of, plain_times, square, window_onto }

const no_limit = 1_000_000

fn Searcher.pairs(edit self, overlay: Overlay<Int>, node: Int, avoided: [u32]) -> List<(u32, u32)> {
  var proposals = Proposals<Int>.new(overlay.node_count), pairs = List<(u32, u32)>()
  @propose(overlay, u32(node), other => avoided.has(other), _ => false, edit proposals)
  for page, listed in proposals.by_page {
    for Proposal { from, link, .. } in listed {
      if from / page_size == page { pairs.push((min(from, link.to), max(from, link.to))) }
    }
  }

  pairs.sorted()
}

// The same, but it runs every search in full.
fn Searcher.slow_pairs(
  edit self,
  overlay: Overlay<Int>,
  node: Int,
  avoided: [u32],
) -> List<(u32, u32)> {
  var pairs = List<(u32, u32)>()
  links = overlay.links_of(u32(node))
  for source in 1..links.size {
    _ = @search_in_full(overlay, u32(node), source, other => avoided.has(other))
    a = links[source]
    for b in links[..source] {
      if not @full.has_witness(a, b) { pairs.push((min(a.to, b.to), max(a.to, b.to))) }
    }
  }

  pairs.sorted()
}

fn pairs_at(map: RoadMap, node: Int, avoided: [u32], limit: Size) -> List<(u32, u32)> {
  overlay = overlay_of<Int>(map)
  window = window_onto(overlay)
  var searcher = Searcher.new(window, limit)
  searcher.pairs(overlay, node, avoided)
}

// The spec's rule: a shortcut is needed where there's no detour at least as quick.
fn needed_pairs(map: RoadMap, node: Int, avoided: [u32]) -> List<(u32, u32)> {
  open_roads = map.roads.filter(road => not avoided.has(road.from) and not avoided.has(road.to))
  links = overlay_of<Int>(map).links_of(u32(node)).list()
  var pairs = List<(u32, u32)>()
  for a in links {
    detours = plain_times(RoadMap { ..map, roads: open_roads }, a.to)
    for b in links {
      has_detour = detours[b.to] is some(time) and time <= a.seconds + b.seconds
      if a.to < b.to and not has_detour { pairs.push((a.to, b.to)) }
    }
  }

  pairs.sorted()
}

test "a full search proposes just the needed shortcuts, and a short one at least those" (
  sketch: Sketch,
  avoided_bits: u16,
  limit: u8,
) {
  map = sketch.road_map()
  overlay = overlay_of<Int>(map)
  window = window_onto(overlay)
  var full = Searcher.new(window, no_limit), short = Searcher.new(window, limit % 8)
  for node in 0..map.junction_count {
    var avoided: List<u32> = [u32(node)]
    for other in 0..map.junction_count {
      is_neighbor = overlay.links_of(u32(node)).any(link => link.to == other)
      if (Int(avoided_bits) >> other) & 1 == 1 and not is_neighbor { avoided.push(u32(other)) }
    }

    needed = needed_pairs(map, node, avoided)
    expect full.pairs(overlay, node, avoided) == needed
    expect full.slow_pairs(overlay, node, avoided) == needed

    proposed = short.pairs(overlay, node, avoided)
    expect needed.all(pair => proposed.has(pair))
    expect proposed == pairs_at(map, node, avoided, limit % 8)  // A new searcher agrees.
  }
}

test "a detour that ties is a witness, and a slower one isn't" {
  expect pairs_at(square(5), 1, [1], no_limit).is_empty()
  expect pairs_at(square(6), 1, [1], no_limit) == [(0, 2)]
}

test "opposite corners of a square can't be each other's witness" {
  expect pairs_at(square(5), 1, [1, 3], no_limit) == [(0, 2)]
}

test "a search gives up at its limit" {
  expect pairs_at(square(5), 1, [1], 3).is_empty()
  expect pairs_at(square(5), 1, [1], 2) == [(0, 2)]
}

test "pruning never changes where a search gives up" {
  map = continent.generate(150, 4)
  (overlay, graph) = (overlay_of<Int>(map), plain_contraction.graph_of(map))
  window = window_onto(overlay)
  for limit in 0..120 {
    var searcher = Searcher.new(window, limit)
    for node in 0..map.junction_count {
      expected = plain_contraction.shortcuts(graph, u32(node), Set.of([u32(node)]), limit)
        .map(((from, link)) => (min(from, link.to), max(from, link.to)))
      expect searcher.pairs(overlay, node, []) == expected.sorted()
    }
  }
}

test "a search that's cut short in its last node's links isn't complete" {
  overlay = overlay_of<Int>(square(5))
  window = window_onto(overlay)
  var searcher = Searcher.new(window, each(0, 1, 2))
  expect searcher.search(overlay, 1, 1, _ => false)
    == Findings { unwitnessed: 1, is_complete: false }
}

// Witnesses take many steps along a ring of quick roads, and slow roads lead off it to the hubs. So
// a search meets hubs while it still has targets to find, on both sides of its horizon.
test "quick searches agree with full ones among hubs, at any limit" (seed: u64) {
  (ring, hubs) = (24, 4)
  var rng = random.new(seed), count = ring + hubs
  longest = 8 << rng.below(14)
  var roads = List.filled_by(ring, i => (i, (i + 1) % ring, 1 + rng.below(3)))
  for _ in 0..2 * ring {
    roads.push((rng.below(ring), rng.below(ring + hubs), longest - rng.below(longest / 2)))
  }

  for hub in ring..ring + hubs {
    for _ in 0..55 + rng.below(200) {
      roads.push((hub, count, 1 + rng.below(longest)))
      count += 1
    }
  }

  overlay = overlay_of<Int>(map_of(count, roads))
  window = window_onto(overlay)
  for limit in rng.below(10)..400 by 10 {
    var searcher = Searcher.new(window, limit)
    for node in 0..ring {
      other = u32(rng.below(ring + hubs))
      is_neighbor = overlay.links_of(u32(node)).any(link => link.to == other)
      avoided = [if is_neighbor { u32(node) } else { other }]
      expect searcher.pairs(overlay, node, avoided) == searcher.slow_pairs(overlay, node, avoided)
    }
  }
}

test "quick searches agree with full ones, wherever the window is on a large map" {
  count = 80_000
  var rng = random.new(1), roads = List<(Int, Int, Int)>()
  for from in 0..count by 8 {
    for span in [8, 800, 808, 8 * rng.below(2000)] {
      if from + span < count and (span <= 808 or rng.below(30) == 0) {
        roads.push((from, from + span, 1 + rng.below(if rng.below(50) == 0 { 90_000 } else { 30 })))
      }
    }
  }

  overlay = overlay_of<Int>(map_of(count, roads))
  var window = Window.new(), quick_count = 0
  for (first, end) in [(0, 20_000), (30_000, 30_100), (50_000, count)] {
    window.serve(overlay, first, end)
    var searcher = Searcher.new(window, 600)
    for node in first..end by 8 {
      pairs = searcher.pairs(overlay, node, [u32(node + 16)])
      quick_count += Int(searcher.unwitnessed is not none)
      expect pairs == searcher.slow_pairs(overlay, node, [u32(node + 16)])
    }
  }

  expect quick_count > 2000
}
