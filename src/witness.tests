import random
import ./continent
import ./plain_contraction
import ./road_map { RoadMap }
import ./small_maps { Sketch, map_of, plain_times }

const no_limit = 1_000_000

fn Searcher.pairs(edit self, overlay: Overlay<Int>, node: Int, avoided: [u32]) -> List<(u32, u32)> {
  @slide_to(overlay, node)
  @pairs_without_sliding(overlay, node, avoided)
}

// A searcher whose window has never moved runs every search in full.
fn Searcher.pairs_without_sliding(
  edit self,
  overlay: Overlay<Int>,
  node: Int,
  avoided: [u32],
) -> List<(u32, u32)> {
  var pairs = List<(u32, u32)>()
  @each_shortcut(
    overlay,
    u32(node),
    other => avoided.has(other),
    _ => false,
    (a, b) => { pairs.push((min(a.to, b.to), max(a.to, b.to))) },
  )

  pairs.sorted()
}

fn pairs_at(map: RoadMap, node: Int, avoided: [u32], limit: Size) -> List<(u32, u32)> {
  overlay = Overlay<Int>.of(map)
  var searcher = Searcher.new(limit)
  searcher.pairs(overlay, node, avoided)
}

// The spec's rule: a shortcut is needed where there's no detour at least as quick.
fn needed_pairs(map: RoadMap, node: Int, avoided: [u32]) -> List<(u32, u32)> {
  open_roads = map.roads.filter(road => not avoided.has(road.from) and not avoided.has(road.to))
  links = Overlay<Int>.of(map).links_of(u32(node)).list()
  var pairs = List<(u32, u32)>()
  for a in links {
    detours = plain_times(RoadMap { ..map, roads: open_roads }, a.to)
    for b in links {
      has_detour = detours[b.to] is some(time) and time <= a.seconds + b.seconds
      if a.to < b.to and not has_detour { pairs.push((a.to, b.to)) }
    }
  }

  pairs.sorted()
}

test "a full search proposes just the needed shortcuts, and a short one at least those" (
  sketch: Sketch,
  avoided_bits: u16,
  limit: u8,
) {
  map = sketch.road_map()
  overlay = Overlay<Int>.of(map)
  var full = Searcher.new(no_limit), short = Searcher.new(limit % 8)
  var windowless = Searcher.new(no_limit)
  for node in 0..map.junction_count {
    var avoided: List<u32> = [u32(node)]
    for other in 0..map.junction_count {
      is_neighbor = overlay.links_of(u32(node)).any(link => link.to == other)
      if (Int(avoided_bits) >> other) & 1 == 1 and not is_neighbor { avoided.push(u32(other)) }
    }

    needed = needed_pairs(map, node, avoided)
    expect full.pairs(overlay, node, avoided) == needed
    expect windowless.pairs_without_sliding(overlay, node, avoided) == needed

    proposed = short.pairs(overlay, node, avoided)
    expect needed.all(pair => proposed.has(pair))
    expect proposed == pairs_at(map, node, avoided, limit % 8)  // A new searcher agrees.
  }
}

fn square(last_side: Int) -> RoadMap {
  map_of(4, [(0, 1, 5), (1, 2, 5), (2, 3, 5), (3, 0, last_side)])
}

test "a detour that ties is a witness, and a slower one isn't" {
  expect pairs_at(square(5), 1, [1], no_limit).is_empty()
  expect pairs_at(square(6), 1, [1], no_limit) == [(0, 2)]
}

test "opposite corners of a square can't be each other's witness" {
  expect pairs_at(square(5), 1, [1, 3], no_limit) == [(0, 2)]
}

test "a search gives up at its limit" {
  expect pairs_at(square(5), 1, [1], 3).is_empty()
  expect pairs_at(square(5), 1, [1], 2) == [(0, 2)]
}

test "pruning never changes where a search gives up" {
  map = continent.generate(150, 4)
  (overlay, graph) = (Overlay<Int>.of(map), plain_contraction.graph_of(map))
  for limit in 0..120 {
    var searcher = Searcher.new(limit)
    for node in 0..map.junction_count {
      expected = plain_contraction.shortcuts(graph, u32(node), Set.of([u32(node)]), limit)
        .map(((from, link)) => (min(from, link.to), max(from, link.to)))
      expect searcher.pairs(overlay, node, []) == expected.sorted()
    }
  }
}

test "a search that's cut short in its last node's links isn't complete" {
  overlay = Overlay<Int>.of(square(5))
  var searcher = Searcher.new(each(0, 1, 2))
  expect searcher.search(overlay, 1, 1, _ => false)
    == Findings { unwitnessed: 1, is_complete: false }
}

test "quick searches agree with full ones, as the window slides along a large map" {
  count = 80_000
  var rng = random.new(1), roads = List<(Int, Int, Int)>()
  for from in 0..count by 8 {
    for span in [8, 800, 808, 8 * rng.below(2000)] {
      if from + span < count and (span <= 808 or rng.below(30) == 0) {
        roads.push((from, from + span, 1 + rng.below(if rng.below(50) == 0 { 90_000 } else { 30 })))
      }
    }
  }

  overlay = Overlay<Int>.of(map_of(count, roads))
  var quick = Searcher.new(600), full = Searcher.new(600), quick_count = 0
  for node in 0..count by 8 {
    if 20_000 < node < 50_000 and node % 15_000 != 0 { continue }  // The window has to jump too.
    expect quick.pairs(overlay, node, [u32(node + 16)])
      == full.pairs_without_sliding(overlay, node, [u32(node + 16)])
    expect not full.was_quick
    quick_count += Int(quick.was_quick)
  }

  expect quick_count > 2000
}
