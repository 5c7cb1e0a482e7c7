import ./first_overlay { overlay_of }
import ./small_maps { map_of, square, window_onto }

// Tests don't keep the graph that the claims are about.
fn unused() -> ProofOnly<Graph> { proof_only(Graph { junctions: [], rows: [] }) }

test "labels start again when they run out of room" {
  window = window_onto(overlay_of<u32>(square()))
  var search = QuickSearch.new()
  search.origin = i32(max_origin - each(0..30))
  for avoided in [1, 3, 1, 3] {
    expect search.run(window, 1, 1, 100, node => node == avoided, unused())
      == u64(Int(avoided == 3))
  }
}

// Searches around junction 1, from the second of its two roads.
fn finishes(roads: [(Int, Int, Int)], witness_limit: Size = 1_000_000) -> Bool {
  overlay = overlay_of<u32>(map_of(1 + (roads.map(road => road.1).max() else 0), roads))
  var search = QuickSearch.new()
  search.run(window_onto(overlay), 1, 1, witness_limit, _ => false, unused()) is not none
}

const bend: List<(Int, Int, Int)> = [(0, 1, 5000), (1, 2, 6000)]

fn lane(length: Int) -> List<(Int, Int, Int)> { List.filled_by(length, i => (i + 2, i + 3, 1)) }

test "it gives up near the limit, on long times, at a hub, and after too many steps" {
  expect finishes(bend, max_links) and not finishes(bend, 0)
  expect finishes(bend + lane(1), max_links + 1) and not finishes(bend + lane(1), max_links)
  expect finishes([(0, 1, 5), (1, 2, too_far / 2)])
  expect not finishes([(0, 1, 5), (1, 2, too_far / 2 + 1)])
  hub = each(2, 3)
  expect not finishes(bend + lane(1) + List.filled_by(max_links, i => (hub, i + 4, 1)))
  expect finishes(bend + lane(max_steps)) and not finishes(bend + lane(max_steps + 1))
}

test "it gives up before two nodes can share a label" {
  strides = List.filled_by(3, i => (2 + i * 10_000, 2 + (i + 1) * 10_000, 1))
  expect finishes(bend + strides) and not finishes(bend + strides + [(30_002, 30_003, 1)])
  expect not finishes(bend + [(2, 1 << 16, 1)])
  expect not finishes([(0, 1, 5), (1, 1 << 16, each(4, 6))])
}

test "a node that's off limits isn't mistaken for one to avoid" {
  hub = List.filled_by(max_links, i => (4, i + 5, 1))
  window = window_onto(overlay_of<u32>(map_of(70, [(1, 2, 5), (2, 3, 6), (3, 4, 1)] + hub)))
  var search = QuickSearch.new()
  expect search.run(window, 2, 1, 1000, node => node == 0, unused()) is none
  expect search.run(window, 2, 1, 1000, node => node == 4, unused()) == 1
}
