import ./road_map { RoadMap }
import ./small_maps { Sketch, map_of }

fn estimate_at(map: RoadMap, node: u32, depth: Int) -> Int {
  overlay = Overlay<Int>.of(map)
  var searcher = Searcher.new(100)
  estimate(overlay, node, depth, edit searcher)
}

fn star(spokes: Int) -> RoadMap {
  map_of(spokes + 1, List.filled_by(spokes, i => (0, i + 1, 1)))
}

test "importance is depth plus shortcuts for each link" {
  expect estimate_at(star(0), 0, 0) == 0
  expect estimate_at(star(4), 1, 2) == 2000
  expect estimate_at(star(4), 0, 0) == 1500
  expect estimate_at(star(301), 0, 1) == 151_000
  expect estimate_at(map_of(3, [(0, 1, 1), (1, 2, 1), (2, 0, 1)]), 0, 0) == 0
}

test "no road joins two chosen junctions, and a least important one is chosen" (
  sketch: Sketch,
  bits: u32,
) {
  map = sketch.road_map()
  importances = List.filled_by(map.junction_count, node => (Int(bits) >> (2 * node)) & 3)
  is_chosen = choose(Overlay<Int>.of(map), importances)
  for road in map.roads {
    expect road.from == road.to or not (is_chosen[road.from] and is_chosen[road.to])
  }

  expect any node in 0..map.junction_count {
    is_chosen[node] and importances[node] == importances.min()
  }
}

test "a long road of equal junctions loses many in one round" {
  road = Overlay<Int>.of(map_of(1000, List.filled_by(999, i => (i, i + 1, 1))))
  expect choose(road, List.filled(1000, 0)).count(is_chosen => is_chosen) > 250
}
