import ./continent
import ./contraction { default_witness_limit }
import ./plain_hierarchy { doubling_back }
import ./road_map { RoadMap, Seconds }
import ./small_maps {
  Sketch, doubling_star, expect_exact_routes, hierarchy_of, map_of, plain_times, tied_grid,
}
import ./soundness

fn expect_exact_once_built(map: RoadMap, witness_limit: Size, step: Int) {
  expect_exact_routes(map, hierarchy_of(map, witness_limit), step)
}

test "routes are exact and made of real roads, however soon the searches give up" (sketch: Sketch) {
  for limit in [0, 1, 2, 5, default_witness_limit] {
    expect_exact_once_built(sketch.road_map(), limit, 1)
  }
}

test "routes across a continent are exact" {
  expect_exact_once_built(continent.generate(500, 3), each(0, 10, default_witness_limit), 61)
}

test "routes on a grid where everything ties are exact" {
  expect_exact_once_built(tied_grid(10), each(0, 10, default_witness_limit), 7)
}

test "a route may pass every junction, on the longest roads" {
  map = map_of(40, List.filled_by(39, i => (i, i + 1, 0xffff_ffff)))
  expect_exact_once_built(map, default_witness_limit, 13)
}

test "routes are exact where spare shortcuts would double until they outgrew 64 bits" {
  expect_exact_once_built(doubling_star(34), default_witness_limit, 400)
}

test "a forged hierarchy whose route doubles back is refused" {
  forged = doubling_back().in_sections()
  expect soundness.is_sound(forged)
  expect find(forged, 2, 3) fails Circuitous {}
}

test "routes are exact for any riding times and any witness limit" (
  roads: List<(u8, u8, Seconds)>,
  limit: Size,
) {
  map = map_of(16, roads.map(((a, b, seconds)) => (Int(a) % 16, Int(b) % 16, Int(seconds))))
  expect_exact_once_built(map, limit, 5)
}

test "routes through a hub with hundreds of roads are exact" {
  spokes = List.filled_by(300, i => (0, i + 1, 20 + i % 7))
  rim = List.filled_by(300, i => (i + 1, (i + 1) % 300 + 1, 1 + i % 5))
  expect_exact_once_built(map_of(301, spokes + rim), default_witness_limit, 150)
}

test "a table of times has the quickest between each pair, in the order asked for" (
  sketch: Sketch,
  picks: [u8; 5],
) {
  map = sketch.road_map()
  junctions = picks.map(pick => u32(pick % map.junction_count))
  expect times_between(hierarchy_of(map, each(0, default_witness_limit)), junctions)
    == junctions.map(from => junctions.map(to => plain_times(map, from)[to] else too_long))
}
