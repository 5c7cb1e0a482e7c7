import ./continent
import ./contraction { default_witness_limit }
import ./plain_hierarchy { doubling_back }
import ./road_map { RoadMap, Seconds }
import ./small_maps { Sketch, doubling_star, hierarchy_of, map_of, plain_times }
import ./soundness

// Checks the routes from every `step`th junction to every junction against the original map.
fn expect_exact_routes(map: RoadMap, witness_limit: Size, step: Int) {
  built = hierarchy_of(map, witness_limit)
  expect soundness.is_sound(built)
  real_roads =
    Set.of(map.roads + map.roads.map(road => Road { ..road, from: road.to, to: road.from }))
  for from in 0..map.junction_count by step {
    for to, expected in plain_times(map, from) {
      answer = find(built, from, to)
      expect answer.route?.seconds == expected
      route = answer.route else continue

      var here = from
      for road in route.roads {
        expect road.from == here and real_roads.has(road)
        here = road.to
      }

      expect here == to and route.roads.sum(road => Int(road.seconds)) == route.seconds
    }
  }
}

test "routes are exact and made of real roads, however soon the searches give up" (sketch: Sketch) {
  for limit in [0, 1, 2, 5, default_witness_limit] {
    expect_exact_routes(sketch.road_map(), limit, 1)
  }
}

test "routes across a continent are exact" {
  expect_exact_routes(continent.generate(500, 3), each(0, 10, default_witness_limit), 61)
}

test "routes on a grid where everything ties are exact" {
  var roads = List<(Int, Int, Int)>()
  for junction in 0..100 {
    if junction % 10 < 9 { roads.push((junction, junction + 1, 1)) }
    if junction < 90 { roads.push((junction, junction + 10, 1)) }
  }

  expect_exact_routes(map_of(100, roads), each(0, 10, default_witness_limit), 7)
}

test "a route may pass every junction, on the longest roads" {
  map = map_of(40, List.filled_by(39, i => (i, i + 1, 0xffff_ffff)))
  expect_exact_routes(map, default_witness_limit, 13)
}

test "routes are exact where spare shortcuts would double until they outgrew 64 bits" {
  expect_exact_routes(doubling_star(34), default_witness_limit, 400)
}

test "a forged hierarchy whose route doubles back is refused" {
  forged = doubling_back().in_sections()
  expect soundness.is_sound(forged)
  expect find(forged, 2, 3) fails Circuitous {}
}

test "routes are exact for any riding times and any witness limit" (
  roads: List<(u8, u8, Seconds)>,
  limit: Size,
) {
  map = map_of(16, roads.map(((a, b, seconds)) => (Int(a) % 16, Int(b) % 16, Int(seconds))))
  expect_exact_routes(map, limit, 5)
}

test "routes through a hub with hundreds of roads are exact" {
  spokes = List.filled_by(300, i => (0, i + 1, 20 + i % 7))
  rim = List.filled_by(300, i => (i + 1, (i + 1) % 300 + 1, 1 + i % 5))
  expect_exact_routes(map_of(301, spokes + rim), default_witness_limit, 150)
}

test "a table of times has the quickest between each pair, in the order asked for" (
  sketch: Sketch,
  picks: [u8; 5],
) {
  map = sketch.road_map()
  junctions = picks.map(pick => u32(pick % map.junction_count))
  expect times_between(hierarchy_of(map, each(0, default_witness_limit)), junctions)
    == junctions.map(from => junctions.map(to => plain_times(map, from)[to] else too_long))
}
