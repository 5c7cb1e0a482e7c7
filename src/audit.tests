import random
import ./contraction { default_witness_limit }
import ./small_maps { Pace, Sketch, expect_exact_routes, hierarchy_of, map_of }

fn check_against(map: RoadMap, built_from: RoadMap, trip_count: Size, seed: u64) -> List<Int> {
  check(map, hierarchy_of(built_from, default_witness_limit), trip_count, seed)
}

fn try_routes(map: RoadMap, built_from: RoadMap, trips: [Trip]) -> List<Int> {
  check_routes(map, hierarchy_of(built_from, default_witness_limit), trips)
}

test "a map's own hierarchy passes" (sketch: Sketch, seed: u64) {
  map = sketch.road_map()
  expect check_against(map, map, 20, seed).size == 20
}

fn passes(map: RoadMap, hierarchy: Hierarchy, seed: u64) -> Bool {
  _ = check(map, hierarchy, 1, seed) catch _ { return false }
  true
}

test "a hierarchy passes against its own roads, in any order and at either end" (
  sketch: Sketch,
  limit: u8,
  seed: u64,
) {
  var rng = random.new(seed), relisted = sketch.road_map()
  rng.shuffle(edit relisted.roads)
  for edit road in relisted.roads {
    if rng.below(2) == 0 { road = Road { ..road, from: road.to, to: road.from } }
  }

  expect passes(relisted, hierarchy_of(sketch.road_map(), limit % 16), seed)
}

// Each u8 picks a road or a junction.
type Roadwork = open(u8, u8, Pace) | close(u8) | retime(u8, Pace) | divert(u8, u8)

fn Sketch.after(self, work: Roadwork) -> Sketch {
  var roads = copy @roads
  match work {
    :open(a, b, pace) => roads.push((a, b, pace))
    :close(at) => if roads.size > 0 { _ = roads.remove(at % roads.size) }
    :retime(at, pace) => if roads.size > 0 { roads[at % roads.size].2 = pace }
    :divert(at, end) => if roads.size > 0 { roads[at % roads.size].1 = end }
  }

  Sketch { ..self, roads }
}

test "after any roadworks, the old hierarchy passes only if every route is still right" (
  sketch: Sketch,
  works: [Roadwork; 3],
  limit: u8,
  seed: u64,
) {
  hierarchy = hierarchy_of(sketch.road_map(), limit % 16)
  var changed = sketch
  for work in works {
    changed = changed.after(work)
    map = changed.road_map()
    if passes(map, hierarchy, seed) { expect_exact_routes(map, hierarchy, 1) }
  }
}

test "another map's hierarchy doesn't" {
  map = map_of(3, [(0, 1, 4), (1, 2, 5)])
  expect check_against(map, map_of(2, []), 1, 1) fails Mismatch.junction_count
  expect check_against(map, map_of(3, [(0, 1, 4), (1, 2, 4)]), 1, 1) fails Mismatch.road(
    :only_in_hierarchy(Road { from: 1, to: 2, seconds: 4 })
  )
  expect check_against(map, map_of(3, [(0, 1, 4), (1, 2, 6)]), 1, 1) fails Mismatch.road(
    :only_in_map(Road { from: 1, to: 2, seconds: 5 })
  )
}

test "a route that's tried has to be the quickest, and to ride the map's roads" {
  map = map_of(3, [(0, 1, 4), (1, 2, 5)])
  trips = [Trip { from: 1, to: 1 }, Trip { from: 0, to: 2 }, Trip { from: 2, to: 0 }]
  expect try_routes(map, map_of(3, [(0, 1, 4), (1, 2, each(4, 6))]), trips) fails Mismatch.route(
    Trip { from: 0, to: 2 },
    :wrong_time,
  )
  expect try_routes(map, map_of(3, []), trips) fails Mismatch.route(_, :wrong_time)
  expect try_routes(map_of(3, []), map, trips) fails Mismatch.route(_, :wrong_time)
  expect try_routes(map, map_of(3, [(0, 2, 9)]), trips) fails Mismatch.route(_, :not_a_ride)
}

test "a ride's roads are real, join up and add up" {
  real_roads = Set.of(map_of(3, [(0, 1, 4), (2, 1, 5)]).roads)
  trip = Trip { from: 0, to: 2 }
  ride = map_of(3, [(0, 1, 4), (1, 2, 5)]).roads
  expect not is_ride(Route { seconds: 4, roads: ride[..1] }, trip, real_roads)
  expect not is_ride(Route { seconds: 5, roads: ride[1..] }, trip, real_roads)
  expect is_ride(Route { seconds: 9, roads: ride }, trip, real_roads)
  expect not is_ride(Route { seconds: 8, roads: ride }, trip, real_roads)
  retimed = map_of(3, [(0, 1, 5), (1, 2, 4)]).roads
  expect not is_ride(Route { seconds: 9, roads: retimed }, trip, real_roads)
}
