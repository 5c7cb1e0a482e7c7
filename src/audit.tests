import ./contraction { default_witness_limit }
import ./small_maps { Sketch, hierarchy_of, map_of }

fn check_against(map: RoadMap, built_from: RoadMap, trips: [Trip]) -> List<Int> {
  check(map, hierarchy_of(built_from, default_witness_limit), trips)
}

test "a map's own hierarchy passes" (sketch: Sketch, seed: u64) {
  map = sketch.road_map()
  expect check_against(map, map, random_trips(map.junction_count, 20, seed)).size == 20
}

test "another map's hierarchy doesn't" {
  map = map_of(3, [(0, 1, 4), (1, 2, 5)])
  trips = [Trip { from: 1, to: 1 }, Trip { from: 0, to: 2 }, Trip { from: 2, to: 0 }]
  expect check_against(map, map_of(2, []), trips) fails Mismatch.junction_count
  expect check_against(map, map_of(3, [(0, 1, 4), (1, 2, each(4, 6))]), trips) fails Mismatch.route(
    Trip { from: 0, to: 2 },
    :wrong_time,
  )
  expect check_against(map, map_of(3, []), trips) fails Mismatch.route(_, :wrong_time)
  expect check_against(map_of(3, []), map, trips) fails Mismatch.route(_, :wrong_time)
  expect check_against(map, map_of(3, [(0, 2, 9)]), trips) fails Mismatch.route(_, :not_a_ride)
}

test "a ride's roads are real, join up and add up" {
  real_roads = Set.of(map_of(3, [(0, 1, 4), (2, 1, 5)]).roads)
  trip = Trip { from: 0, to: 2 }
  ride = map_of(3, [(0, 1, 4), (1, 2, 5)]).roads
  expect not is_ride(Route { seconds: 4, roads: ride[..1] }, trip, real_roads)
  expect not is_ride(Route { seconds: 5, roads: ride[1..] }, trip, real_roads)
  expect is_ride(Route { seconds: 9, roads: ride }, trip, real_roads)
  expect not is_ride(Route { seconds: 8, roads: ride }, trip, real_roads)
  retimed = map_of(3, [(0, 1, 5), (1, 2, 4)]).roads
  expect not is_ride(Route { seconds: 9, roads: retimed }, trip, real_roads)
}
