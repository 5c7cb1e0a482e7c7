// Checks a hierarchy against a map. It compares all their roads, and then some routes with those
// that the graph library's plain Dijkstra finds.
import graph { Network }
import parallel
import random
import ./agreement { Difference }
import ./exactness { is_exact }
import ./hierarchy { Hierarchy }
import ./road_map { Road, RoadMap }
import ./routing { Route }

pub data Trip { from: Int, to: Int }

spec fn Trip.is_on(self, junction_count: Int) -> Bool {
  0 <= @from < junction_count and 0 <= @to < junction_count
}

pub table Fault | message: Str {
  wrong_time    | "its time isn't what Dijkstra finds"
  not_a_ride    | "it doesn't unpack into roads of the map that join up and add up"
}

pub type Mismatch = junction_count | road(Difference) | route(Trip, Fault)

// The library's graphs hold no more than 2^30 edges.
pub type TooManyRoads {}

data Finding { fault: Fault?, visited: Int }

fn random_trips(junction_count: Size, trip_count: Size, seed: u64) -> List<Trip> {
  claim every trip in result { trip.is_on(junction_count) }

  var rng = random.new(seed)
  List.filled_by(trip_count, _ => {
    Trip { from: rng.below(junction_count), to: rng.below(junction_count) }
  })
}

// Returns how many junctions each trip's query visited, or fails with the first mismatch.
// `built_from` is only there for the claim, which holds for any list of roads.
pub fn check(
  map: RoadMap,
  hierarchy: Hierarchy,
  trip_count: Size,
  seed: u64,
  built_from: ProofOnly<List<Road>> = routing.no_roads(),
) -> List<Int> {
  proved require hierarchy.is_well_formed()

  // Whichever map a hierarchy was built from, it passes only if all its routes are right on this
  // one.
  claim if succeeds and is_exact(hierarchy, built_from) { is_exact(hierarchy, map.roads) }

  // Only a route that's tried, or a lack of room, can fail one that agrees with the map.
  claim if hierarchy.junction_count() == map.junction_count
      and agreement.agrees(hierarchy, map.roads) {
    check_routes called
  }

  if hierarchy.junction_count() != map.junction_count { fail Mismatch.junction_count }
  if agreement.first_difference(map, hierarchy) is some(found) { fail Mismatch.road(found) }
  prove if is_exact(hierarchy, built_from) { is_exact(hierarchy, map.roads) } by {
    agreement.agreeing_is_exact(hierarchy, built_from, map.roads)
  }

  // The trips are drawn last, so that a mismatch is reported even if they wouldn't fit in memory.
  check_routes(map, hierarchy, random_trips(map.junction_count, trip_count, seed))
}

fn check_routes(map: RoadMap, hierarchy: Hierarchy, trips: [Trip]) -> List<Int> {
  proved require hierarchy.is_well_formed(), hierarchy.junction_count() == map.junction_count
  proved require every trip in trips { trip.is_on(map.junction_count) }

  ends = map.roads.map(road => (Int(road.from), Int(road.to)))
  network = Network.undirected(map.junction_count, ends) else fail TooManyRoads {}
  costs = map.roads.map(road => u32(road.seconds))
  real_roads = Set.of(map.roads)

  findings = parallel.map(trips, trip => {
    answer = routing.find(hierarchy, trip.from, trip.to) catch _ {
      return Finding { fault: :not_a_ride, visited: 0 }
    }

    quickest = network.shortest_path(trip.from, trip.to, costs)?.cost
    Finding { fault: fault_in(answer.route, trip, quickest, real_roads), visited: answer.visited }
  })

  for i, finding in findings {
    if finding.fault is some(fault) { fail Mismatch.route(trips[i], fault) }
  }

  findings.map(finding => finding.visited)
}

fn fault_in(found: Route?, trip: Trip, quickest: Int?, real_roads: Set<Road>) -> Fault? {
  if found?.seconds != quickest { return :wrong_time }
  if found is some(route) and not is_ride(route, trip, real_roads) { return :not_a_ride }
  none
}

fn is_ride(route: Route, trip: Trip, real_roads: Set<Road>) -> Bool {
  var here = trip.from, total = 0
  for road in route.roads {
    turned = Road { ..road, from: road.to, to: road.from }
    if road.from != here or not (real_roads.has(road) or real_roads.has(turned)) { return false }
    here = road.to
    total += road.seconds
  }

  here == trip.to and total == route.seconds
}
