// What "quickest" means, in terms of a map's roads alone. Nothing here is ever run.
import ./hierarchy { too_long }
import ./road_map { Road, joins_up }

// Whether `ride` is a way from one junction to another along a map's roads.
pub spec fn is_ride(roads: [Road], ride: [Road], from: Int, to: Int) -> Bool {
  joins_up(ride, from, to)
    and every road in ride { has_road(roads, road.from, road.to, road.seconds) }
}

pub spec fn has_road(roads: [Road], a: Int, b: Int, seconds: Int) -> Bool {
  any road in roads { road.joins(a, b) and road.seconds == seconds }
}

pub spec fn time_of(ride: [Road]) -> Int { ride.sum(road => Int(road.seconds)) }

// The time of the quickest ride, which is what Dijkstra finds, or `too_long` if there's none.
pub spec fn distance(roads: [Road], from: Int, to: Int) -> Int {
  opaque

  claim 0 <= result <= too_long

  least_time(roads, from, to, 0)
}

// With the claims of `routing.find`, which gives a ride of just this time, this pins `distance`
// down.
pub proof fn no_ride_is_quicker(roads: [Road], ride: [Road], from: Int, to: Int) {
  require is_ride(roads, ride, from, to)
  decreases ride.size
  claim distance(roads, from, to) <= time_of(ride)

  if ride.size > 0 {
    no_ride_is_quicker(roads, ride[1..], ride[0].to, to)
    road_is_a_ride(roads, from, ride[0].to, ride[0].seconds)
    no_detour_is_quicker(roads, from, ride[0].to, to)
  }
}

pub proof fn road_is_a_ride(roads: [Road], from: Int, to: Int, seconds: Int) {
  require has_road(roads, from, to, seconds)
  claim distance(roads, from, to) <= seconds
}

pub proof fn no_detour_is_quicker(roads: [Road], from: Int, by_way_of: Int, to: Int) {
  claim distance(roads, from, to)
    <= distance(roads, from, by_way_of) + distance(roads, by_way_of, to)

  (first, second) = (distance(roads, from, by_way_of), distance(roads, by_way_of, to))
  if first + second < too_long { rides_join(roads, from, by_way_of, to, first, second) }
}

pub proof fn is_the_same_back(roads: [Road], from: Int, to: Int) {
  claim distance(roads, from, to) == distance(roads, to, from)

  is_no_slower_back(roads, from, to)
}

pub proof fn starts_with_a_road(roads: [Road], from: Int, to: Int) {
  require from != to, distance(roads, from, to) < too_long
  claim any road in roads {
    (road.from == from or road.to == from)
      and road.far_end(from) != from
      and road.seconds + distance(roads, road.far_end(from), to) <= distance(roads, from, to)
  }
}

// Whether some ride takes no longer than this.
spec fn can_ride(roads: [Road], from: Int, to: Int, seconds: Int) -> Bool {
  decreases max(seconds, 0)

  if seconds <= 0 { return seconds == 0 and from == to }
  from == to or any road in roads {
    (road.from == from or road.to == from)
      and can_ride(roads, road.far_end(from), to, seconds - road.seconds)
  }
}

spec fn least_time(roads: [Road], from: Int, to: Int, at_least: Int) -> Int {
  require 0 <= at_least <= too_long
  decreases too_long - at_least
  claim at_least <= result <= too_long
  claim result == too_long or can_ride(roads, from, to, result)
  claim every seconds in at_least..result { not can_ride(roads, from, to, seconds) }

  if at_least == too_long or can_ride(roads, from, to, at_least) { return at_least }
  least_time(roads, from, to, at_least + 1)
}

proof fn has_time_to_spare(roads: [Road], from: Int, to: Int, seconds: Int, spare: Int) {
  require can_ride(roads, from, to, seconds), spare >= 0
  decreases seconds
  claim can_ride(roads, from, to, seconds + spare)

  if from != to {
    road = first_road(roads, from, to, seconds)
    has_time_to_spare(roads, road.far_end(from), to, seconds - road.seconds, spare)
  }
}

spec fn first_road(roads: [Road], from: Int, to: Int, seconds: Int) -> Road {
  require can_ride(roads, from, to, seconds), from != to
  claim roads.has(result) and (result.from == from or result.to == from)
  claim result.seconds <= seconds
    and can_ride(roads, result.far_end(from), to, seconds - result.seconds)

  roads.first_where(road => {
    (road.from == from or road.to == from)
      and can_ride(roads, road.far_end(from), to, seconds - road.seconds)
  }) else Road { from: 0, to: 0, seconds: 1 }
}

proof fn rides_join(roads: [Road], from: Int, middle: Int, to: Int, first: Int, second: Int) {
  require can_ride(roads, from, middle, first), can_ride(roads, middle, to, second)
  decreases first
  claim can_ride(roads, from, to, first + second)

  if from == middle {
    has_time_to_spare(roads, middle, to, second, first)
  } else {
    road = first_road(roads, from, middle, first)
    rides_join(roads, road.far_end(from), middle, to, first - road.seconds, second)
  }
}

proof fn is_no_slower_back(roads: [Road], from: Int, to: Int) {
  decreases distance(roads, from, to)
  claim distance(roads, to, from) <= distance(roads, from, to)

  seconds = distance(roads, from, to)
  if from != to and seconds < too_long {
    road = first_road(roads, from, to, seconds)
    next = road.far_end(from)
    is_no_slower_back(roads, next, to)
    road_is_a_ride(roads, next, from, road.seconds)
    no_detour_is_quicker(roads, to, next, from)
  }
}
