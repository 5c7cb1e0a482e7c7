// What a tour has to be, in terms of the jobs and a map's roads alone. Nothing here is ever run.
import ./hierarchy { too_long }
import ./jobs { Jobs }
import ./order_rules {
  drops_all_it_takes, is_as_good, is_as_good_ignoring_urgency, may_stop, stops_for,
}
import ./rides { distance, is_ride, time_of }
import ./road_map { Road }
import ./tour { Reason, Stop, Tour }

pub spec fn order_of(stops: [Stop]) -> [u8] { stops.map(stop => stop.parcel) }

pub spec fn junction_after(jobs: Jobs, stops: [Stop]) -> Int {
  stops.last()?.junction else jobs.depot
}

pub spec fn seconds_after(stops: [Stop]) -> Int { stops.last()?.seconds else 0 }

// Whether each stop is within the rules, is at the right end of its parcel, and ends when its roads
// and its handling say.
pub spec fn can_be_made(jobs: Jobs, roads: [Road], stops: [Stop]) -> Bool {
  decreases stops.size

  stop = stops.last() else return true
  earlier = stops[..stops.size - 1]
  is_first = stops_for(order_of(stops), stop.parcel) == 1
  can_be_made(jobs, roads, earlier)
    and may_stop(jobs, order_of(stops), stop.seconds)
    and (stop.action == :pickup) == is_first
    and stop.junction
      == (if is_first { jobs.parcels[stop.parcel].from } else { jobs.parcels[stop.parcel].to })
    and is_ride(roads, stop.roads, junction_after(jobs, earlier), stop.junction)
    and stop.seconds == seconds_after(earlier) + time_of(stop.roads) + jobs.handling
}

pub spec fn can_be_ridden(jobs: Jobs, roads: [Road], tour: Tour) -> Bool {
  can_be_made(jobs, roads, tour.stops)
    and drops_all_it_takes(jobs, order_of(tour.stops))
    and is_ride(roads, tour.way_back, junction_after(jobs, tour.stops), jobs.depot)
    and tour.seconds == seconds_after(tour.stops) + time_of(tour.way_back)
    and tour.seconds < too_long
}

// The other tours may take any roads, and not only the quickest.
pub spec fn is_best(jobs: Jobs, roads: [Road], tour: Tour) -> Bool {
  has_quickest_legs(jobs, roads, tour.stops) and every other: Tour {
    not can_be_ridden(jobs, roads, other)
      or is_as_good(jobs, order_of(tour.stops), tour.seconds, order_of(other.stops), other.seconds)
  }
}

pub spec fn has_quickest_legs(jobs: Jobs, roads: [Road], stops: [Stop]) -> Bool {
  decreases stops.size

  stop = stops.last() else return true
  earlier = stops[..stops.size - 1]
  has_quickest_legs(jobs, roads, earlier)
    and time_of(stop.roads) == distance(roads, junction_after(jobs, earlier), stop.junction)
}

// Why a parcel is left, or none if the tour takes it.
pub spec fn reason_for(jobs: Jobs, roads: [Road], tour: Tour, index: Int) -> Reason? {
  require 0 <= index < jobs.parcels.size

  parcel = jobs.parcels[index]
  if stops_for(order_of(tour.stops), index) > 0 { return none }
  if distance(roads, jobs.depot, parcel.from) == too_long { return :no_route }
  if distance(roads, jobs.depot, parcel.to) == too_long { return :no_route }
  if jobs.bag is some(bag) and parcel.weight > bag { :too_heavy } else { :no_time }
}

pub spec fn differ_only_in_roads(one: [Stop], other: [Stop]) -> Bool {
  one.size == other.size
    and every i, stop in one { Stop { ..stop, roads: other[i].roads } == other[i] }
}

// The rules leave no choice of stops, so it doesn't matter how a depot built its hierarchy.
pub proof fn best_tours_agree(jobs: Jobs, roads: [Road], one: Tour, other: Tour) {
  require can_be_ridden(jobs, roads, one), is_best(jobs, roads, one)
  require can_be_ridden(jobs, roads, other), is_best(jobs, roads, other)
  claim one.seconds == other.seconds and differ_only_in_roads(one.stops, other.stops)

  order_decides_stops(jobs, roads, one.stops, other.stops)
}

pub spec fn takes(tour: Tour, parcel: Int) -> Bool { stops_for(order_of(tour.stops), parcel) > 0 }

pub spec fn leaves_urgent_parcel(jobs: Jobs, tour: Tour) -> Bool {
  any index, parcel in jobs.parcels { parcel.is_urgent and not takes(tour, index) }
}

pub spec fn takes_urgent_parcels_of(jobs: Jobs, tour: Tour, other: Tour) -> Bool {
  every index, parcel in jobs.parcels {
    if parcel.is_urgent and takes(other, index) { takes(tour, index) }
  }
}

// Leaving ordinary parcels, however many, would never make room for one more urgent parcel. So if
// any tour takes all the urgent ones, the best does.
pub proof fn urgent_parcels_never_give_way(jobs: Jobs, roads: [Road], best: Tour, other: Tour) {
  require is_best(jobs, roads, best), can_be_ridden(jobs, roads, other)
  require takes_urgent_parcels_of(jobs, other, best)
  claim takes_urgent_parcels_of(jobs, best, other)
}

// With no urgent parcel, the best tour is the one with the most parcels, then the soonest back, and
// then the lower parcel at the first difference.
pub proof fn most_parcels_win_if_none_is_urgent(
  jobs: Jobs,
  roads: [Road],
  best: Tour,
  other: Tour,
) {
  require is_best(jobs, roads, best), can_be_ridden(jobs, roads, other)
  require every parcel in jobs.parcels { not parcel.is_urgent }
  claim is_as_good_ignoring_urgency(
    order_of(best.stops),
    best.seconds,
    order_of(other.stops),
    other.seconds,
  )
}

proof fn order_decides_stops(jobs: Jobs, roads: [Road], one: [Stop], other: [Stop]) {
  require can_be_made(jobs, roads, one), has_quickest_legs(jobs, roads, one)
  require can_be_made(jobs, roads, other), has_quickest_legs(jobs, roads, other)
  require order_of(one) == order_of(other)
  decreases one.size
  claim differ_only_in_roads(one, other)

  if one.size > 0 {
    order_decides_stops(jobs, roads, one[..one.size - 1], other[..other.size - 1])
  }
}
