// Plans a courier's tour on a hierarchy, and writes it out.
import ./exactness { is_exact }
import ./hierarchy { Hierarchy, too_long }
import ./jobs { Jobs, depot_place, drop_place, pickup_place }
import ./order_rules {
  before_last, is_allowed, is_as_good, is_best_order, is_complete, is_table_for, leg_time,
  place_after, time_after, time_back,
}
import ./rides { distance, is_ride, time_of }
import ./road_map { Road }
import ./routing
import ./stop_order { Times }
import ./tour_rules {
  can_be_made, can_be_ridden, has_quickest_legs, is_best, junction_after, order_of, reason_for,
  seconds_after, takes,
}

part proofs/tour

pub table Action | verb: Str {
  pickup         | "pick up"
  drop           | "drop"
}

// `roads` lead here from the stop before, `parcel` is an index, and the stop ends at `seconds`.
pub data Stop { roads: List<Road>, action: Action, parcel: u8, junction: u32, seconds: Int }

pub data Tour { stops: List<Stop>, way_back: List<Road>, seconds: Int }

pub table Reason | words: Str {
  no_route       | "no route"
  too_heavy      | "too heavy"
  no_time        | "no time"
}

pub data LeftParcel { reason: Reason, is_urgent: Bool }

// `left` has an item for each parcel, which is none if the tour takes it.
pub data PlannedTour { tour: Tour, left: List<LeftParcel?> }

// The hierarchy's routes aren't any map's quickest, so `contraction.build` didn't make it.
pub type Forged {}

// `roads` are the map's. They're only there for the claims, which hold for any list of roads.
pub fn plan(
  hierarchy: Hierarchy,
  jobs: Jobs,
  roads: ProofOnly<List<Road>> = routing.no_roads(),
) -> PlannedTour fails Forged uses nothing {
  proved require hierarchy.is_well_formed(), jobs.are_on(hierarchy.junction_count())
  claim never panics
  claim if is_exact(hierarchy, roads) { succeeds }
  claim if is_exact(hierarchy, roads) and succeeds {
    can_be_ridden(jobs, roads, result.tour) and is_best(jobs, roads, result.tour)
  }

  claim if is_exact(hierarchy, roads) and succeeds {
    result.left.size == jobs.parcels.size and every parcel, left in result.left {
      left?.reason == reason_for(jobs, roads, result.tour, parcel)
    }
  }

  // Every urgent parcel that's left is marked, and no other.
  claim if succeeds {
    result.left.size == jobs.parcels.size and every index, parcel in jobs.parcels {
      result.left[index]?.is_urgent
        == if takes(result.tour, index) { none } else { parcel.is_urgent }
    }
  }

  times = routing.times_between(hierarchy, jobs.places(), roads)
  prove if is_exact(hierarchy, roads) { is_table_of(jobs, roads, times) }
  order = stop_order.best_order(jobs, times)
  tour = follow(hierarchy, jobs, times, order, roads)
  prove if is_exact(hierarchy, roads) { is_best(jobs, roads, tour) } by {
    best_order_is_best_tour(jobs, roads, times, tour)
  }

  left = List<LeftParcel?>.filled_by(jobs.parcels.size, parcel => {
    if order.has(u8(parcel)) { return none }
    LeftParcel { reason: why_left(jobs, times, parcel), is_urgent: jobs.parcels[parcel].is_urgent }
  })

  PlannedTour { tour, left }
}

// Returns the tour that makes these stops.
fn follow(
  hierarchy: Hierarchy,
  jobs: Jobs,
  times: Times,
  order: [u8],
  roads: ProofOnly<List<Road>>,
) -> Tour fails Forged {
  spec is_real = is_exact(hierarchy, roads) and is_table_of(jobs, roads, times)

  proved require hierarchy.is_well_formed(), jobs.are_on(hierarchy.junction_count())
  proved require is_table_for(jobs, times), is_complete(jobs, times, order)
  claim never panics
  claim if is_real { succeeds }
  claim if succeeds { order_of(result.stops) == order }
  claim if is_real and succeeds {
    can_be_ridden(jobs, roads, result)
      and has_quickest_legs(jobs, roads, result.stops)
      and result.seconds == time_back(jobs, times, order)
  }

  places = jobs.places()
  var stops = List<Stop>(), here = depot_place, seconds = 0
  for at, parcel in order {
    invariant order_of(stops) == order[..at]
    invariant here == place_after(order[..at]) and 0 <= here < places.size
    invariant seconds == time_after(jobs, times, order[..at]) and 0 <= seconds < too_long
    invariant places[here] == junction_after(jobs, stops) and seconds == seconds_after(stops)
    invariant not is_real
      or (can_be_made(jobs, roads, stops) and has_quickest_legs(jobs, roads, stops))

    proof every_start_is_allowed(jobs, times, order, at + 1)
    prove order[..at + 1] == order[..at] + [parcel] and before_last(order[..at + 1]) == order[..at]
    action: Action = if order[..at].has(parcel) { :drop } else { :pickup }
    place = if action == :pickup { pickup_place(parcel) } else { drop_place(parcel) }
    prove place == place_after(order[..at + 1]) and parcel < jobs.parcels.size
    leg = ride(hierarchy, places[here], places[place], roads)
    seconds = seconds + times[here][place] + jobs.handling
    spec earlier = stops
    stops.push(Stop { roads: leg, action, parcel, junction: places[place], seconds })
    prove stops[..stops.size - 1] == earlier and order_of(stops) == order[..at + 1]
    here = place
  }

  way_back = ride(hierarchy, places[here], jobs.depot, roads)
  Tour { stops, way_back, seconds: seconds + times[here][depot_place] }
}

fn ride(hierarchy: Hierarchy, from: u32, to: u32, roads: ProofOnly<List<Road>>) -> List<Road>
    fails Forged {
  proved require hierarchy.is_well_formed()
  proved require from < hierarchy.junction_count(), to < hierarchy.junction_count()
  claim never panics
  claim if is_exact(hierarchy, roads) and distance(roads, from, to) < too_long {
    succeeds and is_ride(roads, result, from, to) and time_of(result) == distance(roads, from, to)
  }

  answer = routing.find(hierarchy, from, to, roads) catch _ { fail Forged {} }
  answer.route?.roads else fail Forged {}
}

fn why_left(jobs: Jobs, times: Times, parcel: Size) -> Reason {
  from_depot = times[depot_place]
  if max(from_depot[pickup_place(parcel)], from_depot[drop_place(parcel)]) == too_long {
    return :no_route
  }

  if jobs.can_carry(jobs.parcels[parcel].weight) { :no_time } else { :too_heavy }
}

pub fn PlannedTour.leaves_any(self) -> Bool { @left.any(left => left is not none) }

pub fn PlannedTour.leaves_urgent(self) -> Bool { @left.any(left => left?.is_urgent == true) }

pub fn PlannedTour.to_text(self) -> Text {
  Tour { stops, way_back, seconds } = @tour
  road_count = stops.sum(stop => i128(stop.roads.size)) + way_back.size
  var text = "{seconds} seconds, {stops.size / 2} parcels, {road_count} roads\n"
  for stop in stops {
    routing.add_roads(edit text, stop.roads)
    text.add(
      "{stop.action.verb} {Int(stop.parcel) + 1} at {stop.junction} after {stop.seconds} seconds\n"
    )
  }

  routing.add_roads(edit text, way_back)
  for parcel, left in @left {
    LeftParcel { reason, is_urgent } = left else continue
    mark = if is_urgent { ", urgent" } else { "" }
    text.add("left {parcel + 1}: {reason.words}{mark}\n")
  }

  text
}
