// Why the best order by a table of times makes the best tour on the map.
part of tour

spec fn is_table_of(jobs: Jobs, roads: [Road], times: Times) -> Bool {
  opaque
  every from in 0..=2 * jobs.parcels.size {
    every to in 0..=2 * jobs.parcels.size {
      leg_time(times, from, to) == distance(roads, jobs.junction_at(from), jobs.junction_at(to))
    }
  }
}

proof fn every_start_is_allowed(jobs: Jobs, times: Times, order: [u8], count: Int) {
  require is_allowed(jobs, times, order), 0 <= count <= order.size
  decreases order.size
  claim is_allowed(jobs, times, order[..count])

  if count < order.size {
    every_start_is_allowed(jobs, times, before_last(order), count)
  }
}

// The quickest roads get to each stop no later than any others, so they miss no deadline either.
proof fn table_is_no_slower(jobs: Jobs, roads: [Road], times: Times, stops: [Stop]) {
  require is_table_of(jobs, roads, times),
    can_be_made(jobs, roads, stops),
    seconds_after(stops) < too_long
  decreases stops.size
  claim 0 <= place_after(order_of(stops)) <= 2 * jobs.parcels.size
  claim jobs.junction_at(place_after(order_of(stops))) == junction_after(jobs, stops)
  claim time_after(jobs, times, order_of(stops)) <= seconds_after(stops)
  claim is_allowed(jobs, times, order_of(stops))

  if stops.last() is some(stop) {
    earlier = stops[..stops.size - 1]
    rides.no_ride_is_quicker(roads, stop.roads, junction_after(jobs, earlier), stop.junction)
    table_is_no_slower(jobs, roads, times, earlier)
  }
}

proof fn best_order_beats(jobs: Jobs, roads: [Road], times: Times, order: [u8], other: Tour) {
  require is_table_of(jobs, roads, times), is_best_order(jobs, times, order)
  claim if can_be_ridden(jobs, roads, other) {
    is_as_good(jobs, order, time_back(jobs, times, order), order_of(other.stops), other.seconds)
  }

  if can_be_ridden(jobs, roads, other) {
    rides.no_ride_is_quicker(roads, other.way_back, junction_after(jobs, other.stops), jobs.depot)
    table_is_no_slower(jobs, roads, times, other.stops)

    // The other tour's order is one that the search had to beat, even with the quickest roads.
    prove time_back(jobs, times, order_of(other.stops)) <= other.seconds
  }
}

proof fn best_order_is_best_tour(jobs: Jobs, roads: [Road], times: Times, tour: Tour) {
  require is_table_of(jobs, roads, times), is_best_order(jobs, times, order_of(tour.stops))
  require tour.seconds == time_back(jobs, times, order_of(tour.stops)),
    has_quickest_legs(jobs, roads, tour.stops)
  claim is_best(jobs, roads, tour)

  prove every other: Tour {
    not can_be_ridden(jobs, roads, other)
      or is_as_good(jobs, order_of(tour.stops), tour.seconds, order_of(other.stops), other.seconds)
  } by {
    best_order_beats(jobs, roads, times, order_of(tour.stops), other)
  }
}
