// The rules for the order of a tour's stops. Nothing here is ever run.
//
// An order lists a parcel's index for each stop: first for its pickup, and again for its drop.
import ./hierarchy { too_long }
import ./jobs { Jobs, depot_place }
import ./stop_order { Times }

pub spec fn before_last(order: [u8]) -> [u8] { order[..max(order.size - 1, 0)] }

pub spec fn stops_for(order: [u8], parcel: Int) -> Int { order.count(each => each == parcel) }

// The weight of the parcels that have been picked up, and not dropped.
pub spec fn load_after(jobs: Jobs, order: [u8]) -> Int {
  opaque
  range_list(0, jobs.parcels.size).sum(parcel => {
    if stops_for(order, parcel) == 1 { Int(jobs.parcels[parcel].weight) } else { 0 }
  })
}

// Whether an order's last stop is within the rules, if it ends at this time.
pub spec fn may_stop(jobs: Jobs, order: [u8], seconds: Int) -> Bool {
  parcel = order.last() else return false
  parcel < jobs.parcels.size
    and stops_for(order, parcel) <= 2
    and (jobs.bag is not some(bag) or load_after(jobs, order) <= bag)
    and (stops_for(order, parcel) == 1
      or jobs.parcels[parcel].deadline is not some(deadline)
      or seconds <= deadline)
}

pub spec fn drops_all_it_takes(jobs: Jobs, order: [u8]) -> Bool {
  every parcel in 0..jobs.parcels.size { stops_for(order, parcel) != 1 }
}

// How many urgent parcels an order takes.
pub spec fn urgent_in(jobs: Jobs, order: [u8]) -> Int {
  opaque
  range_list(0, jobs.parcels.size)
    .count(parcel => jobs.parcels[parcel].is_urgent and stops_for(order, parcel) > 0)
}

// Whether one order, with its time, is as good as another. Urgent parcels count before all else.
pub spec fn is_as_good(
  jobs: Jobs,
  order: [u8],
  seconds: Int,
  other: [u8],
  other_seconds: Int,
) -> Bool {
  if urgent_in(jobs, order) != urgent_in(jobs, other) {
    return urgent_in(jobs, order) > urgent_in(jobs, other)
  }

  is_as_good_ignoring_urgency(order, seconds, other, other_seconds)
}

// The same, as if no parcel were urgent: longer, or else sooner, or else not higher at the first
// difference.
pub spec fn is_as_good_ignoring_urgency(
  order: [u8],
  seconds: Int,
  other: [u8],
  other_seconds: Int,
) -> Bool {
  if order.size != other.size { return order.size > other.size }
  if seconds != other_seconds { return seconds < other_seconds }
  not other.less(order)
}

// The rest times an order by a table of the riding times between places.
pub spec fn is_table_for(jobs: Jobs, times: Times) -> Bool {
  times.size == 2 * jobs.parcels.size + 1 and every row in times {
    row.size == times.size and every seconds in row { 0 <= seconds <= too_long }
  }
}

pub spec fn leg_time(times: Times, from: Int, to: Int) -> Int {
  opaque
  if 0 <= from < times.size and 0 <= to < times[from].size { times[from][to] } else { too_long }
}

pub spec fn place_after(order: [u8]) -> Int {
  opaque
  parcel = order.last() else return depot_place
  2 * Int(parcel) + stops_for(order, parcel)
}

pub spec fn time_after(jobs: Jobs, times: Times, order: [u8]) -> Int {
  decreases order.size

  if order.size == 0 { return 0 }
  time_after(jobs, times, before_last(order))
    + leg_time(times, place_after(before_last(order)), place_after(order))
    + jobs.handling
}

pub spec fn time_back(jobs: Jobs, times: Times, order: [u8]) -> Int {
  if order.size == 0 { return 0 }
  time_after(jobs, times, order) + leg_time(times, place_after(order), depot_place)
}

// Whether every stop so far is within the rules.
pub spec fn is_allowed(jobs: Jobs, times: Times, order: [u8]) -> Bool {
  decreases order.size

  if order.size == 0 { return true }
  is_allowed(jobs, times, before_last(order))
    and may_stop(jobs, order, time_after(jobs, times, order))
    and time_after(jobs, times, order) < too_long
}

pub spec fn is_complete(jobs: Jobs, times: Times, order: [u8]) -> Bool {
  is_allowed(jobs, times, order)
    and drops_all_it_takes(jobs, order)
    and time_back(jobs, times, order) < too_long
}

pub spec fn is_as_good_by_table(jobs: Jobs, times: Times, order: [u8], other: [u8]) -> Bool {
  is_as_good(jobs, order, time_back(jobs, times, order), other, time_back(jobs, times, other))
}

pub spec fn is_best_order(jobs: Jobs, times: Times, order: [u8]) -> Bool {
  is_complete(jobs, times, order) and every other: List<u8> {
    not is_complete(jobs, times, other) or is_as_good_by_table(jobs, times, order, other)
  }
}
