// Chooses which parcels a tour takes, and the order of its stops, by the rules in order_rules.stet.
//
// The search lengthens every plan by one stop at a time. If two plans have made the same stops and
// end with the same one, whatever can follow the later plan can follow the sooner, so only that is
// kept. That leaves about four million plans for twelve parcels.
import ./hierarchy { too_long }
import ./jobs { Jobs, depot_place, drop_place, max_parcels, pickup_place }
import ./order_rules {
  before_last, drops_all_it_takes, is_allowed, is_as_good_by_table, is_best_order, is_complete,
  is_as_good_ignoring_urgency, is_table_for, leg_time, load_after, place_after, stops_for,
  time_after, time_back, urgent_in,
}

part proofs/stop_order

const max_stops = 2 * max_parcels

// The riding times between a tour's places, as `Jobs.places` lists them.
pub type Times = List<List<Int>>

// The first stops of a tour, with the place and the time at which they end. There are so many
// plans that giving each a List would slow the search by half.
data Plan { parcels: [u8; max_stops], stop_count: u8, place: u8, seconds: Int }
  where stop_count <= max_stops and 0 <= seconds < too_long

// How many stops each parcel has had, in two bits each. One that has had just one is in the bag.
data Visits { bits: u32 = 0 }

// The plans that have some number of stops.
type Layer = Map<Visits, List<Plan>>

pub fn best_order(jobs: Jobs, times: Times) -> List<u8> uses nothing {
  proved require is_table_for(jobs, times)
  claim never panics
  claim is_best_order(jobs, times, result)

  var best = Plan { parcels: [0; max_stops], stop_count: 0, place: depot_place, seconds: 0 }
  var layer: Layer = Map()
  layer[Visits {}] = [best]
  for stop_count in 0..2 * jobs.parcels.size {
    invariant is_layer(jobs, times, layer, stop_count)
    invariant is_complete(jobs, times, best.order())
    invariant best.stop_count <= stop_count and best.place < times.size
    invariant covers_all(jobs, times, layer, stop_count)
    invariant is_best_up_to(jobs, times, best.order(), stop_count)

    layer = next_layer(jobs, times, layer, proof_only(stop_count))
    tour = best_finished(jobs, times, layer, proof_only(stop_count + 1)) else continue
    if tour.ranking(jobs, times) < best.ranking(jobs, times) { best = tour }
  }

  prove every other: List<u8> {
    if is_allowed(jobs, times, other) { other.size <= 2 * jobs.parcels.size }
  } by {
    is_short(jobs, times, other)
  }

  best.order()
}

fn next_layer(jobs: Jobs, times: Times, layer: Layer, stop_count: ProofOnly<Int>) -> Layer {
  proved require is_table_for(jobs, times),
    is_layer(jobs, times, layer, stop_count),
    0 <= stop_count < max_stops
  proved require covers_all(jobs, times, layer, stop_count)
  claim never panics
  claim is_layer(jobs, times, result, stop_count + 1)
  claim covers_all(jobs, times, result, stop_count + 1)

  var next: Layer = Map()
  for visits, plans in layer {
    invariant is_layer(jobs, times, next, stop_count + 1)
    invariant every order: List<u8> {
      not is_allowed(jobs, times, order)
        or order.size != stop_count + 1
        or _rest.has(visits_of(before_last(order)))
        or covers(jobs, times, next, order)
    }

    add_next_stops(jobs, times, visits, plans, edit next, stop_count)
  }

  next
}

fn add_next_stops(
  jobs: Jobs,
  times: Times,
  visits: Visits,
  plans: [Plan],
  edit next: Layer,
  stop_count: ProofOnly<Int>,
) {
  proved require is_table_for(jobs, times),
    are_plans(jobs, times, visits, plans, stop_count),
    0 <= stop_count < max_stops
  proved require is_layer(jobs, times, next, stop_count + 1)
  claim never panics
  claim is_layer(jobs, times, next, stop_count + 1)
  claim every order: List<u8> {
    if covers(jobs, times, old next, order) or follows(jobs, times, visits, plans, order) {
      covers(jobs, times, next, order)
    }
  }

  for parcel in 0..jobs.parcels.size {
    invariant every order: List<u8> {
      if covers(jobs, times, old next, order)
          or (follows(jobs, times, visits, plans, order) and order[order.size - 1] < parcel) {
        covers(jobs, times, next, order)
      }
    }

    plan = with_stop(jobs, times, visits, plans, parcel, stop_count) else continue
    spec before = next
    next.get_or_insert(visits.with_another(parcel), []).push(plan)
    proof covers_more(jobs, times, before, next, visits.with_another(parcel), plan)
  }
}

// Returns the best way to add a parcel's next stop to one of `plans`, if the rules allow any.
fn with_stop(
  jobs: Jobs,
  times: Times,
  visits: Visits,
  plans: [Plan],
  parcel: Int,
  stop_count: ProofOnly<Int>,
) -> Plan? {
  proved require is_table_for(jobs, times),
    are_plans(jobs, times, visits, plans, stop_count),
    0 <= stop_count < max_stops
  proved require 0 <= parcel < jobs.parcels.size
  claim never panics
  claim if result is some(longer) {
    visits.to(parcel) < 2
      and is_plan(jobs, times, longer, stop_count + 1)
      and visits_of(longer.order()) == visits.with_another(parcel)
  }

  claim every order: List<u8> {
    if follows(jobs, times, visits, plans, order) and order[order.size - 1] == parcel {
      result is some(longer)
        and stands_for(jobs, times, longer, order)
        and visits_of(order) == visits_of(longer.order())
    }
  } by {
    last_stop_is(jobs, times, order, visits, parcel)
    if result is some(longer) { same_stop_keeps_ties(longer.order(), order) }
  }

  if visits.to(parcel) >= 2 or not jobs.can_carry(load(jobs, visits.with_another(parcel))) {
    return none
  }

  is_pickup = visits.to(parcel) == 0
  place = if is_pickup { pickup_place(parcel) } else { drop_place(parcel) }
  plan = try first_to_reach(times, plans, place)
  proof is_ahead_of_all(jobs, times, plans, plan, place)
  arrival = plan.arrival(times, place)
  if arrival >= too_long - Int(jobs.handling) { return none }
  seconds = arrival + jobs.handling
  if not is_pickup and jobs.parcels[parcel].is_late(seconds) { return none }
  longer = plan.then(u8(parcel), u8(place), seconds)
  proof last_stop_is(jobs, times, longer.order(), visits, parcel)
  longer
}

fn load(jobs: Jobs, visits: Visits) -> Int {
  claim never panics
  claim result == load_of(jobs, visits, jobs.parcels.size)

  var total = 0
  for index, parcel in jobs.parcels {
    if visits.to(index) == 1 { total += parcel.weight }
  }

  total
}

// Returns the best of a layer's plans that leave the bag empty, once it has ridden to the depot.
fn best_finished(jobs: Jobs, times: Times, layer: Layer, stop_count: ProofOnly<Int>) -> Plan? {
  proved require is_table_for(jobs, times), is_layer(jobs, times, layer, stop_count), stop_count > 0
  proved require covers_all(jobs, times, layer, stop_count)
  claim never panics
  claim if result is some(plan) {
    is_plan(jobs, times, plan, stop_count) and is_complete(jobs, times, plan.order())
  }

  claim every order: List<u8> {
    if order.size == stop_count and is_complete(jobs, times, order) {
      result is some(plan) and is_as_good_by_table(jobs, times, plan.order(), order)
    }
  }

  prove every order: List<u8> {
    if is_complete(jobs, times, order) { visits_of(order).leave_bag_empty() }
  } by {
    bag_is_empty(jobs, times, order)
  }

  // Plans with the same visits take the same parcels, so only the first one back can be the best.
  var finished = List<Plan>()
  for visits, plans in layer {
    invariant every plan in finished {
      is_plan(jobs, times, plan, stop_count) and is_complete(jobs, times, plan.order())
    }

    invariant every order: List<u8> {
      order.size != stop_count
        or not is_complete(jobs, times, order)
        or _rest.has(visits_of(order))
        or has_one_as_good(jobs, times, finished, order)
    }

    if not visits.leave_bag_empty() { continue }
    plan = first_to_reach(times, plans, depot_place) else continue
    proof first_back_is_best(jobs, times, visits, plans, plan)
    if plan.arrival(times, depot_place) < too_long { finished.push(plan) }
  }

  finished.min_by(plan => plan.ranking(jobs, times))
}

// Of two finished plans, the one with the lower ranking is the better tour. It has more urgent
// parcels, or else more parcels, or else is back sooner, or else has the lower parcel first.
fn Plan.ranking(self, jobs: Jobs, times: Times) -> (Int, Int, Int, [u8]) {
  proved require has_leg(times, @place, depot_place)

  (-@urgent_count(jobs), -Int(@stop_count), @arrival(times, depot_place), @order())
}

// A tie goes to the plan with the lower parcel at the first difference.
fn first_to_reach(times: Times, plans: [Plan], place: Int) -> Plan? {
  proved require every plan in plans { has_leg(times, plan.place, place) }
  claim never panics
  claim if result is some(first) { plans.has(first) } else { plans.is_empty() }
  claim if result is some(first) { is_first(times, plans, first, place) }

  plans.min_by(plan => (plan.arrival(times, place), plan.order()))
}

fn Plan.arrival(self, times: Times, place: Int) -> Int {
  proved require has_leg(times, @place, place)
  claim result == @seconds + leg_time(times, @place, place)

  @seconds + times[@place][place]
}

fn Plan.order(self) -> [u8] { @parcels[..@stop_count] }

fn Plan.urgent_count(self, jobs: Jobs) -> Int {
  claim never panics
  claim result == urgent_in(jobs, @order())

  var count = 0
  for index, parcel in jobs.parcels {
    if parcel.is_urgent and @order().has(u8(index)) { count += 1 }
  }

  count
}

fn Plan.then(self, parcel: u8, place: u8, seconds: Int) -> Plan {
  claim result.order() == @order() + [parcel]
    and result.place == place
    and result.seconds == seconds

  var parcels = @parcels
  parcels[@stop_count] = parcel
  Plan { parcels, stop_count: @stop_count + 1, place, seconds }
}

fn Visits.to(self, parcel: Int) -> Int {
  require 0 <= parcel < max_parcels

  (@bits >> (2 * parcel)) & 3
}

fn Visits.with_another(self, parcel: Int) -> Visits {
  require 0 <= parcel < max_parcels, @to(parcel) < 2
  claim never panics
  claim every each in 0..max_parcels {
    result.to(each) == @to(each) + if each == parcel { 1 } else { 0 }
  }

  Visits { bits: @bits + (1 << (2 * parcel)) }
}

fn Visits.leave_bag_empty(self) -> Bool {
  claim result == every parcel in 0..max_parcels { @to(parcel) == 0 or @to(parcel) == 2 }

  (@bits & 0x55_5555) == 0
}
