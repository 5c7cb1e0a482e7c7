// Why the search keeps to the rules, and misses no better order.
part of stop_order

spec fn visits_of(order: [u8]) -> Visits {
  decreases order.size

  parcel = order.last() else return Visits {}
  before = visits_of(before_last(order))
  if parcel < max_parcels and before.to(parcel) < 2 { before.with_another(parcel) } else { before }
}

// The weight in the bag, counting only the first few parcels.
spec fn load_of(jobs: Jobs, visits: Visits, count: Int) -> Int {
  require 0 <= count <= jobs.parcels.size

  range_list(0, count)
    .sum(parcel => if visits.to(parcel) == 1 { Int(jobs.parcels[parcel].weight) } else { 0 })
}

spec fn has_leg(times: Times, from: Int, to: Int) -> Bool {
  0 <= from < times.size and 0 <= to < times[from].size and 0 <= times[from][to] <= too_long
}

spec fn is_plan(jobs: Jobs, times: Times, plan: Plan, stop_count: Int) -> Bool {
  plan.stop_count == stop_count
    and is_allowed(jobs, times, plan.order())
    and plan.place == place_after(plan.order())
    and plan.place < times.size
    and plan.seconds == time_after(jobs, times, plan.order())
}

spec fn are_plans(
  jobs: Jobs,
  times: Times,
  visits: Visits,
  plans: [Plan],
  stop_count: Int,
) -> Bool {
  every plan in plans {
    is_plan(jobs, times, plan, stop_count) and visits_of(plan.order()) == visits
  }
}

spec fn is_layer(jobs: Jobs, times: Times, layer: Layer, stop_count: Int) -> Bool {
  every visits, plans in layer { are_plans(jobs, times, visits, plans, stop_count) }
}

proof fn visits_count_stops(jobs: Jobs, times: Times, order: [u8], parcel: Int) {
  require is_allowed(jobs, times, order), 0 <= parcel < max_parcels
  decreases order.size
  claim visits_of(order).to(parcel) == stops_for(order, parcel) <= 2
  claim parcel < jobs.parcels.size or stops_for(order, parcel) == 0

  if order.last() is some(last) {
    visits_count_stops(jobs, times, before_last(order), parcel)
    visits_count_stops(jobs, times, before_last(order), last)
  }
}

proof fn bag_is_empty(jobs: Jobs, times: Times, order: [u8]) {
  require is_allowed(jobs, times, order)
  claim visits_of(order).leave_bag_empty() == drops_all_it_takes(jobs, order)

  prove every parcel in 0..max_parcels {
    visits_of(order).to(parcel) == stops_for(order, parcel) <= 2
      and (parcel < jobs.parcels.size or stops_for(order, parcel) == 0)
  } by {
    visits_count_stops(jobs, times, order, parcel)
  }
}

// What the rules ask about a stop depends only on its parcel and the visits before it.
proof fn last_stop_is(jobs: Jobs, times: Times, order: [u8], visits: Visits, parcel: Int) {
  require order.size > 0, order[order.size - 1] == parcel < jobs.parcels.size
  require is_allowed(jobs, times, before_last(order)), visits_of(before_last(order)) == visits
  claim stops_for(order, parcel) == visits.to(parcel) + 1
  claim place_after(order) == 2 * parcel + visits.to(parcel) + 1
  claim if visits.to(parcel) < 2 {
    visits_of(order) == visits.with_another(parcel)
      and load_after(jobs, order) == load_of(jobs, visits_of(order), jobs.parcels.size)
  }

  visits_count_stops(jobs, times, before_last(order), parcel)
  if visits.to(parcel) < 2 {
    prove every each in 0..jobs.parcels.size {
      visits_of(order).to(each) == stops_for(order, each)
    } by {
      visits_count_stops(jobs, times, before_last(order), each)
    }
  }
}

// Whether a plan ends at the same place as an order, and is as good.
spec fn stands_for(jobs: Jobs, times: Times, plan: Plan, order: [u8]) -> Bool {
  opaque
  plan.stop_count == order.size
    and plan.place == place_after(order)
    and is_as_good_ignoring_urgency(
      plan.order(),
      plan.seconds,
      order,
      time_after(jobs, times, order),
    )
}

spec fn has_stand_in(jobs: Jobs, times: Times, plans: [Plan], order: [u8]) -> Bool {
  opaque
  any plan in plans { stands_for(jobs, times, plan, order) }
}

spec fn covers(jobs: Jobs, times: Times, layer: Layer, order: [u8]) -> Bool {
  opaque
  layer.get(visits_of(order)) is some(plans) and has_stand_in(jobs, times, plans, order)
}

spec fn covers_all(jobs: Jobs, times: Times, layer: Layer, stop_count: Int) -> Bool {
  every order: List<u8> {
    order.size != stop_count
      or not is_allowed(jobs, times, order)
      or covers(jobs, times, layer, order)
  }
}

// Whether an order is allowed, and one of `plans` stands for all but its last stop.
spec fn follows(jobs: Jobs, times: Times, visits: Visits, plans: [Plan], order: [u8]) -> Bool {
  order.size > 0
    and is_allowed(jobs, times, order)
    and visits_of(before_last(order)) == visits
    and has_stand_in(jobs, times, plans, before_last(order))
}

spec fn is_first(times: Times, plans: [Plan], first: Plan, place: Int) -> Bool {
  every plan in plans {
    plan.stop_count != first.stop_count
      or is_as_good_ignoring_urgency(
        first.order(),
        first.seconds + leg_time(times, first.place, place),
        plan.order(),
        plan.seconds + leg_time(times, plan.place, place),
      )
  }
}

spec fn has_one_as_good(jobs: Jobs, times: Times, plans: [Plan], order: [u8]) -> Bool {
  opaque
  any plan in plans { is_as_good_by_table(jobs, times, plan.order(), order) }
}

spec fn is_best_up_to(jobs: Jobs, times: Times, order: [u8], stop_count: Int) -> Bool {
  every other: List<u8> {
    other.size > stop_count
      or not is_complete(jobs, times, other)
      or is_as_good_by_table(jobs, times, order, other)
  }
}

proof fn covers_more(
  jobs: Jobs,
  times: Times,
  before: Layer,
  after: Layer,
  visits: Visits,
  plan: Plan,
) {
  require after.get(visits) is some(plans) and plans == (before.get(visits) else []) + [plan]
  require every other: Visits { other == visits or after.get(other) == before.get(other) }
  claim every order: List<u8> {
    if covers(jobs, times, before, order)
        or (visits_of(order) == visits and stands_for(jobs, times, plan, order)) {
      covers(jobs, times, after, order)
    }
  }
}

// The first plan to reach a place gets there no later than any order that the others stand for.
proof fn is_ahead_of_all(jobs: Jobs, times: Times, plans: [Plan], first: Plan, place: Int) {
  require is_first(times, plans, first, place),
    every plan in plans { plan.stop_count == first.stop_count }
  claim every order: List<u8> {
    if has_stand_in(jobs, times, plans, order) {
      order.size == first.stop_count
        and is_as_good_ignoring_urgency(
          first.order(),
          first.seconds + leg_time(times, first.place, place),
          order,
          time_after(jobs, times, order) + leg_time(times, place_after(order), place),
        )
    }
  }
}

// Of the orders that make the same visits, the first one back at the depot is the best.
proof fn first_back_is_best(jobs: Jobs, times: Times, visits: Visits, plans: [Plan], first: Plan) {
  require are_plans(jobs, times, visits, plans, first.stop_count), first.stop_count > 0
  require plans.has(first), is_first(times, plans, first, depot_place)
  claim every order: List<u8> {
    if is_complete(jobs, times, order)
        and visits_of(order) == visits
        and has_stand_in(jobs, times, plans, order) {
      time_back(jobs, times, first.order()) < too_long
        and is_as_good_by_table(jobs, times, first.order(), order)
    }
  } by {
    is_ahead_of_all(jobs, times, plans, first, depot_place)
    visits_decide_urgent_count(jobs, times, first.order(), order)
  }
}

proof fn visits_decide_urgent_count(jobs: Jobs, times: Times, one: [u8], other: [u8]) {
  require is_allowed(jobs, times, one), is_allowed(jobs, times, other)
  require visits_of(one) == visits_of(other)
  claim urgent_in(jobs, one) == urgent_in(jobs, other)

  prove every parcel in 0..jobs.parcels.size {
    stops_for(one, parcel) == stops_for(other, parcel)
  } by {
    visits_count_stops(jobs, times, one, parcel)
    visits_count_stops(jobs, times, other, parcel)
  }
}

proof fn same_stop_keeps_ties(a: [u8], b: [u8]) {
  claim if a.size == b.size and a.last() == b.last() {
    b.less(a) == before_last(b).less(before_last(a))
  }
}

proof fn is_short(jobs: Jobs, times: Times, order: [u8]) {
  require is_allowed(jobs, times, order)
  claim order.size <= 2 * jobs.parcels.size

  has_few_stops_below(jobs, times, order, jobs.parcels.size)
  has_real_parcels(jobs, times, order)
}

proof fn has_real_parcels(jobs: Jobs, times: Times, order: [u8]) {
  require is_allowed(jobs, times, order)
  decreases order.size
  claim every parcel in order { parcel < jobs.parcels.size }

  if order.size > 0 { has_real_parcels(jobs, times, before_last(order)) }
}

proof fn has_few_stops_below(jobs: Jobs, times: Times, order: [u8], count: Int) {
  require is_allowed(jobs, times, order), 0 <= count <= max_parcels
  decreases count
  claim order.count(parcel => parcel < count) <= 2 * count

  if count > 0 {
    has_few_stops_below(jobs, times, order, count - 1)
    visits_count_stops(jobs, times, order, count - 1)
    prove order.count(parcel => parcel < count)
      == order.count(parcel => parcel < count - 1) + stops_for(order, count - 1)
  }
}
