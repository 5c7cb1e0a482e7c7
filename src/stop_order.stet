// Chooses which parcels a tour takes, and the order of its stops.
//
// An order lists a parcel's index for each stop: first for its pickup, and again for its drop. The
// search lengthens every plan by one stop at a time. If two plans have made the same stops and end
// with the same one, whatever can follow the later plan can follow the sooner, so only that is
// kept. That leaves about four million plans for twelve parcels.
import ./hierarchy { too_long }
import ./jobs { Jobs, depot_place, drop_place, max_parcels, pickup_place }

const max_stops = 2 * max_parcels

// The riding times between a tour's places, as `Jobs.places` lists them.
pub type Times = List<List<Int>>

// The first stops of a tour, with the place and the time at which they end. There are so many
// plans that giving each a List would slow the search by half.
data Plan { parcels: [u8; max_stops], stop_count: u8, place: u8, seconds: Int }
  where stop_count <= max_stops

// How many stops each parcel has had, in two bits each. One that has had just one is in the bag.
data Visits { bits: u32 = 0 }

// The plans that have some number of stops.
type Layer = Map<Visits, List<Plan>>

pub fn best_order(jobs: Jobs, times: Times) -> List<u8> uses nothing {
  var best = Plan { parcels: [0; max_stops], stop_count: 0, place: depot_place, seconds: 0 }
  var layer: Layer = Map()
  layer[Visits {}] = [best]
  for _ in 0..2 * jobs.parcels.size {
    layer = next_layer(jobs, times, layer)
    if soonest_back(times, layer) is some(tour) { best = tour }
  }

  best.order()
}

fn next_layer(jobs: Jobs, times: Times, layer: Layer) -> Layer {
  var next: Layer = Map()
  for visits, plans in layer {
    for parcel in 0..jobs.parcels.size {
      plan = with_stop(jobs, times, visits, plans, parcel) else continue
      next.get_or_insert(visits.with_another(parcel), []).push(plan)
    }
  }

  next
}

// Returns the best way to add a parcel's next stop to one of `plans`, if the rules allow any.
fn with_stop(jobs: Jobs, times: Times, visits: Visits, plans: [Plan], parcel: Int) -> Plan? {
  if visits.to(parcel) == 2 { return none }
  is_pickup = visits.to(parcel) == 0
  if is_pickup and not jobs.can_carry(load(jobs, visits) + jobs.parcels[parcel].weight) {
    return none
  }

  place = if is_pickup { pickup_place(parcel) } else { drop_place(parcel) }
  plan = try first_to_reach(times, plans, place)
  arrival = plan.arrival(times, place)
  if arrival >= too_long - Int(jobs.handling) { return none }
  seconds = arrival + jobs.handling
  if not is_pickup and jobs.parcels[parcel].is_late(seconds) { return none }
  plan.then(u8(parcel), u8(place), seconds)
}

fn load(jobs: Jobs, visits: Visits) -> Int {
  var total = 0
  for index, parcel in jobs.parcels {
    if visits.to(index) == 1 { total += parcel.weight }
  }

  total
}

// Returns the best of a layer's plans that leave the bag empty, once it has ridden to the depot.
fn soonest_back(times: Times, layer: Layer) -> Plan? {
  var finished = List<Plan>()
  for visits, plans in layer {
    if visits.leave_bag_empty() { finished.extend(plans) }
  }

  plan = try first_to_reach(times, finished, depot_place)
  if plan.arrival(times, depot_place) < too_long { plan } else { none }
}

// A tie goes to the plan with the lower parcel at the first difference.
fn first_to_reach(times: Times, plans: [Plan], place: Int) -> read Plan? {
  plans.min_by(plan => (plan.arrival(times, place), plan.order()))
}

fn Plan.arrival(self, times: Times, place: Int) -> Int { @seconds + times[@place][place] }

fn Plan.order(self) -> [u8] { @parcels[..@stop_count] }

fn Plan.then(self, parcel: u8, place: u8, seconds: Int) -> Plan {
  var parcels = @parcels
  parcels[@stop_count] = parcel
  Plan { parcels, stop_count: @stop_count + 1, place, seconds }
}

fn Visits.to(self, parcel: Int) -> Int { (@bits >> (2 * parcel)) & 3 }

fn Visits.with_another(self, parcel: Int) -> Visits { Visits { bits: @bits + (1 << (2 * parcel)) } }

fn Visits.leave_bag_empty(self) -> Bool { (@bits & 0x55_5555) == 0 }
