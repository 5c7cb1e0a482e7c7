// Plans a courier's tour on a hierarchy, and writes it out.
import ./hierarchy { Hierarchy, too_long }
import ./jobs { Jobs, depot_place, drop_place, pickup_place }
import ./road_map { Road }
import ./routing { Circuitous }
import ./stop_order { Times }

pub table Action | verb: Str {
  pickup         | "pick up"
  drop           | "drop"
}

// `roads` lead here from the stop before, `parcel` is an index, and the stop ends at `seconds`.
pub data Stop { roads: List<Road>, action: Action, parcel: u8, junction: u32, seconds: Int }

pub data Tour { stops: List<Stop>, way_back: List<Road>, seconds: Int }

pub table Reason | words: Str {
  no_route       | "no route"
  too_heavy      | "too heavy"
  no_time        | "no time"
}

// `left` has an item for each parcel, which is none if the tour takes it.
pub data Outcome { tour: Tour, left: List<Reason?> }

pub fn plan(hierarchy: Hierarchy, jobs: Jobs) -> Outcome fails Circuitous uses nothing {
  proved require hierarchy.is_well_formed(), jobs.are_on(hierarchy.junction_count())

  times = routing.times_between(hierarchy, jobs.places())
  order = stop_order.best_order(jobs, times)
  left = List<Reason?>.filled_by(jobs.parcels.size, parcel => {
    if order.has(u8(parcel)) { none } else { why_left(jobs, times, parcel) }
  })

  Outcome { tour: follow(hierarchy, jobs, order), left }
}

// Returns the tour that makes these stops.
fn follow(hierarchy: Hierarchy, jobs: Jobs, order: [u8]) -> Tour {
  var stops = List<Stop>(), here = jobs.depot, seconds = 0
  for at, parcel in order {
    action: Action = if order[..at].has(parcel) { :drop } else { :pickup }
    junction = if action == :pickup { jobs.parcels[parcel].from } else { jobs.parcels[parcel].to }
    leg = ride(hierarchy, here, junction)
    seconds += leg.seconds + jobs.handling
    stops.push(Stop { roads: leg.roads, action, parcel, junction, seconds })
    here = junction
  }

  back = ride(hierarchy, here, jobs.depot)
  Tour { stops, way_back: back.roads, seconds: seconds + back.seconds }
}

fn ride(hierarchy: Hierarchy, from: u32, to: u32) -> routing.Route {
  routing.find(hierarchy, from, to).route else panic("a leg has a time, so it has a route")
}

fn why_left(jobs: Jobs, times: Times, parcel: Size) -> Reason {
  from_depot = times[depot_place]
  if max(from_depot[pickup_place(parcel)], from_depot[drop_place(parcel)]) == too_long {
    return :no_route
  }

  if jobs.can_carry(jobs.parcels[parcel].weight) { :no_time } else { :too_heavy }
}

pub fn Outcome.leaves_any(self) -> Bool { @left.any(reason => reason is not none) }

pub fn Outcome.to_text(self) -> Text {
  Tour { stops, way_back, seconds } = @tour
  road_count = stops.sum(stop => stop.roads.size) + way_back.size
  var text = "{seconds} seconds, {stops.size / 2} parcels, {road_count} roads\n"
  for stop in stops {
    routing.add_roads(edit text, stop.roads)
    text.add(
      "{stop.action.verb} {Int(stop.parcel) + 1} at {stop.junction} after {stop.seconds} seconds\n"
    )
  }

  routing.add_roads(edit text, way_back)
  for parcel, left in @left {
    if left is some(reason) { text.add("left {parcel + 1}: {reason.words}\n") }
  }

  text
}
