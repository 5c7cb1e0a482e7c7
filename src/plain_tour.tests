// Finds the best tour by trying every one. It shares no code with the search that it checks.
import random
import ./jobs { Jobs, Parcel }

pub data PlainStop { parcel: Int, is_drop: Bool, junction: u32, seconds: i128 }
pub data PlainTour { stops: List<PlainStop>, seconds: i128 }

// `times` has the quickest time from each junction to each, or none if there's no route.
pub fn best_plain_tour(jobs: Jobs, times: [List<Int?>]) -> PlainTour {
  var best = PlainTour { stops: [], seconds: 0 }
  try_every_ending(jobs, times, [], 0, edit best)
  best
}

fn try_every_ending(
  jobs: Jobs,
  times: [List<Int?>],
  stops: List<PlainStop>,
  load: Int,
  edit best: PlainTour,
) {
  (here, now) = (stops.last()?.junction else jobs.depot, stops.last()?.seconds else 0)
  if 2 * stops.count(stop => stop.is_drop) == stops.size and times[here][jobs.depot] is some(back) {
    tour = PlainTour { stops, seconds: now + back }
    if tour.seconds < 1 << 62 and tour.rank(jobs) < best.rank(jobs) { best = tour }
  }

  for index, parcel in jobs.parcels {
    if stops.any(stop => stop.parcel == index and stop.is_drop) { continue }
    is_drop = stops.any(stop => stop.parcel == index)
    junction = if is_drop { parcel.to } else { parcel.from }
    seconds = now + (times[here][junction] else continue) + jobs.handling
    new_load = if is_drop { load - parcel.weight } else { load + parcel.weight }
    if jobs.bag is some(bag) and new_load > bag { continue }
    if is_drop and parcel.deadline is some(deadline) and seconds > deadline { continue }
    longer = stops + [PlainStop { parcel: index, is_drop, junction, seconds }]
    try_every_ending(jobs, times, longer, new_load, edit best)
  }
}

// The lowest is best.
fn PlainTour.rank(self, jobs: Jobs) -> (Int, Int, i128, List<Int>) {
  urgent = @stops.count(stop => stop.is_drop and jobs.parcels[stop.parcel].is_urgent)
  (-urgent, -@stops.count(stop => stop.is_drop), @seconds, @stops.map(stop => stop.parcel))
}

// Draws jobs whose numbers are so small that bags fill exactly, deadlines are just met and tours
// tie. A third of the draws have no urgent parcel.
pub fn drawn_jobs(edit rng: random.Rng, junction_count: Size, parcel_count: Size) -> Jobs {
  urgent_thirds = rng.below(3)
  Jobs {
    depot: u32(rng.below(junction_count)),
    bag: if rng.below(2) == 0 { u32(rng.below(7)) } else { none },
    handling: u32(rng.below(3)),
    parcels: List.filled_by(parcel_count, _ => Parcel {
      from: u32(rng.below(junction_count)),
      to: u32(rng.below(junction_count)),
      weight: u32(rng.below(4)),
      deadline: if rng.below(2) == 0 { u32(rng.below(25)) } else { none },
      is_urgent: rng.below(3) < urgent_thirds,
    }),
  }
}
