import random
import ./jobs { Parcel }
import ./plain_tour { best_plain_tour, drawn_jobs }

// `by_junction` has the time from each junction to each.
fn order_for(jobs: Jobs, by_junction: [List<Int?>]) -> List<Int> {
  places = jobs.places()
  times = places.map(from => places.map(to => by_junction[from][to] else too_long))
  best_order(jobs, times).map(parcel => Int(parcel))
}

fn two_junctions(there: Int, back: Int) -> List<List<Int?>> { [[0, there], [back, 0]] }

test "the search finds the tour that trying every one does, whatever the times" (seed: u64) {
  var rng = random.new(seed)
  choices: List<Int?> = [1, 1, 1, 2, 2, 3, 5, 0xffff_ffff, too_long / 2, too_long - 1, none]
  for parcel_count in 0..=4 {
    times = List.filled_by(4, from => List<Int?>.filled_by(4, to => {
      if from == to { 0 } else { choices[rng.below(choices.size)] }
    }))

    jobs = drawn_jobs(edit rng, 4, parcel_count)
    expect order_for(jobs, times) == best_plain_tour(jobs, times).stops.map(stop => stop.parcel)
  }
}

test "a tour has to take under 2^62 seconds, with its handling and its way back" {
  jobs = Jobs { depot: 0, handling: 3, parcels: [Parcel { from: 1, to: 1, weight: 0 }] }
  expect order_for(jobs, two_junctions(1 << 61, (1 << 61) - 7)) == [0, 0]
  expect order_for(jobs, two_junctions(1 << 61, (1 << 61) - 6)) == []
}

test "weights and times add up past 32 bits" {
  most = u32.max_value()
  heavy = Parcel { from: 0, to: 1, weight: most }
  jobs = Jobs { depot: 0, handling: most, parcels: [heavy, heavy] }
  expect order_for(jobs, two_junctions(1, 1)) == [0, 1, 0, 1]
  expect order_for(Jobs { ..jobs, bag: most }, two_junctions(1, 1)) == [0, 0, 1, 1]
  expect order_for(
    Jobs { ..jobs, parcels: [Parcel { ..heavy, deadline: most }] },
    two_junctions(1, 1),
  ) == []
}

test "if different sets of parcels tie, the lower numbers are taken" {
  out = Parcel { from: 0, to: 1, weight: 2, deadline: 1 }
  back = Parcel { from: 1, to: 0, weight: 2, deadline: 2 }
  jobs = Jobs { depot: 0, bag: 2, parcels: [back, back, out, out] }
  expect order_for(jobs, two_junctions(1, 1)) == [2, 2, 0, 0]
}

test "twelve parcels that go one at a time" {
  parcels = List.filled_by(12, i => Parcel { from: u32(i / 6), to: u32(1 - i / 6), weight: 1 })
  expect order_for(Jobs { depot: 0, bag: 1, parcels }, two_junctions(5, 5))
    == [0, 6, 1, 7, 2, 8, 3, 9, 4, 10, 5, 11].flat_map(parcel => [parcel, parcel])
}

test "one urgent parcel outweighs eleven ordinary ones" {
  urgent = each(0, 5, 11)
  var parcels = List.filled(12, Parcel { from: 0, to: 1, weight: 1, deadline: 1 })
  parcels[urgent] = Parcel { from: 0, to: 1, weight: 11, deadline: 1, is_urgent: true }
  expect order_for(Jobs { depot: 0, bag: 11, parcels }, two_junctions(1, 1)) == [urgent, urgent]
}

test "an urgent parcel with too long a way back doesn't displace an ordinary one" {
  parcels: List<Parcel> = [
    Parcel { from: 0, to: 1, weight: 0, is_urgent: true },
    Parcel { from: 0, to: 0, weight: 0 },
  ]

  expect order_for(Jobs { depot: 0, parcels }, two_junctions(1 << 61, 1 << 61)) == [1, 1]
}

test "if urgent parcels clash, ordinary ones can decide which go, but never how many" {
  times: List<List<Int?>> = [[0, 1, 2], [1, 0, 3], [2, 3, 0]]
  near = Parcel { from: 0, to: 1, weight: 0, deadline: 1, is_urgent: true }
  far = Parcel { from: 0, to: 2, weight: 0, deadline: 2, is_urgent: true }
  ordinary = Parcel { ..far, is_urgent: false }
  expect order_for(Jobs { depot: 0, parcels: [far, near] }, times) == [1, 1]
  expect order_for(Jobs { depot: 0, parcels: [far, near, ordinary] }, times) == [0, 2, 0, 2]
  expect order_for(Jobs { depot: 0, parcels: [far, near, near, ordinary, ordinary] }, times)
    == [1, 2, 1, 2]
}
