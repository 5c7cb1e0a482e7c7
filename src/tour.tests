import random
import ./contraction { default_witness_limit }
import ./jobs { Parcel }
import ./plain_tour { PlainStop, PlainTour, best_plain_tour, drawn_jobs }
import ./road_map { RoadMap }
import ./small_maps { Sketch, hierarchy_of, map_of, plain_times, tied_grid }

fn Tour.without_roads(self) -> PlainTour {
  stops = @stops.map(stop => PlainStop {
    parcel: stop.parcel,
    is_drop: stop.action == :drop,
    junction: stop.junction,
    seconds: stop.seconds,
  })

  PlainTour { stops, seconds: @seconds }
}

// Checks a tour's stops and what it leaves against the original map, and its roads against `find`.
fn expect_best_tour(map: RoadMap, jobs: Jobs) {
  times = List.filled_by(map.junction_count, from => plain_times(map, from))
  best = best_plain_tour(jobs, times)
  expected_left = List<LeftParcel?>.filled_by(jobs.parcels.size, index => {
    Parcel { from, to, weight, is_urgent, .. } = jobs.parcels[index]
    if best.stops.any(stop => stop.parcel == index) { return none }
    if times[jobs.depot][from] is none or times[jobs.depot][to] is none {
      return LeftParcel { reason: :no_route, is_urgent }
    }

    is_too_heavy = jobs.bag is some(bag) and weight > bag
    LeftParcel { reason: if is_too_heavy { :too_heavy } else { :no_time }, is_urgent }
  })

  for witness_limit in [0, 2, default_witness_limit] {
    built = hierarchy_of(map, witness_limit)
    PlannedTour { tour, left } = plan(built, jobs)
    expect tour.without_roads() == best and left == expected_left

    junctions = [jobs.depot] + best.stops.map(stop => stop.junction) + [jobs.depot]
    for i, roads in tour.stops.map(stop => stop.roads) + [tour.way_back] {
      expect routing.find(built, junctions[i], junctions[i + 1]).route?.roads == roads
    }
  }
}

test "a tour is the best on the original map, whatever the witness limit" (
  sketch: Sketch,
  seed: u64,
) {
  var rng = random.new(seed)
  map = sketch.road_map()
  parcel_count = rng.below(5)
  expect_best_tour(map, drawn_jobs(edit rng, map.junction_count, parcel_count))
}

test "a tour is the best on a grid where everything ties" (seed: u64) {
  var rng = random.new(seed)
  expect_best_tour(tied_grid(4), drawn_jobs(edit rng, 16, 4))
}

test "a parcel that's left gets the first reason that fits" {
  text = "depot 0\nbag 5\nparcel 0 2 6 by 0\nparcel 2 0 1\nparcel 0 1 6 by 0\nparcel 0 1 5 by 8\n"
  expect plan(hierarchy_of(map_of(3, [(0, 1, 9)]), 0), Jobs.parse(text, 3)).to_text() == """
    0 seconds, 0 parcels, 0 roads
    left 1: no route
    left 2: no route
    left 3: too heavy
    left 4: no time

    """
}
