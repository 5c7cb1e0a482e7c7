// Maps and helpers for other modules' tests.
import random
import ./contraction
import ./hierarchy { Hierarchy, Section }
import ./hierarchy_file
import ./overlay { Overlay }
import ./page { Width }
import ./road_map { Road, RoadMap, Seconds }
import ./routing
import ./soundness
import ./window { Window }

// With so few junctions and times, generated maps are full of ties, loops, doubled roads and
// islands. The longest time is there to catch sums that don't fit in 32 bits.
pub table Pace | seconds: Seconds {
  one          | 1
  two          | 2
  three        | 3
  ten          | 10
  longest      | 0xffff_ffff
}

pub type Place = Int where 0 <= it < 12
pub data Sketch { last: Place, roads: List<(u8, u8, Pace)> }

pub fn Sketch.road_map(self) -> RoadMap {
  count = @last + 1
  map_of(count, @roads.map(((a, b, pace)) => (Int(a) % count, Int(b) % count, Int(pace.seconds))))
}

// Each road is its two ends and its time.
pub fn map_of(junction_count: Int, roads: [(Int, Int, Int)]) -> RoadMap {
  RoadMap {
    junction_count,
    roads: roads.map(((a, b, time)) => Road { from: u32(a), to: u32(b), seconds: u32(time) }),
  }
}

// Four junctions in a ring. The road from 3 to 0 takes `last_side` seconds, and the others take 5.
pub fn square(last_side: Int = 5) -> RoadMap {
  map_of(4, [(0, 1, 5), (1, 2, 5), (2, 3, 5), (3, 0, last_side)])
}

// A grid of `side` by `side` junctions, on which every road takes a second, so many routes tie.
pub fn tied_grid(side: Int) -> RoadMap {
  var roads = List<(Int, Int, Int)>()
  for junction in 0..side * side {
    if junction % side < side - 1 { roads.push((junction, junction + 1, 1)) }
    if junction < side * (side - 1) { roads.push((junction, junction + side, 1)) }
  }

  map_of(side * side, roads)
}

// Roads between random junctions. Their times have up to some number of bits, from 1 to 32.
pub fn tangle(edit rng: random.Rng, junction_count: Size, road_count: Size) -> RoadMap {
  longest = (2 << rng.below(32)) - 1
  roads = List.filled_by(road_count, _ => {
    (rng.below(junction_count), rng.below(junction_count), 1 + rng.below(longest))
  })

  map_of(junction_count, roads)
}

// Returns the quickest time from one junction to each of the others, by trying every road until
// nothing improves. It shares no code with the searches that it checks.
pub fn plain_times(map: RoadMap, from: Int) -> List<Int?> {
  var times = List<Int?>.filled(map.junction_count, none), has_improved = true
  times[from] = 0
  while has_improved {
    has_improved = false
    for road in map.roads {
      for (near, far) in [(road.from, road.to), (road.to, road.from)] {
        arrival = (times[near] else continue) + road.seconds
        if times[far] is some(best) and best <= arrival { continue }
        times[far] = arrival
        has_improved = true
      }
    }
  }

  times
}

// Checks the routes from every `step`th junction to every junction against a map.
pub fn expect_exact_routes(map: RoadMap, built: Hierarchy, step: Int) {
  expect soundness.is_sound(built)
  real_roads =
    Set.of(map.roads + map.roads.map(road => Road { ..road, from: road.to, to: road.from }))
  for from in 0..map.junction_count by step {
    for to, expected in plain_times(map, from) {
      answer = routing.find(built, from, to)
      expect answer.route?.seconds == expected
      route = answer.route else continue

      var here = from
      for road in route.roads {
        expect road.from == here and real_roads.has(road)
        here = road.to
      }

      expect here == to and route.roads.sum(road => Int(road.seconds)) == route.seconds
    }
  }
}

pub fn window_onto<W: Width>(overlay: Overlay<W>) -> Window {
  var window = Window.new()
  window.serve(overlay, 0, overlay.node_count)
  window
}

pub fn encode(sections: [Section]) -> List<u8> {
  var file = List<u8>()
  hierarchy_file.write(sections, piece => file.extend(piece))
  file
}

pub fn file_of(map: RoadMap, witness_limit: Size) -> List<u8> {
  encode(contraction.build(map, witness_limit).sections)
}

pub fn hierarchy_of(map: RoadMap, witness_limit: Size) -> Hierarchy {
  hierarchy_file.decode(file_of(map, witness_limit)) catch _ { panic("a built file is refused") }
}

// A map on which each round's spare shortcuts take twice as long as the last round's.
//
// A star's tips are contracted one to a round, and each becomes the middle of the rest. A tip's
// quick way to the others is by its gate and the plaza, but each gate is chosen in the same round
// as the tip before, so that way is no witness.
pub fn doubling_star(tip_count: Int) -> RoadMap {
  var roads = List<(Int, Int, Int)>(), count = 0
  plaza = add_delayed(edit roads, edit count, tip_count + 3)
  middle = add_delayed(edit roads, edit count, 1)
  for round in 1..=tip_count {
    tip = add_delayed(edit roads, edit count, round + 1)
    gate = add_delayed(edit roads, edit count, round)
    roads.extend([(middle, tip, 0xffff_ffff), (tip, gate, 1), (gate, plaza, 1)])
  }

  map_of(count, roads)
}

// Adds a junction that has to wait for some rounds, as its clique loses just one member in each.
fn add_delayed(edit roads: List<(Int, Int, Int)>, edit count: Int, rounds: Int) -> Int {
  junction = count
  count += rounds + 1
  for a in junction..count {
    for b in junction..a { roads.push((a, b, 5)) }
  }

  junction
}
