import random
import ./continent
import ./page { no_junction }
import ./plain_contraction
import ./small_maps { Sketch, encode, hierarchy_of, map_of, square, tangle, window_onto }
import ./soundness

// Returns the quickest time between every two nodes, by Floyd and Warshall's algorithm.
fn all_times(overlay: Overlay<Int>) -> Map<(u32, u32), Int> {
  var times = Map<(u32, u32), Int>()
  for node, a in overlay.junctions {
    times[(a, a)] = 0
    for link in overlay.links_of(u32(node)) {
      times[(a, overlay.junctions[link.to])] = link.seconds
    }
  }

  for middle in overlay.junctions {
    for a in overlay.junctions {
      for b in overlay.junctions {
        time = (times.get((a, middle)) else continue) + (times.get((middle, b)) else continue)
        times[(a, b)] = min(time, times.get((a, b)) else time)
      }
    }
  }

  times
}

test "no round changes the time between two junctions that are left" (sketch: Sketch, limit: u8) {
  var builder = Builder<Int>.new(sketch.road_map(), limit % 16)
  var expected = all_times(builder.overlay)
  while builder.overlay.node_count > 0 {
    count_before = builder.overlay.node_count
    builder.run_round()
    left = builder.overlay.junctions
    expect left.size < count_before
    expected.retain(((a, b), _) => left.has(a) and left.has(b))
    expect all_times(builder.overlay) == expected
  }
}

test "opposite corners of a square both propose the diagonal" {
  overlay = overlay_of<Int>(square())
  var estimates = List.filled(4, Estimate {})
  is_chosen = [false, true, false, true]
  (proposals, _) = contract_batch(
    overlay,
    window_onto(overlay),
    is_chosen,
    0,
    edit estimates,
    default_witness_limit,
  )
  expect proposals.by_page[0].map(proposal => (proposal.via, proposal.link.seconds))
    == [(1, 10), (3, 10)]
}

test "every junction gets a rank, and every link leads up" (sketch: Sketch) {
  built = hierarchy_of(sketch.road_map(), default_witness_limit)
  expect built.sections[0].junctions.sorted()
    == List.filled_by(sketch.last + 1, junction => u32(junction))
  expect soundness.is_sound(built)
  for rank in 0..built.junction_count() {
    expect built.links_of(rank).all(link => link.to > rank)
    expect built.links_of(rank).all(link => link.via == no_junction or link.via < rank)
  }
}

test "witnesses save shortcuts, and a round contracts many junctions" {
  map = continent.generate(600, 1)
  (careful, hasty) = (build(map, default_witness_limit), build(map, 0))
  expect careful.shortcut_count() < hasty.shortcut_count()
  expect careful.rounds < 60
}

fn expect_plain_bytes(map: RoadMap, limit: Size) {
  (plain, rounds) = plain_contraction.build(map, limit)
  built = build(map, limit)
  expect encode(built.sections) == plain.file() and built.rounds == rounds
  expect built.shortcut_count() == plain.rows.flatten().count(link => link.via != no_junction)
}

test "a small map has the plain version's bytes" (sketch: Sketch, limit: u8) {
  for each_limit in [Int(limit) % 32, default_witness_limit] {
    expect_plain_bytes(sketch.road_map(), each_limit)
  }
}

test "so has a tangle, whatever the size of its times" (seed: u64, limit: u8) {
  var rng = random.new(seed)
  expect_plain_bytes(tangle(edit rng, 40, 90), limit)
}

const hub_size = 4000

// The search around 0, from 1, queues the hub 6. Then it finds 2, after which the hub is too far to
// matter. The hub's links still use up a limit of `hub_size`, before the detour by 4 and 5 has
// reached 3.
fn map_with_a_passed_hub(more: [(Int, Int, Int)]) -> RoadMap {
  middle = [(0, 1, 100), (0, 2, 50), (0, 3, 1)]
  around = [(1, 2, 130), (2, 3, 51), (1, 4, 1), (4, 5, 1), (5, 3, 1), (1, 6, 120)]
  spokes = List.filled_by(hub_size, i => (6, 7 + i, 1))
  map_of(7 + spokes.size, spokes + middle + around + more)
}

test "so has a map with a hub that a search no longer needs" {
  expect_plain_bytes(map_with_a_passed_hub([]), hub_size)
}

test "so has one with a quicker way to that hub, which is still too far" {
  expect_plain_bytes(map_with_a_passed_hub([(4, 6, 109)]), hub_size)
}

test "so has a continent" {
  expect_plain_bytes(continent.generate(1500, 2), each(30, 200, default_witness_limit))
}

test "so has a map whose times outgrow 32 bits part of the way through" {
  ring = map_of(60, List.filled_by(60, i => (i, (i + 1) % 60, (1 << 29) + i)))
  var narrow = Builder<u32>.new(ring, default_witness_limit)
  while narrow.overlay.will_stay_narrow() { narrow.run_round() }
  expect narrow.rounds > 0 and narrow.overlay.node_count > 0
  expect_plain_bytes(ring, default_witness_limit)
}
