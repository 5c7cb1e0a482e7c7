import ./small_maps { Sketch, map_of }

const sample = "junctions 3\n0: 1/40 2/95\n1: 2/30\n2:\n"

test "the format, worked by hand" {
  map = map_of(3, [(0, 1, 40), (0, 2, 95), (1, 2, 30)])
  expect map.to_text() == sample
  expect RoadMap.parse(sample) == map
  expect RoadMap.parse(sample.replace("\n", " \r\n") + "\n") == map
}

test "a map reads back with the same roads" (sketch: Sketch) {
  map = sketch.road_map()
  read_back = RoadMap.parse(map.to_text())
  expect read_back.junction_count == map.junction_count
  expect read_back.roads == map.roads.sorted_by(road => road.from)
}

test "a map that's cut short anywhere is refused" {
  for size in 0..sample.size - 1 { expect RoadMap.parse(sample[..size]) fails Malformed { .. } }
}

fn refusal(text: Str) -> (Int, Problem)? {
  _ = RoadMap.parse(text) catch e { return (e.line_number, e.problem) }
  none
}

test "a refusal says what's wrong, and where" {
  expect refusal("") == (1, :bad_header)
  expect refusal("junctions 0") == (1, :bad_header)
  expect refusal("junctions 1073741825") == (1, :bad_header)
  expect refusal("junctions 1073741824\n0:") == (3, :missing_lines)
  expect refusal("junctions 1\n0:\n1:") == (3, :extra_lines)
  expect refusal("junctions 2\n1:\n0:") == (2, :wrong_junction)
  expect refusal("junctions 2\n0:\n1 0/5") == (3, :wrong_junction)
  expect refusal("junctions 2\n0: 1\n1:") == (2, :bad_road)
  expect refusal("junctions 2\n0: 1/-5\n1:") == (2, :bad_road)
  expect refusal("junctions 2\n0: 2/5\n1:") == (2, :unknown_end)
  expect refusal("junctions 2\n0: 1/0\n1:") == (2, :bad_time)
  expect refusal("junctions 2\n0: 1/4294967296\n1:") == (2, :bad_time)
  expect refusal("junctions 2\n0: 1/4294967295\n1:") is none
}
