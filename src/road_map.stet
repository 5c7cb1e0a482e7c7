// A map of junctions and two-way roads, and its file, which is text:
//
//   junctions 3
//   0: 1/40 2/95
//   1: 2/30
//   2:
//
// Each junction has a line, in order. The 1/40 on the first is a road from junction 0 to junction
// 1 that takes 40 seconds. A road is listed once, at either of its ends.
import ./map_text { all_roads, are_lines, are_on_map, is_line, roads_on, spells }

// With this many, the times of any two routes still add up within an Int.
pub const max_junctions = 1 << 30

pub type JunctionCount = Int where 1 <= it <= max_junctions
pub type Seconds = u32 where it >= 1
pub data Road { from: u32, to: u32, seconds: Seconds }

// Two junctions may have several roads between them, or no way between them at all.
pub data RoadMap { junction_count: JunctionCount, roads: List<Road> }
  where every road in roads { road.from < junction_count and road.to < junction_count }

pub spec fn Road.joins(self, a: Int, b: Int) -> Bool {
  (@from == a and @to == b) or (@from == b and @to == a)
}

pub spec fn Road.far_end(self, near: Int) -> Int {
  if @from == near { @to } else { @from }
}

// Whether each road starts where the one before it ends, all the way from one junction to another.
pub spec fn joins_up(roads: [Road], from: Int, to: Int) -> Bool {
  if roads.size == 0 { return from == to }
  roads[0].from == from
    and roads[roads.size - 1].to == to
    and every i in 1..roads.size { roads[i - 1].to == roads[i].from }
}

pub table Problem | message: Str {
  bad_header      | "expected `junctions` and a count from 1 to 1073741824"
  wrong_junction  | "expected the next junction's number and a colon"
  bad_road        | "expected a road, as JUNCTION/SECONDS"
  unknown_end     | "a road leads to a junction that isn't on the map"
  bad_time        | "a road has to take from 1 to 4294967295 seconds"
  missing_lines   | "the map ends before its last junction"
  extra_lines     | "the map goes on after its last junction"
}

pub data Malformed { line_number: Int, problem: Problem }

pub fn RoadMap.parse(text: [u8]) -> RoadMap fails Malformed {
  claim never panics

  // It accepts every map, and nothing else.
  claim if succeeds { spells(text, result.junction_count, result.roads) }
  claim if fails {
    every map: RoadMap { not spells(text, map.junction_count, map.roads) }
  }

  lines = text.trim_end().lines()
  junction_count = parse_header(lines.first() else [])
    else fail Malformed { line_number: 1, problem: :bad_header }

  var roads = List<Road>()
  for from in 0..junction_count {
    invariant every road in roads { road.from < junction_count and road.to < junction_count }
    invariant from < lines.size
      and are_lines(lines[1..from + 1], 0)
      and roads == all_roads(lines[1..from + 1])

    line_number = from + 2
    line = lines.get(from + 1) else fail Malformed { line_number, problem: :missing_lines }
    prove lines[1..from + 2] == lines[1..from + 1] + [line] and lines[1..][from] == line
    parse_junction(line, u32(from), junction_count, edit roads) catch problem {
      prove every road in roads_on(line) { all_roads(lines[1..]).has(road) }
      fail Malformed { line_number, problem }
    }
  }

  if lines.size > junction_count + 1 {
    fail Malformed { line_number: junction_count + 2, problem: :extra_lines }
  }

  RoadMap { junction_count, roads }
}

pub fn parse_header(line: [u8]) -> JunctionCount? {
  claim result == JunctionCount.of(map_text.count_in(line))

  digits = try line.strip_prefix("junctions ")
  JunctionCount.of(try digits.trim().parse_digits(10))
}

fn parse_junction(line: [u8], from: u32, junction_count: JunctionCount, edit roads: List<Road>) {
  proved require from < junction_count
  claim succeeds == (is_line(line, from) and are_on_map(roads_on(line), junction_count))
  claim if succeeds { roads == old roads + roads_on(line) }

  (label, some(rest)) = line.cut(':') else fail Problem.wrong_junction
  if label.parse_digits(10) != Int(from) { fail Problem.wrong_junction }

  spec words = map_text.words_of(line)
  prove roads_on(line) == map_text.roads_of(words, from)
  prove every word in words {
    map_text.road_of(word, from) is not some(road) or roads_on(line).has(road)
  }

  spec var done: [[u8]] = []
  for word in rest.words() {
    invariant done + _rest.remaining() == words and map_text.are_roads(done, from)
    invariant roads == old roads + map_text.roads_of(done, from)
      and are_on_map(map_text.roads_of(done, from), junction_count)

    prove words[done.size] == word
    roads.push(parse_road(word, from, junction_count))
    spec done = done + [word]
  }
}

fn parse_road(word: [u8], from: u32, junction_count: JunctionCount) -> Road {
  claim succeeds == (map_text.road_of(word, from) is some(road) and road.to < junction_count)
  claim if succeeds {
    map_text.road_of(word, from) == result and result.from == from
  }

  (end, some(time)) = word.cut('/') else fail Problem.bad_road
  to = end.parse_digits(10) else fail Problem.bad_road
  number = time.parse_digits(10) else fail Problem.bad_road
  if to >= junction_count { fail Problem.unknown_end }
  seconds = Seconds.of(number) else fail Problem.bad_time
  Road { from, to: u32(to), seconds }
}

pub fn RoadMap.to_text(self) -> Text {
  roads = @roads.sorted_by(road => road.from)
  var text = "junctions {@junction_count}\n", next = 0
  for junction in 0..@junction_count {
    text.add("{junction}:")
    while roads.get(next) is some(road) and road.from == junction {
      text.add(" {road.to}/{road.seconds}")
      next += 1
    }

    text.add("\n")
  }

  text
}
