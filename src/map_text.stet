// What a map's text means, for both of its readers. Nothing here is ever run.
import ./road_map { Road, Seconds }

pub spec fn label_of(line: [u8]) -> Int { line.cut(':').0.parse_digits(10) else -1 }

pub spec fn words_of(line: [u8]) -> [[u8]] { (line.cut(':').1 else []).word_list() }

// The road that a word such as 2/30 stands for, on a junction's line.
pub spec fn road_of(word: [u8], from: Int) -> Road? {
  opaque
  (end, time) = word.cut('/')
  near = u32.of(from) else return none
  far = u32.of(end.parse_digits(10) else -1) else return none
  seconds = Seconds.of((time else []).parse_digits(10) else 0) else return none
  Road { from: near, to: far, seconds }
}

pub spec fn roads_of(words: [[u8]], from: Int) -> [Road] {
  words.flat_map(word => if road_of(word, from) is some(road) { [road] } else { [] })
}

pub spec fn are_roads(words: [[u8]], from: Int) -> Bool {
  every word in words { road_of(word, from) is not none }
}

pub spec fn is_line(line: [u8], junction: Int) -> Bool {
  opaque
  line.cut(':').1 is not none and label_of(line) == junction and are_roads(words_of(line), junction)
}

pub spec fn roads_on(line: [u8]) -> [Road] {
  opaque
  roads_of(words_of(line), label_of(line))
}

// Whether these are the lines of the junctions from `first` on.
pub spec fn are_lines(lines: [[u8]], first: Int) -> Bool {
  every at, line in lines { is_line(line, first + at) }
}

pub spec fn all_roads(lines: [[u8]]) -> [Road] { lines.flat_map(line => roads_on(line)) }

pub spec fn are_on_map(roads: [Road], junction_count: Int) -> Bool {
  every road in roads { road.from < junction_count and road.to < junction_count }
}

pub spec fn count_in(header: [u8]) -> Int {
  opaque
  if not header.starts_with("junctions ") { return 0 }
  header["junctions ".size..].trim().parse_digits(10) else 0
}

// Whether a text is a map with this many junctions, and just these roads, in this order.
pub spec fn spells(text: [u8], junction_count: Int, roads: [Road]) -> Bool {
  opaque
  lines = text.trim_end().line_list()
  junction_count > 0
    and lines.size == junction_count + 1
    and count_in(lines[0]) == junction_count
    and are_lines(lines[1..], 0)
    and all_roads(lines[1..]) == roads
    and are_on_map(roads, junction_count)
}
