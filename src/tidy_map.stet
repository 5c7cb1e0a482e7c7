// Reads a map quickly, on all cores, if it's laid out just as RoadMap.to_text writes it. Anything
// else, such as an extra space, a very long line or a mistake, is left to RoadMap.parse.
import cores
import ./pieces { Source, Span }
import ./road_map { Road, RoadMap, Seconds, max_junctions }

const default_piece_size = 256 * 1024

// How far a piece is read past its end, to finish its last line.
const overlap = 4096

const word_size = 8

// About how many bytes of a large map there are for each road.
const usual_road_size = 16

type Untidy {}

// The roads on a piece's lines, which are those of the junctions from `first` up to `end`. They
// fit on a map of `least_count` junctions.
type Lines { first: Int, end: Int, least_count: Int, roads: List<Road> }
  claim are_on_map(@roads, @least_count)

// If this returns a map, it's the one that RoadMap.parse would.
pub fn read_pieces(file: Source, piece_size: Size = default_piece_size) -> RoadMap? {
  require piece_size > 0
  claim never panics

  size = file.byte_count()
  top = try file.piece(Span { at: 0, end: min(size, overlap) })
  (header, some(_)) = top.cut('\n') else return none
  junction_count = try road_map.parse_header(header)

  spans = Span { at: header.size, end: size }.parts(piece_size)
  pieces = cores.map(spans, span => {
    text = file.piece(Span { ..span, end: min(span.end + overlap, size) }) else fail Untidy {}
    lines_in(text, span.end - span.at, is_last: span.end + overlap >= size)
  }) catch _ {
    return none
  }

  var roads = List<Road>(), next = 0
  roads.reserve(size / usual_road_size)
  for lines in take pieces {
    if lines.first == lines.end { continue }
    if lines.first != next or lines.least_count > junction_count { return none }
    roads.extend(lines.roads)
    next = lines.end
  }

  if next == junction_count { RoadMap { junction_count, roads } } else { none }
}

spec fn are_on_map(roads: [Road], junction_count: Int) -> Bool {
  every road in roads { road.from < junction_count and road.to < junction_count }
}

// Reads each line that follows a line feed in the first `size` bytes.
fn lines_in(take text: List<u8>, size: Int, is_last: Bool) -> Lines {
  var at = text.find_or_end('\n') + 1
  end = if is_last { min(size, text.size - 1) } else { size }
  text.grow_by(word_size, 0)  // This ends any line that's cut short, and leaves room to read words.

  if at > end { return Lines { first: 0, end: 0, least_count: 0, roads: [] } }

  first = number_at(text, at).0
  var roads = List<Road>(), next: Int = first, highest = 0
  roads.reserve(size / usual_road_size)
  while at <= end {
    invariant are_on_map(roads, highest + 1)

    (from, colon) = number_at(text, at)
    if from != next or from >= max_junctions or text[colon] != ':' { fail Untidy {} }
    at = colon + 1
    while text[at] == ' ' {
      invariant are_on_map(roads, highest + 1)

      (to, slash) = number_at(text, at + 1)
      if to >= max_junctions or text[slash] != '/' { fail Untidy {} }
      (time, after) = number_at(text, slash + 1)
      roads.push(Road {
        from: u32(from),
        to: u32(to),
        seconds: Seconds.of(time) else fail Untidy {},
      })

      highest = max(highest, max(from, to))
      at = after
    }

    if text[at] != '\n' { fail Untidy {} }
    at += 1
    next += 1
  }

  Lines { first, end: next, least_count: highest + 1, roads }
}

// Returns a number, and where it ends. Up to seven digits are read at once.
inline fn number_at(text: [u8], at: Int) -> (Size, Int) {
  digits = (text.le64(at) else fail Untidy {}) ^ 0x3030_3030_3030_3030
  others = ((digits +% 0x7676_7676_7676_7676) | digits) & 0x8080_8080_8080_8080
  count = others.trailing_zeros() / 8
  if not 0 < count < word_size { return long_number_at(text, at) }

  singles = digits <<% (64 - 8 * count)
  pairs = ((singles *% (10 << 8 | 1)) >> 8) & 0x00ff_00ff_00ff_00ff
  fours = ((pairs *% (100 << 16 | 1)) >> 16) & 0x0000_ffff_0000_ffff
  (Int((fours *% (10_000 << 32 | 1)) >> 32), at + count)
}

fn long_number_at(text: [u8], at: Int) -> (Size, Int) {
  end = text.skip(at, ascii_set("0123456789"))
  (Size.of(text[at..end].parse_digits(10) else fail Untidy {}) else fail Untidy {}, end)
}
