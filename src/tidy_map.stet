// Reads a map quickly, on all cores, if it's laid out just as RoadMap.to_text writes it. Anything
// else, such as an extra space, a very long line or a mistake, is left to RoadMap.parse.
import cores
import io
import ./map_text { all_roads, are_lines, are_on_map, is_line, roads_on, spells }
import ./pieces { Source, Span }
import ./road_map { JunctionCount, Road, RoadMap, Seconds, max_junctions }

part proofs/tidy_map

const default_piece_size = 256 * 1024

// How far a piece is read past its end, to finish its last line.
const overlap = 4096

const word_size = 8

// About how many bytes of a large map there are for each road.
const usual_road_size = 16

type Untidy {}

// The roads on a piece's lines, which are those of the junctions from `first` up to `end`. They
// fit on a map of `least_count` junctions.
type Lines {
  first: Int,
  end: Int,
  least_count: Int,
  roads: List<Road>,
  lines: ProofOnly<List<List<u8>>>,
}
  claim are_on_map(@roads, @least_count)
  claim @lines.size == @end - @first and are_tidy(@lines, @first, @roads)

pub fn read_pieces(file: Source, piece_size: Size = default_piece_size) -> RoadMap? {
  require piece_size > 0
  claim never panics
  claim never uses files except [files.read]

  // If this returns a map, it's the one that RoadMap.parse would, by `is_what_parse_gives`.
  claim if file is :in_memory(contents) and result is some(map) {
    spells(contents, map.junction_count, map.roads)
  }

  claim every contents: List<u8> {
    if file is :on_disk(opened, size)
        and size == contents.size
        and io.holds(opened.name, contents)
        and result is some(map) {
      spells(contents, map.junction_count, map.roads)
    }
  }

  size = file.byte_count()
  top = try file.piece(Span { at: 0, end: min(size, overlap) })
  (header, some(_)) = top.cut('\n') else return none
  junction_count = try road_map.parse_header(header)
  if (try header.last()) <= ' ' { return none }

  spans = Span { at: header.size, end: size }.parts(piece_size)
  pieces = cores.map(spans, span => read_span(file, span)) catch _ { return none }
  spec all = pieces
  prove every span in spans { span.at < span.end <= size }
  prove file is not :in_memory(bytes) or every at, span in spans { all[at].are_in(bytes, span) }
  prove every contents: List<u8> {
    if file is :on_disk(opened, _) and size == contents.size and io.holds(opened.name, contents) {
      every at, span in spans { all[at].are_in(contents, span) }
    }
  }

  map = try join(pieces, junction_count, size)
  prove file is not :in_memory(bytes) or spells(bytes, map.junction_count, map.roads) by {
    if file is :in_memory(contents) { spells_the_map(contents, header, all, spans, map) }
  }

  prove every contents: List<u8> {
    if file is :on_disk(opened, _) and size == contents.size and io.holds(opened.name, contents) {
      spells(contents, map.junction_count, map.roads)
    }
  } by {
    spells_the_map(contents, header, all, spans, map)
  }

  map
}

pub proof fn is_what_parse_gives(text: [u8], map: RoadMap) {
  require spells(text, map.junction_count, map.roads)
  claim RoadMap.parse(text) == map
}

fn read_span(file: Source, span: Span) -> Lines {
  claim every contents: List<u8> {
    if succeeds
        and file is :on_disk(opened, size)
        and size == contents.size
        and io.holds(opened.name, contents)
        and span.at < span.end <= size {
      result.are_in(contents, span)
    }
  }

  claim if succeeds and file is :in_memory(contents) and span.at < span.end <= contents.size {
    result.are_in(contents, span)
  }

  size = file.byte_count()
  text = file.piece(Span { ..span, end: min(span.end + overlap, size) }) else fail Untidy {}
  lines_in(text, span.end - span.at, is_last: span.end + overlap >= size)
}

fn join(take pieces: List<Lines>, junction_count: JunctionCount, file_size: Size) -> RoadMap? {
  spec lines = all_lines(old pieces, (old pieces).size)
  claim if result is some(map) {
    map.junction_count == junction_count
      and lines.size == junction_count
      and are_tidy(lines, 0, map.roads)
  }

  var roads = List<Road>(), next = 0
  roads.reserve(file_size / usual_road_size)
  for count, piece in take pieces {
    invariant all_lines(old pieces, count).size == next
      and are_tidy(all_lines(old pieces, count), 0, roads)

    if piece.first == piece.end { continue }
    if piece.first != next or piece.least_count > junction_count { return none }
    roads.extend(piece.roads)
    next = piece.end
  }

  if next == junction_count { RoadMap { junction_count, roads } } else { none }
}

// Reads each line that follows a line feed in the first `size` bytes.
fn lines_in(take text: List<u8>, size: Int, is_last: Bool) -> Lines {
  claim if succeeds {
    are_found_in(
      result.lines,
      old text,
      if is_last { min(size, (old text).size - 1) } else { size },
    )
  }

  var at = text.find_or_end('\n') + 1
  end = if is_last { min(size, text.size - 1) } else { size }
  text.grow_by(word_size, 0)  // This ends any line that's cut short, and leaves room to read words.

  if at > end {
    return Lines { first: 0, end: 0, least_count: 0, roads: [], lines: proof_only([]) }
  }

  first = number_at(text, at).0
  var roads = List<Road>(), next: Int = first, highest = 0
  roads.reserve(size / usual_road_size)
  spec start = at
  spec var lines: [[u8]] = []
  while at <= end {
    invariant are_on_map(roads, highest + 1)
      and lines.size == next - first
      and are_tidy(lines, first, roads)
    invariant start <= at <= text.size
      and text[start..at] == text_of(lines)
      and (lines.size > 0 or at == start)
    invariant lines.size == 0
      or (text[at - 1] == '\n' and every i in end..at - 1 { text[i] != '\n' })

    spec line_start = at
    at = read_line(text, at, next, edit roads, edit highest)
    spec line = text[line_start..at - 1]
    spec lines = lines + [line]
    next += 1
  }

  Lines { first, end: next, least_count: highest + 1, roads, lines: proof_only(lines) }
}

// Reads a junction's line, and returns where the next one starts.
inline fn read_line(
  text: [u8],
  start: Int,
  junction: Int,
  edit roads: List<Road>,
  edit highest: Int,
) -> Int {
  proved require are_on_map(roads, highest + 1), 0 <= highest < max_junctions
  claim if succeeds {
    0 <= start < result <= text.size
      and text[result - 1] == '\n'
      and is_tidy_line(text[start..result - 1])
      and is_line(text[start..result - 1], junction)
      and roads == old roads + roads_on(text[start..result - 1])
  }

  claim if succeeds {
    are_on_map(roads, highest + 1) and 0 <= highest < max_junctions and junction < max_junctions
  }

  (from, colon) = number_at(text, start)
  if from != junction or from >= max_junctions or text[colon] != ':' { fail Untidy {} }
  var at = colon + 1
  spec var added: [Road] = []
  while text[at] == ' ' {
    invariant roads == old roads + added and is_line_so_far(text, start, colon, at, from, added)

    (to, slash) = number_at(text, at + 1)
    if to >= max_junctions or text[slash] != '/' { fail Untidy {} }
    (time, after) = number_at(text, slash + 1)
    road = Road { from: u32(from), to: u32(to), seconds: Seconds.of(time) else fail Untidy {} }
    proof adds_a_road(text, start, colon, at, slash, after, added, road)
    spec added = added + [road]
    roads.push(road)
    highest = max(highest, max(from, to))
    at = after
  }

  if text[at] != '\n' { fail Untidy {} }
  proof ends_a_line(text, start, colon, at, from, added)
  at + 1
}

// Returns a number, and where it ends. Up to seven digits are read at once.
inline fn number_at(text: [u8], at: Int) -> (Size, Int) {
  claim if succeeds { is_number(text, at, result.1, result.0) }

  word = text.le64(at) else fail Untidy {}
  count = digit_count(word)
  if not 0 < count < word_size { return long_number_at(text, at) }

  digits = word ^ 0x3030_3030_3030_3030
  singles = digits <<% (64 - 8 * count)
  proof loaded_word_has_bytes(text, at)
  proof shifts_bytes(digits, count)
  prove every k in 0..word_size { k >= count or byte_at(digits, k) == byte_at(word, k) - 48 }
  proof is_short_number(text, at, count, singles)
  (eight_digits(singles), at + count)
}

// Returns how many of a word's bytes are digits, before the first that isn't.
inline fn digit_count(word: u64) -> Int {
  claim every k in 0..word_size { k >= result or '0' <= byte_of(word, k) <= '9' }

  digits = word ^ 0x3030_3030_3030_3030
  others = ((digits +% 0x7676_7676_7676_7676) | digits) & 0x8080_8080_8080_8080
  others.trailing_zeros() / 8
}

inline fn eight_digits(singles: u64) -> Size {
  proved require every k in 0..word_size { byte_of(singles, k) <= 9 }
  claim result == value_of(singles)

  pairs = ((singles *% (10 << 8 | 1)) >> 8) & 0x00ff_00ff_00ff_00ff
  fours = ((pairs *% (100 << 16 | 1)) >> 16) & 0x0000_ffff_0000_ffff
  Int((fours *% (10_000 << 32 | 1)) >> 32)
}

fn long_number_at(text: [u8], at: Int) -> (Size, Int) {
  claim if succeeds { is_number(text, at, result.1, result.0) }

  end = text.skip(at, ascii_set("0123456789"))
  (Size.of(text[at..end].parse_digits(10) else fail Untidy {}) else fail Untidy {}, end)
}
