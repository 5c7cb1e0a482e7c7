// The file that holds a hierarchy. Every number is little-endian, and there's no padding.
//
//   8 bytes    CYCLECH1
//   4 bytes    the number of junctions
//   8 bytes    the number of links
//   8 bytes    for each rank: its junction (4), and how many links it has (4)
//   16 bytes   for each link, by rank: the rank that it leads to (4), the rank that it goes by way
//              of, or all ones for a road (4), and its time in seconds (8)
//   4 bytes    the CRC-32 of all that comes before
import cores
import crc
import parallel
import ./checksum
import ./hierarchy { Hierarchy, Section, section_size }
import ./numbers { Numbers }
import ./page { no_junction }
import ./pieces { Source, Span }
import ./road_map { JunctionCount }
import ./soundness

const magic = "CYCLECH1"
const header_size = 20
const rank_size = 8
const link_size = 16
const checksum_size = 4

// How many sections are encoded before they're written, which keeps the whole file out of memory.
const sections_at_once = 32

// Rows of up to this many links are sorted with one vector.
const lanes = 8

pub table Damage | message: Str {
  wrong_kind     | "it isn't a hierarchy file"
  wrong_size     | "its size doesn't match its header"
  wrong_checksum | "its checksum is wrong"
  unsound        | "its junctions and links don't form a hierarchy"
}

// Passes the file to `add`, a piece at a time. The sections have a row for each junction, in order
// of rank, and their links lead to junctions, in any order.
pub fn write<E>(sections: [Section], add: fn([u8]) fails E) fails E uses nothing {
  ranks = ranks_of(sections)
  var header = copy magic.bytes
  header.put_le32(u32(ranks.size))
  header.put_le64(u64(sections.sum(section => section.tos.size)))
  add(header)

  var sum = crc.crc32(0, header)
  write_sections(sections, rank_entries, add, edit sum)
  write_sections(sections, section => link_entries(section, ranks), add, edit sum)
  add(sum.le_bytes())
}

fn write_sections<E>(
  sections: [Section],
  encode: pure fn(Section) -> List<u8>,
  add: fn([u8]) fails E,
  edit sum: u32,
) fails E {
  for batch in sections.chunks(sections_at_once) {
    for piece in parallel.map(batch, encode) {
      sum = crc.crc32(sum, piece)
      add(piece)
    }
  }
}

// Returns each junction's rank.
fn ranks_of(sections: [Section]) -> List<u32> {
  var ranks = List.filled(sections.sum(section => section.junctions.size), u32(0)), rank = u32(0)
  for section in sections {
    for junction in section.junctions {
      ranks[junction] = rank
      rank += 1
    }
  }

  ranks
}

fn rank_entries(section: Section) -> List<u8> {
  var piece = List.filled(section.junctions.size * rank_size, u8(0))
  for row, junction in section.junctions {
    (start, end) = section.span(row)
    piece.store_le32(row * rank_size, junction)
    piece.store_le32(row * rank_size + 4, u32(end - start))
  }

  piece
}

simd fn link_entries(section: Section, ranks: [u32]) -> List<u8> {
  // These lookups miss the cache, so they have loops of their own, in which many can overlap.
  var tos = List.filled(section.tos.size + lanes, u32(0))
  for index, to in section.tos { tos[index] = ranks[to] }
  vias = List.filled_by(section.tos.size, index => {
    via = section.via_at(index)
    road_mask = if via == no_junction { no_junction } else { 0 }
    ranks[via & ~road_mask] | road_mask
  })

  var piece = List.filled(section.tos.size * link_size, u8(0))
  for row in 0..section.junctions.size {
    (start, end) = section.span(row)
    for index in start..end {
      position = start + count_below(tos[start..], end - start, tos[index])
      edit entry = piece.chunk(position, link_size)
      entry.store_le32(0, tos[index])
      entry.store_le32(4, vias[index])
      entry.store_le64(8, u64(section.times.at(index)))
    }
  }

  piece
}

// Returns how many of the first `size` ranks are below `limit`.
inline fn count_below(ranks: [u32], size: Int, limit: u32) -> Int {
  require ranks.size >= lanes

  if size > lanes { return ranks[..size].count(rank => rank < limit) }
  var below: u32 = 0
  for k in 0..lanes {
    below |= if ranks[k] < limit { u32(1) << k } else { 0 }
  }

  (below & ((u32(1) << size) - 1)).count_ones()
}

pub fn decode(file: [u8]) -> Hierarchy fails Damage {
  claim never panics
  claim if succeeds { soundness.is_sound(result) and result.is_well_formed() }

  _ = offsets_of(file.first_items(header_size), file.size)
  if read_pieces(:in_memory(file)) is some(hierarchy) { return hierarchy }
  checksum_at = file.size - checksum_size
  if file.load_le32(checksum_at) != crc.crc32(0, file[..checksum_at]) { fail :wrong_checksum }
  fail :unsound
}

// Returns none if the file is damaged or can't be read. Each section is read on any core.
pub fn read_pieces(file: Source) -> Hierarchy? {
  claim never panics
  claim if result is some(hierarchy) {
    soundness.is_sound(hierarchy) and hierarchy.is_well_formed()
  }

  header = try file.piece(Span { at: 0, end: header_size })
  Offsets { links_at, checksum_at } = offsets_of(header, file.byte_count()) catch _ { return none }
  footer = try file.piece(Span { at: checksum_at, end: file.byte_count() })
  var unmatched = (try footer.le32(0)) ^ checksum.share(header, checksum_at - header_size)

  rank_spans = Span { at: header_size, end: links_at }.parts(section_size * rank_size)
  all_rows = try read_spans(file, rank_spans, checksum_at, edit unmatched, piece => rows_of(piece))
  var link_spans = List<Span>(), at = links_at
  for Rows { link_count, .. } in all_rows {
    invariant every span in link_spans { span.end <= checksum_at }

    if not 0 <= link_count <= (checksum_at - at) / link_size { return none }
    link_spans.push(Span { at, end: at + link_count * link_size })
    at += link_count * link_size
  }

  if at != checksum_at { return none }
  var all_links = try read_spans(file, link_spans, checksum_at, edit unmatched, links_of)
  if unmatched != 0 { return none }

  var sections = List<Section>()
  all_links.reverse()
  for Rows { junctions, starts, .. } in take all_rows {
    Links { tos, vias, times } = try all_links.pop()
    sections.push(Section { junctions, starts, tos, vias, times })
  }

  hierarchy = Hierarchy { sections }
  if soundness.is_sound(hierarchy) { hierarchy } else { none }
}

data Offsets { links_at: Size, checksum_at: Size }

fn offsets_of(header: [u8], file_size: Size) -> Offsets fails Damage {
  if not header.starts_with(magic) { fail :wrong_kind }
  if header.size < header_size { fail :wrong_size }
  junction_count = JunctionCount.of(header.load_le32(8)) else fail :wrong_size
  link_count = Size.of(header.load_le64(12)) else fail :wrong_size
  links_at = header_size + junction_count * rank_size
  if file_size != links_at + link_count * link_size + checksum_size { fail :wrong_size }
  Offsets { links_at, checksum_at: file_size - checksum_size }
}

type Unreadable {}

// Decodes each span, and takes its share of the checksum out of `unmatched`.
inline fn read_spans<T: Copy + Owned>(
  file: Source,
  spans: [Span],
  checksum_at: Size,
  edit unmatched: u32,
  decode_span: pure fn([u8]) -> T,
) -> List<T>? {
  results = cores.map(spans, span => {
    piece = file.piece(span) else fail Unreadable {}
    (checksum.share(piece, checksum_at - span.end), decode_span(piece))
  }) catch _ {
    return none
  }

  var decoded = List<T>()
  for (share, value) in take results {
    unmatched ^= share
    decoded.push(value)
  }

  decoded
}

// The two halves of a section.
data Rows { junctions: List<u32>, starts: Numbers, link_count: Int }
data Links { tos: List<u32>, vias: List<u32>, times: Numbers }

simd fn rows_of(entries: [u8]) -> Rows {
  require entries.size <= section_size * rank_size

  count = entries.size / rank_size
  var starts = List.filled(count + 1, 0), end = 0
  for row in 0..count {
    end += entries.load_le32(row * rank_size + 4)
    starts[row + 1] = end
  }

  Rows {
    junctions: List.filled_by(count, row => entries.load_le32(row * rank_size)),
    starts: Numbers.of(starts),
    link_count: end,
  }
}

// A time that's too large for an Int comes out negative, which makes the hierarchy unsound.
simd fn links_of(entries: [u8]) -> Links {
  count = entries.size / link_size
  var vias = List.filled_by(count, at => entries.load_le32(at * link_size + 4))
  if vias.all(via => via == no_junction) { vias = [] }
  Links {
    tos: List.filled_by(count, at => entries.load_le32(at * link_size)),
    vias,
    times: Numbers.filled_by(count, at => Int.wrap(entries.load_le64(at * link_size + 8))),
  }
}
