// The file that holds a hierarchy. Every number is little-endian, and there's no padding.
//
//   8 bytes    CYCLECH1
//   4 bytes    the number of junctions
//   8 bytes    the number of links
//   8 bytes    for each rank: its junction (4), and how many links it has (4)
//   16 bytes   for each link, by rank: the rank that it leads to (4), the rank that it goes by way
//              of, or all ones for a road (4), and its time in seconds (8)
//   4 bytes    the CRC-32 of all that comes before
import crc
import parallel
import ./hierarchy { Hierarchy, Section, section_size }
import ./numbers { Numbers }
import ./page { AnyPage, Page, Width, no_junction }
import ./road_map { JunctionCount }
import ./soundness

const magic = "CYCLECH1"
const header_size = 20
const rank_size = 8
const link_size = 16
const checksum_size = 4

// How many pages are encoded before they're written, which keeps the whole file out of memory.
const pages_at_once = 32

// Rows of up to this many links are sorted with one vector.
const lanes = 8

pub table Damage | message: Str {
  wrong_kind     | "it isn't a hierarchy file"
  wrong_size     | "its size doesn't match its header"
  wrong_checksum | "its checksum is wrong"
  unsound        | "its junctions and links don't form a hierarchy"
}

// Passes the file to `add`, a piece at a time. The pages have a row for each junction, in order of
// rank, and their links lead to junctions, in any order.
pub fn write<E>(pages: [AnyPage], add: fn([u8]) fails E) fails E {
  ranks = ranks_of(pages)
  var header = copy magic.bytes
  header.put_le32(u32(ranks.size))
  header.put_le64(u64(pages.sum(page => page.link_count())))
  add(header)

  var checksum = crc.crc32(0, header)
  write_pages(pages, encode_ranks, add, edit checksum)
  write_pages(pages, page => encode_links(page, ranks), add, edit checksum)
  add(checksum.le_bytes())
}

fn write_pages<E>(
  pages: [AnyPage],
  encode: pure fn(AnyPage) -> List<u8>,
  add: fn([u8]) fails E,
  edit checksum: u32,
) fails E {
  for batch in pages.chunks(pages_at_once) {
    for piece in parallel.map(batch, encode) {
      checksum = crc.crc32(checksum, piece)
      add(piece)
    }
  }
}

// Returns each junction's rank.
fn ranks_of(pages: [AnyPage]) -> List<u32> {
  var ranks = List.filled(pages.sum(page => page.junctions().size), u32(0)), rank = u32(0)
  for page in pages {
    for junction in page.junctions() {
      ranks[junction] = rank
      rank += 1
    }
  }

  ranks
}

fn encode_ranks(page: AnyPage) -> List<u8> {
  match page {
    :narrow(rows) => rank_entries(rows)
    :wide(rows) => rank_entries(rows)
  }
}

fn encode_links(page: AnyPage, ranks: [u32]) -> List<u8> {
  match page {
    :narrow(rows) => link_entries(rows, ranks)
    :wide(rows) => link_entries(rows, ranks)
  }
}

fn rank_entries<W: Width>(page: Page<W>) -> List<u8> {
  var piece = List.filled(page.row_count() * rank_size, u8(0))
  for row, junction in page.junctions {
    (start, end) = page.span(row)
    piece.store_le32(row * rank_size, junction)
    piece.store_le32(row * rank_size + 4, u32(end - start))
  }

  piece
}

simd fn link_entries<W: Width>(page: Page<W>, ranks: [u32]) -> List<u8> {
  // These lookups miss the cache, so they have loops of their own, in which many can overlap.
  var tos = List.filled(page.links.size + lanes, u32(0))
  for index, link in page.links { tos[index] = ranks[link.to] }
  vias = List.filled_by(page.links.size, index => {
    via = page.via_at(index)
    road_mask = if via == no_junction { no_junction } else { 0 }
    ranks[via & ~road_mask] | road_mask
  })

  var piece = List.filled(page.links.size * link_size, u8(0))
  for row in 0..page.row_count() {
    (start, end) = page.span(row)
    for index in start..end {
      place = start + count_below(tos[start..], end - start, tos[index])
      edit entry = piece.chunk(place, link_size)
      entry.store_le32(0, tos[index])
      entry.store_le32(4, vias[index])
      entry.store_le64(8, u64(page.links[index].time()))
    }
  }

  piece
}

// Returns how many of the first `size` ranks are below `limit`.
inline fn count_below(ranks: [u32], size: Int, limit: u32) -> Int {
  require ranks.size >= lanes

  if size > lanes { return ranks[..size].count(rank => rank < limit) }
  var below: u32 = 0
  for k in 0..lanes {
    below |= if ranks[k] < limit { u32(1) << k } else { 0 }
  }

  (below & ((u32(1) << size) - 1)).count_ones()
}

pub fn decode(file: [u8]) -> Hierarchy fails Damage {
  claim never panics
  claim if succeeds { soundness.is_sound(result) }

  if not file.starts_with(magic) { fail :wrong_kind }
  if file.size < header_size + checksum_size { fail :wrong_size }
  junction_count = JunctionCount.of(file.load_le32(8)) else fail :wrong_size
  link_count = Size.of(file.load_le64(12)) else fail :wrong_size
  if file.size != file_size(junction_count, link_count) { fail :wrong_size }

  checksum_at = file.size - checksum_size
  if file.load_le32(checksum_at) != crc.crc32(0, file[..checksum_at]) { fail :wrong_checksum }

  links_at = header_size + junction_count * rank_size
  var sections = List<Section>(), at = links_at
  for entries in file[header_size..links_at].chunks(section_size * rank_size) {
    rows = rows_of(entries)
    size = rows.link_count() * link_size
    if size > checksum_at - at { fail :unsound }
    sections.push(section_of(rows, file[at..at + size]))
    at += size
  }

  hierarchy = Hierarchy { sections }
  if at != checksum_at or not soundness.is_sound(hierarchy) { fail :unsound }
  hierarchy
}

// A section that doesn't have its links yet.
data Rows { junctions: List<u32>, starts: Numbers }

fn Rows.link_count(self) -> Int { @starts.at(@junctions.size) }

simd fn rows_of(entries: [u8]) -> Rows {
  count = entries.size / rank_size
  var starts = List.filled(count + 1, 0), end = 0
  for row in 0..count {
    end += entries.load_le32(row * rank_size + 4)
    starts[row + 1] = end
  }

  Rows {
    junctions: List.filled_by(count, row => entries.load_le32(row * rank_size)),
    starts: Numbers.filled_by(starts.size, row => starts[row]),
  }
}

// A time that's too large for an Int comes out negative, which makes the hierarchy unsound.
simd fn section_of(take rows: Rows, entries: [u8]) -> Section {
  Rows { junctions, starts } = take rows
  count = entries.size / link_size
  var vias = List.filled_by(count, at => entries.load_le32(at * link_size + 4))
  if vias.all(via => via == no_junction) { vias = [] }
  Section {
    junctions,
    starts,
    tos: List.filled_by(count, at => entries.load_le32(at * link_size)),
    vias,
    times: Numbers.filled_by(count, at => Int.wrap(entries.load_le64(at * link_size + 8))),
  }
}

fn file_size(junction_count: Size, link_count: Size) -> Int {
  header_size + junction_count * rank_size + link_count * link_size + checksum_size
}
