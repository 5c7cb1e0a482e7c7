// The file that holds a hierarchy. Every number is little-endian, and there's no padding.
//
//   8 bytes    CYCLECH1
//   4 bytes    the number of junctions
//   8 bytes    the number of links
//   8 bytes    for each rank: its junction (4), and how many links it has (4)
//   16 bytes   for each link, by rank: the rank that it leads to (4), the rank that it goes by way
//              of, or all ones for a road (4), and its time in seconds (8)
//   4 bytes    the CRC-32 of all that comes before
import crc
import ./hierarchy { Hierarchy }
import ./overlay { Link }
import ./road_map { JunctionCount }

const magic = "CYCLECH1"
const header_size = 20
const rank_size = 8
const link_size = 16
const checksum_size = 4

pub table Damage | message: Str {
  wrong_kind     | "it isn't a hierarchy file"
  wrong_size     | "its size doesn't match its header"
  wrong_checksum | "its checksum is wrong"
  unsound        | "its junctions and links don't form a hierarchy"
}

pub fn encode(hierarchy: Hierarchy) -> List<u8> {
  var file = List<u8>()
  file.reserve(file_size(hierarchy.junction_count(), hierarchy.links.size))
  file.extend(magic)
  file.put_le32(u32(hierarchy.junction_count()))
  file.put_le64(u64(hierarchy.links.size))
  for rank, junction in hierarchy.junctions {
    file.put_le32(junction)
    file.put_le32(u32(hierarchy.links_of(rank).size))
  }

  for link in hierarchy.links {
    file.put_le32(link.to)
    file.put_le32(link.via)
    file.put_le64(u64(link.seconds))
  }

  file.put_le32(crc.crc32(0, file))
  file
}

pub fn decode(file: [u8]) -> Hierarchy fails Damage {
  claim never panics
  claim if succeeds { result.is_sound() }

  if not file.starts_with(magic) { fail :wrong_kind }
  if file.size < header_size + checksum_size { fail :wrong_size }
  junction_count = JunctionCount.of(file.load_le32(8)) else fail :wrong_size
  link_count = Size.of(file.load_le64(12)) else fail :wrong_size
  if file.size != file_size(junction_count, link_count) { fail :wrong_size }

  checksum_at = file.size - checksum_size
  if file.load_le32(checksum_at) != crc.crc32(0, file[..checksum_at]) { fail :wrong_checksum }

  var junctions = List<u32>(), starts: List<Int> = [0], end = 0
  for rank in 0..junction_count {
    at = header_size + rank * rank_size
    junctions.push(file.load_le32(at))
    end += file.load_le32(at + 4)
    if end > link_count { fail :unsound }
    starts.push(end)
  }

  var links = List<Link>()
  for index in 0..link_count {
    at = header_size + junction_count * rank_size + index * link_size
    seconds = Int.of(file.load_le64(at + 8)) else fail :unsound
    links.push(Link { to: file.load_le32(at), via: file.load_le32(at + 4), seconds })
  }

  hierarchy = Hierarchy { junctions, starts, links }
  if not hierarchy.is_sound() { fail :unsound }
  hierarchy
}

fn file_size(junction_count: Size, link_count: Size) -> Int {
  header_size + junction_count * rank_size + link_count * link_size + checksum_size
}
