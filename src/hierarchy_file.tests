import codec
import random
import ./continent
import ./contraction { default_witness_limit }
import ./hierarchy { SectionLink }
import ./plain_contraction
import ./plain_hierarchy { PlainHierarchy }
import ./road_map { RoadMap }
import ./routing
import ./small_maps { Sketch, encode, file_of, tangle }

fn sample() -> List<u8> { file_of(continent.generate(12, 1), 0) }

test "the format, worked by hand" {
  pair = Section {
    junctions: [1, 0],
    starts: Numbers.of([0, 1, 1]),
    tos: [0],
    vias: [no_junction],
    times: Numbers.of([0x0102]),
  }

  expected = [
    "4359434c45434831 02000000 0100000000000000",
    "01000000 01000000 00000000 00000000",
    "01000000 ffffffff 0201000000000000",
    "5f8a2f75",
  ]

  expect codec.hex(encode([pair])) == expected.join("").replace(" ", "")
}

fn expect_read_back(plain: PlainHierarchy) {
  read_back = decode(plain.file())
  expect read_back.junction_count() == plain.rows.size
  for rank, row in plain.rows {
    expect read_back.junction_at(rank) == plain.junctions[rank] and read_back.links_of(rank) == row
  }
}

test "a hierarchy reads back the same" (sketch: Sketch) {
  expect_read_back(plain_contraction.build(sketch.road_map(), default_witness_limit).0)
}

test "so does one of several sections, whether or not its times are short" {
  expect_read_back(plain_hierarchy.ring(section_size + 9, each(1, 0xffff_ffff)))
}

// No claim covers the way from a build's rows to a loaded hierarchy, which is `exactness.stores`.
fn expect_stored(map: RoadMap, witness_limit: Size) {
  sections = contraction.build(map, witness_limit).sections
  loaded = decode(encode(sections))
  var rank = 0
  for section in sections {
    for row, junction in section.junctions {
      (start, end) = section.span(row)
      built = List.filled_by(end - start, at => section.link_at(start + at))
      stored = loaded.links_of(rank).map(link => SectionLink {
        to: loaded.junction_at(link.to),
        via: if link.via == no_junction { no_junction } else { loaded.junction_at(link.via) },
        seconds: link.seconds,
      })

      expect loaded.junction_at(rank) == junction
      expect stored.sorted_by(link => link.to) == built.sorted_by(link => link.to)
      rank += 1
    }
  }

  expect loaded.junction_count() == rank
}

test "a file has just the rows that were built, however long they and their times are" (
  seed: u64,
  limit: u8,
) {
  var rng = random.new(seed)
  road_count = rng.below(150)
  expect_stored(tangle(edit rng, 30, road_count), limit)
}

test "so has one that's written in several batches, and read in other sections" {
  map = continent.generate(2 * section_size + 5, 6)
  expect contraction.build(map, default_witness_limit).sections.size > sections_at_once
  expect_stored(map, default_witness_limit)
}

test "a time that's too large for an Int is refused" {
  var bend = plain_hierarchy.bend()
  bend.rows[0][0].seconds += Int.min_value()
  bend.rows[1][0].seconds += Int.min_value()
  expect decode(bend.file()) fails :unsound
}

test "a file that's cut short, extended or changed in any byte is refused" {
  file = sample()
  for size in 0..file.size {
    if size < 8 {
      expect decode(file[..size]) fails :wrong_kind
    } else {
      expect decode(file[..size]) fails :wrong_size
    }
  }

  expect decode(file + [0]) fails :wrong_size
  for at in 0..file.size {
    var changed = copy file
    changed[at] ^= 0x10
    if at < 8 {
      expect decode(changed) fails :wrong_kind
    } else if at < header_size {
      expect decode(changed) fails :wrong_size
    } else {
      expect decode(changed) fails :wrong_checksum
    }
  }
}

test "a forgery with a good checksum is refused, or else is safe to query" (
  changes: List<(u16, u8)>,
) {
  var body = sample()
  body.truncate(body.size - checksum_size)
  for (at, byte) in changes.first_items(2) {
    body[header_size + Int(at) % (body.size - header_size)] = byte
  }

  body.put_le32(crc.crc32(0, body))
  forged = decode(body) catch :unsound { return }
  for from in 0..12 {
    for to in 0..12 {
      answer = routing.find(forged, from, to) catch routing.Circuitous {} { continue }
      if answer.route is some(route) {
        expect route.roads.sum(road => Int(road.seconds)) == route.seconds
      }
    }
  }
}
