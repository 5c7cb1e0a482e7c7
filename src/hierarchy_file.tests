import codec
import ./continent
import ./contraction { default_witness_limit }
import ./plain_contraction
import ./plain_hierarchy { PlainHierarchy }
import ./routing
import ./small_maps { Sketch, encode, file_of }

fn sample() -> List<u8> { file_of(continent.generate(12, 1), 0) }

test "the format, worked by hand" {
  pair = Section {
    junctions: [1, 0],
    starts: Numbers.of([0, 1, 1]),
    tos: [0],
    vias: [no_junction],
    times: Numbers.of([0x0102]),
  }

  expected = [
    "4359434c45434831 02000000 0100000000000000",
    "01000000 01000000 00000000 00000000",
    "01000000 ffffffff 0201000000000000",
    "5f8a2f75",
  ]

  expect codec.hex(encode([pair])) == expected.join("").replace(" ", "")
}

fn expect_read_back(plain: PlainHierarchy) {
  read_back = decode(plain.file())
  expect read_back.junction_count() == plain.rows.size
  for rank, row in plain.rows {
    expect read_back.junction_at(rank) == plain.junctions[rank] and read_back.links_of(rank) == row
  }
}

test "a hierarchy reads back the same" (sketch: Sketch) {
  expect_read_back(plain_contraction.build(sketch.road_map(), default_witness_limit).0)
}

test "so does one of several sections, whether or not its times are short" {
  expect_read_back(plain_hierarchy.ring(section_size + 9, each(1, 0xffff_ffff)))
}

test "a time that's too large for an Int is refused" {
  var bend = plain_hierarchy.bend()
  bend.rows[0][0].seconds += Int.min_value()
  bend.rows[1][0].seconds += Int.min_value()
  expect decode(bend.file()) fails :unsound
}

test "a file that's cut short, extended or changed in any byte is refused" {
  file = sample()
  for size in 0..file.size {
    if size < 8 {
      expect decode(file[..size]) fails :wrong_kind
    } else {
      expect decode(file[..size]) fails :wrong_size
    }
  }

  expect decode(file + [0]) fails :wrong_size
  for at in 0..file.size {
    var changed = copy file
    changed[at] ^= 0x10
    if at < 8 {
      expect decode(changed) fails :wrong_kind
    } else if at < header_size {
      expect decode(changed) fails :wrong_size
    } else {
      expect decode(changed) fails :wrong_checksum
    }
  }
}

test "a forgery with a good checksum is refused, or else is safe to query" (
  changes: List<(u16, u8)>,
) {
  var body = sample()
  body.truncate(body.size - checksum_size)
  for (at, byte) in changes.first_items(2) {
    body[header_size + Int(at) % (body.size - header_size)] = byte
  }

  body.put_le32(crc.crc32(0, body))
  forged = decode(body) catch :unsound { return }
  for from in 0..12 {
    for to in 0..12 {
      answer = routing.find(forged, from, to) catch routing.Circuitous {} { continue }
      if answer.route is some(route) {
        expect route.roads.sum(road => Int(road.seconds)) == route.seconds
      }
    }
  }
}
