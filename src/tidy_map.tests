import ./continent
import ./small_maps { Sketch, map_of }

fn parsed(text: [u8]) -> RoadMap? {
  RoadMap.parse(text) catch _ { none }
}

test "a written map is read, wherever its pieces end" (sketch: Sketch, piece_size: u8) {
  text = sketch.road_map().to_text()
  found = read_pieces(:in_memory(text), 1 + piece_size % 40)
  has_long_line = text.lines().any(line => line.size >= overlap)
  expect found == RoadMap.parse(text) or (found is none and has_long_line)
}

test "so is one that's longer than a piece and its overlap" {
  text = continent.generate(800, 1).to_text()
  expect read_pieces(:in_memory(text), each(1000, default_piece_size)) == RoadMap.parse(text)
}

test "numbers of every length are read" {
  map = map_of(2, List.filled_by(10, length => (0, 1, 4_294_967_295 / 10.pow(length))))
  expect read_pieces(:in_memory(map.to_text())) == map
}

test "a line that's too long to finish is left to the plain reader" {
  map = map_of(1, List.filled(315, (0, 0, 0xffff_ffff)))
  expect read_pieces(:in_memory(map.to_text()), 1) is none
  expect RoadMap.parse(map.to_text()) == map
  expect read_pieces(:in_memory(map_of(2, List.filled(overlap, (0, 1, 5))).to_text()), 100) is none
}

const sample = "junctions 3\n0: 1/40 2/95\n1: 2/12345678\n2:\n"

fn expect_no_disagreement(text: [u8], piece_size: Size) {
  if read_pieces(:in_memory(text), piece_size) is some(map) { expect parsed(text) == map }
}

test "it never disagrees with the plain reader, if one byte is changed, added or lost" {
  piece_size = each(7, 100)
  for at in 0..=sample.size {
    (before, after) = (sample.bytes[..at], sample.bytes[at..])
    expect_no_disagreement(before, piece_size)
    for inserted in ["", "0", "3", " ", "\n", "\r", ":", "/", "\0", "é", "\n3:\n"] {
      expect_no_disagreement(concat([before, inserted, after]), piece_size)
      expect_no_disagreement(concat([before, inserted, after[min(1, after.size)..]]), piece_size)
    }
  }
}

test "nor if any bytes are changed" (changes: List<(u8, u8)>, piece_size: u8) {
  var text = copy sample.bytes
  for (at, byte) in changes.first_items(3) { text[Int(at) % text.size] = byte }
  expect_no_disagreement(text, 1 + Int(piece_size))
}
