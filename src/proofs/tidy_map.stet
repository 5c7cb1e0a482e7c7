// Why lines that are read in pieces are those of the whole file, and mean the same.
part of tidy_map

spec fn is_number(text: [u8], at: Int, end: Int, number: Int) -> Bool {
  opaque

  claim if result {
    0 <= at < end <= text.size and every i in at..end { '0' <= text[i] <= '9' }
  }

  0 <= at < end <= text.size and text[at..end].parse_digits(10) == number
}

spec fn byte_at(word: u64, k: Int) -> Int {
  if 0 <= k < word_size { Int(byte_of(word, k)) } else { 0 }
}

// The number whose digits are a word's bytes.
spec fn value_of(word: u64) -> Int {
  byte_at(word, 0) * 10_000_000
    + byte_at(word, 1) * 1_000_000
    + byte_at(word, 2) * 100_000
    + byte_at(word, 3) * 10_000
    + byte_at(word, 4) * 1000
    + byte_at(word, 5) * 100
    + byte_at(word, 6) * 10
    + byte_at(word, 7)
}

proof fn shifts_bytes(word: u64, count: Int) {
  require 0 < count < word_size
  claim every k in 0..word_size {
    byte_at(word <<% (64 - 8 * count), k) == byte_at(word, k + count - word_size)
  }
}

proof fn is_short_number(text: [u8], at: Int, count: Int, singles: u64) {
  require 0 <= at, 0 < count < word_size, at + count <= text.size
  require every i in at..at + count { '0' <= text[i] <= '9' }
  require every k in 0..word_size {
    byte_at(singles, k)
      == if k + count < word_size { 0 } else { text[at + k + count - word_size] - 48 }
  }

  claim is_number(text, at, at + count, value_of(singles))
}

spec fn is_word(word: [u8]) -> Bool {
  word.size > 0 and every byte in word { byte > ' ' }
}

proof fn adds_a_word(text: [u8], word: [u8]) {
  require is_word(word)
  decreases text.size
  claim (text + [' '] + word).word_list() == text.word_list() + [word]

  (all, start) = (text + [' '] + word, text.word_start(0))
  if start < text.size {
    end = text.word_end(start + 1)
    adds_a_word(text[end..], word)
  }
}

// Whether a junction's line, as far as `end`, has these roads.
spec fn is_line_so_far(
  text: [u8],
  start: Int,
  colon: Int,
  end: Int,
  from: Int,
  roads: [Road],
) -> Bool {
  opaque

  claim if result { 0 <= start < colon < end <= text.size }

  is_number(text, start, colon, from)
    and colon < end <= text.size
    and text[colon] == ':'
    and text[end - 1] > ' '
    and (every i in start..end { text[i] != '\n' })
    and map_text.are_roads(text[colon + 1..end].word_list(), from)
    and map_text.roads_of(text[colon + 1..end].word_list(), from) == roads
}

proof fn adds_a_road(
  text: [u8],
  start: Int,
  colon: Int,
  at: Int,
  slash: Int,
  end: Int,
  roads: [Road],
  road: Road,
) {
  require is_line_so_far(text, start, colon, at, road.from, roads),
    text.get(at) == ' ',
    text.get(slash) == '/'
  require is_number(text, at + 1, slash, road.to), is_number(text, slash + 1, end, road.seconds)
  claim is_line_so_far(text, start, colon, end, road.from, roads + [road])

  word = text[at + 1..end]
  prove word.find('/') == slash - at - 1
  prove word.cut('/').0 == text[at + 1..slash] and word.cut('/').1 == text[slash + 1..end]
  prove map_text.road_of(word, road.from) == road
  prove text[colon + 1..end] == text[colon + 1..at] + [' '] + word
  adds_a_word(text[colon + 1..at], word)
}

proof fn ends_a_line(text: [u8], start: Int, colon: Int, end: Int, from: Int, roads: [Road]) {
  require is_line_so_far(text, start, colon, end, from, roads)
  claim is_tidy_line(text[start..end])
    and is_line(text[start..end], from)
    and roads_on(text[start..end]) == roads
}

spec fn is_tidy_line(line: [u8]) -> Bool {
  opaque

  claim if result { line.size > 0 }

  line.size > 0 and line[line.size - 1] > ' ' and every byte in line { byte != '\n' }
}

// Some lines, each with its line feed.
spec fn text_of(lines: [[u8]]) -> [u8] { lines.flat_map(line => line + ['\n']) }

spec fn are_tidy(lines: [[u8]], first: Int, roads: [Road]) -> Bool {
  opaque
  (every line in lines { is_tidy_line(line) })
    and are_lines(lines, first)
    and all_roads(lines) == roads
}

// Whether the lines that follow the line feeds before `end` are just these.
spec fn are_found_in(lines: [[u8]], text: [u8], end: Int) -> Bool {
  opaque
  start = text.find_or_end('\n') + 1
  stop = start + text_of(lines).size
  if lines.size == 0 { return start > end }
  0 <= start <= end < stop <= text.size
    and text[start..stop] == text_of(lines)
    and text[stop - 1] == '\n'
    and every at in end..stop - 1 { text[at] != '\n' }
}

spec fn Lines.are_in(self, contents: [u8], span: Span) -> Bool {
  opaque
  stop = min(span.end + overlap, contents.size)
  span.at < span.end <= contents.size
    and are_found_in(
      @lines,
      contents[span.at..stop],
      if stop == contents.size { min(span.end, stop - 1) - span.at } else { span.end - span.at },
    )
}

spec fn all_lines(pieces: [Lines], count: Int) -> [[u8]] {
  decreases count

  if not 0 < count <= pieces.size { return [] }
  all_lines(pieces, count - 1) + pieces[count - 1].lines
}

// Whether the lines after the header end at the first line feed from `at` on.
spec fn is_read_up_to(contents: [u8], header_size: Int, lines: [[u8]], at: Int) -> Bool {
  stop = header_size + 1 + text_of(lines).size
  0 <= header_size <= at <= stop <= contents.size
    and contents[header_size + 1..stop] == text_of(lines)
    and contents[stop - 1] == '\n'
    and (at < stop or stop == contents.size)
    and every i in at..stop - 1 { contents[i] != '\n' }
}

proof fn reads_all(contents: [u8], header_size: Int, pieces: [Lines], spans: [Span], count: Int) {
  require header_size >= 0,
    contents.get(header_size) == '\n',
    0 <= count <= pieces.size == spans.size
  require every at, span in spans {
    pieces[at].are_in(contents, span)
      and span.at == if at == 0 { header_size } else { spans[at - 1].end }
  }

  decreases count
  claim is_read_up_to(
    contents,
    header_size,
    all_lines(pieces, count),
    if count == 0 { header_size } else { spans[count - 1].end },
  )

  if count > 0 { reads_all(contents, header_size, pieces, spans, count - 1) }
}

// The plain reader drops the last line feed, and finds the same lines.
proof fn splits_again(first: [u8], lines: [[u8]]) {
  spec text = first + ['\n'] + text_of(lines)

  require first.size > 0, first[first.size - 1] > ' ', every byte in first { byte != '\n' }
  require every line in lines { is_tidy_line(line) }
  decreases lines.size

  claim text[text.size - 1] == '\n' and text[text.size - 2] > ' '
  claim text[..text.size - 1].line_list() == [first] + lines

  if lines.size == 0 { return }

  prove lines == [lines[0]] + lines[1..] and is_tidy_line(lines[0])
  splits_again(lines[0], lines[1..])
}

proof fn spells_the_map(
  contents: [u8],
  header: [u8],
  pieces: [Lines],
  spans: [Span],
  map: RoadMap,
) {
  spec lines = all_lines(pieces, pieces.size)

  require header.is_prefix_of(contents), contents.get(header.size) == '\n', is_tidy_line(header)
  require map_text.count_in(header) == map.junction_count,
    lines.size == map.junction_count,
    are_tidy(lines, 0, map.roads)
  require pieces.size == spans.size, spans.last()?.end == contents.size
  require every at, span in spans {
    pieces[at].are_in(contents, span)
      and span.at == if at == 0 { header.size } else { spans[at - 1].end }
  }

  claim spells(contents, map.junction_count, map.roads)

  reads_all(contents, header.size, pieces, spans, pieces.size)
  splits_again(header, lines)
}
