// Bytes that several cores can read at once, a piece at a time, so that a large file never has to
// be in memory as a whole.
import io

// This is a variant and not a trait, so that every function that reads one may use a port. A
// cores.map of one that doesn't would add a test for other tasks to each loop in the program.
pub type Source = in_memory([u8]) | on_disk(read io.File, Size)

pub data Span { at: Size, end: Size }

pub fn Source.byte_count(self) -> Size {
  match self {
    :in_memory(bytes) => bytes.size
    :on_disk(_, size) => size
  }
}

// Returns none if those bytes can't be read.
pub fn Source.piece(self, span: Span) -> List<u8>? {
  claim if result is some(bytes) { bytes.size == span.end - span.at }
  claim if self is :in_memory(contents) and result is some(bytes) {
    span.at <= span.end <= contents.size and bytes == contents[span.at..span.end]
  }

  claim every contents: List<u8> {
    if self is :on_disk(file, _) and result is some(bytes) and io.holds(file.name, contents) {
      span.at >= span.end or (span.end <= contents.size and bytes == contents[span.at..span.end])
    }
  }

  match self {
    :in_memory(bytes) => (try bytes.slice(span.at, span.end)).list()
    :on_disk(file, _) => file.read_exact(span.at, span.end - span.at) catch _ { none }
  }
}

// Divides a span into parts of the given size, of which the last may be shorter.
pub fn Span.parts(self, size: Size) -> List<Span> {
  require size > 0
  claim every part in result { part.end - part.at <= size and part.end <= @end }
  claim every index, part in result {
    part.at < part.end and part.at == if index == 0 { @at } else { result[index - 1].end }
  }

  claim @at >= @end or result.last()?.end == @end

  var parts = List<Span>()
  for at in @at..@end by size {
    invariant (parts.last()?.end else @at) == min(at, max(@at, @end))

    parts.push(Span { at, end: min(at + size, @end) })
  }

  parts
}

expect Span { at: 1, end: 6 }.parts(3) == [Span { at: 1, end: 4 }, Span { at: 4, end: 6 }]
expect Source.in_memory("abc").piece(Span { at: 1, end: 3 })?.size == 2
expect Source.in_memory("abc").piece(Span { at: 1, end: 4 }) is none
