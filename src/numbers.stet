// A list of numbers that takes only two bytes for each, if they all fit.
pub type Numbers = short(List<u16>) | long(List<Int>)

pub inline fn Numbers.filled_by(count: Size, number_at: fn(Int) -> Int) -> Numbers {
  claim result.count() == count and every index in 0..count { result.at(index) == number_at(index) }

  var short = List.filled(count, u16(0)), all_bits = 0
  for index in 0..count {
    number = number_at(index)
    short[index] = u16.wrap(number)
    all_bits |= number
  }

  if 0 <= all_bits <= 0xffff { :short(short) } else { :long(List.filled_by(count, number_at)) }
}

pub simd fn Numbers.of(numbers: [Int]) -> Numbers {
  Numbers.filled_by(numbers.size, at => numbers[at])
}

pub inline fn Numbers.count(self) -> Size {
  match self {
    :short(numbers) => numbers.size
    :long(numbers) => numbers.size
  }
}

pub inline fn Numbers.at(self, index: Int) -> Int {
  require 0 <= index < @count()

  match self {
    :short(numbers) => numbers[index]
    :long(numbers) => numbers[index]
  }
}

pub inline fn Numbers.prefetch(self, index: Int) {
  if self is :short(numbers) { numbers.prefetch(index) }
}

expect Numbers.of([0, 0xffff]) is :short(_)
expect Numbers.of([0, 0x1_0000]) is :long(_) and Numbers.of([-1]) is :long(_)

test "every number is kept exactly" (numbers: List<Int>) {
  kept = Numbers.of(numbers)
  expect List.filled_by(kept.count(), index => kept.at(index)) == numbers
}
