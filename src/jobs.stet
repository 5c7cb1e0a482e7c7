// A courier's jobs for one tour, and their file, which is text with these lines in any order:
//
//   depot 0
//   bag 5
//   handling 10
//   parcel 3 1 2
//   parcel 0 5 2 by 150 urgent
//
// The last is an urgent parcel from junction 0 to junction 5 that weighs 2, and whose drop has to
// end within 150 seconds of the start. Only the depot is required.

pub const max_parcels = 12

const blanks = ascii_set(" \t")

pub data Parcel { from: u32, to: u32, weight: u32, deadline: u32? = none, is_urgent: Bool = false }

// `bag` is the most weight that may be carried, and `handling` is the seconds that each stop takes.
pub data Jobs { depot: u32, bag: u32? = none, handling: u32 = 0, parcels: List<Parcel> = [] }
  where parcels.size <= max_parcels

pub spec fn Jobs.are_on(self, junction_count: Int) -> Bool {
  @depot < junction_count
    and every parcel in @parcels { parcel.from < junction_count and parcel.to < junction_count }
}

// The junctions at which a tour may stop: the depot, and then each parcel's two ends. A place is an
// index in this list.
pub fn Jobs.places(self) -> List<u32> {
  claim result.size == 2 * @parcels.size + 1
  claim every place, junction in result { junction == @junction_at(place) }

  var places: List<u32> = [@depot]
  for parcel in @parcels { places.extend([parcel.from, parcel.to]) }
  places
}

pub spec fn Jobs.junction_at(self, place: Int) -> Int {
  if not 0 < place <= 2 * @parcels.size { return @depot }
  if place % 2 == 1 { @parcels[place / 2].from } else { @parcels[place / 2 - 1].to }
}

pub const depot_place = 0

pub fn pickup_place(parcel: Size) -> Int { 2 * parcel + 1 }

pub fn drop_place(parcel: Size) -> Int { 2 * parcel + 2 }

pub fn Jobs.can_carry(self, weight: Int) -> Bool { @bag is not some(most) or weight <= most }

pub fn Parcel.is_late(self, seconds: Int) -> Bool { @deadline is some(latest) and seconds > latest }

pub table Problem  | message: Str {
  unknown_line     | "expected `depot J`, `bag W`, `handling S` or `parcel FROM TO WEIGHT [by SECONDS] [urgent]`"
  bad_number       | "expected a number from 0 to 4294967295"
  unknown_junction | "it names a junction that isn't on the map"
  repeated         | "an earlier line has set this already"
  too_many_parcels | "a tour has at most 12 parcels"
}

pub type BadJobs = line(number: Int, Problem) | no_depot

// What the lines so far have said.
data Draft {
  depot: u32? = none,
  bag: u32? = none,
  handling: u32? = none,
  parcels: List<Parcel> = [],
}

pub fn Jobs.parse(text: [u8], junction_count: Size) -> Jobs fails BadJobs {
  claim never panics
  claim if succeeds { result.are_on(junction_count) }

  var draft = Draft {}
  for index, line in text.lines() {
    draft.add(line, junction_count) catch problem { fail BadJobs.line(index + 1, problem) }
  }

  depot = draft.depot else fail BadJobs.no_depot
  Jobs { depot, bag: draft.bag, handling: draft.handling else 0, parcels: draft.parcels }
}

fn Draft.add(edit self, line: [u8], junction_count: Size) fails Problem {
  words = line.split_in(blanks).filter(word => not word.is_empty())
  match words {
    [] => {}
    ["depot", junction] => set_once(edit @depot, parse_junction(junction, junction_count))
    ["bag", weight] => set_once(edit @bag, parse_number(weight))
    ["handling", seconds] => set_once(edit @handling, parse_number(seconds))
    ["parcel", from, to, weight, ..] => {
      if @parcels.size == max_parcels { fail Problem.too_many_parcels }
      parcel = Parcel {
        from: parse_junction(from, junction_count),
        to: parse_junction(to, junction_count),
        weight: parse_number(weight),
      }

      @parcels.push(parcel.with_options(words[4..]))
    }
    else => fail Problem.unknown_line
  }
}

fn set_once(edit setting: u32?, value: u32) {
  if setting is not none { fail Problem.repeated }
  setting = value
}

// `words` is all that follows a parcel's weight.
fn Parcel.with_options(self, words: [[u8]]) -> Parcel {
  match words {
    [] => self
    ["urgent"] => Parcel { ..self, is_urgent: true }
    ["by", seconds] => Parcel { ..self, deadline: parse_number(seconds) }
    ["by", seconds, "urgent"] => Parcel { ..self, deadline: parse_number(seconds), is_urgent: true }
    else => fail Problem.unknown_line
  }
}

fn parse_junction(word: [u8], junction_count: Size) -> u32 {
  junction = parse_number(word)
  if junction >= junction_count { fail Problem.unknown_junction }
  junction
}

fn parse_number(word: [u8]) -> u32 {
  number = word.parse_digits(10) else fail Problem.bad_number
  u32.of(number) else fail Problem.bad_number
}
