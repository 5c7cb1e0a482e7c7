expect Jobs.parse("depot 7", 8) == Jobs { depot: 7, bag: none, handling: 0, parcels: [] }

test "lines come in any order, with spaces, tabs, CRLF and blank lines" {
  text = "parcel 3 1 2\r\n\r\n \t\n\thandling  10 \nparcel\t0 5 0 by\t150\ndepot 4\r\nbag 0\n\n"
  expect Jobs.parse(text, 8) == Jobs {
    depot: 4,
    bag: 0,
    handling: 10,
    parcels: [
      Parcel { from: 3, to: 1, weight: 2 },
      Parcel { from: 0, to: 5, weight: 0, deadline: 150 },
    ],
  }
}

test "a number is digits that fit in 32 bits" {
  expect Jobs.parse("depot 0\nbag 4294967295", 1).bag == 0xffff_ffff
  expect Jobs.parse("depot 0\nbag 000000000000000000000000000007", 1).bag == 7

  start = each("depot", "bag", "handling", "parcel 0 0", "parcel 0 0 0 by")
  number = each("4294967296", "99999999999999999999", "-1", "+1", "1.0", "1_0", "0x1", "one")
  expect Jobs.parse("{start} {number}\n", 1) fails :line(1, :bad_number)
}

test "a line with a wrong, missing or extra word is refused" {
  line = each(
    "depot",
    "Depot 0",
    "depot 0 0",
    "bag",
    "handling 1 s",
    "# note",
    "parcel 0 1",
    "parcel 0 1 1 5",
    "parcel 0 1 1 by",
    "parcel 0 1 1 at 5",
    "parcel 0 1 1 by 5 by 6",
  )
  expect Jobs.parse("\n{line}\ndepot 0\n", 8) fails :line(2, :unknown_line)
}

test "a parcel is urgent if its line ends in the word" {
  text = "depot 0\nparcel 0 4 1 urgent\nparcel 0 4 1\nparcel 0 4 1 by 70\turgent \r\n"
  expect Jobs.parse(text, 8).parcels == [
    Parcel { from: 0, to: 4, weight: 1, is_urgent: true },
    Parcel { from: 0, to: 4, weight: 1, is_urgent: false },
    Parcel { from: 0, to: 4, weight: 1, deadline: 70, is_urgent: true },
  ]
}

test "urgent comes last on a parcel's line, once, and in lower case" {
  line = each(
    "urgent",
    "depot 0 urgent",
    "bag 1 urgent",
    "handling 1 urgent",
    "urgent parcel 0 1 1",
    "parcel 0 1 1 urgent by 5",
    "parcel 0 1 1 by urgent 5",
    "parcel 0 1 1 urgent urgent",
    "parcel 0 1 1 urgent by 5 urgent",
    "parcel 0 1 1 by 5 urgent urgent",
    "parcel 0 1 1 5 urgent",
    "parcel 0 1 1 Urgent",
    "parcel 0 1 1 by 5 URGENT",
  )
  expect Jobs.parse("\n{line}\ndepot 0\n", 8) fails :line(2, :unknown_line)
}

test "urgent can't take a number's place" {
  rest = each("urgent 0 1 1", "0 1 urgent", "0 1 1urgent", "0 1 1 by urgent")
  expect Jobs.parse("depot 0\nparcel {rest}\n", 8) fails :line(2, :bad_number)
}

test "only spaces and tabs part words" {
  odd: [u8; 1] = [each(0, 11, 12, 13, 0xa0, 0xff)]
  expect Jobs.parse(concat(["depot", odd, "0\n"]), 8) fails :line(1, :unknown_line)
  expect Jobs.parse(concat(["depot 0", odd]), 8) fails :line(1, :bad_number)
  expect Jobs.parse(concat(["depot 0\n", odd, "\r\n"]), 8) fails :line(2, :unknown_line)
}

test "a junction has to be on the map" {
  line = each("depot 8", "parcel 8 0 1", "parcel 0 8 1")
  expect Jobs.parse(line, 8) fails :line(1, :unknown_junction)
}

test "a setting is given at most once" {
  line = each("depot 0", "bag 0", "handling 0")
  expect Jobs.parse("{line}\nparcel 0 1 1\n{line}\n", 8) fails :line(3, :repeated)
}

test "a thirteenth parcel is refused" {
  twelve = "depot 0\n" + "parcel 0 1 1\n".repeat(12)
  expect Jobs.parse(twelve, 8).parcels.size == 12
  expect Jobs.parse(twelve + "parcel 0 1 1\n", 8) fails :line(14, :too_many_parcels)
}

test "the first bad line is named, even if there's no depot" {
  expect Jobs.parse("bag 1\n\nparcel 2 8 1\nnonsense\n", 8) fails :line(3, :unknown_junction)
  expect Jobs.parse(each("", "\n", "bag 1\nparcel 0 1 1\n"), 8) fails :no_depot
}
