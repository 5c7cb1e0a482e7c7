// The `tour` command.
import random
import server/scenarios { CommandResult, run_command, write_file }
import ../continent
import ../jobs { Jobs }
import ../main { refusal, with_odd_map, with_tool, with_town }
import ../plain_hierarchy { doubling_back }
import ../plain_tour { drawn_jobs }
import ../small_maps { file_of }

with scenarios

fn tour_of_town(jobs_text: Str) -> CommandResult {
  write_file("a.jobs", jobs_text)
  run_command("tour town.ch a.jobs")
}

fn expect_tour(jobs_text: Str, stdout: Str, exit_code: u8 = 0) {
  with_town(() => {
    expect tour_of_town(jobs_text) == CommandResult { exit_code, stdout }
  })
}

// Ordinary parcels.

test "a tour prints its roads and stops in order" {
  text = "depot 0\nhandling 10\nparcel 1 2 3\n"
  stdout = """
    160 seconds, 1 parcels, 4 roads
    0 1 40
    pick up 1 at 1 after 50 seconds
    1 2 30
    drop 1 at 2 after 90 seconds
    2 1 30
    1 0 40

    """
  expect_tour(text, stdout)
}

test "a courier carries several parcels at once" {
  text = "depot 0\nparcel 3 1 2\nparcel 4 2 3\nparcel 0 5 2\n"
  stdout = """
    295 seconds, 3 parcels, 7 roads
    pick up 3 at 0 after 0 seconds
    0 4 70
    pick up 2 at 4 after 70 seconds
    4 3 65
    pick up 1 at 3 after 135 seconds
    3 5 20
    drop 3 at 5 after 155 seconds
    5 3 20
    3 2 50
    drop 2 at 2 after 225 seconds
    2 1 30
    drop 1 at 1 after 255 seconds
    1 0 40

    """
  expect_tour(text, stdout)
}

test "a small bag makes a tour longer" {
  text = "depot 0\nbag 4\nparcel 3 1 2\nparcel 4 2 3\nparcel 0 5 2\n"
  stdout = """
    450 seconds, 3 parcels, 12 roads
    pick up 3 at 0 after 0 seconds
    0 1 40
    1 2 30
    2 3 50
    pick up 1 at 3 after 120 seconds
    3 5 20
    drop 3 at 5 after 140 seconds
    5 3 20
    3 2 50
    2 1 30
    drop 1 at 1 after 240 seconds
    1 4 55
    pick up 2 at 4 after 295 seconds
    4 1 55
    1 2 30
    drop 2 at 2 after 380 seconds
    2 1 30
    1 0 40

    """
  expect_tour(text, stdout)
}

test "a deadline changes the order of the stops" {
  text = "depot 0\nhandling 5\nparcel 3 1 2\nparcel 4 2 3\nparcel 0 5 2 by 150\n"
  stdout = """
    410 seconds, 3 parcels, 10 roads
    pick up 3 at 0 after 5 seconds
    0 1 40
    1 2 30
    2 3 50
    3 5 20
    drop 3 at 5 after 150 seconds
    5 3 20
    pick up 1 at 3 after 175 seconds
    3 4 65
    pick up 2 at 4 after 245 seconds
    4 1 55
    drop 1 at 1 after 305 seconds
    1 2 30
    drop 2 at 2 after 340 seconds
    2 1 30
    1 0 40

    """
  expect_tour(text, stdout)
}

test "parcels that are left are listed with their reasons" {
  text = """
    depot 0
    bag 5
    parcel 0 4 1 by 70
    parcel 6 7 9
    parcel 1 2 6 by 0
    parcel 0 1 5 by 40
    parcel 1 2 1

    """
  stdout = """
    140 seconds, 2 parcels, 4 roads
    pick up 4 at 0 after 0 seconds
    0 1 40
    drop 4 at 1 after 40 seconds
    pick up 5 at 1 after 40 seconds
    1 2 30
    drop 5 at 2 after 70 seconds
    2 1 30
    1 0 40
    left 1: no time
    left 2: no route
    left 3: too heavy

    """
  expect_tour(text, stdout, exit_code: 1)
}

test "of tours that tie, the one with the lower parcel first wins" {
  text = "depot 0\nparcel 4 4 0\nparcel 0 1 1\nparcel 0 0 1 by 0\n"
  stdout = """
    165 seconds, 3 parcels, 3 roads
    pick up 2 at 0 after 0 seconds
    pick up 3 at 0 after 0 seconds
    drop 3 at 0 after 0 seconds
    0 4 70
    pick up 1 at 4 after 70 seconds
    drop 1 at 4 after 70 seconds
    4 1 55
    drop 2 at 1 after 125 seconds
    1 0 40

    """
  expect_tour(text, stdout)
}

test "a tour with no parcels stays at the depot" {
  expect_tour("depot 6\nhandling 9\n", "0 seconds, 0 parcels, 0 roads\n")
}

// Urgent parcels that are taken.

test "an urgent parcel is taken, even if the tour then delivers fewer" {
  text = "depot 0\nparcel 0 1 1 by 40\nparcel 0 2 1 by 70\nparcel 0 4 1 by 70 urgent\n"
  stdout = """
    140 seconds, 1 parcels, 2 roads
    pick up 3 at 0 after 0 seconds
    0 4 70
    drop 3 at 4 after 70 seconds
    4 0 70
    left 1: no time
    left 2: no time

    """
  expect_tour(text, stdout, exit_code: 1)
}

test "an urgent parcel is taken, even if the tour is then back later" {
  text = "depot 0\nparcel 0 1 1 by 40\nparcel 0 4 1 by 70 urgent\n"
  stdout = """
    140 seconds, 1 parcels, 2 roads
    pick up 2 at 0 after 0 seconds
    0 4 70
    drop 2 at 4 after 70 seconds
    4 0 70
    left 1: no time

    """
  expect_tour(text, stdout, exit_code: 1)
}

test "an urgent parcel isn't picked up or dropped any sooner" {
  text = "depot 0\nhandling 10\nparcel 0 1 1\nparcel 0 2 1 urgent\n"
  stdout = """
    180 seconds, 2 parcels, 4 roads
    pick up 1 at 0 after 10 seconds
    pick up 2 at 0 after 20 seconds
    0 1 40
    drop 1 at 1 after 70 seconds
    1 2 30
    drop 2 at 2 after 110 seconds
    2 1 30
    1 0 40

    """
  expect_tour(text, stdout)
}

test "of two parcels that are otherwise alike, the urgent one is taken" {
  text = "depot 0\nbag 1\nparcel 0 1 1 by 40\nparcel 0 1 1 by 40 urgent\n"
  stdout = """
    80 seconds, 1 parcels, 2 roads
    pick up 2 at 0 after 0 seconds
    0 1 40
    drop 2 at 1 after 40 seconds
    1 0 40
    left 1: no time

    """
  expect_tour(text, stdout, exit_code: 1)
}

test "ordinary parcels fit in around two urgent ones" {
  text = """
    depot 0
    bag 4
    handling 5
    parcel 0 1 2 by 60
    parcel 0 4 3 by 80 urgent
    parcel 4 3 4 by 155 urgent
    parcel 3 2 1
    parcel 0 1 5
    parcel 0 6 1
    parcel 1 2 1 by 95

    """
  stdout = """
    285 seconds, 3 parcels, 5 roads
    pick up 2 at 0 after 5 seconds
    0 4 70
    drop 2 at 4 after 80 seconds
    pick up 3 at 4 after 85 seconds
    4 3 65
    drop 3 at 3 after 155 seconds
    pick up 4 at 3 after 160 seconds
    3 2 50
    drop 4 at 2 after 215 seconds
    2 1 30
    1 0 40
    left 1: no time
    left 5: too heavy
    left 6: no route
    left 7: no time

    """
  expect_tour(text, stdout, exit_code: 1)
}

// Urgent parcels that are left.

test "urgent parcels that no tour can take are left, and hold up no others" {
  text = """
    depot 0
    bag 4
    parcel 0 6 1 urgent
    parcel 0 1 5 urgent
    parcel 0 4 1 by 69 urgent
    parcel 0 1 1

    """
  stdout = """
    80 seconds, 1 parcels, 2 roads
    pick up 4 at 0 after 0 seconds
    0 1 40
    drop 4 at 1 after 40 seconds
    1 0 40
    left 1: no route, urgent
    left 2: too heavy, urgent
    left 3: no time, urgent

    """
  expect_tour(text, stdout, exit_code: 4)
}

test "a depot can see that an urgent parcel stayed behind" {
  text = "depot 0\nparcel 0 1 1 by 39 urgent\nparcel 0 4 1 by 70\n"
  stdout = """
    140 seconds, 1 parcels, 2 roads
    pick up 2 at 0 after 0 seconds
    0 4 70
    drop 2 at 4 after 70 seconds
    4 0 70
    left 1: no time, urgent

    """
  expect_tour(text, stdout, exit_code: 4)
}

test "an urgent parcel is marked after any reason, and an ordinary one isn't" {
  text = """
    depot 0
    bag 5
    parcel 0 1 1 by 39 urgent
    parcel 0 4 1 by 70
    parcel 6 7 1 urgent
    parcel 1 2 6
    parcel 1 2 6 urgent

    """
  stdout = """
    140 seconds, 1 parcels, 2 roads
    pick up 2 at 0 after 0 seconds
    0 4 70
    drop 2 at 4 after 70 seconds
    4 0 70
    left 1: no time, urgent
    left 3: no route, urgent
    left 4: too heavy
    left 5: too heavy, urgent

    """
  expect_tour(text, stdout, exit_code: 4)
}

test "an ordinary parcel may decide which of two urgent ones is left" {
  text = """
    depot 0
    bag 1
    parcel 0 1 1 by 40 urgent
    parcel 0 4 1 by 70 urgent
    parcel 4 3 1 by 135

    """
  stdout = """
    255 seconds, 2 parcels, 5 roads
    pick up 2 at 0 after 0 seconds
    0 4 70
    drop 2 at 4 after 70 seconds
    pick up 3 at 4 after 70 seconds
    4 3 65
    drop 3 at 3 after 135 seconds
    3 2 50
    2 1 30
    1 0 40
    left 1: no time, urgent

    """
  expect_tour(text, stdout, exit_code: 4)
}

fn text_of(drawn: Jobs) -> Text {
  var text = "depot {drawn.depot}\nhandling {drawn.handling}\n"
  if drawn.bag is some(bag) { text.add("bag {bag}\n") }
  for parcel in drawn.parcels {
    text.add("parcel {parcel.from} {parcel.to} {parcel.weight}")
    if parcel.deadline is some(deadline) { text.add(" by {deadline}") }
    text.add(if parcel.is_urgent { " urgent\n" } else { "\n" })
  }

  text
}

test "the marks and the exit code say whether each parcel that isn't dropped is urgent" (
  seed: u64,
) {
  var rng = random.new(seed)
  parcel_count = rng.below(7)
  drawn = drawn_jobs(edit rng, 8, parcel_count)
  with_town(() => {
    CommandResult { exit_code, stdout, .. } = tour_of_town(text_of(drawn))
    var expected_code: u8 = 0, marks = 0
    for index, parcel in drawn.parcels {
      if stdout.contains("\ndrop {index + 1} at ") { continue }
      mark = if parcel.is_urgent { ", urgent" } else { "" }
      expect ["no route", "too heavy", "no time"].any(
        reason => stdout.contains("\nleft {index + 1}: {reason}{mark}\n")
      )
      expected_code = max(expected_code, if parcel.is_urgent { 4 } else { 1 })
      marks += Int(parcel.is_urgent)
    }

    expect exit_code == expected_code and stdout.count("urgent") == marks
  })
}

// Reading the files.

test "jobs need no last line feed" {
  text = "depot 0\nparcel 0 1 1 by 40\nparcel 0 4 1 by 70 urgent"
  stdout = """
    140 seconds, 1 parcels, 2 roads
    pick up 2 at 0 after 0 seconds
    0 4 70
    drop 2 at 4 after 70 seconds
    4 0 70
    left 1: no time

    """
  expect_tour(text, stdout, exit_code: 1)
}

test "jobs may have tabs, CR LF and leading zeros, and a tour may outgrow 32 bits" {
  text =
    "parcel 1 0 2\tby 040\turgent \r\n\r\nparcel 2 3 1\r\n\tdepot 001\r\nparcel 4 5 1 urgent\r\n"
  stdout = """
    17179869260 seconds, 2 parcels, 6 roads
    pick up 1 at 1 after 0 seconds
    1 0 40
    drop 1 at 0 after 40 seconds
    0 1 40
    1 2 4294967295
    pick up 2 at 2 after 4294967375 seconds
    2 3 4294967295
    drop 2 at 3 after 8589934670 seconds
    3 2 4294967295
    2 1 4294967295
    left 3: no route, urgent

    """
  with_odd_map(() => {
    write_file("far.jobs", text)
    expect run_command("tour odd.ch far.jobs") == CommandResult { exit_code: 4, stdout }
  })
}

test "a second bag line is bad even if it agrees, and is reported before a missing depot" {
  with_odd_map(() => {
    write_file("bags.jobs", "bag 5\nparcel 0 1 1 urgent\nbag 5\n")
    expect run_command("tour odd.ch bags.jobs")
      == refusal(2, "bags.jobs: line 3: an earlier line has set this already")
  })
}

test "a misplaced or repeated urgent makes its line bad" {
  with_town(() => {
    expected = jobs.Problem.unknown_line.message
    expect tour_of_town("depot 0\nparcel 0 1 1 urgent\nparcel 0 4 1 urgent by 70\n")
      == refusal(2, "a.jobs: line 3: {expected}")
    expect tour_of_town("depot 0\nparcel 0 1 1 urgent urgent\n")
      == refusal(2, "a.jobs: line 2: {expected}")
  })
}

test "tour refuses bad jobs and bad files, and prints nothing" {
  with_town(() => {
    expect tour_of_town("parcel 0 1 1\n\nparcel 2 8 1\ndepot 0\n")
      == refusal(2, "a.jobs: line 3: it names a junction that isn't on the map")
    expect tour_of_town("parcel 0 1 1\n") == refusal(2, "a.jobs: it names no depot")
    expect run_command("tour town.ch no.jobs") == refusal(2, "\"no.jobs\": no such file or folder")

    write_file("a.jobs", "depot 0\n")
    expect run_command("tour no.ch a.jobs") == refusal(2, "\"no.ch\": no such file or folder")
    var file = file_of(continent.generate(12, 1), 0)
    file[20] ^= 1
    write_file("a.ch", file)
    expect run_command("tour a.ch a.jobs") == refusal(2, "a.ch: its checksum is wrong")
  })
}

test "tour refuses a forged hierarchy whose route doubles back" {
  with_tool(() => {
    write_file("a.ch", doubling_back().file())
    write_file("a.jobs", "depot 0\nparcel 2 3 1\n")
    expect run_command("tour a.ch a.jobs") == refusal(2, "a.ch: its route doubles back")
  })
}
