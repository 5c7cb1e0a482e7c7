// The `check` command.
import server/scenarios { CommandResult, run_command, write_file }
import ../main { refusal, town, village, with_odd_map, with_tool, with_town }

with scenarios

test "check passes a map's own hierarchy, and no other" {
  with_tool(() => {
    write_file("one.map", "junctions 1\n0:\n")
    expect run_command("build one.map one.ch").exit_code == 0
    expect run_command("check one.map one.ch --routes 7") == CommandResult {
      stdout: "7 routes match plain Dijkstra\njunctions visited: 2 on average, 2 at most\n",
    }

    expect run_command("check one.map one.ch --routes 0").exit_code == 2
    expect run_command("check village.map one.ch")
      == refusal(1, "the files have different numbers of junctions")

    expect run_command("build village.map v.ch").exit_code == 0
    expect run_command("check village.map v.ch").exit_code == 0
    write_file("village.map", village.replace("3/5", "3/6"))
    expect run_command("check village.map v.ch")
      == refusal(1, "from 2 to 3: the hierarchy has a road or a time that the map doesn't")
  })
}

test "check fails a map that has only some of the hierarchy's junctions" {
  with_odd_map(() => {
    write_file("pair.map", "junctions 2\n0: 1/40\n1:\n")
    expect run_command("check pair.map odd.ch")
      == refusal(1, "the files have different numbers of junctions")
  })
}

test "check fails once a road is slower, new or closed, whichever routes it tries" {
  with_town(() => {
    (was, now, message) = each(
      ("7/10", "7/11", "from 6 to 7: the hierarchy has a road or a time that the map doesn't"),
      ("5:", "5: 6/900", "from 5 to 6: the map has a road or a time that the hierarchy doesn't"),
      (" 2/30", "", "from 1 to 2: the hierarchy has a road or a time that the map doesn't"),
    )

    write_file("town.map", town.replace(was, now))
    expect run_command("check town.map town.ch --routes 1") == refusal(1, message)
  })
}

test "check passes the same roads, listed at their other ends" {
  with_town(() => {
    turned = "junctions 8\n0:\n1: 0/40\n2: 1/30\n3: 2/50\n4: 3/65 1/55 0/70\n5: 3/20\n6:\n7: 6/10\n"
    write_file("town.map", turned)
    expect run_command("check town.map town.ch --routes 1") == CommandResult {
      stdout: "1 routes match plain Dijkstra\njunctions visited: 5 on average, 5 at most\n",
    }
  })
}
