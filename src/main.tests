// These tests run the real main on a simulated machine.
import server/scenarios {
  CommandResult, check_all_or_nothing, check_concurrent, read_file, read_file_bytes, run_command,
  write_file,
}
import ./small_maps { file_of }

// A triangle whose long side is slower than the way round, a spur, and an island.
const village = "junctions 5\n0: 1/40 2/95\n1: 2/30\n2: 3/5\n3:\n4:\n"

fn with_tool(scene: fn()) {
  scenarios.run(main, autostart: false, files: [("village.map", village)], scene)
}

test "generate writes the continent that was asked for" with scenarios {
  with_tool(() => {
    map = continent.generate(50, 9)
    expect run_command("generate a.map --junctions 50 --seed 9")
      == CommandResult { stderr: "50 junctions, {map.roads.size} roads\n" }
    expect read_file("a.map") == map.to_text()
  })
}

test "generate refuses a bad count, and reports a file that it can't write" with scenarios {
  with_tool(() => {
    expect run_command("generate a.map --junctions 0").exit_code == 2
    expect run_command("generate a.map --junctions 1073741825").exit_code == 2
    expect run_command("generate no/a.map --junctions 5")
      == CommandResult { exit_code: 3, stderr: "shortcuts: \"no/a.map\": no such file or folder\n" }
  })
}

test "whatever fails, a map is the old one or the new one" with scenarios {
  with_tool(() => check_all_or_nothing("generate village.map --junctions 5"))
}

fn refusal(exit_code: u8, message: Str) -> CommandResult {
  CommandResult { exit_code, stderr: "shortcuts: {message}\n" }
}

test "build, and then route" with scenarios {
  with_tool(() => {
    expect run_command("build village.map v.ch")
      == CommandResult { stderr: "5 junctions, 0 shortcuts, 3 rounds\n" }
    expect run_command("route v.ch 3 0") == CommandResult {
      stdout: "75 seconds, 3 roads, 5 junctions visited\n3 2 5\n2 1 30\n1 0 40\n",
    }

    expect run_command("route v.ch 4 4")
      == CommandResult { stdout: "0 seconds, 0 roads, 2 junctions visited\n" }
    expect run_command("route v.ch 0 4") == refusal(1, "there's no route from 0 to 4")
    expect run_command("route v.ch 0 5") == refusal(2, "there's no junction 5: they go from 0 to 4")
    expect run_command("route v.ch -1 0")
      == refusal(2, "there's no junction -1: they go from 0 to 4")
  })
}

test "check passes a map's own hierarchy, and no other" with scenarios {
  with_tool(() => {
    write_file("one.map", "junctions 1\n0:\n")
    expect run_command("build one.map one.ch").exit_code == 0
    expect run_command("check one.map one.ch --routes 7") == CommandResult {
      stdout: "7 routes match plain Dijkstra\njunctions visited: 2 on average, 2 at most\n",
    }

    expect run_command("check one.map one.ch --routes 0").exit_code == 2
    expect run_command("check village.map one.ch")
      == refusal(1, "the files have different numbers of junctions")

    expect run_command("build village.map v.ch").exit_code == 0
    expect run_command("check village.map v.ch").exit_code == 0
    write_file("village.map", village.replace("3/5", "3/6"))
    changed = run_command("check village.map v.ch")
    expect changed.exit_code == 1
      and changed.stderr.ends_with(": its time isn't what Dijkstra finds\n")
  })
}

test "build passes its witness limit on" with scenarios {
  with_tool(() => {
    map = continent.generate(60, 1)
    write_file("a.map", map.to_text())
    for limit in [0, 100] {
      expect run_command("build a.map a.ch --threads 2 --witness-limit {limit}").exit_code == 0
      expect read_file_bytes("a.ch") == file_of(map, limit)
    }
  })
}

test "bad files are refused, and a map is never overwritten by its hierarchy" with scenarios {
  with_tool(() => {
    write_file("short.map", "junctions 2\n0: 1/5\n")
    expect run_command("build short.map a.ch")
      == refusal(2, "short.map: line 3: the map ends before its last junction")
    expect run_command("build no.map a.ch") == refusal(2, "\"no.map\": no such file or folder")
    expect run_command("build village.map a.ch --threads 0").exit_code == 2
    expect read_file("a.ch") is none

    expect run_command("route village.map 0 1")
      == refusal(2, "village.map: it isn't a hierarchy file")
    expect run_command("build village.map ./village.map")
      == refusal(2, "the hierarchy would overwrite its own map")
    expect read_file("village.map") == village
  })
}

test "a damaged hierarchy is refused with the reason" with scenarios {
  with_tool(() => {
    var file = file_of(continent.generate(12, 1), 0)
    write_file("a.ch", file[..file.size - 1])
    expect run_command("route a.ch 0 1") == refusal(2, "a.ch: its size doesn't match its header")

    file[each(20, file.size - 5, file.size - 1)] ^= 1
    write_file("a.ch", file)
    expect run_command("route a.ch 0 1") == refusal(2, "a.ch: its checksum is wrong")
  })
}

test "whatever fails, a hierarchy is the old one or the new one" with scenarios {
  with_tool(() => {
    write_file("a.ch", "an older file")
    check_all_or_nothing("build village.map a.ch")
  })
}

table Concurrent | arguments: Str {
  generate       | "generate village.map --junctions 5"
  build          | "build village.map a.ch"
  route          | "route a.ch 0 3"
}

test "two commands at once act as if one ran after the other" (
  first: Concurrent,
  second: Concurrent,
) with scenarios {
  with_tool(() => check_concurrent(first.arguments, second.arguments))
}
