// These tests run the real main on a simulated machine.
import server/scenarios { CommandResult, check_all_or_nothing, read_file, run_command }

// A triangle whose long side is slower than the way round, a spur, and an island.
const village = "junctions 5\n0: 1/40 2/95\n1: 2/30\n2: 3/5\n3:\n4:\n"

fn with_tool(scene: fn()) {
  scenarios.run(main, autostart: false, files: [("village.map", village)], scene)
}

test "generate writes the continent that was asked for" with scenarios {
  with_tool(() => {
    map = continent.generate(50, 9)
    expect run_command("generate a.map --junctions 50 --seed 9")
      == CommandResult { stderr: "50 junctions, {map.roads.size} roads\n" }
    expect read_file("a.map") == map.to_text()
  })
}

test "generate refuses a bad count, and reports a file that it can't write" with scenarios {
  with_tool(() => {
    expect run_command("generate a.map --junctions 0").exit_code == 2
    expect run_command("generate a.map --junctions 1073741825").exit_code == 2
    expect run_command("generate no/a.map --junctions 5")
      == CommandResult { exit_code: 3, stderr: "shortcuts: \"no/a.map\": no such file or folder\n" }
  })
}

test "whatever fails, a map is the old one or the new one" with scenarios {
  with_tool(() => check_all_or_nothing("generate village.map --junctions 5"))
}
