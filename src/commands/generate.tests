// The `generate` command.
import server/scenarios { CommandResult, check_all_or_nothing, read_file, run_command }
import ../continent
import ../main { with_tool }

with scenarios

test "generate writes the continent that was asked for" {
  with_tool(() => {
    map = continent.generate(50, 9)
    expect run_command("generate a.map --junctions 50 --seed 9")
      == CommandResult { stderr: "50 junctions, {map.roads.size} roads\n" }
    expect read_file("a.map") == map.to_text()
  })
}

test "generate refuses a bad count, and reports a file that it can't write" {
  with_tool(() => {
    expect run_command("generate a.map --junctions 0").exit_code == 2
    expect run_command("generate a.map --junctions 1073741825").exit_code == 2
    expect run_command("generate no/a.map --junctions 5")
      == CommandResult { exit_code: 3, stderr: "shortcuts: \"no/a.map\": no such file or folder\n" }
  })
}

test "whatever fails, a map is the old one or the new one" {
  with_tool(() => check_all_or_nothing("generate village.map --junctions 5"))
}
