// Runs the real main on a simulated machine. Each command has its own tests in commands/, and this
// file has what they share, and the test of several commands at once.
import server/scenarios { CommandResult, check_concurrent, run_command, write_file }

with scenarios

// A triangle whose long side is slower than the way round, a spur, and an island.
pub const village = "junctions 5\n0: 1/40 2/95\n1: 2/30\n2: 3/5\n3:\n4:\n"

pub fn with_tool(scene: fn()) {
  scenarios.run(main, autostart: false, files: [("village.map", village)], scene)
}

pub const town =
  "junctions 8\n0: 1/40 4/70\n1: 2/30 4/55\n2: 3/50\n3: 4/65 5/20\n4:\n5:\n6: 7/10\n7:\n"

// It has a doubled road, a loop, two of the longest roads, an island and CR LF line ends.
pub const odd_map = "junctions 6\r\n0: 1/50 1/40 0/7\r\n1: 2/4294967295 0/45\r\n2: 3/4294967295\r\n3:\r\n4: 5/9\r\n5:\r\n"

// The machine also has town.map, and town.ch, which is built from it.
pub fn with_town(scene: fn()) {
  with_tool(() => {
    write_file("town.map", town)
    expect run_command("build town.map town.ch").exit_code == 0
    scene()
  })
}

// The same, with odd.map and odd.ch.
pub fn with_odd_map(scene: fn()) {
  with_tool(() => {
    write_file("odd.map", odd_map)
    CommandResult { exit_code, stdout, .. } = run_command("build odd.map odd.ch --threads 2")
    expect exit_code == 0 and stdout == ""
    scene()
  })
}

pub fn refusal(exit_code: u8, message: Str) -> CommandResult {
  CommandResult { exit_code, stderr: "shortcuts: {message}\n" }
}

table Concurrent | arguments: Str {
  generate       | "generate village.map --junctions 5"
  build          | "build village.map a.ch"
  route          | "route a.ch 0 3"
}

test "two commands at once act as if one ran after the other" (
  first: Concurrent,
  second: Concurrent,
) {
  with_tool(() => check_concurrent(first.arguments, second.arguments))
}
