// The `route` command.
import server/scenarios { CommandResult, run_command, write_file }
import ../continent
import ../main { refusal, with_odd_map, with_tool }
import ../small_maps { file_of }

with scenarios

test "build, and then route" {
  with_tool(() => {
    expect run_command("build village.map v.ch")
      == CommandResult { stderr: "5 junctions, 0 shortcuts, 3 rounds\n" }
    expect run_command("route v.ch 3 0") == CommandResult {
      stdout: "75 seconds, 3 roads, 5 junctions visited\n3 2 5\n2 1 30\n1 0 40\n",
    }

    expect run_command("route v.ch 4 4")
      == CommandResult { stdout: "0 seconds, 0 roads, 2 junctions visited\n" }
    expect run_command("route v.ch 0 4") == refusal(1, "there's no route from 0 to 4")
    expect run_command("route v.ch 0 5") == refusal(2, "there's no junction 5: they go from 0 to 4")
    expect run_command("route v.ch -1 0")
      == refusal(2, "there's no junction -1: they go from 0 to 4")
  })
}

test "a route takes the quickest of doubled roads, and its time may outgrow 32 bits" {
  with_odd_map(() => {
    stdout = """
      8589934630 seconds, 3 roads, 5 junctions visited
      3 2 4294967295
      2 1 4294967295
      1 0 40

      """
    expect run_command("route odd.ch 3 0") == CommandResult { stdout }
    expect run_command("route odd.ch 0 5") == refusal(1, "there's no route from 0 to 5")
  })
}

test "a map isn't taken for a hierarchy" {
  with_tool(() => {
    expect run_command("route village.map 0 1")
      == refusal(2, "village.map: it isn't a hierarchy file")
  })
}

test "a damaged hierarchy is refused with the reason" {
  with_tool(() => {
    var file = file_of(continent.generate(12, 1), 0)
    write_file("a.ch", file[..file.size - 1])
    expect run_command("route a.ch 0 1") == refusal(2, "a.ch: its size doesn't match its header")

    file[each(20, file.size - 5, file.size - 1)] ^= 1
    write_file("a.ch", file)
    expect run_command("route a.ch 0 1") == refusal(2, "a.ch: its checksum is wrong")
  })
}
