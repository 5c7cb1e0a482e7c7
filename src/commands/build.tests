// The `build` command.
import server/scenarios {
  check_all_or_nothing, read_file, read_file_bytes, run_command, write_file,
}
import ../continent
import ../main { odd_map, refusal, village, with_odd_map, with_tool }
import ../small_maps { file_of, map_of }

with scenarios

test "build passes its witness limit on" {
  with_tool(() => {
    map = continent.generate(60, 1)
    write_file("a.map", map.to_text())
    for limit in [0, 100] {
      expect run_command("build a.map a.ch --threads 2 --witness-limit {limit}").exit_code == 0
      expect read_file_bytes("a.ch") == file_of(map, limit)
    }
  })
}

test "the help gives the default witness limit" {
  with_tool(() => {
    expect run_command("build --help").stdout.contains("may look at (100000 by default)\n")
  })
}

test "a map needs no last line feed" {
  with_tool(() => {
    write_file("a.map", "junctions 2\n0:\n1: 0/4")
    expect run_command("build a.map a.ch").exit_code == 0
    expect read_file_bytes("a.ch") == file_of(map_of(2, [(1, 0, 4)]), 0)
  })
}

test "bad files are refused, and a map is never overwritten by its hierarchy" {
  with_tool(() => {
    write_file("short.map", "junctions 2\n0: 1/5\n")
    expect run_command("build short.map a.ch")
      == refusal(2, "short.map: line 3: the map ends before its last junction")
    expect run_command("build no.map a.ch") == refusal(2, "\"no.map\": no such file or folder")
    expect run_command("build village.map a.ch --threads 0").exit_code == 2
    expect read_file("a.ch") is none

    expect run_command("build village.map ./village.map")
      == refusal(2, "the hierarchy would overwrite its own map")
    expect read_file("village.map") == village
  })
}

test "a map that has been built once still isn't overwritten" {
  with_odd_map(() => {
    expect run_command("build odd.map ./odd.map")
      == refusal(2, "the hierarchy would overwrite its own map")
    expect read_file("odd.map") == odd_map
  })
}

test "a road can't take no time" {
  with_tool(() => {
    write_file("zero.map", "junctions 3\n0: 1/40\n1: 2/0\n2:\n")
    expect run_command("build zero.map zero.ch")
      == refusal(2, "zero.map: line 3: a road has to take from 1 to 4294967295 seconds")
  })
}

test "whatever fails, a hierarchy is the old one or the new one" {
  with_tool(() => {
    write_file("a.ch", "an older file")
    check_all_or_nothing("build village.map a.ch")
  })
}
