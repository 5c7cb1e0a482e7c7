// The command line. Only this module touches files or prints.
import cli
import io
import system
import ./continent
import ./road_map { JunctionCount }

// Prepares routing data for cycle couriers, with the same bytes on any number of cores.
type Command =
  | generate(map: cli.File, Generate)  // make up a continent, and write its road map

data Generate {
  junctions: JunctionCount = 100_000,  // how many junctions it has
  seed: u64 = 1,                       // which continent to make
}

Command is cli.Cli

// Each case holds the message for the user.
type Failure = write_failed(Text)

fn generate(map_file: Path, options: Generate) {
  map = continent.generate(options.junctions, options.seed)
  save(map_file, map.to_text())
  Log.line("{map.junction_count} junctions, {map.roads.size} roads")
}

fn save(file: Path, contents: [u8]) {
  io.save_or_print(file, add => add(contents)) catch e { fail Failure.write_failed("{e}") }
}

fn run(command: Command) {
  match command {
    :generate(map, options) => generate(map.path(), options)
  }
}

fn main() -> u8 {
  command = cli.read<Command>("shortcuts") catch e { return cli.report(e) }
  run(command) catch failure {
    return match failure {
      :write_failed(message) => report_error(3, message)
    }
  }

  0
}

fn report_error(exit_code: u8, message: Str) -> u8 {
  io.report(exit_code, "shortcuts: {system.unquoted_line(message)}")
}
