// The command line. Only this module touches files or prints.
import cli
import cores
import io
import system
import ./audit
import ./continent
import ./contraction
import ./hierarchy { Hierarchy }
import ./hierarchy_file
import ./jobs { Jobs }
import ./pieces { Source }
import ./road_map { JunctionCount, RoadMap }
import ./routing
import ./tidy_map
import ./tour
import ./tour_rules

// Prepares routing data for cycle couriers, with the same bytes on any number of cores.
type Command =
  | generate(map: cli.File, Generate)                 // make up a continent, and write its road map
  | build(map: cli.File, hierarchy: cli.File, Build)  // contract a map, and write its hierarchy
  // print the quickest route between two junctions
  | route(hierarchy: cli.File, from: Int, to: Int)
  | tour(hierarchy: cli.File, jobs: cli.File)         // print the best tour for a courier's parcels
  | check(map: cli.File, hierarchy: cli.File, Check)  // compare random routes with plain Dijkstra's

type Positive = Int where it >= 1
type RouteCount = u32 where it >= 1

data Generate {
  junctions: JunctionCount = 100_000,  // how many junctions it has
  seed: u64 = 1,                       // which continent to make
}

data Build {
  threads: Positive?,  // use at most N threads, and not one for each core
  witness_limit: u32 = contraction.default_witness_limit,  // how many links a search may look at
}

data Check {
  routes: RouteCount = 100,  // how many routes to try
  seed: u64 = 1,             // which routes to try
}

Command is cli.Cli

table Exit           | code: u8 {
  success            | 0
  shortfall          | 1  // There's no route, a check fails, or only ordinary parcels are left.
  bad_input          | 2  // `cli.report` gives this for a bad option too.
  write_failed       | 3
  urgent_parcel_left | 4
}

// Each case holds the message for the user.
type Failure = no_route(Text) | mismatch(Text) | bad_input(Text) | write_failed(Text)

fn generate(map_file: Path, options: Generate) {
  map = continent.generate(options.junctions, options.seed)
  save(map_file, add => add(map.to_text()))
  Log.line("{map.junction_count} junctions, {map.roads.size} roads")
}

fn build(map_file: Path, out: Path, options: Build) {
  if options.threads is some(threads) { cores.at_most(threads) }
  map = load_map(map_file)
  is_same = io.is_same_file(map_file, out) catch e { fail Failure.write_failed("{e}") }
  if is_same {
    fail Failure.bad_input("the hierarchy would overwrite its own map")
  }

  built = contraction.build(map, options.witness_limit)
  save(out, add => hierarchy_file.write(built.sections, add))
  shortcuts = built.shortcut_count()
  Log.line("{map.junction_count} junctions, {shortcuts} shortcuts, {built.rounds} rounds")
}

fn route(file: Path, from: Int, to: Int) {
  claim never panics

  loaded = load_hierarchy(file)
  count = loaded.junction_count()
  for junction in [from, to] {
    if not 0 <= junction < count {
      fail Failure.bad_input("there's no junction {junction}: they go from 0 to {count - 1}")
    }
  }

  answer = routing.find(loaded, from, to) catch _ {
    fail Failure.bad_input("{file}: its route doubles back")
  }

  found = answer.route else fail Failure.no_route("there's no route from {from} to {to}")
  var text =
    "{found.seconds} seconds, {found.roads.size} roads, {answer.visited} junctions visited\n"
  routing.add_roads(edit text, found.roads)
  print(text)
}

fn plan_tour(file: Path, jobs_file: Path) -> Exit {
  claim never panics
  claim if succeeds {
    any tour.plan(jobs: given) returned answer {
      (result.code == 4) == tour_rules.leaves_urgent_parcel(given, answer.tour)
    }
  }

  loaded = load_hierarchy(file)
  jobs = load_jobs(jobs_file, loaded.junction_count())
  planned = tour.plan(loaded, jobs) catch _ {
    fail Failure.bad_input("{file}: its route doubles back")
  }

  print(planned.to_text())
  if planned.leaves_urgent() { return :urgent_parcel_left }
  if planned.leaves_any() { :shortfall } else { :success }
}

fn check(map_file: Path, file: Path, options: Check) {
  map = load_map(map_file)
  loaded = load_hierarchy(file)
  visits = audit.check(map, loaded, options.routes, options.seed) catch e {
    fail match e {
      audit.Mismatch(:junction_count) =>
        Failure.mismatch("the files have different numbers of junctions")
      audit.Mismatch(:road(:only_in_map(road))) => Failure.mismatch(
        "from {road.from} to {road.to}: the map has a road or a time that the hierarchy doesn't"
      )
      audit.Mismatch(:road(:only_in_hierarchy(road))) => Failure.mismatch(
        "from {road.from} to {road.to}: the hierarchy has a road or a time that the map doesn't"
      )
      audit.Mismatch(:route(trip, fault)) =>
        Failure.mismatch("from {trip.from} to {trip.to}: {fault.message}")
      audit.TooManyRoads(_) => Failure.bad_input("{map_file}: it has too many roads to check")
    }
  }

  most = visits.max() else panic("there's at least one route")
  print("{visits.size} routes match plain Dijkstra\n")
  print("junctions visited: {visits.sum() / visits.size} on average, {most} at most\n")
}

fn load_map(file: Path) -> RoadMap {
  if try_in_pieces(file, source => tidy_map.read_pieces(source)) is some(map) { return map }
  RoadMap.parse(load(file)) catch road_map.Malformed { line_number, problem } {
    fail Failure.bad_input("{file}: line {line_number}: {problem.message}")
  }
}

fn load_hierarchy(file: Path) -> Hierarchy {
  claim if succeeds { result.is_well_formed() }

  if try_in_pieces(file, hierarchy_file.read_pieces) is some(loaded) { return loaded }
  hierarchy_file.decode(load(file)) catch hierarchy_file.Damage(damage) {
    fail Failure.bad_input("{file}: {damage.message}")
  }
}

fn load_jobs(file: Path, junction_count: Size) -> Jobs {
  text = load(file)
  Jobs.parse(text, junction_count) catch e {
    fail Failure.bad_input(match e {
      :line(number, problem) => "{file}: line {number}: {problem.message}"
      :no_depot => "{file}: it names no depot"
    })
  }
}

// Reads a regular file the quick way. After any trouble it returns none, and the caller reads the
// file whole, which either works or says what's wrong.
fn try_in_pieces<T: Owned>(path: Path, read_pieces: fn(Source) -> T?) -> T? {
  {
    if io.stat(path)?.kind != :file { return none }
    file = io.open(path)
    file.fail_if_changed(() => read_pieces(:on_disk(file, file.size())))
  } catch _ {
    none
  }
}

fn load(file: Path) -> List<u8> {
  io.read(file) catch e { fail Failure.bad_input("{e}") }
}

fn save(file: Path, fill: fn(fn([u8]) fails io.Error) fails io.Error) {
  io.save_or_print(file, fill) catch e { fail Failure.write_failed("{e}") }
}

fn print(text: Str) {
  io.with_stdout(add => add(text)) catch e { fail Failure.write_failed("{e}") }
}

// Returns the exit code.
fn run() -> u8 {
  // If the library printed the help, a full disk would exit 101.
  command = cli.read<Command>("shortcuts", prints_help: false) catch e {
    if e.reason != :help { return cli.report(e) }
    print(e.help.map(line => "{line}\n").join(""))
    return Exit.success.code
  }

  match command {
    :generate(map, options) => generate(map.path(), options)
    :build(map, out, options) => build(map.path(), out.path(), options)
    :route(file, from, to) => route(file.path(), from, to)
    :tour(file, jobs_file) => return plan_tour(file.path(), jobs_file.path()).code
    :check(map, file, options) => check(map.path(), file.path(), options)
  }

  Exit.success.code
}

fn main() -> u8 {
  cores.use_huge_pages()
  run() catch failure {
    match failure {
      :no_route(message) | :mismatch(message) => report_error(:shortfall, message)
      :bad_input(message) => report_error(:bad_input, message)
      :write_failed(message) => report_error(:write_failed, message)
    }
  }
}

fn report_error(exit: Exit, message: Str) -> u8 {
  io.report(exit.code, "shortcuts: {system.unquoted_line(message)}")
}
