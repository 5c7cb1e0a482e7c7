// Finds quickest routes in a hierarchy.
//
// One search climbs from each end of the route, along links that lead up, and the quickest route
// passes through a junction that both reach. Its shortcuts are then unpacked into roads.
import ./exactness { first_step, gap, gaps_are_distances, is_exact }
import ./hierarchy { Hierarchy, too_long }
import ./page { no_junction }
import ./rides { distance, is_ride, time_of }
import ./road_map { Road, joins_up }

part proofs/routing

// The roads are in the order that they're ridden, and each is turned to face that way.
pub data Route { seconds: Int, roads: List<Road> }

// `visited` counts the junctions that each of the two searches reached.
pub data Answer { route: Route?, visited: Int }

// The hierarchy's best route passes some junction twice, so `contraction.build` didn't make it.
pub type Circuitous {}

// A rank in a search's queue, or the one at which two searches meet, and the time that goes with
// it.
data TimedRank { seconds: Int, rank: u32 }

// The quickest way that a search has found to a junction.
data Arrival { seconds: Int, parent: u32 }

// One of the two searches. It reaches so few ranks that a table of them all would be wasted.
type Climb { reached: Map<u32, Arrival>, queue: Heap<TimedRank>, start: u32 }

// `roads` are the map's. They're only there for the claims, which hold for any list of roads.
pub fn find(
  hierarchy: Hierarchy,
  from: Int,
  to: Int,
  roads: ProofOnly<List<Road>> = no_roads(),
) -> Answer fails Circuitous {
  proved require hierarchy.is_well_formed()
  proved require 0 <= from < hierarchy.junction_count(), 0 <= to < hierarchy.junction_count()
  claim never panics

  // A route's roads are roads of the hierarchy, and join up from its start to its end.
  claim if succeeds and result.route is some(route) {
    joins_up(route.roads, from, to) and every road in route.roads { hierarchy.has_road(road) }
  }

  // On an exact hierarchy, it finds a ride along the map's roads, if there is one, and none is
  // quicker.
  claim if is_exact(hierarchy, roads) { succeeds }
  claim if is_exact(hierarchy, roads) and succeeds {
    (result.route?.seconds else too_long) == distance(roads, from, to)
  }

  claim if is_exact(hierarchy, roads) and succeeds and result.route is some(route) {
    is_ride(roads, route.roads, from, to) and time_of(route.roads) == route.seconds < too_long
  }

  (start, end) = (hierarchy.rank_of(from), hierarchy.rank_of(to))
  var outward = Climb.new(start), inward = Climb.new(end)
  var best = TimedRank { seconds: too_long, rank: no_junction }
  while min(outward.next_time(), inward.next_time()) < best.seconds {
    invariant outward.is_from(hierarchy, start) and inward.is_from(hierarchy, end)
    invariant outward.is_thorough(hierarchy, best.seconds, no_junction)
    invariant inward.is_thorough(hierarchy, best.seconds, no_junction)
    invariant is_meeting(best, outward, inward) and misses_no_meeting(best, outward, inward)

    if outward.next_time() <= inward.next_time() {
      outward.step(hierarchy, inward, edit best)
    } else {
      inward.step(hierarchy, outward, edit best)
    }
  }

  proof meeting_is_quickest(hierarchy, roads, best, outward, inward)
  visited = outward.reached.size + inward.reached.size
  if best.rank == no_junction { return Answer { route: none, visited } }

  up = outward.way_down(best.rank, proof_only(hierarchy))
  down = inward.way_down(best.rank, proof_only(hierarchy))
  ranks = up.reversed() + down[1..]
  prove if is_exact(hierarchy, roads) { is_quickest(hierarchy, roads, ranks) } by {
    ways_down_are_quickest(hierarchy, roads, outward, inward, up, down)
  }

  ride = unpack(hierarchy, ranks, roads)
  prove if is_exact(hierarchy, roads) { is_ride(roads, ride, from, to) } by {
    exactness.roads_are_real(hierarchy, roads, ride)
  }

  Answer { route: Route { seconds: best.seconds, roads: ride }, visited }
}

// Adds a line for each road, with its start, its end and its time.
pub fn add_roads(edit text: Text, roads: [Road]) {
  for road in roads { text.add("{road.from} {road.to} {road.seconds}\n") }
}

// Returns the quickest time from each of some junctions to each, or `too_long` where there's no
// route. It climbs just once from each junction, and unpacks no roads.
pub fn times_between(
  hierarchy: Hierarchy,
  junctions: [u32],
  roads: ProofOnly<List<Road>> = no_roads(),
) -> List<List<Int>> {
  proved require hierarchy.is_well_formed()
  proved require every junction in junctions { junction < hierarchy.junction_count() }
  claim never panics
  claim result.size == junctions.size and every row in result {
    row.size == junctions.size and every seconds in row { 0 <= seconds <= too_long }
  }

  claim if is_exact(hierarchy, roads) {
    every i, from in junctions {
      every j, to in junctions { result[i][j] == distance(roads, from, to) }
    }
  }

  climbs = junctions.map(junction => Climb.to_the_top(hierarchy, hierarchy.rank_of(junction)))
  prove every i, climb in climbs { hierarchy.junction_of(climb.start) == junctions[i] }
  climbs.map(outward => climbs.map(inward => meeting_time(hierarchy, outward, inward, roads)))
}

fn meeting_time(
  hierarchy: Hierarchy,
  one: Climb,
  other: Climb,
  roads: ProofOnly<List<Road>>,
) -> Int {
  proved require hierarchy.is_well_formed()
  proved require one.has_ended(hierarchy, too_long), other.has_ended(hierarchy, too_long)
  claim never panics
  claim 0 <= result <= too_long
  claim if is_exact(hierarchy, roads) { result == gap(hierarchy, roads, one.start, other.start) }

  var best = TimedRank { seconds: too_long, rank: no_junction }
  for rank, arrival in one.reached {
    invariant is_meeting(best, one, other)
    invariant every done, _ in one.reached {
      _rest.has(done) or best.seconds <= one.time_to(done) + other.time_to(done)
    }

    total = arrival.seconds + other.time_to(rank)
    if total < best.seconds { best = TimedRank { seconds: total, rank } }
  }

  proof meeting_is_quickest(hierarchy, roads, best, one, other)
  best.seconds
}

pub fn no_roads() -> ProofOnly<List<Road>> { proof_only([]) }

// Returns the roads along a list of ranks, each of which has a link with the next.
fn unpack(hierarchy: Hierarchy, ranks: [u32], roads: ProofOnly<List<Road>>) -> List<Road>
    fails Circuitous {
  proved require hierarchy.is_well_formed(), ranks.size > 0, is_chain(hierarchy, ranks)
  claim never panics
  claim if succeeds {
    joins_up(result, hierarchy.junction_at(ranks[0]), hierarchy.junction_at(ranks[ranks.size - 1]))
      and every road in result { hierarchy.has_road(road) }
  }

  claim if is_quickest(hierarchy, roads, ranks) {
    succeeds and time_of(result) == gap(hierarchy, roads, ranks[0], ranks[ranks.size - 1])
  }

  spec start = ranks[0]
  spec end = ranks[ranks.size - 1]
  spec is_best = is_quickest(hierarchy, roads, ranks)
  spec var passed: [u32] = [start]
  proof gaps_are_distances(hierarchy, roads, start, start, start)
  var ride = List<Road>(), here = ranks[0], ahead = ranks[1..].reversed()
  while ahead.last() is some(next) {
    invariant here < hierarchy.junction_count() and is_chain(hierarchy, ahead)
    invariant ahead.is_empty() or hierarchy.link_time(here, ahead[ahead.size - 1]) > 0
    invariant (ahead.first() else here) == ranks[ranks.size - 1]
    invariant joins_up(ride, hierarchy.junction_at(ranks[0]), hierarchy.junction_at(here))
    invariant every road in ride { hierarchy.has_road(road) }
    invariant not is_best or time_of(ride) == gap(hierarchy, roads, start, here)
    invariant not is_best
      or ahead.is_empty()
      or is_on_the_way(hierarchy, roads, start, here, ahead[ahead.size - 1], end)
    invariant not is_best or every i in 1..ahead.size {
      is_on_the_way(hierarchy, roads, start, ahead[i], ahead[i - 1], end)
    }

    invariant passed.size == ride.size + 1
    invariant not is_best
      or are_passed(hierarchy, roads, start, passed, gap(hierarchy, roads, start, here))

    proof hierarchy.links_are_sound(min(here, next))
    link = hierarchy.link_between(min(here, next), max(here, next))
      else panic("a search follows links, and a shortcut has both of its halves")
    if link.via != no_junction {
      proof hierarchy.links_are_sound(link.via)
      proof halves_are_on_the_way(hierarchy, roads, start, here, link.via, next, end)
      ahead.push(link.via)
      continue
    }

    proof makes_headway(hierarchy, roads, start, here, next, end)
    proof passes_another(hierarchy, roads, start, passed, gap(hierarchy, roads, start, here), next)
    spec passed = passed + [next]

    // Shortcuts nest, so a small forged file could otherwise unpack into more roads than memory
    // holds.
    if ride.size == hierarchy.junction_count() - 1 { fail Circuitous {} }
    (from, to) = (hierarchy.junction_at(here), hierarchy.junction_at(next))
    road = Road { from, to, seconds: u32(link.seconds) }
    prove hierarchy.is_road(min(here, next), link, road)
    ride.push(road)
    here = next
    ahead.pop()
  }

  ride
}

fn Climb.new(start: u32) -> Climb {
  var climb = Climb { reached: Map(), queue: Heap(), start }
  climb.reach(start, 0, no_junction)
  climb
}

// Returns a search that has gone on until it had nowhere left to go.
fn Climb.to_the_top(hierarchy: Hierarchy, start: u32) -> Climb {
  proved require hierarchy.is_well_formed(), start < hierarchy.junction_count()
  claim never panics
  claim result.start == start and result.has_ended(hierarchy, too_long)

  var climb = Climb.new(start)
  while climb.queue.pop(is_sooner) is some(TimedRank { seconds, rank }) {
    invariant climb.is_from(hierarchy, start)
      and climb.is_thorough(hierarchy, too_long, no_junction)

    if seconds == climb.time_to(rank) { climb.settle(hierarchy, rank, seconds, too_long) }
  }

  climb
}

fn Climb.reach(edit self, rank: u32, seconds: Int, parent: u32) {
  claim never panics
  claim @start == old @start
    and @reached.get(rank) == Arrival { seconds, parent }
    and @is_waiting(rank)
  claim every other: u32 {
    other == rank or @reached.get(other) == (old @reached).get(other)
  }

  claim every queued in @queue.items() {
    queued == TimedRank { seconds, rank } or (old @queue).items().has(queued)
  }

  claim every queued in (old @queue).items() { @queue.items().has(queued) }
  claim if is_heap((old @queue).items(), is_sooner) { is_heap(@queue.items(), is_sooner) }

  @reached[rank] = Arrival { seconds, parent }
  @queue.push(TimedRank { seconds, rank }, is_sooner)
}

fn Climb.time_to(self, rank: u32) -> Int { @reached.get(rank)?.seconds else too_long }

fn Climb.next_time(self) -> Int { @queue.peek()?.seconds else too_long }

// Settles the nearest junction. `best` is the quickest meeting with the other search so far.
fn Climb.step(edit self, hierarchy: Hierarchy, other: Climb, edit best: TimedRank) {
  proved require hierarchy.is_well_formed(), @next_time() < too_long
  proved require @is_from(hierarchy, @start), other.is_from(hierarchy, other.start)
  proved require is_meeting(best, self, other), misses_no_meeting(best, self, other)
  proved require @is_thorough(hierarchy, best.seconds, no_junction)
  claim never panics
  claim @is_from(hierarchy, old @start) and is_meeting(best, self, other)
  claim @is_thorough(hierarchy, best.seconds, no_junction) and misses_no_meeting(best, self, other)
  claim best.seconds <= old best.seconds

  TimedRank { seconds, rank } =
    @queue.pop(is_sooner) else panic("a search that has ended isn't stepped")
  if seconds > @time_to(rank) { return }
  total = seconds + other.time_to(rank)
  if total < best.seconds { best = TimedRank { seconds: total, rank } }
  spec unsettled = self
  @settle(hierarchy, rank, seconds, best.seconds)
  proof still_misses_no_meeting(best, unsettled, self, other)
}

// Follows a rank's links, as far as they arrive before `limit`.
fn Climb.settle(edit self, hierarchy: Hierarchy, rank: u32, seconds: Int, limit: Int) {
  proved require hierarchy.is_well_formed(), @is_from(hierarchy, @start)
  proved require @time_to(rank) == seconds < too_long, limit <= too_long
  proved require @is_thorough(hierarchy, limit, rank)
  claim never panics
  claim @is_from(hierarchy, old @start) and @is_thorough(hierarchy, limit, no_junction)
  claim @improves_on(old self)

  // If it's quicker to come down to this junction from a higher one, no quickest route climbs
  // through it. This is known as stall-on-demand.
  links = hierarchy.links_of(rank)
  proof hierarchy.links_are_sound(rank)
  if links.any(link => @time_to(link.to) < seconds - link.seconds) { return }

  for done, link in links {
    invariant @is_from(hierarchy, old @start) and @improves_on(old self)
    invariant @time_to(rank) == seconds
    invariant @is_thorough(hierarchy, limit, rank)
    invariant every each in links[..done] {
      min(@time_to(each.to), limit) <= seconds + each.seconds
    }

    arrival = seconds + link.seconds
    if arrival < min(@time_to(link.to), limit) { @reach(link.to, arrival, rank) }
  }
}

// Returns the ranks from one that the search has reached back to where it started.
fn Climb.way_down(self, top: u32, hierarchy: ProofOnly<Hierarchy>) -> List<u32> {
  proved require hierarchy.is_well_formed(), @is_from(hierarchy, @start), @reached.has(top)
  claim never panics
  claim result.first() == top and result.last() == @start and is_chain(hierarchy, result)
  claim @is_way_down(result)

  var ranks = List<u32>(), rank = top
  while rank != no_junction {
    invariant (ranks.first() else rank) == top and is_chain(hierarchy, ranks)
    invariant if ranks.last() is some(last) { @reached.get(last)?.parent == rank }

    ranks.push(rank)
    rank = @reached[rank].parent
  }

  ranks
}

inline fn is_sooner(a: TimedRank, b: TimedRank) -> Bool { a.seconds < b.seconds }
