// Finds quickest routes in a hierarchy.
//
// One search climbs from each end of the route, along links that lead up, and the quickest route
// passes through a junction that both reach. Its shortcuts are then unpacked into roads.
import ./hierarchy { Hierarchy, too_long }
import ./page { no_junction }
import ./road_map { Road }

// The roads are in the order that they're ridden, and each is turned to face that way.
pub data Route { seconds: Int, roads: List<Road> }

// `visited` counts the junctions that each of the two searches reached.
pub data Answer { route: Route?, visited: Int }

// The hierarchy's best route passes some junction twice, so `contraction.build` didn't make it.
pub type Circuitous {}

data Stop { seconds: Int, rank: u32 }

// The quickest way that a search has found to a junction.
data Arrival { seconds: Int, parent: u32 }

// One of the two searches. It reaches so few ranks that a table of them all would be wasted.
type Climb { reached: Map<u32, Arrival>, queue: Heap<Stop> }

// The hierarchy has to be sound.
pub fn find(hierarchy: Hierarchy, from: Int, to: Int) -> Answer fails Circuitous {
  var outward = Climb.new(hierarchy.rank_of(from)), inward = Climb.new(hierarchy.rank_of(to))
  var best = Stop { seconds: too_long, rank: no_junction }
  while min(outward.next_time(), inward.next_time()) < best.seconds {
    if outward.next_time() <= inward.next_time() {
      outward.step(hierarchy, inward, edit best)
    } else {
      inward.step(hierarchy, outward, edit best)
    }
  }

  visited = outward.reached.size + inward.reached.size
  if best.rank == no_junction { return Answer { route: none, visited } }

  ranks = outward.way_down(best.rank).reversed() + inward.way_down(best.rank)[1..]
  Answer { route: Route { seconds: best.seconds, roads: unpack(hierarchy, ranks) }, visited }
}

// Returns the roads along a list of ranks, each of which has a link with the next.
fn unpack(hierarchy: Hierarchy, ranks: [u32]) -> List<Road> fails Circuitous {
  var roads = List<Road>(), here = ranks[0], ahead = ranks[1..].reversed()
  while ahead.last() is some(next) {
    link = hierarchy.link_between(min(here, next), max(here, next))
      else panic("a search follows links, and a shortcut has both of its halves")
    if link.via != no_junction {
      ahead.push(link.via)
      continue
    }

    // Shortcuts nest, so a small forged file could otherwise unpack into more roads than memory
    // holds.
    if roads.size == hierarchy.junction_count() - 1 { fail Circuitous {} }
    (from, to) = (hierarchy.junction_at(here), hierarchy.junction_at(next))
    roads.push(Road { from, to, seconds: u32(link.seconds) })
    here = next
    ahead.pop()
  }

  roads
}

fn Climb.new(start: u32) -> Climb {
  var climb = Climb { reached: Map(), queue: Heap() }
  climb.reach(start, 0, no_junction)
  climb
}

fn Climb.reach(edit self, rank: u32, seconds: Int, parent: u32) {
  @reached[rank] = Arrival { seconds, parent }
  @queue.push(Stop { seconds, rank }, is_sooner)
}

fn Climb.time_to(self, rank: u32) -> Int { @reached.get(rank)?.seconds else too_long }

fn Climb.next_time(self) -> Int { @queue.peek()?.seconds else too_long }

// Settles the nearest junction. `best` is the quickest meeting with the other search so far.
fn Climb.step(edit self, hierarchy: Hierarchy, other: Climb, edit best: Stop) {
  Stop { seconds, rank } = @queue.pop(is_sooner) else panic("a search that has ended isn't stepped")
  if seconds > @time_to(rank) { return }
  total = seconds + other.time_to(rank)
  if total < best.seconds { best = Stop { seconds: total, rank } }

  // If it's quicker to come down to this junction from a higher one, no quickest route climbs
  // through it. This is known as stall-on-demand.
  links = hierarchy.links_of(rank)
  if links.any(link => @time_to(link.to) < seconds - link.seconds) { return }

  for link in links {
    arrival = seconds + link.seconds
    if arrival < min(@time_to(link.to), best.seconds) { @reach(link.to, arrival, rank) }
  }
}

// Returns the ranks from one that the search has reached back to where it started.
fn Climb.way_down(self, top: u32) -> List<u32> {
  var ranks = List<u32>(), rank = top
  while rank != no_junction {
    ranks.push(rank)
    rank = @reached[rank].parent
  }

  ranks
}

inline fn is_sooner(a: Stop, b: Stop) -> Bool { a.seconds < b.seconds }
