// Finds quickest routes in a hierarchy.
//
// One search climbs from each end of the route, along links that lead up, and the quickest route
// passes through a junction that both reach. Its shortcuts are then unpacked into roads.
import ./hierarchy { Hierarchy, too_long }
import ./page { no_junction }
import ./road_map { Road, joins_up }

// The roads are in the order that they're ridden, and each is turned to face that way.
pub data Route { seconds: Int, roads: List<Road> }

// `visited` counts the junctions that each of the two searches reached.
pub data Answer { route: Route?, visited: Int }

// The hierarchy's best route passes some junction twice, so `contraction.build` didn't make it.
pub type Circuitous {}

data Stop { seconds: Int, rank: u32 }

// The quickest way that a search has found to a junction.
data Arrival { seconds: Int, parent: u32 }

// One of the two searches. It reaches so few ranks that a table of them all would be wasted.
type Climb { reached: Map<u32, Arrival>, queue: Heap<Stop>, start: u32 }

pub fn find(hierarchy: Hierarchy, from: Int, to: Int) -> Answer fails Circuitous {
  proved require hierarchy.is_well_formed()
  proved require 0 <= from < hierarchy.junction_count(), 0 <= to < hierarchy.junction_count()
  claim never panics

  // A route's roads are roads of the hierarchy, and join up from its start to its end.
  claim if succeeds and result.route is some(route) {
    joins_up(route.roads, from, to) and every road in route.roads { hierarchy.has_road(road) }
  }

  (start, end) = (hierarchy.rank_of(from), hierarchy.rank_of(to))
  var outward = Climb.new(start), inward = Climb.new(end)
  var best = Stop { seconds: too_long, rank: no_junction }
  while min(outward.next_time(), inward.next_time()) < best.seconds {
    invariant outward.is_from(hierarchy, start) and inward.is_from(hierarchy, end)
    invariant is_meeting(best, outward, inward)

    if outward.next_time() <= inward.next_time() {
      outward.step(hierarchy, inward, edit best)
    } else {
      inward.step(hierarchy, outward, edit best)
    }
  }

  visited = outward.reached.size + inward.reached.size
  if best.rank == no_junction { return Answer { route: none, visited } }

  up = outward.way_down(best.rank, proof_only(hierarchy))
  down = inward.way_down(best.rank, proof_only(hierarchy))
  ranks = up.reversed() + down[1..]
  Answer { route: Route { seconds: best.seconds, roads: unpack(hierarchy, ranks) }, visited }
}

// Returns the roads along a list of ranks, each of which has a link with the next.
fn unpack(hierarchy: Hierarchy, ranks: [u32]) -> List<Road> fails Circuitous {
  proved require hierarchy.is_well_formed(), ranks.size > 0, is_chain(hierarchy, ranks)
  claim never panics
  claim if succeeds {
    joins_up(result, hierarchy.junction_at(ranks[0]), hierarchy.junction_at(ranks[ranks.size - 1]))
      and every road in result { hierarchy.has_road(road) }
  }

  var roads = List<Road>(), here = ranks[0], ahead = ranks[1..].reversed()
  while ahead.last() is some(next) {
    invariant here < hierarchy.junction_count() and is_chain(hierarchy, ahead)
    invariant ahead.is_empty() or hierarchy.link_time(here, ahead[ahead.size - 1]) > 0
    invariant (ahead.first() else here) == ranks[ranks.size - 1]
    invariant joins_up(roads, hierarchy.junction_at(ranks[0]), hierarchy.junction_at(here))
    invariant every road in roads { hierarchy.has_road(road) }

    proof hierarchy.links_are_sound(min(here, next))
    link = hierarchy.link_between(min(here, next), max(here, next))
      else panic("a search follows links, and a shortcut has both of its halves")
    if link.via != no_junction {
      proof hierarchy.links_are_sound(link.via)
      ahead.push(link.via)
      continue
    }

    // Shortcuts nest, so a small forged file could otherwise unpack into more roads than memory
    // holds.
    if roads.size == hierarchy.junction_count() - 1 { fail Circuitous {} }
    (from, to) = (hierarchy.junction_at(here), hierarchy.junction_at(next))
    road = Road { from, to, seconds: u32(link.seconds) }
    prove hierarchy.is_road(min(here, next), link, road)
    roads.push(road)
    here = next
    ahead.pop()
  }

  roads
}

// Whether each rank has a link with the next.
spec fn is_chain(hierarchy: Hierarchy, ranks: [u32]) -> Bool {
  (every rank in ranks { rank < hierarchy.junction_count() })
    and every i in 1..ranks.size { hierarchy.link_time(ranks[i - 1], ranks[i]) > 0 }
}

// Whether all that a search has recorded comes of climbing links from `start`.
spec fn Climb.is_from(self, hierarchy: Hierarchy, start: u32) -> Bool {
  @start == start
    and @time_to(start) == 0
    and (every rank, arrival in @reached {
      rank < hierarchy.junction_count() and 0 <= arrival.seconds < too_long
    })
    and (every rank, arrival in @reached {
      if arrival.parent == no_junction {
        rank == start
      } else {
        hierarchy.link_time(arrival.parent, rank) > 0
          and @time_to(arrival.parent) + hierarchy.link_time(arrival.parent, rank)
            <= arrival.seconds
      }
    })
    and every stop in @queue.items() { @time_to(stop.rank) <= stop.seconds < too_long }
}

spec fn is_meeting(best: Stop, one: Climb, other: Climb) -> Bool {
  if best.rank == no_junction { return best.seconds == too_long }
  one.reached.has(best.rank)
    and other.reached.has(best.rank)
    and one.time_to(best.rank) + other.time_to(best.rank) <= best.seconds < too_long
}

fn Climb.new(start: u32) -> Climb {
  var climb = Climb { reached: Map(), queue: Heap(), start }
  climb.reach(start, 0, no_junction)
  climb
}

fn Climb.reach(edit self, rank: u32, seconds: Int, parent: u32) {
  @reached[rank] = Arrival { seconds, parent }
  @queue.push(Stop { seconds, rank }, is_sooner)
}

fn Climb.time_to(self, rank: u32) -> Int { @reached.get(rank)?.seconds else too_long }

fn Climb.next_time(self) -> Int { @queue.peek()?.seconds else too_long }

// Settles the nearest junction. `best` is the quickest meeting with the other search so far.
fn Climb.step(edit self, hierarchy: Hierarchy, other: Climb, edit best: Stop) {
  proved require hierarchy.is_well_formed(), @next_time() < too_long
  proved require @is_from(hierarchy, @start), other.is_from(hierarchy, other.start)
  proved require is_meeting(best, self, other)
  claim never panics
  claim @is_from(hierarchy, old @start) and is_meeting(best, self, other)

  Stop { seconds, rank } = @queue.pop(is_sooner) else panic("a search that has ended isn't stepped")
  if seconds > @time_to(rank) { return }
  total = seconds + other.time_to(rank)
  if total < best.seconds { best = Stop { seconds: total, rank } }

  // If it's quicker to come down to this junction from a higher one, no quickest route climbs
  // through it. This is known as stall-on-demand.
  links = hierarchy.links_of(rank)
  proof hierarchy.links_are_sound(rank)
  if links.any(link => @time_to(link.to) < seconds - link.seconds) { return }

  for link in links {
    invariant @is_from(hierarchy, old @start) and is_meeting(best, self, other)
    invariant @time_to(rank) == seconds

    arrival = seconds + link.seconds
    if arrival < min(@time_to(link.to), best.seconds) { @reach(link.to, arrival, rank) }
  }
}

// Returns the ranks from one that the search has reached back to where it started.
fn Climb.way_down(self, top: u32, hierarchy: ProofOnly<Hierarchy>) -> List<u32> {
  proved require hierarchy.is_well_formed(), @is_from(hierarchy, @start), @reached.has(top)
  claim never panics
  claim result.first() == top and result.last() == @start and is_chain(hierarchy, result)

  var ranks = List<u32>(), rank = top
  while rank != no_junction {
    invariant (ranks.first() else rank) == top and is_chain(hierarchy, ranks)
    invariant rank == no_junction or @reached.has(rank)
    invariant if ranks.last() is some(last) { @reached.get(last)?.parent == rank }

    ranks.push(rank)
    rank = @reached[rank].parent
  }

  ranks
}

inline fn is_sooner(a: Stop, b: Stop) -> Bool { a.seconds < b.seconds }
