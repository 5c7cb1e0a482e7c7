// A finished contraction hierarchy. A junction's rank is its place in the order of contraction, and
// it keeps the links that it had then, which all lead up to higher ranks, and are in their order.
import ./page { no_junction }
import ./road_map { Seconds, max_junctions }

// No quickest route takes this long, since it passes each junction at most once.
pub const too_long = max_junctions << 32

// A road, or a shortcut that stands for two links that meet at `via`.
pub data Link { to: u32, via: u32, seconds: Int }

// `junctions` is indexed by rank, and so is `starts`, which says where each one's links begin, and
// then where the last one's end. A link's `to` and `via` are ranks too, so the few junctions at the
// top, which every query visits, are together in memory.
pub data Hierarchy { junctions: List<u32>, starts: List<Int>, links: List<Link> }

pub inline fn Hierarchy.junction_count(self) -> Size { @junctions.size }

pub inline fn Hierarchy.links_of(self, rank: Int) -> [Link] {
  @links[@starts[rank]..@starts[rank + 1]]
}

pub fn Hierarchy.rank_of(self, junction: Int) -> u32 {
  u32(@junctions.find(u32(junction)) else panic("every junction has a rank"))
}

pub fn Hierarchy.link_between(self, low: Int, high: Int) -> Link? {
  links = @links_of(low)
  link = try links.get(links.partition_point(link => link.to < high))
  if link.to == high { link } else { none }
}

// Whether it has all the structure that a query relies on.
pub fn Hierarchy.is_sound(self) -> Bool {
  count = @junction_count()
  if not is_an_ordering(@junctions) or @starts.size != count + 1 { return false }
  if @starts[0] != 0 or @starts[count] != @links.size or not @starts.is_sorted() { return false }

  for rank in 0..count {
    var previous = rank
    for link in @links_of(rank) {
      if not (previous < link.to < count and @adds_up(rank, link)) { return false }
      previous = link.to
    }
  }

  true
}

// Whether a link is a road, or else takes as long as two links from a lower rank to its ends.
fn Hierarchy.adds_up(self, rank: Int, link: Link) -> Bool {
  if link.via == no_junction { return Seconds.of(link.seconds) is not none }
  if link.via >= rank or not 0 < link.seconds < too_long { return false }
  first = @link_between(link.via, rank) else return false
  second = @link_between(link.via, link.to) else return false
  first.seconds.checked_add(second.seconds) == link.seconds
}

// Whether each number below the list's size is in it once.
fn is_an_ordering(junctions: [u32]) -> Bool {
  var is_seen = List.filled(junctions.size, false)
  for junction in junctions {
    if junction >= junctions.size or is_seen[junction] { return false }
    is_seen[junction] = true
  }

  true
}
