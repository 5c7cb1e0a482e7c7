// A finished contraction hierarchy. A junction's rank is its place in the order of contraction, and
// it keeps the links that it had then, which all lead up to higher ranks.
import ./overlay { Link, no_junction }

// `junctions` is indexed by rank, and so is `starts`, which says where each one's links begin, and
// then where the last one's end. A link's `to` and `via` are ranks too, so the few junctions at the
// top, which every query visits, are together in memory.
pub data Hierarchy { junctions: List<u32>, starts: List<Int>, links: List<Link> }

pub inline fn Hierarchy.junction_count(self) -> Size { @junctions.size }

pub inline fn Hierarchy.links_of(self, rank: Int) -> [Link] {
  @links[@starts[rank]..@starts[rank + 1]]
}

pub fn Hierarchy.link_between(self, low: Int, high: Int) -> Link? {
  @links_of(low).first_where(link => link.to == high)
}

pub fn Hierarchy.shortcut_count(self) -> Int { @links.count(link => link.via != no_junction) }

// Returns each junction's rank, given each rank's junction.
pub fn ranks_of(junctions: [u32]) -> List<u32> {
  var ranks = List.filled(junctions.size, u32(0))
  for rank, junction in junctions { ranks[junction] = u32(rank) }
  ranks
}
