// The graph of the junctions that haven't been contracted yet, with the roads and shortcuts between
// them. An overlay never changes. Each round reads one, and makes a smaller one for the next.
//
// Its junctions are called nodes, and are numbered afresh from 0 each time, in the map's order.
// That keeps the tables of later rounds small enough for the cache.
import parallel
import ./batches
import ./road_map { Road, RoadMap }

// The `via` of a link that's a real road.
pub const no_junction: u32 = 0xffff_ffff

// A road or a shortcut, as seen from one end. A shortcut stands for two links that meet at `via`.
pub data Link { to: u32, via: u32, seconds: Int }

// A link to add, from both of its ends. Its `via` is a junction of the map, and its ends are nodes.
pub data Proposal { from: u32, link: Link }

data Span { start: Int, end: Int }

// A node has at most one link to each other node, and its links are in order of time.
pub type Overlay { pub readonly junctions: List<u32>, spans: List<Span>, links: List<Link> }

pub fn Overlay.of(map: RoadMap) -> Overlay {
  count = map.junction_count
  unlinked = Overlay {
    junctions: List.filled_by(count, junction => u32(junction)),
    spans: List.filled(count, Span { start: 0, end: 0 }),
    links: [],
  }

  var roads = List<Proposal>()
  for Road { from, to, seconds } in map.roads {
    // A road that comes back to its own junction is on no quickest route.
    if from != to {
      roads.push(Proposal { from, link: Link { to, via: no_junction, seconds } })
    }
  }

  unlinked.merge(List.filled(count, false), roads)
}

pub inline fn Overlay.node_count(self) -> Size { @spans.size }

pub inline fn Overlay.links_of(self, node: Int) -> [Link] {
  span = @spans[node]
  @links[span.start..span.end]
}

// Returns the overlay without the removed nodes, and with the proposed links. Of several links
// between two nodes, the quickest stays. In a tie, that's the old one, or else the first proposed.
pub fn Overlay.merge(self, is_removed: [Bool], proposals: [Proposal]) -> Overlay {
  var kept = List<u32>(), new_number = List.filled(@node_count(), no_junction)
  for node in 0..@node_count() {
    if is_removed[node] { continue }
    new_number[node] = u32(kept.size)
    kept.push(u32(node))
  }

  // Each node gets room for all of its old links, and after them its proposed ones.
  var added = List.filled(kept.size, 0)
  for Proposal { from, link } in proposals {
    added[new_number[from]] += 1
    added[new_number[link.to]] += 1
  }

  var spans = List<Span>(), room = 0
  for number, node in kept {
    old_end = room + @links_of(node).size
    spans.push(Span { start: room, end: old_end })
    room = old_end + added[number]
  }

  var links = List.filled(room, Link { to: 0, via: 0, seconds: 0 })
  for Proposal { from, link } in proposals {
    for (near, far) in [(from, link.to), (link.to, from)] {
      edit span = spans[new_number[near]]
      links[span.end] = Link { ..link, to: new_number[far] }
      span.end += 1
    }
  }

  bounds = batches.bounds(kept.size)
  link_bounds = bounds.map(number => spans.get(number)?.start else room)
  final_spans = parallel.map_parts(edit links, link_bounds, (batch, edit part) => {
    offset = link_bounds[batch]
    List.filled_by(bounds[batch + 1] - bounds[batch], i => {
      Span { start, end } = spans[bounds[batch] + i]
      old_links = @links_of(kept[bounds[batch] + i])
      size = merge_links(edit part[start - offset..end - offset], old_links, new_number)
      Span { start, end: start + size }
    })
  })

  Overlay { junctions: kept.map(node => @junctions[node]), spans: final_spans.flatten(), links }
}

// `row` starts with room for the old links, and ends with the proposed ones. This puts the merged
// links at its front, and returns how many there are.
fn merge_links(edit row: [Link], old_links: [Link], new_number: [u32]) -> Int {
  var size = 0
  for link in old_links {
    to = new_number[link.to]
    if to == no_junction { continue }
    row[size] = Link { ..link, to }
    size += 1
  }

  proposed = row.size - old_links.size
  if proposed == 0 { return size }
  row.copy_items(old_links.size, size, proposed)
  keep_quickest(edit row[..size + proposed])
}

// Moves the quickest link to each node to the front, in order of time, and returns how many there
// are.
fn keep_quickest(edit row: [Link]) -> Int {
  row.sort_by(link => link.to)
  var size = 0
  for at in 0..row.size {
    link = row[at]
    if size == 0 or row[size - 1].to != link.to {
      row[size] = link
      size += 1
    } else if link.seconds < row[size - 1].seconds {
      row[size - 1] = link
    }
  }

  row[..size].sort_by(link => link.seconds)
  size
}
