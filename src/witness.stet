// Finds the shortcuts that contracting a node calls for.
//
// Two of its neighbors need a shortcut unless they have a witness, which is a detour that's at
// least as quick as the way through the node. Every time that a search records is that of a real
// detour, so a search that stops early can miss a witness, but can't invent one.
import ./overlay { Overlay }
import ./page { Link }

data Stop { label: Int, node: u32 }

const blank_stop = Stop { label: 0, node: 0 }

// Scratch space for searches on one overlay. No search's answer depends on the ones before it.
//
// A node's label is the time to reach it, plus its search's `origin`. Each search takes an origin
// so far below the last one that all the old labels look too slow, so they needn't be cleared.
pub type Searcher { labels: List<Int>, origin: Int, queue: List<Stop>, link_limit: Size }

// Each search will look at no more than `link_limit` links.
pub fn Searcher.new(overlay: Overlay, link_limit: Size) -> Searcher {
  Searcher {
    labels: List.filled(overlay.node_count, 0),
    origin: 0,
    queue: [blank_stop],
    link_limit,
  }
}

// Calls `propose` with each pair of the node's links whose far ends have no witness that it could
// find. Witnesses keep off the nodes that `avoids` accepts, which have to include this one,
// and none of its neighbors.
pub inline fn Searcher.each_shortcut(
  edit self,
  overlay: Overlay,
  node: Int,
  avoids: fn(u32) -> Bool,
  propose: fn(Link, Link),
) {
  // Each pair is searched from its slower link, which keeps the searches' reach short.
  links = overlay.links_of(node)
  for i in 1..links.size {
    source = links[i]
    @search(overlay, source, links[..i], avoids)
    for target in links[..i] {
      if not @has_witness(source, target) { propose(source, target) }
    }
  }
}

inline fn Searcher.has_witness(self, source: Link, target: Link) -> Bool {
  @labels[target.to] <= @origin + source.seconds + target.seconds
}

// Labels the nodes around the far end of `source`. The targets are in order of time.
//
// Nodes are taken first come, first served, and again whenever their label improves. Searches are
// so small that the few repeats cost less than Dijkstra's heap would.
inline fn Searcher.search(
  edit self,
  overlay: Overlay,
  source: Link,
  targets: [Link],
  avoids: fn(u32) -> Bool,
) {
  var farthest = targets.size - 1, links_left = @link_limit
  @lower_origin(source.seconds + targets[farthest].seconds)
  @labels[source.to] = @origin
  @queue[0] = Stop { label: @origin, node: source.to }

  var head = 0, tail = 1
  while head < tail and links_left > 0 {
    Stop { label, node } = @queue[head]
    head += 1
    if label > @labels[node] { continue }

    links = overlay.links_of(node).first_items(links_left)
    links_left -= links.size
    if @queue.size < tail + links.size { @queue.grow_to(2 * (tail + links.size), blank_stop) }

    // Nothing matters beyond the farthest target that still has no witness.
    horizon = @origin + source.seconds + targets[farthest].seconds
    for link in links {
      arrival = label + link.seconds
      if arrival > horizon { break }

      // Whether a label improves is hard to predict, so this doesn't branch on it. An avoided node
      // gets a label too, but the search never goes on from it.
      known = @labels[link.to]
      @labels[link.to] = min(known, arrival)
      @queue[tail] = Stop { label: arrival, node: link.to }
      tail += Int((arrival < known) & (not avoids(link.to)))
    }

    while @has_witness(source, targets[farthest]) {
      if farthest == 0 { return }
      farthest -= 1
    }
  }
}

// Makes room below the old labels for times of up to `reach`.
fn Searcher.lower_origin(edit self, reach: Int) {
  if @origin <= Int.min_value() + reach {
    @labels.fill(0)
    @origin = 0
  }

  @origin -= reach + 1
}
