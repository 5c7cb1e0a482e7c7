// Finds the shortcuts that contracting a node calls for.
//
// Two of its neighbors need a shortcut unless they have a witness, which is a detour that's at
// least as quick as the way through the node. Every time that a search records is that of a real
// detour, so a search that stops early can miss a witness, but can't invent one.
import ./overlay { Link, Overlay }

data Stop { label: Int, node: u32 }

// Scratch space for searches on one overlay. No search's answer depends on the ones before it.
//
// A node's label is the time to reach it, plus its search's `origin`. Each search takes an origin
// so far below the last one that all the old labels look too slow, so they needn't be cleared.
pub type Searcher { labels: List<Int>, origin: Int, queue: Heap<Stop>, link_limit: Size }

// Each search will look at no more than `link_limit` links.
pub fn Searcher.new(overlay: Overlay, link_limit: Size) -> Searcher {
  Searcher { labels: List.filled(overlay.node_count(), 0), origin: 0, queue: Heap(), link_limit }
}

// Calls `propose` with each pair of the node's links whose far ends have no witness that it could
// find. Witnesses keep off the nodes that `avoids` accepts, which have to include this one.
pub inline fn Searcher.each_shortcut(
  edit self,
  overlay: Overlay,
  node: Int,
  avoids: fn(u32) -> Bool,
  propose: fn(Link, Link),
) {
  // Each pair is searched from its slower link, which keeps the searches' reach short.
  links = overlay.links_of(node)
  for i in 1..links.size {
    source = links[i]
    @search(overlay, source, links[..i], avoids)
    for target in links[..i] {
      if not @has_witness(source, target) { propose(source, target) }
    }
  }
}

inline fn Searcher.has_witness(self, source: Link, target: Link) -> Bool {
  @labels[target.to] <= @origin + source.seconds + target.seconds
}

// Dijkstra's algorithm from the far end of `source`. The targets are in order of time.
inline fn Searcher.search(
  edit self,
  overlay: Overlay,
  source: Link,
  targets: [Link],
  avoids: fn(u32) -> Bool,
) {
  var farthest = targets.size - 1, links_left = @link_limit
  @lower_origin(source.seconds + targets[farthest].seconds)
  @queue.clear()
  @labels[source.to] = @origin
  @queue.push(Stop { label: @origin, node: source.to }, is_sooner)

  while @queue.pop(is_sooner) is some(Stop { label, node }) {
    if label > @labels[node] { continue }

    // Nothing matters beyond the farthest target that still has no witness.
    horizon = @origin + source.seconds + targets[farthest].seconds
    if label >= horizon { return }
    for link in overlay.links_of(node) {
      arrival = label + link.seconds
      if arrival > horizon { break }
      if links_left == 0 { return }
      links_left -= 1
      if arrival < @labels[link.to] and not avoids(link.to) {
        @labels[link.to] = arrival
        @queue.push(Stop { label: arrival, node: link.to }, is_sooner)
      }
    }

    while @has_witness(source, targets[farthest]) {
      if farthest == 0 { return }
      farthest -= 1
    }
  }
}

// Makes room below the old labels for times of up to `reach`.
fn Searcher.lower_origin(edit self, reach: Int) {
  if @origin <= Int.min_value() + reach {
    @labels.fill(0)
    @origin = 0
  }

  @origin -= reach + 1
}

inline fn is_sooner(a: Stop, b: Stop) -> Bool { a.label < b.label }
