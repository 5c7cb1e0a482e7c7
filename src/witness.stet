// Finds the shortcuts that contracting a node calls for.
//
// Two of its neighbors need a shortcut unless they have a witness, which is a detour that's at
// least as quick as the way through the node. Every time that a search records is that of a real
// detour, so a search that stops early can miss a witness, but can't invent one.
//
// Each pair of links is searched from the slower one, its source, which keeps the searches' reach
// short. So a source's targets are the links that come before it.
import hint
import ./overlay { Overlay }
import ./page { Link, Width }

data Stop { label: Int, node: u32 }

// A search that has `finished` has found every witness that there is.
type Ending = finished | at_limit | left_window | queue_full

// How many targets a search left without a witness, and whether it's sure that they have none.
pub data Findings { unwitnessed: Int, is_complete: Bool }

// Scratch space for searches on one overlay. No search's answer depends on the ones before it.
//
// A node's label is the time to reach it, plus its search's `origin`. Each search takes an origin
// so far below the last one that all the old labels look too slow, so they needn't be cleared.
//
// On most maps, nodes that are close together have close numbers. So there are only labels for a
// window of nodes from `first_node` on, and it's widened if a search leaves it.
pub type Searcher {
  labels: List<Int>,
  first_node: Int,
  origin: Int,
  queue: List<Stop>,
  link_limit: Size,
}

// Each search will look at no more than `link_limit` links.
pub fn Searcher.new(link_limit: Size) -> Searcher {
  Searcher { labels: [0], first_node: 0, origin: 0, queue: [], link_limit }
}

// Calls `propose` with each pair of the node's links whose far ends have no witness that it could
// find. It doesn't search from a source that's already known to have none.
pub inline fn Searcher.each_shortcut<W: Width>(
  edit self,
  overlay: Overlay<W>,
  node: u32,
  avoids: fn(u32) -> Bool,
  is_hopeless: fn(Int) -> Bool,
  propose: fn(Link<W>, Link<W>),
) {
  links = overlay.links_of(node)
  for source in 1..links.size {
    has_none = is_hopeless(source) or @search(overlay, node, source, avoids).unwitnessed == source
    for target in links[..source] {
      if has_none or not @has_witness(links[source], target) { propose(links[source], target) }
    }
  }
}

// Looks for witnesses from the node's link number `source`. They keep off the node, and off those
// that `avoids` accepts, which can't be its neighbors.
pub fn Searcher.search<W: Width>(
  edit self,
  overlay: Overlay<W>,
  node: u32,
  source: Int,
  avoids: fn(u32) -> Bool,
) -> Findings {
  hint.no_inline()
  links = overlay.links_of(node)[..source + 1]
  @prepare(overlay, node, links)
  is_complete = @explore(overlay, links, avoids, prunes: true) is :finished
    or @search_in_full(overlay, node, links, avoids)
  unwitnessed = links[..source].count(target => not @has_witness(links[source], target))
  Findings { unwitnessed, is_complete }
}

// Whether the last search found a witness for one of its targets.
inline fn Searcher.has_witness<W: Width>(self, source: Link<W>, target: Link<W>) -> Bool {
  is_reached(@labels, target.to - @first_node, @origin + source.time() + target.time())
}

// A node outside the window hasn't been reached.
inline fn is_reached(labels: [Int], at: Int, deadline: Int) -> Bool {
  0 <= at < labels.size and labels[at] <= deadline
}

fn Searcher.search_in_full<W: Width>(
  edit self,
  overlay: Overlay<W>,
  node: u32,
  links: [Link<W>],
  avoids: fn(u32) -> Bool,
) -> Bool {
  hint.no_inline()
  loop {
    @prepare(overlay, node, links)
    match @explore(overlay, links, avoids, prunes: false) {
      :finished => return true
      :at_limit => return false
      :left_window => @labels.grow_to(min(4 * @labels.size, overlay.node_count), 0)
      :queue_full => @queue.grow_to(2 * @queue.size + 64, Stop { label: 0, node: 0 })
    }
  }
}

// Centers the window on the node, and makes room below the old labels.
inline fn Searcher.prepare<W: Width>(edit self, overlay: Overlay<W>, node: u32, links: [Link<W>]) {
  reach = 2 * links[links.size - 1].time()
  if @origin <= Int.min_value() + reach {
    @labels.fill(0)
    @origin = 0
  }

  @origin -= reach + 1
  @first_node = min(max(Int(node) - (@labels.size >> 1), 0), overlay.node_count - @labels.size)
  @labels[node - @first_node] = @origin  // Nothing improves on this, so the node is never queued.
}

// Labels the nodes around the far end of the last link. The others are the targets.
//
// Nodes are taken first come, first served, and again whenever their label improves. Searches are
// so small that the few repeats cost less than Dijkstra's heap would.
//
// Over half of those nodes have no way on that's quick enough to matter. A search that `prunes`
// them gets the same labels, but doesn't count their links. So it counts those of every node that
// it sees, which is more than enough, and stops if that's over the limit.
inline fn Searcher.explore<W: Width>(
  edit self,
  overlay: Overlay<W>,
  pair_links: [Link<W>],
  avoids: fn(u32) -> Bool,
  prunes: Bool,
) -> Ending {
  edit labels = @labels[..]
  edit queue = @queue[..]
  first_node = @first_node
  source = pair_links[pair_links.size - 1]
  at_node = @origin + source.time()

  // Nothing matters beyond the farthest target that still has no witness.
  var farthest = pair_links.size - 2
  var horizon = at_node + pair_links[farthest].time(), goal = pair_links[farthest].to - first_node
  var label = @origin, node: u32 = source.to
  var head = 0, tail = 0, links_left = @link_limit, links_near = overlay.link_count(node)
  if not 0 <= node - first_node < labels.size { return :left_window }
  labels[node - first_node] = label
  loop {
    var links = overlay.links_of(node)
    if not prunes {
      links = links.first_items(links_left)
      links_left -= links.size
    }

    for link in links {
      arrival = label + link.time()
      if arrival > horizon { break }
      edit known = labels.get(link.to - first_node) else return :left_window
      edit stop = queue.get(tail) else return :queue_full

      // Whether a label improves is hard to predict, so this doesn't branch on it. An avoided node
      // gets a label too, but the search never goes on from it.
      improves = arrival < known
      leads_on = not prunes or arrival + overlay.least_time_after(link) <= horizon
      known = min(known, arrival)
      stop = Stop { label: arrival, node: link.to }
      links_near += overlay.link_count(link.to)
      tail += Int(improves & leads_on & (not avoids(link.to)))
    }

    if prunes and links_near > @link_limit { return :at_limit }
    while is_reached(labels, goal, horizon) {
      if farthest == 0 { return :finished }
      farthest -= 1
      horizon = at_node + pair_links[farthest].time()
      goal = pair_links[farthest].to - first_node
    }

    if not prunes and links_left == 0 { return :at_limit }
    loop {
      if head == tail { return :finished }
      (label, node) = (queue[head].label, queue[head].node)
      head += 1
      if label <= labels[node - first_node] { break }
    }
  }
}
