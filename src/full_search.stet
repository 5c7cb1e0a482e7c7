// A witness search that works on any overlay, and stops exactly at its limit.
import ./detours { are_avoided, none_avoided, has_detour }
import ./graphs { Graph }
import ./hierarchy { too_long }
import ./overlay { Overlay }
import ./page { Link, Width }

data QueuedNode { label: Int, node: u32 }

const blank_item = QueuedNode { label: 0, node: 0 }

type Ending = finished | at_limit | left_window

// A node's label is the time to reach it, plus its search's `origin`. Each search takes an origin
// so far below the last one that all the old labels look too slow, so they needn't be cleared.
//
// On most maps, nodes that are close together have close numbers. So there are only labels for a
// window of nodes from `first_node` on, and it's widened if a search leaves it.
pub type FullSearch { labels: List<Int>, first_node: Int, origin: Int, queue: List<QueuedNode> }

// Whether the old labels will all look too slow, once the origin is lowered.
pub spec fn FullSearch.is_ready(self) -> Bool {
  @origin <= 0 and every label in @labels { label >= @origin }
}

// Whether each label that a search from `from` could take for a witness is the time of a real
// detour.
spec fn FullSearch.has_true_labels(
  self,
  graph: Graph,
  is_avoided: [Bool],
  middle: Int,
  from: Int,
  reach: Int,
) -> Bool {
  @is_ready() and @labels.get(middle - @first_node) == @origin and every at, label in @labels {
    label > @origin + reach
      or @first_node + at == middle
      or has_detour(graph, is_avoided, from, @first_node + at, label - @origin)
  }
}

spec fn is_truly_queued(
  queued: QueuedNode,
  origin: Int,
  graph: Graph,
  is_avoided: [Bool],
  from: Int,
) -> Bool {
  queued.node < graph.rows.size
    and has_detour(graph, is_avoided, from, queued.node, queued.label - origin)
    and (queued.node == from or is_avoided.get(queued.node) != true)
}

pub spec fn FullSearch.found(self, to: Int, seconds: Int) -> Bool {
  @labels.get(to - @first_node) is some(label) and label <= @origin + seconds
}

pub fn FullSearch.new() -> FullSearch {
  claim result.is_ready()

  FullSearch { labels: [0], first_node: 0, origin: 0, queue: [blank_item] }
}

// Whether the last search found a witness for one of its targets.
pub inline fn FullSearch.has_witness<W: Width>(self, source: Link<W>, target: Link<W>) -> Bool {
  claim result == @found(target.to, source.time() + target.time())

  @labels.get(target.to - @first_node) is some(label)
    and label <= @origin + source.time() + target.time()
}

// Looks for detours around `middle`, from the far end of `source` to those of the targets, which
// are in order of time. It returns whether it's sure to have found them all.
pub inline fn FullSearch.run<W: Width>(
  edit self,
  overlay: Overlay<W>,
  middle: u32,
  source: Link<W>,
  targets: [Link<W>],
  witness_limit: Size,
  avoids: fn(u32) -> Bool,
  is_avoided: ProofOnly<List<Bool>> = none_avoided(),
) -> Bool {
  proved require are_avoided(is_avoided, avoids)
  proved require @is_ready(),
    overlay.graph().is_two_way(),
    0 < source.time() < too_long,
    source.to < overlay.node_count
  claim @is_ready()

  // Every witness is a real detour, which keeps off the avoided nodes.
  claim every target in targets {
    target.to == middle
      or target.time() > source.time()
      or not @found(target.to, source.time() + target.time())
      or has_detour(
        overlay.graph(),
        is_avoided,
        source.to,
        target.to,
        source.time() + target.time(),
      )
  } by {
    if target.to != middle
        and target.time() <= source.time()
        and @found(target.to, source.time() + target.time()) {
      detours.has_time_to_spare(
        overlay.graph(),
        is_avoided,
        source.to,
        target.to,
        @labels[target.to - @first_node] - @origin,
        source.time() + target.time(),
      )
    }
  }

  loop {
    @lower_origin(2 * source.time())
    @first_node = (Int(middle) - @labels.size / 2).clamp(0, overlay.node_count - @labels.size)
    @labels[middle - @first_node] = @origin  // Nothing improves on this, so it's never queued.
    match @explore(overlay, middle, source, targets, witness_limit, avoids, is_avoided) {
      :finished => return true
      :at_limit => return false
      :left_window => @labels.grow_to(min(4 * @labels.size, overlay.node_count), 0)
    }
  }
}

// Nodes are taken first come, first served, and again whenever their label improves. Searches are
// so small that the few repeats cost less than Dijkstra's heap would.
inline fn FullSearch.explore<W: Width>(
  edit self,
  overlay: Overlay<W>,
  middle: u32,
  source: Link<W>,
  targets: [Link<W>],
  witness_limit: Size,
  avoids: fn(u32) -> Bool,
  is_avoided: ProofOnly<List<Bool>>,
) -> Ending {
  spec graph = overlay.graph()
  proved require are_avoided(is_avoided, avoids)
  proved require graph.is_two_way(), source.to < overlay.node_count
  proved require @has_true_labels(graph, is_avoided, middle, source.to, 2 * source.time())
  claim @has_true_labels(graph, is_avoided, middle, source.to, 2 * source.time())

  if not 0 <= source.to - @first_node < @labels.size { return :left_window }
  @labels[source.to - @first_node] = @origin
  @queue[0] = QueuedNode { label: @origin, node: source.to }

  var farthest = targets.size - 1, links_left = witness_limit, head = 0, tail = 1
  while head < tail and links_left > 0 {
    invariant @has_true_labels(graph, is_avoided, middle, source.to, 2 * source.time())
    invariant head >= 0 and tail <= @queue.size and every at in 0..tail {
      is_truly_queued(@queue[at], @origin, graph, is_avoided, source.to)
    }

    QueuedNode { label, node } = @queue[head]
    head += 1
    if label > @labels[node - @first_node] { continue }

    links = overlay.links_of(node).first_items(links_left)
    links_left -= links.size
    if @queue.size < tail + links.size { @queue.grow_to(2 * (tail + links.size), blank_item) }

    // Nothing matters beyond the farthest target that still has no witness.
    horizon = @origin + source.time() + targets[farthest].time()
    for index, link in links {
      invariant tail <= @queue.size and every at in 0..tail {
        is_truly_queued(@queue[at], @origin, graph, is_avoided, source.to)
      }

      prove node < overlay.node_count and graph.has_twin(node, graph.row(node)[index])
      proof detours.goes_on(
        graph,
        is_avoided,
        source.to,
        node,
        label - @origin,
        graph.row(node)[index],
      )
      arrival = label + link.time()
      if arrival > horizon { break }
      at = link.to - @first_node
      if not 0 <= at < @labels.size { return :left_window }

      // Whether a label improves is hard to predict, so this doesn't branch on it. An avoided node
      // gets a label too, but the search never goes on from it.
      known = @labels[at]
      @labels[at] = min(known, arrival)
      @queue[tail] = QueuedNode { label: arrival, node: link.to }
      tail += Int((arrival < known) & (not avoids(link.to)))
    }

    while @has_witness(source, targets[farthest]) {
      if farthest == 0 { return :finished }
      farthest -= 1
    }
  }

  if links_left == 0 { :at_limit } else { :finished }
}

// Makes room below the old labels for times of up to `reach`.
fn FullSearch.lower_origin(edit self, reach: Int) {
  proved require @is_ready(), reach >= 0
  claim @origin <= 0 and every label in @labels { label > @origin + reach }

  if @origin <= Int.min_value() + reach {
    @labels.fill(0)
    @origin = 0
  }

  @origin -= reach + 1
}
