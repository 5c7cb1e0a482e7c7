// The usual case of a witness search: a small one, among nodes whose numbers are close together.
// It either finds just what full_search.stet would, or gives up.
import ./overlay { Overlay }
import ./page { Link, Width }

// A search keeps to a window of this many nodes, so the low bits of a node can index its label.
const window = 1 << 16

// A longer search would use up the room below the old labels too soon.
const max_reach = 1 << 24

const queue_size = 1024

const unreached: u32 = 0xffff_ffff

data Stop { node: u32, label: u32 }

// A node's label is the time to reach it, plus its search's `origin`. Each search takes an origin
// so far below the last one that all the old labels look too slow, so they needn't be cleared.
pub type QuickSearch { origin: u32, queue: [Stop; queue_size], labels: [u32; window] }

pub fn QuickSearch.new() -> Box<QuickSearch> {
  Box.of(QuickSearch {
    origin: unreached,
    queue: [Stop { node: 0, label: 0 }; queue_size],
    labels: [unreached; window],
  })
}

// Whether the last search found a witness for one of its targets.
pub inline fn QuickSearch.has_witness<W: Width>(self, source: Link<W>, target: Link<W>) -> Bool {
  @labels[u16.wrap(target.to)] <= @origin + source.time() + target.time()
}

// Looks for detours around `middle`, from the far end of `source` to those of the targets, which
// are in order of time. It returns false if it gave up.
//
// It takes nodes in the same order as a full search, but over half of those have no way on that's
// quick enough to matter, and it skips them. It still counts their links, as soon as it labels
// them, so it gives up before a full search could have reached its limit.
pub inline fn QuickSearch.run<W: Width>(
  edit self,
  overlay: Overlay<W>,
  middle: u32,
  source: Link<W>,
  targets: [Link<W>],
  link_limit: Size,
  avoids: fn(u32) -> Bool,
) -> Bool {
  first_node = Int(middle) - window / 2
  if source.time() > max_reach / 2 or not is_in_window(source, first_node) { return false }
  for target in targets {
    if not is_in_window(target, first_node) { return false }
  }

  if @origin <= max_reach {
    @labels.fill(unreached)
    @origin = unreached
  }

  @origin -= u32(2 * source.time() + 1)
  var farthest = targets.size - 1, goal = u16.wrap(targets[farthest].to)
  var horizon = u32(@origin + source.time() + targets[farthest].time())
  var label = @origin, node = source.to, head = 0, tail = 0
  var links_left = link_limit - overlay.link_count(node)
  @labels[u16.wrap(middle)] = label  // Nothing improves on this, so it's never queued.
  @labels[u16.wrap(node)] = label
  loop {
    for link in overlay.links_of(node) {
      arrival = label + link.time()
      if arrival > horizon { break }
      if not is_in_window(link, first_node) or tail >= @queue.size { return false }

      // Whether a label improves is hard to predict, so this doesn't branch on it.
      known = Int(@labels[u16.wrap(link.to)])
      link_count = overlay.link_count(link.to)
      leads_on = arrival + overlay.least_time_after(link) <= horizon
      @queue[tail] = Stop { node: link.to, label: u32(arrival) }
      @labels[u16.wrap(link.to)] = u32(min(known, arrival))
      links_left -= link_count * Int(arrival < known)
      tail += Int((arrival < known) & leads_on & (not avoids(link.to)))
    }

    if links_left < 0 { return false }
    while @labels[goal] <= horizon {
      if farthest == 0 { return true }
      farthest -= 1
      horizon = u32(@origin + source.time() + targets[farthest].time())
      goal = u16.wrap(targets[farthest].to)
    }

    loop {
      if head == tail { return true }
      (label, node) = (@queue[head].label, @queue[head].node)
      head += 1
      if label <= @labels[u16.wrap(node)] { break }
    }
  }
}

// An earlier node wraps to a huge number, so one comparison tests both ends.
inline fn is_in_window<W>(link: Link<W>, first_node: Int) -> Bool {
  u64.wrap(link.to - first_node) < window
}
