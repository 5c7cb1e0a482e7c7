// The usual case of a witness search: a small one, which stays inside a window of the overlay. It
// either finds just what full_search.stet would, or gives up.
import ./page { Link, Width }
import ./window { Block, Slot, Window, block_size, max_links, too_far }

const queue_size = 1024

const unreached: u32 = 1 << 31

type Label = u32 where it <= unreached

data Stop { slot: u32, label: u32 }

// A node's label is the time to reach it, plus its search's `origin`. Each search takes an origin
// so far below the last one that all the old labels look too slow, so they needn't be cleared.
pub type QuickSearch { origin: Label, queue: [Stop; queue_size], labels: [u32; 1 << 16] }

// The first search will find no room below its origin, and so will clear the labels.
pub fn QuickSearch.new() -> Box<QuickSearch> {
  Box.of(QuickSearch {
    origin: 0,
    queue: [Stop { slot: 0, label: 0 }; queue_size],
    labels: [0; 1 << 16],
  })
}

// Whether the last search found a witness for one of its targets.
pub inline fn QuickSearch.has_witness<W: Width>(self, source: Link<W>, target: Link<W>) -> Bool {
  @labels[Slot.wrap(target.to)] <= @origin + source.time() + target.time()
}

// Looks for detours around `middle`, from the far end of `source` to those of the targets, which
// are in order of time. It returns false if it gave up.
//
// It takes nodes in the same order as a full search, but over half of those have no way on that's
// quick enough to matter, and it skips them. It still counts their links, as soon as it sees them,
// so it gives up before a full search could have reached its limit.
pub inline fn QuickSearch.run<W: Width>(
  edit self,
  window: Window,
  middle: u32,
  source: Link<W>,
  targets: [Link<W>],
  link_limit: Size,
  avoids: fn(u32) -> Bool,
) -> Bool {
  if 2 * source.time() >= too_far or not window.can_search_around(middle) { return false }
  if @origin < too_far {
    @labels.fill(unreached)
    @origin = unreached
  }

  @origin -= u32(2 * source.time() + 1)
  var farthest = targets.size - 1, goal = Slot.wrap(targets[farthest].to)
  var horizon = @origin + source.time() + targets[farthest].time()
  var label: Label = @origin, slot = Slot.wrap(source.to), head = 0, tail = 0
  var links_left = link_limit - max_links
  @labels[Slot.wrap(middle)] = label  // Nothing improves on this, so it's never queued.
  @labels[slot] = label
  loop {
    too_long = horizon - label + 1
    if not window.holds(slot) { return false }
    var block: read Block = window.head_at(slot)
    loop {
      if block.is_off_limits() or tail > queue_size - block_size { return false }

      window.prefetch_after(block)

      // Whether a label improves is hard to predict, so this doesn't branch on it. `improves` is
      // all ones if it does, and the node is queued if its reach is short enough too.
      var links_seen = 0
      block.each_step(step => {
        (known, arrival) = (@labels[step.to], label + u32(step.seconds))
        @queue[tail] = Stop { slot: step.to, label: arrival }
        @labels[step.to] = min(known, arrival)
        window.prefetch(step.to)
        improves = (Int(arrival) - known) >> 63
        links_seen += improves & step.link_count
        tail += Int(u64.wrap(improves & (step.reach - too_long)) >> 63)
      })

      links_left -= links_seen
      if block.next_seconds >= too_long { break }
      block = window.block_after(block)
    }

    if links_left < 0 { return false }
    while @labels[goal] <= horizon {
      if farthest == 0 { return true }
      farthest -= 1
      horizon = @origin + source.time() + targets[farthest].time()
      goal = Slot.wrap(targets[farthest].to)
    }

    loop {
      if head >= tail { return true }
      (label, slot) = (@queue[head].label, Slot.wrap(@queue[head].slot))
      head += 1
      if label <= @labels[slot] and not avoids(window.node_at(slot)) { break }
    }
  }
}
