// The usual case of a witness search: a small one, which stays inside a window of the overlay. It
// either finds just what full_search.stet would, or gives up.
import ./detours { are_avoided, has_detour, is_witnessed }
import ./graphs { Graph }
import ./layout { Layout, slot_at }
import ./road_map { max_junctions }
import ./rows
import ./window { Block, Slot, Window, lanes, max_links, max_reach, max_span, too_far }

part proofs/quick_search

// How many blocks a search may follow.
const max_steps = 1023

// Each stop in the queue takes two items, which are its slot and its label.
const queue_size = 2 * lanes * max_steps

const max_origin = 1 << 29

type Label = i32 where 0 <= it <= max_origin + too_far

// How many blocks ahead to start fetching, for callers that take the nodes in order.
const lookahead = 8192

// A node's label is its search's `origin`, less the time to reach it. Each search takes an origin
// so far above the last one that all the old labels look too slow, so they needn't be cleared.
pub type QuickSearch { origin: Label, labels: List<Label>, queue: List<i32> }

// Whether the old labels will all look too slow, once the origin is raised.
pub spec fn QuickSearch.is_ready(self) -> Bool {
  @labels.size == 1 << 16 and every label in @labels { label <= @origin }
}

pub fn QuickSearch.new() -> QuickSearch {
  claim result.is_ready()

  QuickSearch {
    origin: 0,
    labels: List<Label>.filled(1 << 16, 0),
    queue: List.filled(queue_size, i32(0)),
  }
}

// Looks for detours around the node `middle`, from the far end of its link number `source` to those
// of the links before that. It returns a bit for each of those that has none, or else gives up.
//
// It takes nodes in the same order as a full search, but over half of those have no way on that's
// quick enough to matter, and it skips them. It still counts their links, as soon as it sees them,
// so it gives up if a full search could have reached its limit. It can't count all of a hub's, so
// it queues every hub that it reaches, and gives up when one's turn comes, unless that's avoided.
pub inline fn QuickSearch.run(
  edit self,
  window: Window,
  middle: u32,
  source: Int,
  witness_limit: Size,
  avoids: fn(u32) -> Bool,
  graph: ProofOnly<Graph>,
  is_avoided: ProofOnly<List<Bool>> = detours.none_avoided(),
) -> u64? {
  proved require are_avoided(is_avoided, avoids)
  proved require @is_ready(),
    graph.is_tidy(),
    graph.is_two_way(),
    window.serves(graph, middle, middle + 1)
  proved require 0 < source < graph.row(middle).size, graph.rows.size <= max_junctions
  claim @is_ready()
  claim if result is some(bits) { bits.count_ones() <= source }

  // Every witness is a real detour, which keeps off the avoided nodes.
  claim if result is some(bits) {
    every target in 0..source {
      has_bit(bits, target) or is_witnessed(graph, is_avoided, middle, source, target)
    }
  }

  spec link = graph.row(middle)[source]
  spec setting = Scene {
    layout: window.layout(graph),
    is_avoided,
    middle,
    from: link.to,
    origin: 0,
    floor: 0,
  }

  proof setting.reads_the_row(window.blocks, source)
  center = window.block_of(middle)
  window.blocks.prefetch(center + lookahead)
  row = window.blocks[center..]
  if row[0].is_off_limits() or witness_limit < max_links { return none }
  (start, source_time) = link_in(row, source)
  if 2 * i32(source_time) >= too_far { return none }
  if @origin > max_origin {
    @labels.fill(0)
    @origin = 0
  }

  @origin += 2 * i32(source_time) + 1
  scene: ProofOnly<Scene> =
    proof_only(Scene { ..setting, origin: @origin, floor: @origin - 2 * source_time })
  prove source_time == link.seconds
    and start == scene.slot(link.to)
    and scene.is_row(row, source)
    and scene.is_near(link.to)
  proof detours.starts_in_place(graph, is_avoided, link.to)
  edit labels = @labels[..1 << 16]
  labels[Slot.wrap(center)] = @origin  // Nothing improves on this, so it's never queued.
  labels[start] = @origin

  seen = try explore(
    window.blocks,
    middle,
    center,
    source,
    witness_limit - max_links,
    edit labels,
    edit @queue[..queue_size],
    avoids,
    scene,
  )

  if max_links + seen > witness_limit { return none }
  bits = unwitnessed(row, source, labels, @origin - source_time)
  prove every target in 0..source {
    has_bit(bits, target) or is_witnessed(graph, is_avoided, middle, source, target)
  } by {
    if not has_bit(bits, target) { scene.finds_a_witness(labels, row, source, target) }
  }

  bits
}

// Returns where one of a row's links leads, and its time.
inline fn link_in(row: [Block], index: Int) -> (Slot, u16) {
  (row[index >> 2].tos[index & 3], row[index >> 2].times[index & 3])
}

// Labels the nodes that the search reaches, and returns how many links they have, apart from the
// first. `center` is the index of the middle's first block, and `links_allowed` is the witness
// limit, less the most that the first can have.
inline fn explore(
  all_blocks: [Block],
  middle: u32,
  center: Int,
  source: Int,
  links_allowed: Size,
  edit labels: [Label],
  edit queue: [i32],
  avoids: fn(u32) -> Bool,
  scene: ProofOnly<Scene>,
) -> Int? {
  require labels.size == 1 << 16, queue.size == queue_size
  proved require scene.is_set(), scene.has_blocks(all_blocks), scene.has_labels(labels)
  proved require scene.middle == middle,
    center == scene.layout.first_block(middle),
    center < all_blocks.size
  proved require are_avoided(scene.is_avoided, avoids)
  proved require scene.is_row(all_blocks[center..], source),
    scene.from == scene.layout.graph.row(middle)[source].to
  proved require labels[scene.slot(scene.from)] == scene.origin
  proved require scene.floor == scene.origin - 2 * scene.layout.graph.row(middle)[source].seconds
  claim scene.has_labels(labels)

  row = all_blocks[center..]
  lowest = max(center - max_reach, 0)
  (blocks, first) =
    (all_blocks[lowest..].first_items(center + max_reach - lowest), Slot.wrap(lowest))
  proof scene.reads_link(row, source, source)
  proof scene.reads_link(row, source, source - 1)
  (start, source_time) = link_in(row, source)
  at_middle: Label = labels[start] - source_time
  var farthest = source - 1, goal = link_in(row, farthest).0
  var horizon: Label = at_middle - link_in(row, farthest).1
  var label: Label = labels[start]
  var at = Int(start -% first)
  var head = 0
  var tail = 0
  var seen = [i32(0); lanes]
  var steps = 0
  spec var here = scene.from
  proof detours.starts_in_place(scene.layout.graph, scene.is_avoided, here)
  proof scene.has_first_block(all_blocks, here)
  loop {
    invariant scene.has_labels(labels)
      and scene.has_queue(queue, tail)
      and head >= 0
      and head % 2 == 0
    invariant 0 <= farthest < source and horizon >= scene.floor
    invariant scene.can_leave(here, label)
      and scene.has_block(all_blocks, here, lowest + at - scene.layout.first_block(here))

    // These keep an overflow guard off `seen`, which would slow a build by a seventh.
    invariant 0 <= tail <= 2 * lanes * steps and steps <= max_steps
    invariant every k in 0..lanes { 0 <= seen[k] <= 0xff * steps }

    loop {
      invariant 0 <= tail <= 2 * lanes * steps and steps <= max_steps
      invariant every k in 0..lanes { 0 <= seen[k] <= 0xff * steps }
      invariant scene.has_labels(labels) and scene.has_queue(queue, tail)
      invariant scene.has_block(all_blocks, here, lowest + at - scene.layout.first_block(here))

      block = try blocks.get(at)
      proof scene.reads_block(all_blocks, here, lowest + at - scene.layout.first_block(here))
      proof scene.follows_links(block, here, lowest + at - scene.layout.first_block(here), label)

      // Adding up `seen` takes a while, so it's only done now and then.
      if steps % 32 == max_steps % 32 and (steps == max_steps or total(seen) > links_allowed) {
        return none
      }

      steps += 1
      spec earlier = queue[..tail]
      tail += relax(block, label, horizon, edit labels, edit queue[tail..], edit seen, scene)
      proof scene.queues_more(queue, earlier, tail)

      // Even beyond the horizon, a hub's links count toward the limit.
      if block.is_off_limits() { return none }
      if i32(block.next_time) > label - horizon { break }
      at += 1
    }

    // Nothing matters beyond the farthest target that still has no witness.
    while labels[goal] >= horizon {
      invariant 0 <= farthest < source and horizon >= scene.floor

      if farthest == 0 { return total(seen) }
      farthest -= 1
      proof scene.reads_link(row, source, farthest)
      (goal, horizon) = (link_in(row, farthest).0, at_middle - link_in(row, farthest).1)
    }

    loop {
      invariant head >= 0 and head % 2 == 0

      if head >= tail { return total(seen) }
      slot = Slot.wrap(queue[head])
      (at, label) = (slot -% first, queue[head + 1])
      prove scene.is_stop(slot_at(queue[2 * (head / 2)]), queue[2 * (head / 2) + 1])
      spec here = scene.node_of(slot, label)
      head += 2
      block = try blocks.get(at)

      // A hub's label may have improved only beyond the horizon, where a full search's wouldn't.
      if label < labels[slot] and not block.is_off_limits() { continue }
      proof scene.comes_to(all_blocks, here, lowest, at)
      node = block.node_near(middle)
      prove node == here
      if not avoids(node) { break }
    }
  }
}

inline fn total(counts: [i32; lanes]) -> Int { Int(counts[0]) + counts[1] + counts[2] + counts[3] }

// Follows a block's links from a node with this label, in one vector. It counts the links of the
// far ends whose labels improve, queues those that have a way on, and returns how many items that
// takes.
inline fn relax(
  block: Block,
  label: Label,
  horizon: Label,
  edit labels: [Label],
  edit queue: [i32],
  edit seen: [i32; lanes],
  scene: ProofOnly<Scene>,
) -> Int {
  require labels.size == 1 << 16, queue.size >= 2 * lanes
  proved require scene.has_labels(labels), scene.can_follow(block, label), horizon >= scene.floor
  claim scene.has_labels(labels) and scene.has_queue(queue, result) and result <= 2 * lanes
  claim every k in 0..lanes { old seen[k] <= seen[k] <= old seen[k] + 0xff }

  var known = [i32(0); lanes], arrivals = [i32(0); lanes], gains = [i32(0); lanes]
  var best = [i32(0); lanes]
  for k in 0..lanes { known[k] = labels[block.tos[k]] }
  for k in 0..lanes { arrivals[k] = label - i32(block.times[k]) }
  for k in 0..lanes { gains[k] = arrivals[k] - known[k] }
  for k in 0..lanes { best[k] = arrivals[k] - min(gains[k], 0) }
  var queued: u32 = 0
  for k in 0..lanes {
    leads_on = i32(block.reaches[k]) <= label - horizon
    queued |= if (gains[k] > 0) & leads_on { u32(1) << k } else { 0 }
  }

  for k in 0..lanes {
    is_reached = (gains[k] > 0) & (arrivals[k] >= horizon)
    seen[k] += if is_reached { i32(block.link_counts[k]) } else { 0 }
  }

  prove queued < 1 << lanes
  prove every k in 0..lanes {
    (queued >> k) & 1 == 0 or scene.is_stop(block.tos[k], arrivals[k])
  }

  prove every k in 0..lanes {
    scene.is_label(block.tos[k], best[k]) and best[k] >= known[k]
  }

  proof orders_pack(queued)
  var stops = [i32(0); 2 * lanes]
  for k in 0..lanes { stops[k] = i32(block.tos[k]) }
  for k in 0..lanes { stops[k + lanes] = arrivals[k] }
  for k in 0..lanes { labels[block.tos[k]] = best[k] }
  order = packing_orders[queued]
  for k in 0..2 * lanes { queue[k] = stops[Int(order[k] & 7)] }
  2 * queued.count_ones()
}

// For each set of lanes, this says how to bring their slots and labels to the front, in pairs.
const packing_orders = List.filled_by(1 << lanes, packing_order)

fn packing_order(chosen: Int) -> [u32; 2 * lanes] {
  var order = [u32(0); 2 * lanes], size = 0
  for k in 0..lanes {
    if (chosen >> k) & 1 == 0 { continue }
    (order[size], order[size + 1]) = (u32(k), u32(k + lanes))
    size += 2
  }

  order
}

// Returns a bit for each link before `source` that's quicker than the search's way to its far end.
inline fn unwitnessed(row: [Block], source: Int, labels: [Label], at_middle: Label) -> u64 {
  require labels.size == 1 << 16
  proved require 0 <= source <= max_links
  claim result.count_ones() <= source
  claim every target in 0..source {
    has_bit(result, target) or is_reached(row, target, labels, at_middle)
  }

  var bits = u64(0)
  for index, block in row[..(source + lanes - 1) >> 2] {
    invariant every target in 0..lanes * index {
      has_bit(bits, target) or is_reached(row, target, labels, at_middle)
    }

    var known = [i32(0); lanes], four_bits: u32 = 0
    for k in 0..lanes { known[k] = labels[block.tos[k]] }
    for k in 0..lanes {
      four_bits |= if known[k] < at_middle - i32(block.times[k]) { u32(1) << k } else { 0 }
    }

    prove every k in 0..lanes {
      has_bit(four_bits, k) or is_reached(row, lanes * index + k, labels, at_middle)
    }

    bits |= u64(four_bits) << (lanes * index)
  }

  bits & ((u64(1) << source) - 1)
}
