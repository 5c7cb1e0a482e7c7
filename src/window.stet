// A copy of part of an overlay, laid out for quick searches, which all the threads share. On most
// maps, nodes that are close together have close numbers, so a window onto a range of nodes and a
// margin around them holds nearly all that their searches need.
import parallel
import ./batches
import ./graphs { Graph }
import ./layout { Layout, block_count_for, slot_at }
import ./overlay { Overlay, is_view }
import ./page { Link, Width, page_size }
import ./rows

part proofs/window

const default_pages_served = 192
const margin = 4 * page_size

// The low bits of a block's index. A search names a node by the slot of its first block.
pub type Slot = u16

// A node is off limits to quick searches if it has more links than this, or one that leads out of
// the window, or to a block that's more than `max_span` from its own.
pub const max_links = 63
pub const max_span = 12 * 1024

// How far a search may go from its middle's block, so that no two nodes that it sees share a slot.
pub const max_reach = (1 << 15) - max_span - 1

// This stands for any time that's at least as long. No quick search reaches that far.
pub const too_far = 0xffff

pub const lanes = 4

// Four of a node's links, so that a search needn't branch on how many there are. Any more are in
// the blocks that follow. They're padded with links that are too far, and lead back to their own
// node.
//
// A link's reach is the least time to ride it and then any other but the one straight back.
pub data Block {
  tos: [Slot; lanes],
  times: [u16; lanes],
  reaches: [u16; lanes],
  link_counts: [u8; lanes],  // at their far ends
  next_time: u16,            // that of the next block's first link
  node_bits: u16,            // the low bits of the node's number
}

pub inline fn Block.is_off_limits(self) -> Bool { @next_time == 0 }

// Returns the block's node, given one that's within `max_reach` blocks of it.
pub inline fn Block.node_near(self, other: u32) -> u32 {
  claim every node in max(Int(other) - max_reach, 0)..min(Int(other) + max_reach + 1, 1 << 32) {
    @node_bits != slot_at(node) or result == node
  }

  other +% u32.wrap(i16.wrap(@node_bits -% u16.wrap(other)))
}

fn off_limits_block(slot: Slot, node: Int) -> Block {
  claim layout.is_barred(result, node)

  Block {
    tos: [slot; lanes],
    times: [too_far; lanes],
    reaches: [too_far; lanes],
    link_counts: [0; lanes],
    next_time: 0,
    node_bits: u16.wrap(node),
  }
}

// What a link needs to know about its far end. `block_and_count` has the index of the node's first
// block, and then six bits for its number of links. `exits` has lower bounds on the times of its
// two quickest links, with the first in the low half.
data Landing { block_and_count: u32, exits: u32 }

const count_bits = 6

// A window is for one overlay. It serves the nodes from `served.0` up to `served.1`, and has
// landings for `node_count` nodes from `first_node` on. Its lists are used again for other nodes,
// so they may go on past the last one's.
pub type Window {
  pub readonly blocks: List<Block> = [],
  landings: List<Landing> = [],
  first_node: Size = 0,
  node_count: Size = 0,
  served: (Int, Int)? = none,
  most_served: Size,
}

pub spec fn Window.layout(self, graph: Graph) -> Layout {
  Layout { graph, first: @first_node, end: @first_node + @node_count }
}

// Whether all that the window holds is true of a graph.
pub spec fn Window.is_onto(self, graph: Graph) -> Bool {
  opaque
  @served is not some((first, end))
    or (@first_node <= first
      and end <= @first_node + @node_count <= graph.rows.size
      and @node_count <= @landings.size
      and are_landings(@landings[..@node_count], @layout(graph), @first_node)
      and @layout(graph).describes(@blocks, @first_node, @first_node + @node_count))
}

pub spec fn Window.is_new(self) -> Bool { @served is none }

pub spec fn Window.serves(self, graph: Graph, first: Int, end: Int) -> Bool {
  @is_onto(graph) and @served is some((low, high)) and low <= first and end <= high
}

pub fn Window.new(pages_served: Size = default_pages_served) -> Window {
  claim result.is_new()

  Window { most_served: pages_served * page_size }
}

// Returns the index of a node's first block. The window has to serve that node.
pub inline fn Window.block_of(self, node: u32) -> Int {
  claim every graph: Graph {
    not @serves(graph, node, node + 1) or result == @layout(graph).first_block(node)
  }

  @landings[node - @first_node].block_and_count >> count_bits
}

// Divides the nodes into stages that the window can serve, and returns where each starts, and then
// where the last one ends.
pub fn Window.stages(self, node_count: Size) -> List<Int> {
  claim batches.are_bounds(result, 0, node_count)

  count = max(node_count.ceil_div(@most_served), 1)
  size = node_count.ceil_div(count)
  List.filled_by(count + 1, stage => min(stage * size, node_count))
}

pub fn Window.serve<W: Width>(edit self, overlay: Overlay<W>, first: Int, end: Int) {
  proved require overlay.is_laid_out(),
    @is_onto(overlay.graph()),
    0 <= first <= end <= overlay.node_count
  claim @serves(overlay.graph(), first, end)

  if @served == (first, end) { return }
  @served = (first, end)
  @first_node = max(first - first % page_size - margin, 0)
  @node_count = min(end.round_up(page_size) + margin, overlay.node_count) - @first_node
  (first_node, first_page) = (@first_node, @first_node / page_size)
  whole: ProofOnly<Layout> = proof_only(@layout(overlay.graph()))

  var bounds: List<Int> = [0]
  counts = parallel.filled_by(@node_count.ceil_div(page_size), k => {
    (starts, links) = overlay.view_of_page(first_page + k)
    block_count(starts, links, first_node + k * page_size, whole)
  })

  proof whole.steps(first_node)
  for k, count in counts {
    invariant bounds.size == k + 1
      and every at, bound in bounds { bound == whole.first_block(page_end(whole, at)) }

    bounds.push(bounds[k] + count)
  }

  @landings.grow_to(@node_count, Landing { block_and_count: 0, exits: 0 })
  edit landings = @landings[..@node_count]
  parallel.each_index(counts.size, k => {
    invariant every at in 0..min(k * page_size, landings.size) {
      landings[at].block_and_count >> count_bits == whole.first_block(first_node + at)
    }

    (starts, links) = overlay.view_of_page(first_page + k)
    survey(
      starts,
      links,
      bounds[k],
      edit landings.chunk_up_to(k, page_size),
      first_node + k * page_size,
      whole,
    )
  })

  @blocks.grow_to(bounds[counts.size], off_limits_block(0, 0))
  lay_out_pages(overlay, landings, first_node, bounds, edit @blocks, whole)
  proof pages_join_up(whole, @blocks, bounds, counts.size)
}

fn lay_out_pages<W: Width>(
  overlay: Overlay<W>,
  landings: [Landing],
  first_node: Size,
  bounds: [Int],
  edit blocks: [Block],
  whole: ProofOnly<Layout>,
) {
  proved require overlay.is_laid_out(),
    are_landings(landings, whole, first_node),
    first_node % page_size == 0
  proved require whole
    == Layout { graph: overlay.graph(), first: first_node, end: first_node + landings.size }
  proved require whole.end == overlay.node_count
    or (whole.end < overlay.node_count and whole.end % page_size == 0)
  proved require every k, bound in bounds { bound == whole.first_block(page_end(whole, k)) }
  proved require bounds.size == landings.size.ceil_div(page_size) + 1
  claim every k in 0..bounds.size - 1 {
    0 <= bounds[k] <= bounds[k + 1] <= blocks.size
      and whole.describes(
        blocks[bounds[k]..bounds[k + 1]],
        page_end(whole, k),
        page_end(whole, k + 1),
      )
  }

  parallel.parts(edit blocks, bounds, (k, edit part) => {
    (starts, links) = overlay.view_of_page(first_node / page_size + k)
    lay_out(starts, links, landings, first_node, k * page_size, edit part, whole)
  })
}

// A hub has just the one block, which says that it's off limits.
inline fn blocks_for(link_count: Int) -> Int {
  claim link_count < 0 or result == block_count_for(link_count)

  if link_count > max_links { 1 } else { max((link_count + lanes - 1) >> 2, 1) }
}

fn block_count<W: Width>(
  starts: [W],
  links: [Link<W>],
  first: Int,
  whole: ProofOnly<Layout>,
) -> Int {
  proved require is_view(starts, links, whole.graph, first), first >= whole.first
  claim result == whole.first_block(first + starts.size - 1) - whole.first_block(first)

  var count = 0
  for row in 1..starts.size {
    count += blocks_for(starts[row].int() - starts[row - 1].int())
  }

  count
}

// Fills in the landings of a page's nodes.
fn survey<W: Width>(
  starts: [W],
  links: [Link<W>],
  first_block: Int,
  edit landings: [Landing],
  first: Int,
  whole: ProofOnly<Layout>,
) {
  require starts.size == landings.size + 1
  proved require is_view(starts, links, whole.graph, first),
    first >= whole.first,
    first_block == whole.first_block(first)
  claim are_landings(landings, whole, first)

  var block = first_block
  for row, edit landing in landings {
    invariant block == whole.first_block(first + row)
      and are_landings(landings[..row], whole, first)

    (start, end) = (starts[row].int() - starts[0].int(), starts[row + 1].int() - starts[0].int())
    landing = Landing {
      block_and_count: u32((block << count_bits) | min(end - start, max_links)),
      exits: exit_time(links, start, end) | (exit_time(links, start + 1, end) << 16),
    }

    // Its count is too low, so a search that can reach a hub mustn't skip it.
    if end - start > max_links { landing.exits = 0 }
    block += blocks_for(end - start)
  }
}

// This reads past the row's end before it tests for that, which saves an unpredictable branch.
inline fn exit_time<W: Width>(links: [Link<W>], at: Int, row_end: Int) -> u32 {
  if at >= links.size { return too_far }
  u32(min(links[at].time(), too_far)) | u32(too_far * Int(at >= row_end))
}

// Makes the blocks of a page, whose first node has the landing at `first_row`.
simd fn lay_out<W: Width>(
  starts: [W],
  links: [Link<W>],
  landings: [Landing],
  first_node: Size,
  first_row: Size,
  edit blocks: [Block],
  whole: ProofOnly<Layout>,
) {
  spec first = first_node + first_row
  proved require is_view(starts, links, whole.graph, first),
    are_landings(landings, whole, first_node)
  proved require whole.first == first_node, whole.end == first_node + landings.size
  proved require blocks.size
    == whole.first_block(first + starts.size - 1) - whole.first_block(first)
  claim whole.describes(blocks, first, first + starts.size - 1)

  first_block = Int(landings[first_row].block_and_count >> count_bits)
  is_crowded = links.size > max_links * starts.size  // Few searches could finish here.
  columns = columns_of(if is_crowded { [] } else { links }, landings, first_node, whole)
  is_closed = columns.highest < no_block  // No link leads out of the window.
  var at = 0
  for row in 0..starts.size - 1 {
    invariant 0 <= at <= blocks.size and at == whole.first_block(first + row) - first_block
    invariant whole.describes(blocks[..at], first, first + row)

    (start, end) = (starts[row].int() - starts[0].int(), starts[row + 1].int() - starts[0].int())
    (own, node) = (first_block + at, first_node + first_row + row)
    is_usable = not is_crowded
      and end - start <= max_links
      and ((is_closed and own - max_span <= columns.lowest and columns.highest <= own + max_span)
        or links[start..end].all(link => is_near(landings.get(link.to - first_node), own)))
    spec from = at
    spec earlier = blocks[..at]
    proof whole.steps(node)
    prove 0 <= start <= end <= links.size
      and rows.is_copy_of(links[start..end], whole.graph.row(node))
    if is_usable {
      var next = start
      loop {
        invariant from <= at < from + block_count_for(end - start)
          and at <= blocks.size
          and next == start + lanes * (at - from)
        invariant blocks[..from] == earlier
        invariant every index in from..at { whole.is_block(blocks[index], node, index - from) }

        columns.fill(edit blocks[at], next, end - next, Slot.wrap(own))
        blocks[at].node_bits = u16.wrap(node)
        proof columns.make_a_block(blocks[at], links, whole, node, start, at - from)
        (at, next) = (at + 1, next + lanes)
        if next >= end { break }
      }
    } else {
      blocks[at] = off_limits_block(Slot.wrap(own), node)
      at += blocks_for(end - start)
    }
  }
}

inline fn is_near(landing: Landing?, block: Int) -> Bool {
  landing is some(far) and (Int(far.block_and_count >> count_bits) - block).abs() <= max_span
}

// The fields of a page's links, with room after them to read a whole block, and the lowest and the
// highest block that they lead to.
data Columns {
  tos: List<u16>,
  times: List<u16>,
  reaches: List<u16>,
  link_counts: List<u8>,
  lowest: Int,
  highest: Int,
}

// Stands for a node that's outside the window.
const nowhere = Landing { block_and_count: 0xffff_ffff, exits: 0 }
const no_block = Int(nowhere.block_and_count >> count_bits)

simd fn columns_of<W: Width>(
  links: [Link<W>],
  landings: [Landing],
  first_node: Size,
  whole: ProofOnly<Layout>,
) -> Columns {
  proved require are_landings(landings, whole, first_node),
    whole.first == first_node,
    whole.end == first_node + landings.size
  claim result.are_of(links, whole)

  size = links.size + lanes + 1
  var packed = List.filled(size, u32(0)), exits = List.filled(size, u32(0))
  var times = List.filled(size, u16(0))
  for at, link in links {
    invariant every i in 0..at {
      times[i] == min(links[i].time(), too_far)
        and packed[i] == (landings.get(links[i].to - first_node) else nowhere).block_and_count
    }

    far = landings.get(link.to - first_node) else nowhere
    (packed[at], exits[at], times[at]) =
      (far.block_and_count, far.exits, u16(min(link.time(), too_far)))
  }

  var lowest = nowhere.block_and_count, highest = u32(0)
  for each in packed[..links.size] {
    lowest = min(lowest, each)
    highest = max(highest, each)
  }

  Columns {
    tos: packed.map(each => Slot.wrap(each >> count_bits)),
    reaches: List.filled_by(size, at => reach(times[at], exits[at])),
    link_counts: packed.map(each => u8(each & max_links)),
    times,
    lowest: lowest >> count_bits,
    highest: highest >> count_bits,
  }
}

inline fn reach(time: u32, exits: u32) -> u16 {
  claim time > too_far or result >= time

  (first, second) = (exits & 0xffff, exits >> 16)
  u16(min(time + (if time == first { second } else { first }), too_far))
}

inline fn Columns.fill(self, edit block: Block, at: Int, links_left: Size, own: Slot) {
  claim @have_filled(block, at, links_left)

  (tos, times) = (@tos[at..at + lanes], @times[at..at + lanes + 1])
  (reaches, link_counts) = (@reaches[at..at + lanes], @link_counts[at..at + lanes])
  pad = padding[min(links_left, lanes)]
  for k in 0..lanes { block.tos[k] = (tos[k] & ~pad[k]) | (own & pad[k]) }
  for k in 0..lanes { block.times[k] = times[k] | pad[k] }
  for k in 0..lanes { block.reaches[k] = reaches[k] | pad[k] }
  for k in 0..lanes { block.link_counts[k] = link_counts[k] }
  block.next_time = times[lanes] | u16(too_far * Int(links_left <= lanes))
}

// For each number of links that are left in a row, this has all ones in the lanes that pad them.
const padding: [[u16; lanes]; lanes + 1] = [
  [0xffff, 0xffff, 0xffff, 0xffff],
  [0, 0xffff, 0xffff, 0xffff],
  [0, 0, 0xffff, 0xffff],
  [0, 0, 0, 0xffff],
  [0, 0, 0, 0],
]
