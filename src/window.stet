// A copy of part of an overlay, laid out for quick searches. On most maps, nodes that are close
// together have close numbers, so a window that slides along the nodes holds nearly all that their
// searches need, and stays in the cache.
import ./overlay { Overlay, page_size }
import ./page { Link, Width }

// The low bits of a node's number.
pub type Slot = u16

// A window holds the page that it serves, and whole pages on each side, of up to this many nodes.
const max_margin = 5 * page_size

// A node is off limits to quick searches if it has a link that leads this far from its page, or if
// it or a neighbor has more links than this.
const max_span = 10 * 1024
pub const max_links = 63

// No two nodes in a window, or one link away from it, have the same slot.
claim 2 * (max_span + max_margin) + page_size <= 1 << 16

// This stands for any time that's at least as long. No quick search reaches that far.
pub const too_far = 0xffff

pub const block_size = 4

// Four of a node's links, padded with ones that are too far, so that a search needn't branch on how
// many there are. Each field of their steps is in an array of its own, which is copied in one move.
pub type Block {
  tos: [u8; 8],
  times: [u8; 8],
  reaches: [u8; 8],
  link_counts: [u8; 4],
  pub readonly next_seconds: u16,  // for the next block's first link, or 0 if it's off limits
  next: u16,
}

const blank_block = Block {
  tos: [0; 8],
  times: [0; 8],
  reaches: [0; 8],
  link_counts: [0; 4],
  next_seconds: 0,
  next: 0,
}

// `reach` is the least time to ride this link and then any other but the one straight back, and
// `link_count` is how many links its far end has.
pub data Step { to: Slot, seconds: u16, reach: u16, link_count: u8 }

pub inline fn Block.is_off_limits(self) -> Bool { @next_seconds == 0 }

// This is written out so that it's sure to be unrolled.
pub inline fn Block.each_step(self, visit: fn(Step)) {
  visit(@step(0))
  visit(@step(1))
  visit(@step(2))
  visit(@step(3))
}

inline fn Block.step(self, k: Int) -> Step {
  Step {
    to: @tos.load_le16(2 * k),
    seconds: @times.load_le16(2 * k),
    reach: @reaches.load_le16(2 * k),
    link_count: @link_counts[k],
  }
}

// It holds `node_count` nodes from `first_node` on. `heads` is a ring of their first blocks, whose
// size is a power of two. `tails` has their other blocks, which are numbered in order from
// `first_tail`, with 16 bits that wrap.
pub type Window {
  heads: List<Block> = [blank_block],
  tails: List<Block> = [],
  first_node: u32 = 0,
  node_count: u32 = 0,
  first_tail: u16 = 0,
  served_to: Int = 0,
}

pub fn Window.new() -> Window { Window {} }

pub inline fn Window.can_search_around(self, node: u32) -> Bool {
  0 <= Int(node) - @first_node < @node_count and not @head_at(Slot.wrap(node)).is_off_limits()
}

pub inline fn Window.holds(self, slot: Slot) -> Bool {
  slot -% Slot.wrap(@first_node) < @node_count
}

// The node has to be in the window, or one link away from it.
pub inline fn Window.node_at(self, slot: Slot) -> u32 {
  lowest = Int(@first_node) - max_span
  u32(lowest + (slot -% Slot.wrap(lowest)))
}

pub inline fn Window.head_at(self, slot: Slot) -> read Block { @heads[slot & (@heads.size - 1)] }

pub inline fn Window.prefetch(self, slot: Slot) { @heads.prefetch(slot & (@heads.size - 1)) }

pub inline fn Window.prefetch_after(self, block: Block) {
  @tails.prefetch(block.next -% @first_tail)
}

pub inline fn Window.block_after(self, block: Block) -> read Block {
  from self

  @tails[block.next -% @first_tail]
}

// Moves the window on, if need be, so that it holds the nodes around this one. It never goes back.
pub inline fn Window.slide_to<W: Width>(edit self, overlay: Overlay<W>, node: Int) {
  if node >= @served_to { @serve(overlay, node - node % page_size) }
}

fn Window.serve<W: Width>(edit self, overlay: Overlay<W>, from: Int) {
  // On a map that's numbered in rows, this is about five of them.
  margin = min((5 * overlay.node_count.isqrt()).round_up(page_size), max_margin)
  while @heads.size < min(2 * margin + page_size, overlay.node_count) {
    @heads.grow_to(2 * @heads.size, blank_block)
  }

  @drop_before(u32(max(from - margin, 0)))
  @served_to = from + page_size
  while @first_node + @node_count < min(@served_to + margin, overlay.node_count) {
    @add_page(overlay, @first_node + @node_count)
  }
}

fn Window.drop_before(edit self, node: u32) {
  @node_count -= min(node - @first_node, @node_count)
  @first_node = node
  unused = if @node_count == 0 {
    u16(@tails.size)
  } else {
    @head_at(Slot.wrap(node)).next -% @first_tail
  }

  if unused >= @tails.size / 2 {
    @tails.remove_range(0, unused)
    @first_tail +%= unused
  }
}

fn Window.add_page<W: Width>(edit self, overlay: Overlay<W>, first: Int) {
  end = min(first + page_size, overlay.node_count)
  columns = columns_of(overlay, first)
  next_links = overlay.links_on_page(min(end, overlay.node_count - 1))
  var start = 0
  for node in first..end {
    next_links.prefetch(start)
    overlay.prefetch_node(node + 2 * page_size)
    count = overlay.link_count(u32(node))
    next = @first_tail +% u16(@tails.size)
    is_usable = count <= max_links
      and @tails.size + max_links <= 0xffff
      and (columns.are_all_usable
        or overlay.links_of(u32(node)).all(link => can_use(overlay, first, link)))
    if is_usable {
      @heads[node & (@heads.size - 1)] = columns.block(start, count, next)
      var done = block_size
      while done < count {
        @tails.push(columns.block(start + done, count - done, next +% u16(done / block_size)))
        done += block_size
      }
    } else {
      @heads[node & (@heads.size - 1)] = Block { ..blank_block, next }
    }

    start += count
  }

  @node_count += u32(end - first)
}

// The fields of a page's steps, as bytes, with room after them to read a whole block.
data Columns {
  tos: List<u8>,
  times: List<u8>,
  reaches: List<u8>,
  link_counts: List<u8>,
  are_all_usable: Bool,
}

inline fn can_use<W: Width>(overlay: Overlay<W>, first: Int, link: Link<W>) -> Bool {
  first - max_span <= link.to < first + page_size + max_span
    and overlay.link_count(link.to) <= max_links
}

simd fn columns_of<W: Width>(overlay: Overlay<W>, first: Size) -> Columns {
  links = overlay.links_on_page(first)
  size = links.size + block_size + 1
  var tos = List.filled(2 * size, u8(0)), times = List.filled(2 * size, u8(0))
  var reaches = List.filled(2 * size, u8(0)), link_counts = List.filled(size, u8(0))
  for at, link in links {
    tos.store_le16(2 * at, Slot.wrap(link.to))
    times.store_le16(2 * at, u16(min(link.time(), too_far)))
  }

  var are_all_usable = true
  for at, link in links {
    if not can_use(overlay, first, link) {
      are_all_usable = false
      continue
    }

    link_counts[at] = u8(overlay.link_count(link.to))
    reaches.store_le16(2 * at, u16(min(link.time() + overlay.least_time_after(link), too_far)))
  }

  Columns { tos, times, reaches, link_counts, are_all_usable }
}

// For each number of links that are left in a row, this has all ones in the times that pad them.
// The padding leads wherever the next row does, which is harmless, as it's too far.
const padding: [u64; 5] = [
  0xffff_ffff_ffff_ffff, 0xffff_ffff_ffff_0000, 0xffff_ffff_0000_0000, 0xffff_0000_0000_0000, 0,
]

inline fn Columns.block(self, at: Int, links_left: Int, next: u16) -> Block {
  pad = padding[min(links_left, block_size)]
  Block {
    tos: @tos.load_le64(2 * at).le_bytes(),
    times: (@times.load_le64(2 * at) | pad).le_bytes(),
    reaches: (@reaches.load_le64(2 * at) | pad).le_bytes(),
    link_counts: @link_counts.load_le32(at).le_bytes(),
    next_seconds: @times.load_le16(2 * (at + block_size))
      | u16(too_far * Int(links_left <= block_size)),
    next,
  }
}
