// What a window's blocks say about the graph. Nothing here is ever run.
import ./graphs { Graph }
import ./rows { Entry }
import ./window { Block, lanes, max_links, max_span, too_far }

// The nodes from `first` up to `end` have blocks, in order.
pub spec data Layout { graph: Graph, first: Int, end: Int }

pub spec fn block_count_for(link_count: Int) -> Int {
  if link_count > max_links { 1 } else { max((link_count + lanes - 1) / lanes, 1) }
}

// The index of a node's first block.
pub spec fn Layout.first_block(self, node: Int) -> Int {
  opaque

  decreases node - @first
  claim result >= 0

  if node <= @first { return 0 }
  @first_block(node - 1) + block_count_for(@graph.row(node - 1).size)
}

pub proof fn Layout.steps(self, node: Int) {
  require node >= @first
  claim @first_block(@first) == 0
    and @first_block(node + 1) == @first_block(node) + block_count_for(@graph.row(node).size)
}

pub proof fn Layout.spaces_out(self, a: Int, b: Int) {
  require @first <= a <= b
  decreases b - a
  claim @first_block(b) - @first_block(a) >= b - a

  if a < b { @spaces_out(a, b - 1) }
}

pub spec fn slot_at(block: Int) -> Int { block.floor_mod(1 << 16) }

pub spec fn Layout.describes(self, blocks: [Block], start: Int, end: Int) -> Bool {
  every node in start..end {
    @first_block(start)
        <= @first_block(node)
        <= @first_block(node + 1)
        <= @first_block(start) + blocks.size
      and @is_node(
        blocks[
          @first_block(node) - @first_block(start)..@first_block(node + 1) - @first_block(start)
        ],
        node,
      )
  }
}

// Whether these are a node's blocks.
pub spec fn Layout.is_node(self, blocks: [Block], node: Int) -> Bool {
  opaque
  blocks.size > 0 and (is_barred(blocks[0], node) or @is_open(blocks, node))
}

pub spec fn is_barred(block: Block, node: Int) -> Bool {
  block.next_time == 0
    and block.node_bits == slot_at(node)
    and every k in 0..lanes { block.times[k] == too_far and block.reaches[k] == too_far }
}

pub spec fn Layout.is_open(self, blocks: [Block], node: Int) -> Bool {
  @graph.row(node).size <= max_links
    and @has_near_ends(node)
    and every index, block in blocks { @is_block(block, node, index) }
}

pub spec fn Layout.has_near_ends(self, node: Int) -> Bool {
  every entry in @graph.row(node) {
    @first <= entry.to < @end and (@first_block(entry.to) - @first_block(node)).abs() <= max_span
  }
}

pub spec fn Layout.is_block(self, block: Block, node: Int, index: Int) -> Bool {
  opaque
  row = @graph.row(node)
  block.node_bits == slot_at(node)
    and (lanes * (index + 1) < row.size or block.next_time == too_far)
    and every k in 0..lanes {
      block.reaches[k] >= block.times[k]
        and if row.get(lanes * index + k) is some(entry) {
          @is_link(block.tos[k], block.times[k], entry)
        } else {
          block.times[k] == too_far
        }
    }
}

pub spec fn Layout.is_link(self, slot: Int, time: Int, entry: Entry) -> Bool {
  slot == slot_at(@first_block(entry.to)) and time == min(entry.seconds, too_far)
}

// Blocks for two runs of nodes make the blocks for both.
pub proof fn Layout.joins(self, blocks: [Block], start: Int, middle: Int, end: Int) {
  spec split = @first_block(middle) - @first_block(start)

  require @first <= start <= middle <= end,
    0 <= split <= @first_block(end) - @first_block(start) <= blocks.size
  require @describes(blocks[..split], start, middle)
  require @describes(blocks[split..@first_block(end) - @first_block(start)], middle, end)

  claim @describes(blocks[..@first_block(end) - @first_block(start)], start, end)
}
