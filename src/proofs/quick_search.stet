// Why a label in a slot is the time of a real detour to the one node that can have that slot.
part of quick_search

// One search. A label below `floor` is too slow to matter, as all those of earlier searches are.
spec data Scene {
  layout: Layout,
  is_avoided: List<Bool>,
  middle: Int,
  from: Int,
  origin: Int,
  floor: Int,
}

spec fn Scene.slot(self, node: Int) -> Int { slot_at(@layout.first_block(node)) }

spec fn Scene.is_within(self, node: Int, reach: Int) -> Bool {
  @layout.first <= node < @layout.end
    and (@layout.first_block(node) - @layout.first_block(@middle)).abs() <= reach
}

spec fn Scene.is_near(self, node: Int) -> Bool { @is_within(node, max_reach + max_span) }

spec fn Scene.reaches(self, node: Int, label: Int) -> Bool {
  has_detour(@layout.graph, @is_avoided, @from, node, @origin - label)
}

spec fn Scene.is_stop(self, slot: Int, label: Int) -> Bool {
  opaque

  claim if result { @floor <= label <= @origin }

  @floor <= label <= @origin and any node in @layout.first..@layout.end {
    @is_near(node) and node != @middle and @slot(node) == slot and @reaches(node, label)
  }
}

spec fn Scene.node_of(self, slot: Int, label: Int) -> Int {
  require @is_stop(slot, label)
  claim @is_near(result) and result != @middle and @slot(result) == slot and @reaches(result, label)

  nodes = range_list(@layout.first, @layout.end)
  prove every node in @layout.first..@layout.end { nodes[node - @layout.first] == node }
  nodes.first_where(
    node => @is_near(node) and node != @middle and @slot(node) == slot and @reaches(node, label)
  ) else 0
}

spec fn Scene.is_label(self, slot: Int, label: Int) -> Bool {
  label <= @origin and (label < @floor or slot == @slot(@middle) or @is_stop(slot, label))
}

spec fn Scene.has_labels(self, labels: [Label]) -> Bool {
  labels.size == 1 << 16
    and labels[@slot(@middle)] == @origin
    and every slot, label in labels { @is_label(slot, label) }
}

spec fn Scene.has_queue(self, queue: [i32], tail: Int) -> Bool {
  tail % 2 == 0
    and 0 <= tail <= queue.size
    and every at in 0..tail / 2 { @is_stop(slot_at(queue[2 * at]), queue[2 * at + 1]) }
}

spec fn Scene.can_follow(self, block: Block, label: Int) -> Bool {
  every k in 0..lanes {
    block.reaches[k] >= block.times[k] and @is_label(block.tos[k], label - block.times[k])
  }
}

spec fn Scene.is_set(self) -> Bool {
  @layout.graph.is_two_way()
    and 0 <= @layout.first <= @middle < @layout.end <= @layout.graph.rows.size <= max_junctions
    and @origin - too_far < @floor <= @origin
}

// Whether the search may go on from a node that it has reached.
spec fn Scene.can_leave(self, node: Int, label: Int) -> Bool {
  @is_within(node, max_reach)
    and @reaches(node, label)
    and @floor <= label <= @origin
    and (node == @from or @is_avoided.get(node) != true)
}

// Whether `block` is the one that's `index` blocks after a node's first.
spec fn Scene.is_block(self, block: Block, node: Int, index: Int) -> Bool {
  index >= 0
    and (layout.is_barred(block, node)
      or (@layout.has_near_ends(node) and @layout.is_block(block, node, index)))
}

// Whether a node has a block with this index that a search may come to.
spec fn Scene.has_block(self, blocks: [Block], node: Int, index: Int) -> Bool {
  opaque

  claim if result { index >= 0 }

  (start, end) = (@layout.first_block(node), @layout.first_block(node + 1))
  0 <= start <= start + index < end <= blocks.size
    and end - start == layout.block_count_for(@layout.graph.row(node).size)
    and (@layout.is_open(blocks[start..end], node)
      or (index == 0 and layout.is_barred(blocks[start], node)))
}

spec fn Scene.has_blocks(self, blocks: [Block]) -> Bool {
  opaque
  @layout.describes(blocks, @layout.first, @layout.end)
}

proof fn Scene.has_first_block(self, blocks: [Block], node: Int) {
  require @has_blocks(blocks), @layout.first <= node < @layout.end
  claim @has_block(blocks, node, 0)
}

proof fn Scene.reads_block(self, blocks: [Block], node: Int, index: Int) {
  spec at = @layout.first_block(node) + index

  require @has_block(blocks, node, index)

  claim 0 <= at < blocks.size
    and @is_block(blocks[at], node, index)
    and blocks[at].node_bits == slot_at(node)
  claim not 0 < blocks[at].next_time < too_far or @has_block(blocks, node, index + 1)
}

proof fn Scene.follows_links(self, block: Block, node: Int, index: Int, label: Int) {
  require @is_set(), @can_leave(node, label), @is_block(block, node, index)
  claim @can_follow(block, label)

  prove every k in 0..lanes {
    block.reaches[k] >= block.times[k] and @is_label(block.tos[k], label - block.times[k])
  } by {
    if block.times[k] < too_far and label - block.times[k] >= @floor {
      entry = @layout.graph.row(node)[lanes * index + k]
      prove @layout.graph.has_twin(node, entry)
        and @layout.is_link(block.tos[k], block.times[k], entry)
    }
  }
}

proof fn Scene.shares_no_slot(self, a: Int, b: Int) {
  require @is_near(a), @is_near(b), @slot(a) == @slot(b)
  claim a == b
}

// Whether a node's blocks have the far ends and the times of its links, up to the one numbered
// `source`.
spec fn Scene.is_row(self, row: [Block], source: Int) -> Bool {
  opaque

  claim if result { 0 < source < @layout.graph.row(@middle).size <= max_links }

  links = @layout.graph.row(@middle)
  0 < source < links.size <= max_links and source / lanes < row.size and every index in 0..=source {
    row[index / lanes].tos[index % lanes] == @slot(links[index].to)
      and row[index / lanes].times[index % lanes] == min(links[index].seconds, too_far)
      and 0 < links[index].seconds <= links[source].seconds
      and @is_within(links[index].to, max_span)
      and links[index].to != @middle
  }
}

proof fn Scene.reads_link(self, row: [Block], source: Int, index: Int) {
  spec links = @layout.graph.row(@middle)

  require @is_row(row, source), 0 <= index <= source

  claim index >> 2 < row.size and row[index >> 2].tos[index & 3] == @slot(links[index].to)
  claim row[index >> 2].times[index & 3] == min(links[index].seconds, too_far)
  claim 0 < links[index].seconds <= links[source].seconds
  claim @is_within(links[index].to, max_span) and links[index].to != @middle
}

proof fn Scene.reads_the_row(self, blocks: [Block], source: Int) {
  spec center = @layout.first_block(@middle)
  spec links = @layout.graph.row(@middle)

  require @layout.graph.is_two_way(), @layout.graph.is_tidy(), @has_blocks(blocks)
  require @layout.first <= @middle < @layout.end, 0 < source < links.size

  claim center < blocks.size
    and (blocks[center].next_time == 0 or @is_row(blocks[center..], source))

  if blocks[center].next_time == 0 { return }
  own = blocks[center..@layout.first_block(@middle + 1)]
  prove @layout.is_open(own, @middle)
    and rows.is_by_time(links)
    and own.size == layout.block_count_for(links.size)
}

proof fn Scene.finds_a_witness(self, labels: [Label], row: [Block], source: Int, target: Int) {
  spec links = @layout.graph.row(@middle)

  require @is_set(), @has_labels(labels), @is_row(row, source), 0 <= target < source
  require @from == links[source].to, @floor == @origin - 2 * links[source].seconds
  require is_reached(row, target, labels, @origin - links[source].seconds)

  claim is_witnessed(@layout.graph, @is_avoided, @middle, source, target)

  to = links[target].to
  label = labels[@slot(to)]
  if @slot(to) == @slot(@middle) { @shares_no_slot(to, @middle) }
  @shares_no_slot(to, @node_of(@slot(to), label))
  detours.has_time_to_spare(
    @layout.graph,
    @is_avoided,
    @from,
    to,
    @origin - label,
    links[source].seconds + links[target].seconds,
  )
}

spec fn is_reached(row: [Block], target: Int, labels: [Label], at_middle: Int) -> Bool {
  target >= 0
    and row.get(target / lanes) is some(block)
    and labels.get(block.tos[target % lanes]) is some(label)
    and label >= at_middle - block.times[target % lanes]
}

pub spec fn has_bit(bits: u64, index: Int) -> Bool { 0 <= index < 64 and (bits >> index) & 1 == 1 }

// Whether an order brings the chosen lanes' slots and labels to the front.
fn packs(order: [u32; 2 * lanes], chosen: u32) -> Bool {
  count = chosen.count_ones()
  (count < 1 or packs_pair(order[0], order[1], chosen))
    and (count < 2 or packs_pair(order[2], order[3], chosen))
    and (count < 3 or packs_pair(order[4], order[5], chosen))
    and (count < 4 or packs_pair(order[6], order[7], chosen))
}

fn packs_pair(slot: u32, label: u32, chosen: u32) -> Bool {
  slot < lanes and label == slot + lanes and (chosen >> slot) & 1 == 1
}

proof fn orders_pack(chosen: u32) {
  require chosen < 1 << lanes
  claim packs(packing_orders[chosen], chosen)
}

proof fn Scene.queues_more(self, queue: [i32], earlier: [i32], tail: Int) {
  require earlier.size <= tail <= queue.size,
    queue[..earlier.size] == earlier,
    @has_queue(earlier, earlier.size)
  require @has_queue(queue[earlier.size..], tail - earlier.size)
  claim @has_queue(queue, tail)
}

// A slot that falls among the blocks that a search may use is that of the node that was queued.
proof fn Scene.comes_to(self, blocks: [Block], node: Int, lowest: Int, at: Int) {
  spec center = @layout.first_block(@middle)

  require @is_set(), @has_blocks(blocks), @is_near(node), lowest == max(center - max_reach, 0)
  require at == slot_at(@slot(node) - slot_at(lowest)), lowest + at < center + max_reach

  claim lowest + at == @layout.first_block(node)
    and @is_within(node, max_reach)
    and @has_block(blocks, node, 0)
  claim (node - @middle).abs() <= max_reach
    and lowest + at < blocks.size
    and blocks[lowest + at].node_bits == slot_at(node)

  prove lowest + at == @layout.first_block(node)
  @layout.spaces_out(min(node, @middle), max(node, @middle))
}
