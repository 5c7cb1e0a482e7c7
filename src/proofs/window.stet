// Why a window's blocks are a true copy of its nodes' links.
part of window

spec fn are_landings(landings: [Landing], layout: Layout, first: Int) -> Bool {
  every at, landing in landings {
    landing.block_and_count >> count_bits == layout.first_block(first + at)
  }
}

spec fn page_end(layout: Layout, page: Int) -> Int {
  min(layout.first + page * page_size, layout.end)
}

// Whether the columns have each link's time, and its far end if that's in the window.
spec fn Columns.are_of<W: Width>(self, links: [Link<W>], layout: Layout) -> Bool {
  opaque
  links.size < @tos.size
    and @tos.size == @times.size == @reaches.size
    and (every at, time in @times { @reaches[at] >= time })
    and every at, link in links {
      @times[at] == min(link.time(), too_far)
        and if layout.first <= link.to < layout.end {
          @tos[at] == slot_at(layout.first_block(link.to))
            and @lowest <= layout.first_block(link.to) <= @highest
        } else {
          @highest == no_block
        }
    }
}

proof fn pages_join_up(layout: Layout, blocks: [Block], bounds: [Int], count: Int) {
  require 0 <= count < bounds.size, layout.first <= layout.end
  require every k, bound in bounds { bound == layout.first_block(page_end(layout, k)) }
  require every k in 0..count {
    0 <= bounds[k] <= bounds[k + 1] <= blocks.size
      and layout.describes(
        blocks[bounds[k]..bounds[k + 1]],
        page_end(layout, k),
        page_end(layout, k + 1),
      )
  }

  decreases count
  claim 0 <= bounds[count] <= blocks.size
    and layout.describes(blocks[..bounds[count]], layout.first, page_end(layout, count))

  if count > 0 { pages_join_up(layout, blocks, bounds, count - 1) }
}

spec fn Columns.have_filled(self, block: Block, at: Int, links_left: Int) -> Bool {
  0 <= at
    and at + lanes <= min(@tos.size, min(@times.size, @reaches.size))
    and (links_left > lanes or block.next_time == too_far)
    and every k in 0..lanes {
      if k < links_left {
        block.tos[k] == @tos[at + k]
          and block.times[k] == @times[at + k]
          and block.reaches[k] == @reaches[at + k]
      } else {
        block.times[k] == too_far and block.reaches[k] == too_far
      }
    }
}

proof fn Columns.make_a_block<W: Width>(
  self,
  block: Block,
  links: [Link<W>],
  layout: Layout,
  node: Int,
  start: Int,
  index: Int,
) {
  spec row = layout.graph.row(node)

  require @are_of(links, layout),
    layout.has_near_ends(node),
    index >= 0,
    block.node_bits == slot_at(node)
  require 0 <= start,
    start + row.size <= links.size,
    rows.is_copy_of(links[start..start + row.size], row)
  require @have_filled(block, start + lanes * index, row.size - lanes * index)

  claim layout.is_block(block, node, index)
}
