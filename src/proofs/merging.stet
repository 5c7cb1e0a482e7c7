// Why pages that are merged separately add up to the merge of the whole graph.
part of merging

// Whether a page has the merged rows of these nodes.
spec fn is_page_of<W: Width>(
  page: Page<W>,
  nodes: [u32],
  before: Graph,
  proposed: Graph,
  new_numbers: [u32],
) -> Bool {
  opaque

  claim if result { page.is_laid_out() and page.junctions.size == nodes.size }

  page.is_laid_out() and page.junctions.size == nodes.size and every row, node in nodes {
    page.junctions[row] == before.junction(node)
      and is_best_of(
        page.rows()[row],
        graphs.candidates(before.row(node), proposed.row(node), new_numbers),
      )
  }
}

spec fn are_bounds(bounds: [Int], is_removed: [Bool], node_count: Int) -> Bool {
  opaque

  claim if result { bounds.size >= 2 }

  bounds.size == max(node_count.ceil_div(page_size), 1) + 1
    and bounds[0] == 0
    and bounds[bounds.size - 1] == is_removed.size
    and (every j in 0..bounds.size {
      every i in 0..=j { 0 <= bounds[i] <= bounds[j] <= is_removed.size }
    })
    and every index, bound in bounds {
      nodes_with(is_removed, false, bound).size == min(index * page_size, node_count)
    }
}

// The nodes that make up one of the new pages.
spec fn kept_on(is_removed: [Bool], index: Int) -> [u32] {
  kept = nodes_with(is_removed, false, is_removed.size)
  kept[(index * page_size).clamp(0, kept.size)..((index + 1) * page_size).clamp(0, kept.size)]
}

proof fn pages_are_the_merge<W: Width>(
  after: Graph,
  pages: [Page<W>],
  before: Graph,
  is_removed: [Bool],
  proposed: Graph,
) {
  spec kept = nodes_with(is_removed, false, is_removed.size)

  require after.junctions.size == after.rows.size == kept.size, kept.size <= pages.size * page_size
  require every node in 0..kept.size {
    after.rows[node] == row_on(pages, node) and after.junctions[node] == junction_on(pages, node)
  }

  require every index, page in pages {
    is_page_of(page, kept_on(is_removed, index), before, proposed, numbering(is_removed))
  }

  claim after.is_merge_of(before, is_removed, proposed)
}

spec fn are_stored<W: Width>(
  links: [Entry],
  start: Int,
  tos: [u32],
  vias: [u32],
  times: [W],
) -> Bool {
  0 <= start
    and start + links.size <= tos.size
    and tos.size == vias.size == times.size
    and every at in start..start + links.size {
      links[at - start] == Entry { to: tos[at], seconds: times[at].int(), via: vias[at] }
    }
}
