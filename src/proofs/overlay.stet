// Why pages that are made separately add up to one graph.
part of overlay

spec fn Overlay.has_row<W: Width>(self, node: Int) -> Bool {
  require 0 <= node < @starts.size - 1

  page = @pages.get(node / page_size) else return false
  page.start.int() == @starts[node - node % page_size].int()
    and page.start.int()
      <= @starts[node].int()
      <= @starts[node + 1].int()
      <= page.start.int() + page.links.size
}

spec fn Extremes.cover<W: Width>(self, links: [Link<W>]) -> Bool {
  every link in links { @lowest <= link.to <= @highest }
}

// Whether `starts` and `junctions` are filled in for the nodes of one page.
spec fn is_surveyed<W: Width>(
  page: Page<W>,
  index: Int,
  start: Int,
  starts: [W],
  junctions: [u32],
) -> Bool {
  index >= 0
    and index * page_size + page.junctions.size <= junctions.size < starts.size
    and page.starts.size > page.junctions.size
    and every node in index * page_size..index * page_size + page.junctions.size {
      starts[node].int() == start + page.starts[node - index * page_size].int()
        and junctions[node] == page.junctions[node - index * page_size]
    }
}

proof fn Overlay.has_its_pages<W: Width>(self, pages: [Page<W>], page_starts: [Int], node: Int) {
  require are_pages(pages, @node_count),
    @node_count <= pages.size * page_size,
    0 <= node < @node_count
  require @starts.size == @node_count + 1, @junctions.size == @node_count
  require @pages.size == pages.size, page_starts.size == pages.size + 1
  require @starts[@node_count].int() == page_starts[pages.size]
  require pages.size == 1 or (pages.size - 1) * page_size < @node_count
  require every index, page in pages {
    is_surveyed(page, index, page_starts[index], @starts, @junctions)
      and page_starts[index + 1] == page_starts[index] + page.links.size
      and @pages[index].start.int() == page_starts[index]
      and @pages[index].links == page.links
      and @pages[index].vias == page.vias
  }

  claim @has_row(node)
    and @row(node) == row_on(pages, node)
    and @junctions[node] == junction_on(pages, node)

  (index, row) = (node / page_size, node % page_size)
  page = pages[index]
  ends = rows.ends_of(page.starts)
  prove rows.start_of(ends, row) == page.starts[row].int()
    and ends[row] == page.starts[row + 1].int()
}

// Whether a page has the merged rows of these nodes.
spec fn is_page_of<W: Width>(
  page: Page<W>,
  nodes: [u32],
  before: Graph,
  proposed: Graph,
  new_numbers: [u32],
) -> Bool {
  opaque

  claim if result { page.is_laid_out() and page.junctions.size == nodes.size }

  page.is_laid_out() and page.junctions.size == nodes.size and every row, node in nodes {
    page.junctions[row] == before.junction(node)
      and is_best_of(
        page.rows()[row],
        graphs.candidates(before.row(node), proposed.row(node), new_numbers),
      )
  }
}

// Whether the nodes from `first` on are as they were before any pages were freed.
spec fn Overlay.still_has<W: Width>(self, before: Graph, first: Int) -> Bool {
  @junctions == before.junctions
    and @starts.size == before.rows.size + 1
    and every node in max(first, 0)..before.rows.size {
      @row(node) == before.rows[node] and @has_row(node)
    }
}

spec fn are_bounds(bounds: [Int], is_removed: [Bool], node_count: Int) -> Bool {
  opaque

  claim if result { bounds.size >= 2 }

  bounds.size == max(node_count.ceil_div(page_size), 1) + 1
    and bounds[0] == 0
    and bounds[bounds.size - 1] == is_removed.size
    and (every j in 0..bounds.size {
      every i in 0..=j { 0 <= bounds[i] <= bounds[j] <= is_removed.size }
    })
    and every index, bound in bounds {
      nodes_with(is_removed, false, bound).size == min(index * page_size, node_count)
    }
}

// The nodes that make up one of the new pages.
spec fn kept_on(is_removed: [Bool], index: Int) -> [u32] {
  kept = nodes_with(is_removed, false, is_removed.size)
  kept[(index * page_size).clamp(0, kept.size)..((index + 1) * page_size).clamp(0, kept.size)]
}

pub spec fn retiring(before: Graph, is_removed: [Bool], end: Int) -> [Retired] {
  nodes_with(is_removed, true, end).map(node => before.retired(node))
}

proof fn pages_are_the_merge<W: Width>(
  after: Graph,
  pages: [Page<W>],
  before: Graph,
  is_removed: [Bool],
  proposed: Graph,
) {
  spec kept = nodes_with(is_removed, false, is_removed.size)

  require after.junctions.size == after.rows.size == kept.size, kept.size <= pages.size * page_size
  require every node in 0..kept.size {
    after.rows[node] == row_on(pages, node) and after.junctions[node] == junction_on(pages, node)
  }

  require every index, page in pages {
    is_page_of(page, kept_on(is_removed, index), before, proposed, numbering(is_removed))
  }

  claim after.is_merge_of(before, is_removed, proposed)
}

spec fn are_stored<W: Width>(
  links: [Entry],
  start: Int,
  tos: [u32],
  vias: [u32],
  times: [W],
) -> Bool {
  0 <= start
    and start + links.size <= tos.size
    and tos.size == vias.size == times.size
    and every at in start..start + links.size {
      links[at - start] == Entry { to: tos[at], seconds: times[at].int(), via: vias[at] }
    }
}
