// Why pages that are made separately add up to one graph.
part of overlay

spec fn Extremes.cover<W: Width>(self, links: [Link<W>]) -> Bool {
  every link in links { @lowest <= link.to <= @highest }
}

// Whether `starts` and `junctions` are filled in for the nodes of one page.
spec fn is_surveyed<W: Width>(
  page: Page<W>,
  index: Int,
  start: Int,
  starts: [W],
  junctions: [u32],
) -> Bool {
  index >= 0
    and index * page_size + page.junctions.size <= junctions.size < starts.size
    and page.starts.size > page.junctions.size
    and every node in index * page_size..index * page_size + page.junctions.size {
      starts[node].int() == start + page.starts[node - index * page_size].int()
        and junctions[node] == page.junctions[node - index * page_size]
    }
}

proof fn Overlay.has_its_pages<W: Width>(self, pages: [Page<W>], page_starts: [Int], node: Int) {
  require are_pages(pages, @node_count),
    @node_count <= pages.size * page_size,
    0 <= node < @node_count
  require @starts.size == @node_count + 1, @junctions.size == @node_count
  require @pages.size == pages.size, page_starts.size == pages.size + 1
  require @starts[@node_count].int() == page_starts[pages.size]
  require pages.size == 1 or (pages.size - 1) * page_size < @node_count
  require every index, page in pages {
    is_surveyed(page, index, page_starts[index], @starts, @junctions)
      and page_starts[index + 1] == page_starts[index] + page.links.size
      and @pages[index].start.int() == page_starts[index]
      and @pages[index].links == page.links
      and @pages[index].vias == page.vias
  }

  claim @has_row(node)
    and @row(node) == row_on(pages, node)
    and @junctions[node] == junction_on(pages, node)

  (index, row) = (node / page_size, node % page_size)
  page = pages[index]
  ends = rows.ends_of(page.starts)
  prove rows.start_of(ends, row) == page.starts[row].int()
    and ends[row] == page.starts[row + 1].int()
}
