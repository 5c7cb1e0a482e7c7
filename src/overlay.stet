// The graph of the junctions that haven't been contracted yet, with the roads and shortcuts between
// them. It's frozen while a round reads it, and merging.stet then makes a smaller one for the next.
//
// Its junctions are called nodes, and are numbered afresh from 0 each time, in the map's order.
// That keeps the tables of later rounds small enough for the cache.
import parallel
import ./graphs { Graph }
import ./page {
  Link, Page, Width, are_pages, junction_on, no_junction, page_bits, page_size, row_on,
  widened_links,
}
import ./road_map { max_junctions }
import ./rows { Entry, entries_of }

part proofs/overlay

// A node has at most one link to each other node, and its links are in order of time, and then of
// where they lead. `starts` counts the links before each node, and then all of them.
pub type Overlay<W> {
  pub readonly node_count: Size,
  pub readonly junctions: List<u32>,
  starts: List<W>,
  pages: List<LinkPage<W>>,
}

pub spec fn Overlay.graph<W: Width>(self) -> Graph {
  opaque

  claim result.junctions == @junctions and result.rows.size == @node_count
  claim every node in 0..@node_count { result.rows[node] == @row(node) }

  Graph { junctions: @junctions, rows: range_list(0, @node_count).map(node => @row(node)) }
}

// A node's links, as the claims see them.
pub spec fn Overlay.row<W: Width>(self, node: Int) -> [Entry] {
  opaque
  if not 0 <= node < @starts.size - 1 { return [] }
  page = @pages.get(node / page_size) else return []
  rows.part_of(
    entries_of(page.links, page.vias),
    @starts[node].int() - page.start.int(),
    @starts[node + 1].int() - page.start.int(),
  )
}

// Whether a node's links are all on its page.
pub spec fn Overlay.has_row<W: Width>(self, node: Int) -> Bool {
  if not 0 <= node < @starts.size - 1 { return false }
  page = @pages.get(node / page_size) else return false
  page.start.int() == @starts[node - node % page_size].int()
    and page.start.int()
      <= @starts[node].int()
      <= @starts[node + 1].int()
      <= page.start.int() + page.links.size
}

pub spec fn Overlay.is_laid_out<W: Width>(self) -> Bool {
  opaque

  claim if result { @junctions.size == @node_count <= max_junctions }

  @junctions.size == @node_count == @starts.size - 1
    and @node_count <= max_junctions
    and (every node in 0..@node_count { @has_row(node) })
    and every page in @pages { page.extremes.cover(page.links) }
}

const no_extremes = Extremes { lowest: no_junction, highest: 0, longest_time: 0, most_links: 0 }

// The links of `page_size` nodes. `start` is that of the first of them.
data LinkPage<W> { start: W, links: List<Link<W>>, vias: List<u32>, extremes: Extremes }

// The lowest and the highest node that a page's links lead to, their longest time, and the most
// that any one node has.
data Extremes { lowest: u32, highest: u32, longest_time: Int, most_links: Int }

// Every page but the last is full.
pub fn Overlay.of_pages<W: Width>(node_count: Size, take pages: List<Page<W>>) -> Overlay<W> {
  proved require are_pages(pages, node_count), node_count <= max_junctions
  proved require pages.size == max(node_count.ceil_div(page_size), 1)
  claim result.is_laid_out() and result.node_count == node_count
  claim every node in 0..node_count {
    result.row(node) == row_on(old pages, node)
      and result.junctions[node] == junction_on(old pages, node)
  }

  spec given = pages
  var page_starts: List<Int> = [0]
  for index, page in pages {
    invariant every i in 0..index { page_starts[i + 1] == page_starts[i] + pages[i].links.size }

    page_starts.push(page_starts[index] + page.links.size)
  }

  var junctions = List.filled(node_count, u32(0)), starts = List.filled(node_count + 1, W.from(0))
  var extremes = List.filled(pages.size, no_extremes)
  starts[node_count] = W.from(page_starts[pages.size])
  parallel.each_index(pages.size, index => {
    invariant every i in 0..index { is_surveyed(given[i], i, page_starts[i], starts, junctions) }
    invariant every i in 0..index { extremes[i].cover(given[i].links) }

    edit page = pages[index]
    extremes[index] = survey(page, page_starts[index], edit starts.chunk_up_to(index, page_size))
    junctions.chunk_up_to(index, page_size).copy_from(page.junctions)
    (page.junctions, page.starts) = ([], [])
  })

  var link_pages = List<LinkPage<W>>()
  for index, page in take pages {
    invariant link_pages.size == index and every i, made in link_pages {
      made.start.int() == page_starts[i]
        and made.links == given[i].links
        and made.vias == given[i].vias
        and made.extremes == extremes[i]
    }

    Page { links, vias, .. } = take page
    link_pages.push(LinkPage {
      start: W.from(page_starts[index]),
      links,
      vias,
      extremes: extremes[index],
    })
  }

  overlay = Overlay { node_count, junctions, starts, pages: link_pages }
  prove every node in 0..node_count {
    overlay.has_row(node)
      and overlay.row(node) == row_on(given, node)
      and overlay.junctions[node] == junction_on(given, node)
  } by {
    overlay.has_its_pages(given, page_starts, node)
  }

  overlay
}

// Fills in the starts of a page's nodes.
simd fn survey<W: Width>(page: Page<W>, start: Int, edit starts: [W]) -> Extremes {
  claim result.cover(page.links) and page.junctions.size <= starts.size
  claim every row in 0..page.junctions.size { starts[row].int() == start + page.starts[row].int() }
  claim every row in page.junctions.size..starts.size { starts[row] == old starts[row] }

  var lowest = no_junction, highest = u32(0), most_links = 0, longest_time = 0
  for row in 0..page.row_count() {
    (first, end) = page.span(row)
    starts[row] = W.from(start + first)
    most_links = max(most_links, end - first)
  }

  for link in page.links {
    lowest = min(lowest, link.to)
    highest = max(highest, link.to)
    longest_time = max(longest_time, link.time())
  }

  Extremes { lowest, highest, longest_time, most_links }
}

// Whether every time and every count of links is sure to fit in 32 bits after another round.
pub fn Overlay.will_stay_narrow<W: Width>(self) -> Bool {
  link_count = @starts[@node_count].int()
  @pages.all(page => {
    page.extremes.longest_time <= 0xffff_ffff / 2
      and link_count <= 0xffff_ffff / max(page.extremes.most_links, 1)
  })
}

pub fn Overlay.widened<W: Width>(take self) -> Overlay<Int> {
  proved require @is_laid_out()
  claim result.is_laid_out() and result.graph() == (old self).graph()

  spec narrow = self
  wide = Overlay {
    node_count: @node_count,
    starts: @starts.map(start => start.int()),
    pages: @pages.map(page => {
      LinkPage {
        start: page.start.int(),
        links: widened_links(page.links),
        vias: page.vias,
        extremes: page.extremes,
      }
    }),
    junctions: take @junctions,
  }

  prove every index, page in narrow.pages {
    entries_of(wide.pages[index].links, page.vias) == entries_of(page.links, page.vias)
  }

  wide
}

pub inline fn Overlay.links_of<W: Width>(self, node: u32) -> [Link<W>] {
  claim rows.is_copy_of(result, @row(node))

  page = @pages[node >> page_bits]
  (start, end) = @span(node, page)
  page.links[start..end]
}

pub inline fn Overlay.prefetch_node(self, node: Int) { @starts.prefetch(node) }

// If this is false, all of the node's links lead to nodes from `first` up to `end`.
pub inline fn Overlay.may_lead_outside<W: Width>(self, node: u32, first: Int, end: Int) -> Bool {
  claim if @is_laid_out() and not result {
    every entry in @row(node) { first <= entry.to < end }
  }

  extremes = @pages[node >> page_bits].extremes
  extremes.lowest < first or extremes.highest >= end
}

// Whether a page's starts and links are those of the nodes from `first` on.
pub spec fn is_view<W: Width>(starts: [W], links: [Link<W>], graph: Graph, first: Int) -> Bool {
  starts.size > 0 and every row in 0..starts.size - 1 {
    (start, end) = (starts[row].int() - starts[0].int(), starts[row + 1].int() - starts[0].int())
    0 <= start <= end <= links.size and rows.is_copy_of(links[start..end], graph.row(first + row))
  }
}

// Returns the starts of a page's nodes, and then where the last one's links end, and those links.
pub inline fn Overlay.view_of_page<W: Width>(self, index: Int) -> ([W], [Link<W>]) {
  proved require @is_laid_out(), 0 <= index * page_size < @node_count
  claim result.0.size == min(@node_count - index * page_size, page_size) + 1
  claim is_view(result.0, result.1, @graph(), index * page_size)

  (starts, links) =
    (@starts[index * page_size..].first_items(page_size + 1), @pages[index].links[..])

  (starts, links)
}

// Returns where a node's links start and end on its page.
inline fn Overlay.span<W: Width>(self, node: u32, page: LinkPage<W>) -> (Int, Int) {
  end = @starts[Int(node) + 1].int()
  (@starts[node].int() - page.start.int(), end - page.start.int())
}

pub inline fn Overlay.link_count<W: Width>(self, node: u32) -> Int {
  claim if @is_laid_out() { result == @row(node).size }

  @starts[Int(node) + 1].int() - @starts[node].int()
}

// Calls `visit` with each of a node's links, and its `via`.
pub inline fn Overlay.each_link<W: Width>(self, node: u32, visit: fn(Link<W>, u32)) {
  page = @pages[node >> page_bits]
  (start, end) = @span(node, page)
  if page.vias.is_empty() {
    for link in page.links[start..end] { visit(link, no_junction) }
  } else {
    vias = page.vias[start..end]
    for at, link in page.links[start..end] { visit(link, vias[at]) }
  }
}

// Whether the nodes from `first` on are as they were before any pages were freed.
pub spec fn Overlay.still_has<W: Width>(self, before: Graph, first: Int) -> Bool {
  @junctions == before.junctions
    and @starts.size == before.rows.size + 1
    and every node in max(first, 0)..before.rows.size {
      @row(node) == before.rows[node] and @has_row(node)
    }
}

// Frees a page's links, once a merge has no more use for them.
pub fn Overlay.free_page<W: Width>(edit self, index: Int) {
  claim @junctions == old @junctions and @starts == old @starts
  claim every node in max((index + 1) * page_size, 0)..@starts.size - 1 {
    @row(node) == (old self).row(node) and @has_row(node) == (old self).has_row(node)
  }

  @pages[index].links = []
  @pages[index].vias = []
}

// Frees the tables of nodes, to make room for the next overlay's. This one is then unusable.
pub fn Overlay.free_nodes<W: Width>(edit self) { (@junctions, @starts) = ([], []) }
