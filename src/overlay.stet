// The graph of the junctions that haven't been contracted yet, with the roads and shortcuts between
// them. It's frozen while a round reads it, and is then merged into a smaller one for the next.
//
// Its junctions are called nodes, and are numbered afresh from 0 each time, in the map's order.
// That keeps the tables of later rounds small enough for the cache.
import parallel
import ./batches
import ./graphs { Graph, Retired, all_retired, nodes_with, numbering, retired_in }
import ./hierarchy { Section }
import ./numbers { Numbers }
import ./page {
  Link, Page, Width, are_pages, junction_on, no_junction, page_bits, page_size, pages_at_once,
  row_on, widened_links,
}
import ./page_maker { Survivors }
import ./page_offers { offers_for }
import ./proposed_links { Proposals, discard_page, proposed_at, proposed_graph, still_propose }
import ./road_map { max_junctions }
import ./rows { Entry, entries_of, entry_of, is_best_of, is_tidy }

part proofs/overlay

// A node has at most one link to each other node, and its links are in order of time, and then of
// where they lead. `starts` counts the links before each node, and then all of them.
pub type Overlay<W> {
  pub readonly node_count: Size,
  pub readonly junctions: List<u32>,
  starts: List<W>,
  pages: List<LinkPage<W>>,
}

pub spec fn Overlay.graph<W: Width>(self) -> Graph {
  opaque

  claim result.junctions == @junctions and result.rows.size == @node_count
  claim every node in 0..@node_count { result.rows[node] == @row(node) }

  Graph { junctions: @junctions, rows: range_list(0, @node_count).map(node => @row(node)) }
}

pub spec fn Overlay.is_laid_out<W: Width>(self) -> Bool {
  opaque

  claim if result { @junctions.size == @node_count <= max_junctions }

  @junctions.size == @node_count == @starts.size - 1
    and @node_count <= max_junctions
    and (every node in 0..@node_count { @has_row(node) })
    and every page in @pages { page.extremes.cover(page.links) }
}

const no_extremes = Extremes { lowest: no_junction, highest: 0, longest_time: 0, most_links: 0 }

// The links of `page_size` nodes. `start` is that of the first of them.
data LinkPage<W> { start: W, links: List<Link<W>>, vias: List<u32>, extremes: Extremes }

// The lowest and the highest node that a page's links lead to, their longest time, and the most
// that any one node has.
data Extremes { lowest: u32, highest: u32, longest_time: Int, most_links: Int }

// Every page but the last is full.
pub fn Overlay.of_pages<W: Width>(node_count: Size, take pages: List<Page<W>>) -> Overlay<W> {
  proved require are_pages(pages, node_count), node_count <= max_junctions
  proved require pages.size == max(node_count.ceil_div(page_size), 1)
  claim result.is_laid_out() and result.node_count == node_count
  claim every node in 0..node_count {
    result.row(node) == row_on(old pages, node)
      and result.junctions[node] == junction_on(old pages, node)
  }

  spec given = pages
  var page_starts: List<Int> = [0]
  for index, page in pages {
    invariant every i in 0..index { page_starts[i + 1] == page_starts[i] + pages[i].links.size }

    page_starts.push(page_starts[index] + page.links.size)
  }

  var junctions = List.filled(node_count, u32(0)), starts = List.filled(node_count + 1, W.from(0))
  var extremes = List.filled(pages.size, no_extremes)
  starts[node_count] = W.from(page_starts[pages.size])
  parallel.each_index(pages.size, index => {
    invariant every i in 0..index { is_surveyed(given[i], i, page_starts[i], starts, junctions) }
    invariant every i in 0..index { extremes[i].cover(given[i].links) }

    edit page = pages[index]
    extremes[index] = survey(page, page_starts[index], edit starts.chunk_up_to(index, page_size))
    junctions.chunk_up_to(index, page_size).copy_from(page.junctions)
    (page.junctions, page.starts) = ([], [])
  })

  var link_pages = List<LinkPage<W>>()
  for index, page in take pages {
    invariant link_pages.size == index and every i, made in link_pages {
      made.start.int() == page_starts[i]
        and made.links == given[i].links
        and made.vias == given[i].vias
        and made.extremes == extremes[i]
    }

    Page { links, vias, .. } = take page
    link_pages.push(LinkPage {
      start: W.from(page_starts[index]),
      links,
      vias,
      extremes: extremes[index],
    })
  }

  overlay = Overlay { node_count, junctions, starts, pages: link_pages }
  prove every node in 0..node_count {
    overlay.has_row(node)
      and overlay.row(node) == row_on(given, node)
      and overlay.junctions[node] == junction_on(given, node)
  } by {
    overlay.has_its_pages(given, page_starts, node)
  }

  overlay
}

// Fills in the starts of a page's nodes.
simd fn survey<W: Width>(page: Page<W>, start: Int, edit starts: [W]) -> Extremes {
  claim result.cover(page.links) and page.junctions.size <= starts.size
  claim every row in 0..page.junctions.size { starts[row].int() == start + page.starts[row].int() }
  claim every row in page.junctions.size..starts.size { starts[row] == old starts[row] }

  var lowest = no_junction, highest = u32(0), most_links = 0, longest_time = 0
  for row in 0..page.row_count() {
    (first, end) = page.span(row)
    starts[row] = W.from(start + first)
    most_links = max(most_links, end - first)
  }

  for link in page.links {
    lowest = min(lowest, link.to)
    highest = max(highest, link.to)
    longest_time = max(longest_time, link.time())
  }

  Extremes { lowest, highest, longest_time, most_links }
}

// Whether every time and every count of links is sure to fit in 32 bits after another round.
pub fn Overlay.will_stay_narrow<W: Width>(self) -> Bool {
  link_count = @starts[@node_count].int()
  @pages.all(page => {
    page.extremes.longest_time <= 0xffff_ffff / 2
      and link_count <= 0xffff_ffff / max(page.extremes.most_links, 1)
  })
}

pub fn Overlay.widened<W: Width>(take self) -> Overlay<Int> {
  proved require @is_laid_out()
  claim result.is_laid_out() and result.graph() == (old self).graph()

  spec narrow = self
  wide = Overlay {
    node_count: @node_count,
    starts: @starts.map(start => start.int()),
    pages: @pages.map(page => {
      LinkPage {
        start: page.start.int(),
        links: widened_links(page.links),
        vias: page.vias,
        extremes: page.extremes,
      }
    }),
    junctions: take @junctions,
  }

  prove every index, page in narrow.pages {
    entries_of(wide.pages[index].links, page.vias) == entries_of(page.links, page.vias)
  }

  wide
}

// A node's links, as the claims see them.
pub spec fn Overlay.row<W: Width>(self, node: Int) -> [Entry] {
  opaque
  if not 0 <= node < @starts.size - 1 { return [] }
  page = @pages.get(node / page_size) else return []
  rows.part_of(
    entries_of(page.links, page.vias),
    @starts[node].int() - page.start.int(),
    @starts[node + 1].int() - page.start.int(),
  )
}

pub inline fn Overlay.links_of<W: Width>(self, node: u32) -> [Link<W>] {
  claim rows.is_copy_of(result, @row(node))

  page = @pages[node >> page_bits]
  (start, end) = @span(node, page)
  page.links[start..end]
}

pub inline fn Overlay.prefetch_node(self, node: Int) { @starts.prefetch(node) }

// If this is false, all of the node's links lead to nodes from `first` up to `end`.
pub inline fn Overlay.may_lead_outside<W: Width>(self, node: u32, first: Int, end: Int) -> Bool {
  claim if @is_laid_out() and not result {
    every entry in @row(node) { first <= entry.to < end }
  }

  extremes = @pages[node >> page_bits].extremes
  extremes.lowest < first or extremes.highest >= end
}

// Whether a page's starts and links are those of the nodes from `first` on.
pub spec fn is_view<W: Width>(starts: [W], links: [Link<W>], graph: Graph, first: Int) -> Bool {
  starts.size > 0 and every row in 0..starts.size - 1 {
    (start, end) = (starts[row].int() - starts[0].int(), starts[row + 1].int() - starts[0].int())
    0 <= start <= end <= links.size and rows.is_copy_of(links[start..end], graph.row(first + row))
  }
}

// Returns the starts of a page's nodes, and then where the last one's links end, and those links.
pub inline fn Overlay.view_of_page<W: Width>(self, index: Int) -> ([W], [Link<W>]) {
  proved require @is_laid_out(), 0 <= index * page_size < @node_count
  claim result.0.size == min(@node_count - index * page_size, page_size) + 1
  claim is_view(result.0, result.1, @graph(), index * page_size)

  (starts, links) =
    (@starts[index * page_size..].first_items(page_size + 1), @pages[index].links[..])

  (starts, links)
}

// Returns where a node's links start and end on its page.
inline fn Overlay.span<W: Width>(self, node: u32, page: LinkPage<W>) -> (Int, Int) {
  end = @starts[Int(node) + 1].int()
  (@starts[node].int() - page.start.int(), end - page.start.int())
}

pub inline fn Overlay.link_count<W: Width>(self, node: u32) -> Int {
  claim if @is_laid_out() { result == @row(node).size }

  @starts[Int(node) + 1].int() - @starts[node].int()
}

// Calls `visit` with each of a node's links, and its `via`.
pub inline fn Overlay.each_link<W: Width>(self, node: u32, visit: fn(Link<W>, u32)) {
  page = @pages[node >> page_bits]
  (start, end) = @span(node, page)
  if page.vias.is_empty() {
    for link in page.links[start..end] { visit(link, no_junction) }
  } else {
    vias = page.vias[start..end]
    for at, link in page.links[start..end] { visit(link, vias[at]) }
  }
}

// Removes some nodes, and adds the proposed links, in the order of their batches. The removed
// nodes' rows are added to `retired`, where their links lead to junctions.
pub fn Overlay.merge<W: Width>(
  edit self,
  is_removed: [Bool],
  take proposals: List<Proposals<W>>,
  edit retired: List<Section>,
) {
  require is_removed.size == @node_count
  proved require @is_laid_out(), @graph().is_tidy()
  claim @is_laid_out() and @graph().is_tidy()
  claim @graph()
    .is_merge_of((old self).graph(), is_removed, proposed_graph(old proposals, is_removed.size))
  claim all_retired(retired)
    == all_retired(old retired) + retiring((old self).graph(), is_removed, is_removed.size)

  before: ProofOnly<Graph> = proof_only(@graph())
  proposed: ProofOnly<Graph> = proof_only(proposed_graph(proposals, is_removed.size))
  var Numbering { node_count, new_numbers, bounds } = renumber(is_removed)
  var pages = List<Page<W>>()
  for wave in 0..bounds.size - 1 by pages_at_once {
    invariant pages.size == min(wave, bounds.size - 1)
    invariant @still_has(before, bounds[pages.size])
      and still_propose(proposals, proposed, bounds[pages.size], is_removed.size)
    invariant every index, page in pages {
      is_page_of(page, kept_on(is_removed, index), before, proposed, new_numbers)
    }

    count = min(pages_at_once, bounds.size - 1 - wave)
    made = parallel.filled_by(count, k => {
      @divided(is_removed, bounds, wave + k, proposals, new_numbers, before, proposed)
    })

    for k, (kept, removed) in take made {
      invariant pages.size == wave + k

      invariant all_retired(retired)
        == all_retired(old retired) + retiring(before, is_removed, bounds[pages.size])

      pages.push(kept)
      retired.push(removed)
    }

    for index in bounds[wave] >> page_bits..bounds[wave + count] >> page_bits {
      @free_page(index)
      discard_page(edit proposals, index)
    }
  }

  (@junctions, @starts, new_numbers) = ([], [], [])
  spec made_pages = pages
  self = Overlay.of_pages(node_count, pages)
  proof pages_are_the_merge(@graph(), made_pages, before, is_removed, proposed)
}

fn Overlay.free_page<W: Width>(edit self, index: Int) {
  claim @junctions == old @junctions and @starts == old @starts
  claim every node in max((index + 1) * page_size, 0)..@starts.size - 1 {
    @row(node) == (old self).row(node) and @has_row(node) == (old self).has_row(node)
  }

  @pages[index].links = []
  @pages[index].vias = []
}

// `bounds` has the old number at which each new page starts, and then where the last one ends.
data Numbering { node_count: Size, new_numbers: List<u32>, bounds: List<Int> }

// A removed node's new number is no_junction.
fn renumber(is_removed: [Bool]) -> Numbering {
  proved require is_removed.size <= max_junctions
  claim result.node_count == nodes_with(is_removed, false, is_removed.size).size
  claim result.new_numbers == numbering(is_removed)
    and are_bounds(result.bounds, is_removed, result.node_count)

  var new_numbers = List.filled(is_removed.size, u32(0)), bounds: List<Int> = [0]
  var node_count = u32(0), page_end = page_size
  for node, is_gone in is_removed {
    invariant node_count == nodes_with(is_removed, false, node).size
    invariant every each in 0..node { new_numbers[each] == graphs.new_number(is_removed, each) }
    invariant bounds.size == max(Int(node_count).ceil_div(page_size), 1)
      and page_end == bounds.size * page_size
      and bounds[0] == 0

    new_numbers[node] = node_count | (no_junction * u32(Int(is_gone)))
    node_count += u32(Int(not is_gone))
    if node_count > page_end {
      bounds.push(node)
      page_end += page_size
    }
  }

  bounds.push(is_removed.size)
  Numbering { node_count, new_numbers, bounds }
}

// Returns one of the new pages, and a section of the nodes that are removed from among its own.
fn Overlay.divided<W: Width>(
  self,
  is_removed: [Bool],
  bounds: [Int],
  index: Int,
  proposals: [Proposals<W>],
  new_numbers: [u32],
  before: ProofOnly<Graph>,
  proposed: ProofOnly<Graph>,
) -> (Page<W>, Section) {
  proved require before.rows.size == is_removed.size <= max_junctions,
    new_numbers == numbering(is_removed)
  proved require are_bounds(
    bounds,
    is_removed,
    nodes_with(is_removed, false, is_removed.size).size,
  ),
    0 <= index < bounds.size - 1
  proved require @still_has(before, bounds[index]),
    still_propose(proposals, proposed, bounds[index], is_removed.size)
  proved require every row in before.rows { is_tidy(row) }
  claim is_page_of(result.0, kept_on(is_removed, index), before, proposed, new_numbers)
  claim retiring(before, is_removed, bounds[index + 1])
    == retiring(before, is_removed, bounds[index]) + retired_in(result.1)

  (first, end) = (bounds[index], bounds[index + 1])
  kept = batches.nodes_where(first, end, node => not is_removed[node])
  removed = batches.nodes_where(first, end, node => is_removed[node])
  proof graphs.is_next_part(kept, is_removed, false, first, end)
  proof graphs.is_next_part(removed, is_removed, true, first, end)
  proof graphs.lists_grow(is_removed, false, end, is_removed.size)
  proof graphs.numbers_match(is_removed)

  (@merged_page(kept, proposals, new_numbers, before, proposed), @retired_section(removed, before))
}

fn Overlay.merged_page<W: Width>(
  self,
  kept: [u32],
  proposals: [Proposals<W>],
  new_numbers: [u32],
  before: ProofOnly<Graph>,
  proposed: ProofOnly<Graph>,
) -> Page<W> {
  proved require rows.is_one_to_one(new_numbers),
    graphs.is_rising(kept),
    @junctions == before.junctions
  proved require every row, node in kept {
    node < new_numbers.size <= max_junctions
      and new_numbers[node] == (new_numbers.get(kept[0]) else 0) + row
      and new_numbers[node] != no_junction
      and @row(node) == before.row(node)
      and is_tidy(@row(node))
      and proposed_at(proposals, node) == proposed.row(node)
  }

  claim is_page_of(result, kept, before, proposed, new_numbers)

  last = kept.last() else return Page { junctions: [], starts: [W.from(0)], links: [], vias: [] }
  offers = offers_for(proposals, kept[0], last + 1, new_numbers)
  survivors = Survivors { overlay: self, nodes: kept, new_numbers }
  prove every row in 0..kept.size { is_tidy(survivors.row(row)) } by {
    rows.stays_tidy(@row(kept[row]), new_numbers)
  }

  page_maker.make_page(kept.map(node => @junctions[node]), offers, survivors)
}

fn Overlay.retired_section<W: Width>(self, nodes: [u32], before: ProofOnly<Graph>) -> Section {
  proved require @junctions == before.junctions
  proved require every node in nodes {
    node < @starts.size - 1 and @has_row(node) and @row(node) == before.row(node)
  }

  claim retired_in(result) == nodes.map(node => before.retired(node))

  var starts = List.filled(nodes.size + 1, 0), size = 0
  for row, node in nodes {
    invariant starts[0] == 0 and starts[row] == size >= 0
    invariant every r in 0..row { starts[r + 1] == starts[r] + @row(nodes[r]).size }
    invariant every j in 0..=row {
      every i in 0..=j { 0 <= starts[i] <= starts[j] }
    }

    size += @link_count(node)
    starts[row + 1] = size
  }

  var tos = List.filled(size, u32(0)), vias = List.filled(size, u32(0))
  var times = List.filled(size, W.from(0)), at = 0
  for row, node in nodes {
    invariant at == starts[row]
    invariant every r in 0..row {
      are_stored(before.retired(nodes[r]).links, starts[r], tos, vias, times)
    }

    spec links = before.retired(node).links
    @each_link(node, (link, via) => {
      invariant starts[row] <= at <= starts[row + 1]
        and are_stored(links[..at - starts[row]], starts[row], tos, vias, times)
      invariant every r in 0..row {
        are_stored(before.retired(nodes[r]).links, starts[r], tos, vias, times)
      }

      prove @row(node).get(at - starts[row]) == entry_of(link, via)
      (tos[at], vias[at], times[at]) = (@junctions[link.to], via, link.seconds)
      at += 1
    })
  }

  spec all_vias = vias
  if vias.all(via => via == no_junction) { vias = [] }
  section = Section {
    junctions: nodes.map(node => @junctions[node]),
    starts: Numbers.of(starts),
    tos,
    vias,
    times: Numbers.filled_by(size, index => times[index].int()),
  }

  prove section.has_rows()
  prove every index in 0..size { section.via_at(index) == all_vias[index] }
  prove every row, node in nodes { retired_in(section)[row] == before.retired(node) } by {
    prove are_stored(before.retired(node).links, starts[row], section.tos, all_vias, times)
    prove retired_in(section)[row].links == before.retired(node).links
  }

  section
}
