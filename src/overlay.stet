// The graph of the junctions that haven't been contracted yet, with the roads and shortcuts between
// them. It's frozen while a round reads it, and is then merged into a smaller one for the next.
//
// Its junctions are called nodes, and are numbered afresh from 0 each time, in the map's order.
// That keeps the tables of later rounds small enough for the cache.
import parallel
import ./batches
import ./hierarchy { Section }
import ./merging { Offer }
import ./numbers { Numbers }
import ./page { Link, Page, Width, no_junction, widened_links }
import ./road_map { Road, RoadMap }

const page_bits = 12
pub const page_size = 1 << page_bits

// How many pages a merge makes before it frees the old ones that they replace.
const pages_at_once = 32

// A node has at most one link to each other node, and its links are in order of time, and then of
// where they lead. `starts` counts the links before each node, and then all of them.
pub type Overlay<W> {
  pub readonly node_count: Size,
  pub readonly junctions: List<u32>,
  starts: List<W>,
  pages: List<LinkPage<W>>,
}

const no_extremes = Extremes { lowest: no_junction, highest: 0, longest_time: 0, most_links: 0 }

// The links of `page_size` nodes. `start` is that of the first of them.
data LinkPage<W> { start: W, links: List<Link<W>>, vias: List<u32>, extremes: Extremes }

// The lowest and the highest node that a page's links lead to, their longest time, and the most
// that any one node has.
data Extremes { lowest: u32, highest: u32, longest_time: Int, most_links: Int }

// A link to add, from both of its ends. Its `via` is a junction of the map, and its ends are nodes.
pub data Proposal<W> { from: u32, via: u32, link: Link<W> }

// One batch's proposals. Each is listed, in order, under the pages that its ends are on.
pub type Proposals<W> { pub readonly by_page: List<List<Proposal<W>>> }

pub fn Proposals.new<W: Width>(node_count: Size) -> Proposals<W> {
  Proposals { by_page: List.filled(node_count.ceil_div(page_size), List<Proposal<W>>()) }
}

pub inline fn Proposals.add<W: Width>(edit self, proposal: Proposal<W>) {
  (near, far) = (proposal.from >> page_bits, proposal.link.to >> page_bits)
  @by_page[near].push(proposal)
  if far != near { @by_page[far].push(proposal) }
}

pub fn Overlay.of<W: Width>(take map: RoadMap) -> Overlay<W> {
  node_count = map.junction_count
  var roads = propose_roads<W>(map), pages = List<Page<W>>()
  for wave in 0..node_count by pages_at_once * page_size {
    count = min(pages_at_once, (node_count - wave).ceil_div(page_size))
    pages.append(parallel.filled_by(count, k => {
      first = wave + k * page_size
      page_of_roads(roads, first, min(first + page_size, node_count))
    }))

    for index in pages.size - count..pages.size { free_page(edit roads, index) }
  }

  Overlay.of_pages(node_count, pages)
}

// Every page but the last is full.
fn Overlay.of_pages<W: Width>(node_count: Size, take pages: List<Page<W>>) -> Overlay<W> {
  var page_starts: List<Int> = [0]
  for index, page in pages { page_starts.push(page_starts[index] + page.links.size) }

  var junctions = List.filled(node_count, u32(0)), starts = List.filled(node_count + 1, W.from(0))
  var extremes = List.filled(pages.size, no_extremes)
  starts[node_count] = W.from(page_starts[pages.size])
  parallel.each_index(pages.size, index => {
    edit page = pages[index]
    extremes[index] = survey(page, page_starts[index], edit starts.chunk_up_to(index, page_size))
    junctions.chunk_up_to(index, page_size).copy_from(page.junctions)
    (page.junctions, page.starts) = ([], [])
  })

  var link_pages = List<LinkPage<W>>()
  for page in take pages {
    Page { links, vias, .. } = take page
    link_pages.push(LinkPage {
      start: W.from(page_starts[link_pages.size]),
      links,
      vias,
      extremes: extremes[link_pages.size],
    })
  }

  Overlay { node_count, junctions, starts, pages: link_pages }
}

// Fills in the starts of a page's nodes.
simd fn survey<W: Width>(page: Page<W>, start: Int, edit starts: [W]) -> Extremes {
  var lowest = no_junction, highest = u32(0), most_links = 0, longest_time = 0
  for row in 0..page.row_count() {
    (first, end) = page.span(row)
    starts[row] = W.from(start + first)
    most_links = max(most_links, end - first)
  }

  for link in page.links {
    lowest = min(lowest, link.to)
    highest = max(highest, link.to)
    longest_time = max(longest_time, link.time())
  }

  Extremes { lowest, highest, longest_time, most_links }
}

// Whether every time and every count of links is sure to fit in 32 bits after another round.
pub fn Overlay.will_stay_narrow<W: Width>(self) -> Bool {
  link_count = @starts[@node_count].int()
  @pages.all(page => {
    page.extremes.longest_time <= 0xffff_ffff / 2
      and link_count <= 0xffff_ffff / max(page.extremes.most_links, 1)
  })
}

pub fn Overlay.widened<W: Width>(take self) -> Overlay<Int> {
  Overlay {
    node_count: @node_count,
    starts: @starts.map(start => start.int()),
    pages: @pages.map(page => {
      LinkPage {
        start: page.start.int(),
        links: widened_links(page.links),
        vias: page.vias,
        extremes: page.extremes,
      }
    }),
    junctions: take @junctions,
  }
}

fn propose_roads<W: Width>(take map: RoadMap) -> List<Proposals<W>> {
  batches.map(map.roads.size, (first, end) => {
    var proposals = Proposals<W>.new(map.junction_count)
    for Road { from, to, seconds } in map.roads[first..end] {
      // A road that comes back to its own junction is on no quickest route.
      if from != to {
        proposals.add(Proposal {
          from,
          via: no_junction,
          link: Link { to, seconds: W.from(seconds) },
        })
      }
    }

    proposals
  })
}

fn page_of_roads<W: Width>(roads: [Proposals<W>], first: Int, end: Int) -> Page<W> {
  junctions = List.filled_by(end - first, row => u32(first + row))
  offers = offers_for(roads, first, end, node => node)
  Page { ..merging.make_page(junctions, offers, (_, _) => 0, (_, edit _draft) => {}), vias: [] }
}

pub inline fn Overlay.links_of<W: Width>(self, node: u32) -> [Link<W>] {
  page = @pages[node >> page_bits]
  (start, end) = @span(node, page)
  page.links[start..end]
}

pub inline fn Overlay.prefetch_node(self, node: Int) { @starts.prefetch(node) }

// If this is false, all of the node's links lead to nodes from `first` up to `end`.
pub inline fn Overlay.may_lead_outside(self, node: u32, first: Int, end: Int) -> Bool {
  extremes = @pages[node >> page_bits].extremes
  extremes.lowest < first or extremes.highest >= end
}

pub inline fn Overlay.links_on_page<W: Width>(self, index: Int) -> [Link<W>] { @pages[index].links }

// Returns the starts of a page's nodes, and then where the last one's links end.
pub inline fn Overlay.starts_on_page<W: Width>(self, index: Int) -> [W] {
  @starts[index * page_size..].first_items(page_size + 1)
}

// Returns where a node's links start and end on its page.
inline fn Overlay.span<W: Width>(self, node: u32, page: LinkPage<W>) -> (Int, Int) {
  end = @starts[Int(node) + 1].int()
  (@starts[node].int() - page.start.int(), end - page.start.int())
}

pub inline fn Overlay.link_count<W: Width>(self, node: u32) -> Int {
  @starts[Int(node) + 1].int() - @starts[node].int()
}

// Calls `visit` with each of a node's links, and its `via`.
inline fn Overlay.each_link<W: Width>(self, node: u32, visit: fn(Link<W>, u32)) {
  page = @pages[node >> page_bits]
  (start, end) = @span(node, page)
  if page.vias.is_empty() {
    for link in page.links[start..end] { visit(link, no_junction) }
  } else {
    vias = page.vias[start..end]
    for at, link in page.links[start..end] { visit(link, vias[at]) }
  }
}

// Removes some nodes, and adds the proposed links, in the order of their batches. The removed
// nodes' rows are added to `retired`, where their links lead to junctions.
pub fn Overlay.merge<W: Width>(
  edit self,
  is_removed: [Bool],
  take proposals: List<Proposals<W>>,
  edit retired: List<Section>,
) {
  var Numbering { node_count, new_numbers, bounds } = renumber(is_removed)
  var pages = List<Page<W>>()
  for wave in 0..bounds.size - 1 by pages_at_once {
    count = min(pages_at_once, bounds.size - 1 - wave)
    made = parallel.filled_by(count, k => {
      (kept, removed) = divide(is_removed, bounds[wave + k], bounds[wave + k + 1])
      (@merged_page(kept, proposals, new_numbers), @retired_section(removed))
    })

    for (kept, removed) in take made {
      pages.push(kept)
      retired.push(removed)
    }

    for index in bounds[wave] >> page_bits..bounds[wave + count] >> page_bits {
      @pages[index].links = []
      @pages[index].vias = []
      free_page(edit proposals, index)
    }
  }

  (@junctions, @starts, new_numbers) = ([], [], [])
  self = Overlay.of_pages(node_count, pages)
}

// `bounds` has the old number at which each new page starts, and then where the last one ends.
data Numbering { node_count: Size, new_numbers: List<u32>, bounds: List<Int> }

// A removed node's new number is no_junction.
fn renumber(is_removed: [Bool]) -> Numbering {
  var new_numbers = List.filled(is_removed.size, u32(0)), bounds: List<Int> = [0]
  var node_count = u32(0), page_end = page_size
  for node, is_gone in is_removed {
    new_numbers[node] = node_count | (no_junction * u32(Int(is_gone)))
    node_count += u32(Int(not is_gone))
    if node_count > page_end {
      bounds.push(node)
      page_end += page_size
    }
  }

  bounds.push(is_removed.size)
  Numbering { node_count, new_numbers, bounds }
}

// Returns those of a range of nodes that are kept, and those that are removed.
fn divide(is_removed: [Bool], first: Int, end: Int) -> (List<u32>, List<u32>) {
  (
    batches.nodes_where(first, end, node => not is_removed[node]),
    batches.nodes_where(first, end, node => is_removed[node]),
  )
}

fn Overlay.merged_page<W: Width>(
  self,
  kept: [u32],
  proposals: [Proposals<W>],
  new_numbers: [u32],
) -> Page<W> {
  last = kept.last() else return Page { junctions: [], starts: [W.from(0)], links: [], vias: [] }
  offers = offers_for(proposals, kept[0], last + 1, node => new_numbers[node])
  merging.make_page(
    kept.map(node => @junctions[node]),
    offers,
    (first, end) => kept[first..end].sum(node => @link_count(node)),
    (row, edit draft) => {
      @each_link(kept[row], (link, via) => {
        to = new_numbers[link.to]
        draft.keep(Link { ..link, to }, via, stays: to != no_junction)
      })
    },
  )
}

fn Overlay.retired_section<W: Width>(self, nodes: [u32]) -> Section {
  var starts = List.filled(nodes.size + 1, 0), size = 0
  for row, node in nodes {
    size += @link_count(node)
    starts[row + 1] = size
  }

  var tos = List.filled(size, u32(0)), vias = List.filled(size, u32(0))
  var times = List.filled(size, W.from(0)), at = 0
  for node in nodes {
    @each_link(node, (link, via) => {
      (tos[at], vias[at], times[at]) = (@junctions[link.to], via, link.seconds)
      at += 1
    })
  }

  if vias.all(via => via == no_junction) { vias = [] }
  Section {
    junctions: nodes.map(node => @junctions[node]),
    starts: Numbers.of(starts),
    tos,
    vias,
    times: Numbers.filled_by(size, index => times[index].int()),
  }
}

// Returns what's proposed for a range of nodes, the first of which starts a new page.
inline fn offers_for<W: Width>(
  proposals: [Proposals<W>],
  first: Int,
  end: Int,
  new_number: fn(u32) -> u32,
) -> List<Offer<W>> {
  var offers = List<Offer<W>>()
  base = new_number(u32(first))
  for index in first >> page_bits..end.ceil_div(page_size) {
    (low, high) = (max(first, index * page_size), min(end, (index + 1) * page_size))
    for batch in proposals {
      offers.reserve(2 * batch.by_page[index].size)
      for Proposal { from, via, link } in batch.by_page[index] {
        (near, far) = (new_number(from), new_number(link.to))
        if low <= from < high {
          offers.push(Offer { row: near - base, via, link: Link { ..link, to: far } })
        }

        if low <= link.to < high {
          offers.push(Offer { row: far - base, via, link: Link { ..link, to: near } })
        }
      }
    }
  }

  offers
}

fn free_page<W: Width>(edit proposals: [Proposals<W>], index: Int) {
  for edit batch in proposals { batch.by_page[index] = [] }
}
