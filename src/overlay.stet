// The graph of the junctions that haven't been contracted yet, with the roads and shortcuts between
// them. It's frozen while a round reads it, and is then merged into a smaller one for the next.
//
// Its junctions are called nodes, and are numbered afresh from 0 each time, in the map's order.
// That keeps the tables of later rounds small enough for the cache.
import parallel
import ./batches
import ./merging { Offer }
import ./page { Link, Page, no_junction }
import ./road_map { Road, RoadMap }

const page_bits = 12
const page_size = 1 << page_bits

// How many pages a merge makes before it frees the old ones that they replace.
const pages_at_once = 32

// A node has at most one link to each other node, and its links are in order of time, and then of
// where they lead. Every page but the last is full.
pub type Overlay {
  pub readonly node_count: Size,
  pub readonly most_links: Size,  // at any one node
  pages: List<Page>,
  exits: List<Exits>,
}

// The times of a node's two quickest links. They're only lower bounds, so one that's too long for
// 16 bits, or is missing, is kept as `long_exit`.
data Exits { first: u16, second: u16 }

const long_exit = 0xffff

// A link to add, from both of its ends. Its `via` is a junction of the map, and its ends are nodes.
pub data Proposal { from: u32, via: u32, link: Link }

// One batch's proposals. Each is listed, in order, under the pages that its ends are on.
pub type Proposals { pub readonly by_page: List<List<Proposal>> }

pub fn Proposals.new(node_count: Size) -> Proposals {
  Proposals { by_page: List.filled(node_count.ceil_div(page_size), List<Proposal>()) }
}

pub inline fn Proposals.add(edit self, proposal: Proposal) {
  (near, far) = (proposal.from >> page_bits, proposal.link.to >> page_bits)
  @by_page[near].push(proposal)
  if far != near { @by_page[far].push(proposal) }
}

pub fn Overlay.of(take map: RoadMap) -> Overlay {
  node_count = map.junction_count
  var roads = propose_roads(map), pages = List<Page>()
  for wave in 0..node_count by pages_at_once * page_size {
    count = min(pages_at_once, (node_count - wave).ceil_div(page_size))
    pages.append(parallel.filled_by(count, k => {
      first = wave + k * page_size
      page_of_roads(roads, first, min(first + page_size, node_count))
    }))

    for index in pages.size - count..pages.size { free_page(edit roads, index) }
  }

  Overlay.of_pages(node_count, pages)
}

fn Overlay.of_pages(node_count: Size, take pages: List<Page>) -> Overlay {
  var exits = List.filled(node_count, Exits { first: 0, second: 0 })
  var most_links = List.filled(pages.size, 0)
  parallel.each_index(pages.size, index => {
    most_links[index] = find_exits(pages[index], edit exits.chunk_up_to(index, page_size))
  })

  Overlay { node_count, most_links: most_links.max() else 0, pages, exits }
}

// Also returns the size of the page's longest row.
fn find_exits(page: Page, edit exits: [Exits]) -> Int {
  var most_links = 0
  for row in 0..exits.size {
    links = page.links_of(row)
    exits[row] = Exits { first: exit_time(links, 0), second: exit_time(links, 1) }
    most_links = max(most_links, links.size)
  }

  most_links
}

inline fn exit_time(links: [Link], at: Size) -> u16 {
  if at < links.size { u16(min(links[at].seconds, long_exit)) } else { long_exit }
}

fn propose_roads(take map: RoadMap) -> List<Proposals> {
  batches.map(map.roads.size, (first, end) => {
    var proposals = Proposals.new(map.junction_count)
    for Road { from, to, seconds } in map.roads[first..end] {
      // A road that comes back to its own junction is on no quickest route.
      if from != to {
        proposals.add(Proposal { from, via: no_junction, link: Link { to, seconds } })
      }
    }

    proposals
  })
}

fn page_of_roads(roads: [Proposals], first: Int, end: Int) -> Page {
  junctions = List.filled_by(end - first, row => u32(first + row))
  offers = offers_for(roads, first, end, node => node)
  Page { ..merging.make_page(junctions, offers, 0, (_, edit _draft) => {}), vias: [] }
}

pub inline fn Overlay.links_of(self, node: Int) -> [Link] {
  @pages[node >> page_bits].links_of(node & (page_size - 1))
}

// After a link, every link but the one straight back takes at least this long.
pub inline fn Overlay.least_time_after(self, link: Link) -> Int {
  (first, second) = (Int(@exits[link.to].first), Int(@exits[link.to].second))
  if link.seconds == first { second } else { first }
}

pub inline fn Overlay.junction_of(self, node: Int) -> u32 {
  @pages[node >> page_bits].junctions[node & (page_size - 1)]
}

// Calls `visit` with each of a node's links, and its `via`.
inline fn Overlay.each_link(self, node: Int, visit: fn(Link, u32)) {
  @pages[node >> page_bits].each_link(node & (page_size - 1), visit)
}

// Removes some nodes, and adds the proposed links, in the order of their batches. The removed
// nodes' rows are added to `retired`, where their links lead to junctions.
pub fn Overlay.merge(
  edit self,
  is_removed: [Bool],
  take proposals: List<Proposals>,
  edit retired: List<Page>,
) {
  Numbering { node_count, new_numbers, bounds } = renumber(is_removed)
  var pages = List<Page>()
  for wave in 0..bounds.size - 1 by pages_at_once {
    count = min(pages_at_once, bounds.size - 1 - wave)
    made = parallel.filled_by(count, k => {
      (kept, removed) = divide(is_removed, bounds[wave + k], bounds[wave + k + 1])
      (@merged_page(kept, proposals, new_numbers), @retired_page(removed))
    })

    for (kept, removed) in take made {
      pages.push(kept)
      retired.push(removed)
    }

    // Later waves still look up these pages' junctions.
    for index in bounds[wave] >> page_bits..bounds[wave + count] >> page_bits {
      @pages[index].free_links()
      free_page(edit proposals, index)
    }
  }

  self = Overlay.of_pages(node_count, pages)
}

// `bounds` has the old number at which each new page starts, and then where the last one ends.
data Numbering { node_count: Size, new_numbers: List<u32>, bounds: List<Int> }

// A removed node's new number is no_junction.
fn renumber(is_removed: [Bool]) -> Numbering {
  var new_numbers = List.filled(is_removed.size, u32(0)), bounds: List<Int> = [0]
  var node_count = u32(0), page_end = page_size
  for node, is_gone in is_removed {
    new_numbers[node] = node_count | (no_junction * u32(Int(is_gone)))
    node_count += u32(Int(not is_gone))
    if node_count > page_end {
      bounds.push(node)
      page_end += page_size
    }
  }

  bounds.push(is_removed.size)
  Numbering { node_count, new_numbers, bounds }
}

// Returns those of a range of nodes that are kept, and those that are removed.
fn divide(is_removed: [Bool], first: Int, end: Int) -> (List<u32>, List<u32>) {
  (
    batches.nodes_where(first, end, node => not is_removed[node]),
    batches.nodes_where(first, end, node => is_removed[node]),
  )
}

fn Overlay.merged_page(self, kept: [u32], proposals: [Proposals], new_numbers: [u32]) -> Page {
  last = kept.last() else return Page { junctions: [], starts: [0], links: [], vias: [] }
  offers = offers_for(proposals, kept[0], last + 1, node => new_numbers[node])
  old_count = kept.sum(node => Int(@links_of(node).size))
  merging.make_page(kept.map(node => @junction_of(node)), offers, old_count, (row, edit draft) => {
    @each_link(kept[row], (link, via) => {
      to = new_numbers[link.to]
      draft.keep(Link { ..link, to }, via, stays: to != no_junction)
    })
  })
}

fn Overlay.retired_page(self, nodes: [u32]) -> Page {
  var starts = List.filled(nodes.size + 1, 0), size = 0
  for row, node in nodes {
    size += @links_of(node).size
    starts[row + 1] = size
  }

  var links = List.filled(size, Link { to: 0, seconds: 0 }), vias = List.filled(size, u32(0))
  var at = 0
  for node in nodes {
    @each_link(node, (link, via) => {
      (links[at], vias[at]) = (Link { ..link, to: @junction_of(link.to) }, via)
      at += 1
    })
  }

  if vias.all(via => via == no_junction) { vias = [] }
  Page { junctions: nodes.map(node => @junction_of(node)), starts, links, vias }
}

// Returns what's proposed for a range of nodes, the first of which starts a new page.
inline fn offers_for(
  proposals: [Proposals],
  first: Int,
  end: Int,
  new_number: fn(u32) -> u32,
) -> List<Offer> {
  var offers = List<Offer>()
  base = new_number(u32(first))
  for index in first >> page_bits..end.ceil_div(page_size) {
    (low, high) = (max(first, index * page_size), min(end, (index + 1) * page_size))
    for batch in proposals {
      offers.reserve(2 * batch.by_page[index].size)
      for Proposal { from, via, link } in batch.by_page[index] {
        (near, far) = (new_number(from), new_number(link.to))
        if low <= from < high {
          offers.push(Offer { row: near - base, via, link: Link { ..link, to: far } })
        }

        if low <= link.to < high {
          offers.push(Offer { row: far - base, via, link: Link { ..link, to: near } })
        }
      }
    }
  }

  offers
}

fn free_page(edit proposals: [Proposals], index: Int) {
  for edit batch in proposals { batch.by_page[index] = [] }
}
