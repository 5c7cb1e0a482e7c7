// The links that are waiting to go into an overlay, which are shortcuts or the roads of a map.
import ./graphs { Graph }
import ./page { Link, Width, page_bits, page_size }
import ./road_map { max_junctions }
import ./rows { Entry, entry_of }

// A link to add, from both of its ends. Its `via` is a junction of the map, and its ends are nodes.
pub data Proposal<W> { from: u32, via: u32, link: Link<W> }

// One batch's proposals. Each is listed, in order, under the pages that its ends are on.
pub type Proposals<W> { pub readonly by_page: List<List<Proposal<W>>> }

// The links that are proposed for a node.
pub spec fn Proposals.at<W: Width>(self, node: Int) -> [Entry] {
  if node < 0 { return [] }
  ends_in(@by_page.get(node / page_size) else [], node)
}

pub spec fn proposed_at<W: Width>(proposals: [Proposals<W>], node: Int) -> [Entry] {
  proposals.flat_map(batch => batch.at(node))
}

pub spec fn proposed_graph<W: Width>(proposals: [Proposals<W>], node_count: Int) -> Graph {
  Graph { junctions: [], rows: range_list(0, node_count).map(node => proposed_at(proposals, node)) }
}

pub spec fn ends_in<W: Width>(proposals: [Proposal<W>], node: Int) -> [Entry] {
  proposals.flat_map(proposal => proposal.at(node))
}

pub spec fn Proposal.at<W: Width>(self, node: Int) -> [Entry] {
  graphs.ends_at(node, @from, entry_of(@link, @via))
}

// Whether the nodes from `first` up to `end` have lost nothing to `discard_page`.
pub spec fn still_propose<W: Width>(
  proposals: [Proposals<W>],
  proposed: Graph,
  first: Int,
  end: Int,
) -> Bool {
  every node in first..end { proposed_at(proposals, node) == proposed.row(node) }
}

pub fn Proposals.new<W: Width>(node_count: Size) -> Proposals<W> {
  claim every node: Int { result.at(node) == [] }

  Proposals { by_page: List.filled(node_count.ceil_div(page_size), List<Proposal<W>>()) }
}

pub inline fn Proposals.add<W: Width>(edit self, proposal: Proposal<W>) {
  claim every node: Int { @at(node) == (old self).at(node) + proposal.at(node) }

  (near, far) = (proposal.from >> page_bits, proposal.link.to >> page_bits)
  @by_page[near].push(proposal)
  if far != near { @by_page[far].push(proposal) }
}

// Frees what was proposed for one page, once it has been used.
pub fn discard_page<W: Width>(edit proposals: [Proposals<W>], index: Int) {
  claim every node in max((index + 1) * page_size, 0)..max_junctions {
    proposed_at(proposals, node) == proposed_at(old proposals, node)
  }

  for edit batch in proposals { batch.by_page[index] = [] }
}
