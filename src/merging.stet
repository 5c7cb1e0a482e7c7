// Ends a round, by merging its proposals into an overlay of the nodes that are left.
//
// The new overlay is made a few pages at a time, and the old pages are freed as it goes. For each
// page, `offers_for` gathers what was proposed, and `make_page` keeps the quickest links.
import parallel
import ./batches
import ./graphs { Graph, Retired, all_retired, nodes_with, numbering, retired_in }
import ./hierarchy { Section }
import ./numbers { Numbers }
import ./overlay { Overlay }
import ./page { Page, Width, junction_on, no_junction, page_bits, page_size, pages_at_once, row_on }
import ./page_maker { Survivors }
import ./page_offers { offers_for }
import ./proposed_links { Proposals, discard_page, proposed_at, proposed_graph, still_propose }
import ./road_map { max_junctions }
import ./rows { Entry, entry_of, is_best_of, is_tidy }

part proofs/merging

// The rows of the removed nodes below `end`.
pub spec fn retiring(before: Graph, is_removed: [Bool], end: Int) -> [Retired] {
  nodes_with(is_removed, true, end).map(node => before.retired(node))
}

// Removes some nodes, and adds the proposed links, in the order of their batches. The removed
// nodes' rows are added to `retired`, where their links lead to junctions.
pub fn merge<W: Width>(
  edit overlay: Overlay<W>,
  is_removed: [Bool],
  take proposals: List<Proposals<W>>,
  edit retired: List<Section>,
) {
  require is_removed.size == overlay.node_count
  proved require overlay.is_laid_out(), overlay.graph().is_tidy()
  claim overlay.is_laid_out() and overlay.graph().is_tidy()
  claim overlay.graph()
    .is_merge_of((old overlay).graph(), is_removed, proposed_graph(old proposals, is_removed.size))
  claim all_retired(retired)
    == all_retired(old retired) + retiring((old overlay).graph(), is_removed, is_removed.size)

  before: ProofOnly<Graph> = proof_only(overlay.graph())
  proposed: ProofOnly<Graph> = proof_only(proposed_graph(proposals, is_removed.size))
  var Numbering { node_count, new_numbers, bounds } = renumber(is_removed)
  var pages = List<Page<W>>()
  for wave in 0..bounds.size - 1 by pages_at_once {
    invariant pages.size == min(wave, bounds.size - 1)
    invariant overlay.still_has(before, bounds[pages.size])
      and still_propose(proposals, proposed, bounds[pages.size], is_removed.size)

    // Each page so far is the merge of its nodes. Without this line, the proof takes a long search.
    invariant every index, page in pages {
      is_page_of(page, kept_on(is_removed, index), before, proposed, new_numbers)
    }

    count = min(pages_at_once, bounds.size - 1 - wave)
    made = parallel.filled_by(count, k => {
      divided(overlay, is_removed, bounds, wave + k, proposals, new_numbers, before, proposed)
    })

    for k, (kept, removed) in take made {
      invariant pages.size == wave + k

      invariant all_retired(retired)
        == all_retired(old retired) + retiring(before, is_removed, bounds[pages.size])

      pages.push(kept)
      retired.push(removed)
    }

    for index in bounds[wave] >> page_bits..bounds[wave + count] >> page_bits {
      overlay.free_page(index)
      discard_page(edit proposals, index)
    }
  }

  overlay.free_nodes()
  new_numbers = []
  spec made_pages = pages
  overlay = Overlay.of_pages(node_count, pages)
  proof pages_are_the_merge(overlay.graph(), made_pages, before, is_removed, proposed)
}

// `bounds` has the old number at which each new page starts, and then where the last one ends.
data Numbering { node_count: Size, new_numbers: List<u32>, bounds: List<Int> }

// A removed node's new number is no_junction.
fn renumber(is_removed: [Bool]) -> Numbering {
  proved require is_removed.size <= max_junctions
  claim result.node_count == nodes_with(is_removed, false, is_removed.size).size
  claim result.new_numbers == numbering(is_removed)
    and are_bounds(result.bounds, is_removed, result.node_count)

  var new_numbers = List.filled(is_removed.size, u32(0)), bounds: List<Int> = [0]
  var node_count = u32(0), page_end = page_size
  for node, is_gone in is_removed {
    invariant bounds.size == max(Int(node_count).ceil_div(page_size), 1)
      and page_end == bounds.size * page_size
      and bounds[0] == 0

    new_numbers[node] = node_count | (no_junction * u32(Int(is_gone)))
    node_count += u32(Int(not is_gone))
    if node_count > page_end {
      bounds.push(node)
      page_end += page_size
    }
  }

  bounds.push(is_removed.size)
  Numbering { node_count, new_numbers, bounds }
}

// Returns one of the new pages, and a section of the nodes that are removed from among its own.
fn divided<W: Width>(
  overlay: Overlay<W>,
  is_removed: [Bool],
  bounds: [Int],
  index: Int,
  proposals: [Proposals<W>],
  new_numbers: [u32],
  before: ProofOnly<Graph>,
  proposed: ProofOnly<Graph>,
) -> (Page<W>, Section) {
  proved require before.rows.size == is_removed.size <= max_junctions,
    new_numbers == numbering(is_removed)
  proved require are_bounds(
    bounds,
    is_removed,
    nodes_with(is_removed, false, is_removed.size).size,
  ),
    0 <= index < bounds.size - 1
  proved require overlay.still_has(before, bounds[index]),
    still_propose(proposals, proposed, bounds[index], is_removed.size)
  proved require every row in before.rows { is_tidy(row) }
  claim is_page_of(result.0, kept_on(is_removed, index), before, proposed, new_numbers)
  claim retiring(before, is_removed, bounds[index + 1])
    == retiring(before, is_removed, bounds[index]) + retired_in(result.1)

  (first, end) = (bounds[index], bounds[index + 1])
  kept = batches.nodes_where(first, end, node => not is_removed[node])
  removed = batches.nodes_where(first, end, node => is_removed[node])
  proof graphs.is_next_part(kept, is_removed, false, first, end)
  proof graphs.is_next_part(removed, is_removed, true, first, end)
  proof graphs.lists_grow(is_removed, false, end, is_removed.size)
  proof graphs.numbers_match(is_removed)

  (
    merged_page(overlay, kept, proposals, new_numbers, before, proposed),
    retired_section(overlay, removed, before),
  )
}

fn merged_page<W: Width>(
  overlay: Overlay<W>,
  kept: [u32],
  proposals: [Proposals<W>],
  new_numbers: [u32],
  before: ProofOnly<Graph>,
  proposed: ProofOnly<Graph>,
) -> Page<W> {
  proved require rows.is_one_to_one(new_numbers),
    graphs.is_rising(kept),
    overlay.junctions == before.junctions
  proved require every row, node in kept {
    node < new_numbers.size <= max_junctions
      and new_numbers[node] == (new_numbers.get(kept[0]) else 0) + row
      and new_numbers[node] != no_junction
      and overlay.row(node) == before.row(node)
      and is_tidy(overlay.row(node))
      and proposed_at(proposals, node) == proposed.row(node)
  }

  claim is_page_of(result, kept, before, proposed, new_numbers)

  last = kept.last() else return Page { junctions: [], starts: [W.from(0)], links: [], vias: [] }
  offers = offers_for(proposals, kept[0], last + 1, new_numbers)
  survivors = Survivors { overlay, nodes: kept, new_numbers }
  prove every row in 0..kept.size { is_tidy(survivors.row(row)) } by {
    rows.stays_tidy(overlay.row(kept[row]), new_numbers)
  }

  page_maker.make_page(kept.map(node => overlay.junctions[node]), offers, survivors)
}

fn retired_section<W: Width>(
  overlay: Overlay<W>,
  nodes: [u32],
  before: ProofOnly<Graph>,
) -> Section {
  proved require overlay.junctions == before.junctions
  proved require every node in nodes {
    overlay.has_row(node) and overlay.row(node) == before.row(node)
  }

  claim retired_in(result) == nodes.map(node => before.retired(node))

  var starts = List.filled(nodes.size + 1, 0), size = 0
  for row, node in nodes {
    invariant starts[0] == 0 and starts[row] == size >= 0
    invariant every r in 0..row { starts[r + 1] == starts[r] + overlay.row(nodes[r]).size }
    invariant every j in 0..=row {
      every i in 0..=j { 0 <= starts[i] <= starts[j] }
    }

    size += overlay.link_count(node)
    starts[row + 1] = size
  }

  var tos = List.filled(size, u32(0)), vias = List.filled(size, u32(0))
  var times = List.filled(size, W.from(0)), at = 0
  for row, node in nodes {
    invariant at == starts[row]
    invariant every r in 0..row {
      are_stored(before.retired(nodes[r]).links, starts[r], tos, vias, times)
    }

    spec links = before.retired(node).links
    overlay.each_link(node, (link, via) => {
      invariant starts[row] <= at <= starts[row + 1]
        and are_stored(links[..at - starts[row]], starts[row], tos, vias, times)
      invariant every r in 0..row {
        are_stored(before.retired(nodes[r]).links, starts[r], tos, vias, times)
      }

      prove overlay.row(node).get(at - starts[row]) == entry_of(link, via)
      (tos[at], vias[at], times[at]) = (overlay.junctions[link.to], via, link.seconds)
      at += 1
    })
  }

  spec all_vias = vias
  if vias.all(via => via == no_junction) { vias = [] }
  section = Section {
    junctions: nodes.map(node => overlay.junctions[node]),
    starts: Numbers.of(starts),
    tos,
    vias,
    times: Numbers.filled_by(size, index => times[index].int()),
  }

  prove section.has_rows()
  prove every index in 0..size { section.via_at(index) == all_vias[index] }
  prove every row, node in nodes { retired_in(section)[row] == before.retired(node) } by {
    prove are_stored(before.retired(node).links, starts[row], section.tos, all_vias, times)
    prove retired_in(section)[row].links == before.retired(node).links
  }

  section
}
