// Turns a map into the overlay that the first round reads. Each road is proposed as a link, so the
// pages are made just as a merge makes them.
import parallel
import ./batches
import ./graphs { Graph }
import ./overlay { Overlay }
import ./page {
  Link, Page, Width, are_pages, junction_on, no_junction, page_size, pages_at_once, row_on,
}
import ./page_maker
import ./page_offers { offers_for }
import ./proposed_links { Proposal, Proposals, discard_page, proposed_at, still_propose }
import ./road_map { Road, RoadMap, max_junctions }
import ./rows { is_best_of }

part proofs/first_overlay

pub fn overlay_of<W: Width>(take map: RoadMap) -> Overlay<W> {
  claim result.is_laid_out() and result.graph().is_tidy()
  claim result.graph().is_of((old map).roads, (old map).junction_count)

  node_count = map.junction_count
  proposed: ProofOnly<Graph> = proof_only(roads_graph(map.roads, node_count))
  prove every node in 0..node_count {
    every entry in proposed.row(node) { entry.via == no_junction }
  } by {
    are_roads(map.roads, node)
  }

  var roads = propose_roads<W>(map), pages = List<Page<W>>()
  for wave in 0..node_count by pages_at_once * page_size {
    invariant pages.size == min(wave, node_count).ceil_div(page_size)
      and are_pages(pages, node_count)
    invariant every index, page in pages { is_page_of_roads(page, index * page_size, proposed) }
    invariant still_propose(roads, proposed, wave, node_count)

    count = min(pages_at_once, (node_count - wave).ceil_div(page_size))
    pages.append(parallel.filled_by(count, k => {
      first = wave + k * page_size
      page_of_roads(roads, first, min(first + page_size, node_count), proposed)
    }))

    for index in pages.size - count..pages.size {
      invariant still_propose(roads, proposed, wave + pages_at_once * page_size, node_count)

      discard_page(edit roads, index)
    }
  }

  prove every node in 0..node_count {
    junction_on(pages, node) == node and is_best_of(row_on(pages, node), proposed.row(node))
  } by {
    prove is_page_of_roads(pages[node / page_size], node / page_size * page_size, proposed)
  }

  Overlay.of_pages(node_count, pages)
}

fn propose_roads<W: Width>(take map: RoadMap) -> List<Proposals<W>> {
  claim every node in 0..max_junctions {
    proposed_at(result, node) == graphs.roads_at((old map).roads, node)
  }

  starts = batches.bounds(0, map.roads.size)
  made = parallel.filled_by(starts.size - 1, batch => {
    propose_each<W>(map.roads[starts[batch]..starts[batch + 1]], map.junction_count)
  })

  prove every node in 0..max_junctions {
    proposed_at(made, node) == graphs.roads_at(map.roads, node)
  } by {
    batches_join_up(made, made.size, starts, map.roads, node)
  }

  made
}

fn propose_each<W: Width>(roads: [Road], junction_count: Size) -> Proposals<W> {
  claim every node in 0..max_junctions { result.at(node) == graphs.roads_at(roads, node) }

  var proposals = Proposals<W>.new(junction_count)
  for done, Road { from, to, seconds } in roads {
    invariant every node in 0..max_junctions {
      proposals.at(node) == graphs.roads_at(roads[..done], node)
    }

    // A road that comes back to its own junction is on no quickest route.
    if from != to {
      proposals.add(Proposal {
        from,
        via: no_junction,
        link: Link { to, seconds: W.from(seconds) },
      })
    }
  }

  proposals
}

fn page_of_roads<W: Width>(
  roads: [Proposals<W>],
  first: Int,
  end: Int,
  proposed: ProofOnly<Graph>,
) -> Page<W> {
  proved require 0 <= first <= end <= max_junctions, still_propose(roads, proposed, first, end)
  proved require every node in first..end {
    every entry in proposed.row(node) { entry.via == no_junction }
  }

  claim is_page_of_roads(result, first, proposed) and result.junctions.size == end - first

  junctions = List.filled_by(end - first, row => u32(first + row))
  offers = offers_for(roads, first, end, none)
  page = page_maker.make_page(junctions, offers, none)
  prove every row in 0..end - first {
    is_best_of(Page { ..page, vias: [] }.rows()[row], proposed.row(first + row))
  } by {
    prove is_best_of(page.rows()[row], proposed.row(first + row))
    needs_no_vias(page, row)
  }

  Page { ..page, vias: [] }
}
