// What holds between rounds, and why batches of proposals add up to all that a round needs.
part of contraction

spec fn Builder.is_in_order<W: Width>(self) -> Bool {
  retired = all_retired(@contracted)
  @overlay.is_laid_out()
    and rounds.is_under_way(@overlay.graph(), retired, @map.roads, @map.junction_count)
    and first_steps.keeps_distances(@overlay.graph(), @map.roads)
    and first_steps.are_exact_rows(retired, @map.roads, @map.junction_count)
    and kept_roads.loses_no_road(@overlay.graph(), retired, @map.roads)
}

proof fn are_all_paired<W: Width>(proposals: [Proposals<W>], graph: Graph, is_chosen: [Bool]) {
  require every batch in proposals { are_paired(batch, graph, is_chosen) }
  claim rounds.are_paired_shortcuts(proposed_graph(proposals, is_chosen.size), graph, is_chosen)

  prove every node in 0..is_chosen.size {
    proposed_graph(proposals, is_chosen.size).row(node) == proposed_at(proposals, node)
  }

  prove every batch in proposals {
    every node in 0..is_chosen.size {
      every entry in batch.at(node) { proposed_at(proposals, node).has(entry) }
    }
  }
}

spec fn has_bypassed_all<W: Width>(
  proposals: Proposals<W>,
  graph: Graph,
  is_chosen: [Bool],
  first: Int,
  end: Int,
) -> Bool {
  every node in first..end {
    is_chosen.get(node) != true or has_bypassed(proposals, graph, is_chosen, node)
  }
}

spec fn is_in_a_batch<W: Width>(
  proposals: [Proposals<W>],
  graph: Graph,
  is_chosen: [Bool],
  node: Int,
) -> Bool {
  is_chosen.get(node) != true
    or any batch in proposals { has_bypassed(batch, graph, is_chosen, node) }
}

proof fn is_bypassed<W: Width>(
  proposals: [Proposals<W>],
  graph: Graph,
  is_chosen: [Bool],
  node: Int,
) {
  require graph.is_two_way(), is_chosen.size == graph.rows.size, is_chosen.get(node) == true
  require is_in_a_batch(proposals, graph, is_chosen, node)
  claim first_steps.is_bypassed(graph, is_chosen, proposed_graph(proposals, is_chosen.size), node)
}
