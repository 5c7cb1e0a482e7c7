// Why the first overlay's pages have the map's roads, and nothing else.
part of first_overlay

spec fn is_page_of_roads<W: Width>(page: Page<W>, first: Int, proposed: Graph) -> Bool {
  opaque

  claim if result { page.is_laid_out() }

  page.is_laid_out() and every row, junction in page.junctions {
    junction == first + row and is_best_of(page.rows()[row], proposed.row(first + row))
  }
}

spec fn roads_graph(roads: [Road], node_count: Int) -> Graph {
  Graph { junctions: [], rows: range_list(0, node_count).map(node => graphs.roads_at(roads, node)) }
}

proof fn are_roads(roads: [Road], node: Int) {
  claim every entry in graphs.roads_at(roads, node) { entry.via == no_junction }
}

proof fn needs_no_vias<W: Width>(page: Page<W>, row: Int) {
  require page.is_laid_out(), 0 <= row < page.junctions.size
  require every entry in page.rows()[row] { entry.via == no_junction }
  claim Page { ..page, vias: [] }.rows()[row] == page.rows()[row]
}

proof fn batches_join_up<W: Width>(
  made: [Proposals<W>],
  count: Int,
  starts: [Int],
  roads: [Road],
  node: Int,
) {
  require 0 <= count <= made.size == starts.size - 1, starts[0] == 0
  require every at, batch in made {
    0 <= starts[at] <= starts[at + 1] <= roads.size
      and batch.at(node) == graphs.roads_at(roads[starts[at]..starts[at + 1]], node)
  }

  decreases count
  claim 0 <= starts[count] <= roads.size
  claim proposed_at(made[..count], node) == graphs.roads_at(roads[..starts[count]], node)

  if count > 0 { batches_join_up(made, count - 1, starts, roads, node) }
}
