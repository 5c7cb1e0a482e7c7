// Why building leaves each of the map's roads a link that's as quick. Nothing here is ever run.
import ./graphs { Graph, Retired }
import ./road_map { Road }
import ./rounds { Round }
import ./rows { Entry }

pub spec fn are_kept(retired: [Retired], roads: [Road]) -> Bool {
  opaque
  every road in roads { is_kept(retired, road) }
}

// A loop needs no link.
pub spec fn is_kept(retired: [Retired], road: Road) -> Bool {
  road.from == road.to or any row in retired {
    any link in row.links {
      road.joins(row.junction, link.to) and link.seconds <= road.seconds
    }
  }
}

// What holds between rounds.
pub spec fn loses_no_road(graph: Graph, retired: [Retired], roads: [Road]) -> Bool {
  opaque
  every road in roads { is_kept(retired, road) or is_in_graph(graph, road) }
}

spec fn is_in_graph(graph: Graph, road: Road) -> Bool {
  any node, row in graph.rows {
    any entry in row { stands_for(graph, node, entry, road) }
  }
}

spec fn stands_for(graph: Graph, node: Int, entry: Entry, road: Road) -> Bool {
  road.joins(graph.junction(node), graph.junction(entry.to)) and entry.seconds <= road.seconds
}

pub proof fn starts_with_every_road(graph: Graph, roads: [Road], junction_count: Int) {
  require graph.is_of(roads, junction_count)
  require every road in roads { road.from < junction_count and road.to < junction_count }
  claim loses_no_road(graph, [], roads)

  prove every road in roads { road.from == road.to or is_in_graph(graph, road) } by {
    if road.from != road.to {
      rounds.has_each_road(graph, roads, junction_count, road.from, road.to, road.seconds)
    }
  }
}

pub proof fn round_loses_no_road(round: Round, retired: [Retired], roads: [Road]) {
  require round.is_lawful(), loses_no_road(round.before, retired, roads)
  claim loses_no_road(round.after, retired + round.retired(), roads)

  prove every road in roads {
    is_kept(retired, road) or is_kept(round.retired(), road) or is_in_graph(round.after, road)
  } by {
    if is_in_graph(round.before, road) { keeps_a_road(round, road) }
  }
}

proof fn keeps_a_road(round: Round, road: Road) {
  require round.is_lawful(), is_in_graph(round.before, road)
  claim is_kept(round.retired(), road) or is_in_graph(round.after, road)

  prove every node, row in round.before.rows {
    every entry in row {
      not stands_for(round.before, node, entry, road)
        or is_kept(round.retired(), road)
        or is_in_graph(round.after, road)
    }
  } by {
    if stands_for(round.before, node, entry, road) { keeps_a_link(round, node, entry, road) }
  }
}

// A link retires with whichever of its ends is chosen, or else it's merged into the next graph.
proof fn keeps_a_link(round: Round, node: Int, entry: Entry, road: Road) {
  require round.is_lawful(), round.before.row(node).has(entry)
  require stands_for(round.before, node, entry, road)
  claim is_kept(round.retired(), road) or is_in_graph(round.after, road)

  if not round.stays(node) {
    retires_a_link(round, node, entry, road)
  } else if not round.stays(entry.to) {
    // Its twin retires with the far end.
    retires_a_link(round, entry.to, round.before.twin(node, entry), road)
  } else {
    round.keeps(node, entry)
    round.renumbers(node)
    round.renumbers(entry.to)
  }
}

proof fn retires_a_link(round: Round, node: Int, entry: Entry, road: Road) {
  require round.is_lawful(), round.is_chosen.get(node) == true, round.before.row(node).has(entry)
  require stands_for(round.before, node, entry, road)
  claim is_kept(round.retired(), road)
}
