// Why no round changes the time between the junctions that are left. Nothing here is ever run.
//
// It's enough that a quickest ride from any node to any other can start with one of its own links.
import ./detours { has_detour, is_witnessed }
import ./graphs { Graph, Retired }
import ./hierarchy { too_long }
import ./rides { distance }
import ./road_map { Road }
import ./rounds { Round, is_left }
import ./rows { Entry, leads_to }

// A quickest ride from each row's junction to any later one can start with one of the row's links.
pub spec fn are_exact_rows(retired: [Retired], roads: [Road], junction_count: Int) -> Bool {
  every rank, row in retired { is_exact_row(row, retired[..rank], roads, junction_count) }
}

pub spec fn is_exact_row(
  row: Retired,
  earlier: [Retired],
  roads: [Road],
  junction_count: Int,
) -> Bool {
  opaque
  every to in 0..junction_count {
    to == row.junction
      or not is_left(earlier, to, junction_count)
      or distance(roads, row.junction, to) == too_long
      or any link in row.links {
        link.seconds + distance(roads, link.to, to) <= distance(roads, row.junction, to)
      }
  }
}

// Whether the quickest way between any two nodes takes just as long as it does on the map.
pub spec fn keeps_distances(graph: Graph, roads: [Road]) -> Bool {
  opaque
  (every node, row in graph.rows {
    every entry in row { gap(graph, roads, node, entry.to) <= entry.seconds }
  })
    and every from in 0..graph.rows.size {
      every to in 0..graph.rows.size { from == to or has_first_step(graph, roads, from, to) }
    }
}

spec fn gap(graph: Graph, roads: [Road], a: Int, b: Int) -> Int {
  distance(roads, graph.junction(a), graph.junction(b))
}

spec fn has_first_step(graph: Graph, roads: [Road], from: Int, to: Int) -> Bool {
  opaque
  gap(graph, roads, from, to) == too_long or any entry in graph.row(from) {
    entry.seconds + gap(graph, roads, entry.to, to) <= gap(graph, roads, from, to)
  }
}

// Whether each pair of a node's links has a witness or a shortcut, unless it's too long to matter.
pub spec fn is_bypassed(graph: Graph, is_chosen: [Bool], proposed: Graph, node: Int) -> Bool {
  opaque
  every source in 0..graph.row(node).size {
    every target in 0..source {
      graph.row(node)[source].seconds + graph.row(node)[target].seconds >= too_long
        or has_way_round(graph, is_chosen, proposed, node, source, target)
    }
  }
}

pub spec fn has_way_round(
  graph: Graph,
  is_chosen: [Bool],
  proposed: Graph,
  node: Int,
  source: Int,
  target: Int,
) -> Bool {
  row = graph.row(node)
  is_witnessed(graph, is_chosen, node, source, target)
    or (0 <= target < source < row.size
      and leads_to(
        proposed.row(row[source].to),
        row[target].to,
        row[source].seconds + row[target].seconds,
      ))
}

pub spec fn loses_no_way(round: Round) -> Bool {
  every node, is_chosen in round.is_chosen {
    not is_chosen or is_bypassed(round.before, round.is_chosen, round.proposed, node)
  }
}

proof fn gaps_are_distances(graph: Graph, roads: [Road], a: Int, b: Int, c: Int) {
  claim gap(graph, roads, a, c) <= gap(graph, roads, a, b) + gap(graph, roads, b, c)
  claim gap(graph, roads, a, b) == gap(graph, roads, b, a) and gap(graph, roads, a, a) == 0

  rides.no_detour_is_quicker(roads, graph.junction(a), graph.junction(b), graph.junction(c))
  rides.is_the_same_back(roads, graph.junction(a), graph.junction(b))
}

proof fn link_is_a_ride(graph: Graph, roads: [Road], node: Int, entry: Entry) {
  require keeps_distances(graph, roads), graph.row(node).has(entry)
  claim gap(graph, roads, node, entry.to) <= entry.seconds
}

spec fn first_step(graph: Graph, roads: [Road], from: Int, to: Int) -> Entry {
  require keeps_distances(graph, roads),
    0 <= from < graph.rows.size,
    0 <= to < graph.rows.size,
    from != to
  require gap(graph, roads, from, to) < too_long
  claim graph.row(from).has(result)
    and result.seconds + gap(graph, roads, result.to, to) <= gap(graph, roads, from, to)

  prove has_first_step(graph, roads, from, to)

  graph.row(from).first_where(entry => {
    entry.seconds + gap(graph, roads, entry.to, to) <= gap(graph, roads, from, to)
  }) else Entry { to: 0, seconds: 0, via: 0 }
}

proof fn detour_is_a_ride(
  graph: Graph,
  is_avoided: [Bool],
  roads: [Road],
  from: Int,
  to: Int,
  seconds: Int,
) {
  require keeps_distances(graph, roads), has_detour(graph, is_avoided, from, to, seconds)
  decreases seconds
  claim gap(graph, roads, from, to) <= seconds

  if from != to {
    step = detours.last_step(graph, is_avoided, from, to, seconds)
    detour_is_a_ride(graph, is_avoided, roads, from, step.from, seconds - step.entry.seconds)
    gaps_are_distances(graph, roads, from, step.from, to)
  }
}

// Whether a link that the merge is offered starts a ride that takes no longer than this.
spec fn can_head_for(round: Round, roads: [Road], from: Int, to: Int, seconds: Int) -> Bool {
  opaque
  any entry in round.before.row(from) + round.proposed.row(from) {
    round.offers(from, entry) and entry.seconds + gap(round.before, roads, entry.to, to) <= seconds
  }
}

proof fn heads_for(round: Round, roads: [Road], from: Int, entry: Entry, to: Int, seconds: Int) {
  require round.offers(from, entry),
    entry.seconds + gap(round.before, roads, entry.to, to) <= seconds
  claim can_head_for(round, roads, from, to, seconds)
}

spec fn heading(round: Round, roads: [Road], from: Int, to: Int, seconds: Int) -> Entry {
  require can_head_for(round, roads, from, to, seconds)
  claim round.offers(from, result)
    and result.seconds + gap(round.before, roads, result.to, to) <= seconds

  (round.before.row(from) + round.proposed.row(from)).first_where(entry => {
    round.offers(from, entry) and entry.seconds + gap(round.before, roads, entry.to, to) <= seconds
  }) else Entry { to: 0, seconds: 0, via: 0 }
}

proof fn heads_farther(
  round: Round,
  roads: [Road],
  from: Int,
  near: Int,
  seconds: Int,
  far: Int,
  total: Int,
) {
  require can_head_for(round, roads, from, near, seconds),
    seconds + gap(round.before, roads, near, far) <= total
  claim can_head_for(round, roads, from, far, total)

  entry = heading(round, roads, from, near, seconds)
  gaps_are_distances(round.before, roads, entry.to, near, far)
}

// A witness passes through no chosen node, so both of its end links stay.
proof fn detour_stays(round: Round, roads: [Road], from: Int, to: Int, seconds: Int) {
  require round.is_lawful(),
    keeps_distances(round.before, roads),
    round.stays(from),
    round.stays(to),
    from != to
  require has_detour(round.before, round.is_chosen, from, to, seconds)
  decreases seconds
  claim can_head_for(round, roads, from, to, seconds)
    and can_head_for(round, roads, to, from, seconds)

  graph = round.before
  step = detours.last_step(graph, round.is_chosen, from, to, seconds)
  rest = seconds - step.entry.seconds
  prove round.stays(step.from)
  detour_is_a_ride(graph, round.is_chosen, roads, from, step.from, rest)
  gaps_are_distances(graph, roads, step.from, from, from)
  gaps_are_distances(graph, roads, to, to, to)
  heads_for(round, roads, to, graph.twin(step.from, step.entry), from, seconds)
  if step.from == from {
    heads_for(round, roads, from, step.entry, to, seconds)
  } else {
    detour_stays(round, roads, from, step.from, rest)
    link_is_a_ride(graph, roads, step.from, step.entry)
    heads_farther(round, roads, from, step.from, rest, to, seconds)
  }
}

proof fn goes_round(round: Round, roads: [Road], middle: Int, source: Int, target: Int) {
  spec row = round.before.row(middle)

  require round.is_lawful(), loses_no_way(round), keeps_distances(round.before, roads)
  require round.is_chosen.get(middle) == true, 0 <= target < source < row.size
  require row[source].seconds + row[target].seconds < too_long

  claim can_head_for(
    round,
    roads,
    row[source].to,
    row[target].to,
    row[source].seconds + row[target].seconds,
  )
  claim can_head_for(
    round,
    roads,
    row[target].to,
    row[source].to,
    row[source].seconds + row[target].seconds,
  )

  // Both ends stay, and have either a shortcut, which is offered to each, or a witness.
  (a, b, seconds) = (row[source].to, row[target].to, row[source].seconds + row[target].seconds)
  if round.proposed.row(a).first_where(entry => entry.to == b and entry.seconds <= seconds)
      is some(shortcut) {
    gaps_are_distances(round.before, roads, a, a, a)
    gaps_are_distances(round.before, roads, b, b, b)

    // The shortcut is the first step from each end to the other.
    heads_for(round, roads, a, shortcut, b, seconds)
    heads_for(round, roads, b, Entry { ..shortcut, to: a }, a, seconds)
  } else {
    detour_stays(round, roads, a, b, seconds)
  }
}

proof fn keeps_a_first_step(round: Round, roads: [Road], from: Int, to: Int) {
  spec graph = round.before

  require round.is_lawful(), loses_no_way(round), keeps_distances(graph, roads)
  require round.stays(from), round.stays(to), from != to, gap(graph, roads, from, to) < too_long

  claim can_head_for(round, roads, from, to, gap(graph, roads, from, to))

  first = first_step(graph, roads, from, to)
  back = graph.twin(from, first)
  if round.stays(first.to) { return }

  second = first_step(graph, roads, first.to, to)
  (i, j) = (graph.row(first.to).find(back) else 0, graph.row(first.to).find(second) else 0)
  goes_round(round, roads, first.to, max(i, j), min(i, j))
  heads_farther(
    round,
    roads,
    from,
    second.to,
    back.seconds + second.seconds,
    to,
    gap(graph, roads, from, to),
  )
}

proof fn shortcut_is_a_ride(round: Round, roads: [Road], node: Int, entry: Entry) {
  require round.is_lawful(), keeps_distances(round.before, roads), round.offers(node, entry)
  claim gap(round.before, roads, node, entry.to) <= entry.seconds

  graph = round.before
  if graph.row(node).has(entry) { return }

  middle = rounds.middle_of(graph, round.is_chosen, node, entry)

  gaps_are_distances(graph, roads, node, middle, entry.to)
}

pub proof fn round_keeps_distances(round: Round, roads: [Road]) {
  require round.is_lawful(), loses_no_way(round), keeps_distances(round.before, roads)
  claim keeps_distances(round.after, roads)

  prove every at, row in round.after.rows {
    every entry in row { gap(round.after, roads, at, entry.to) <= entry.seconds }
  } by {
    keeps_true_times(round, roads, at)
  }

  prove every from in 0..round.after.rows.size {
    every to in 0..round.after.rows.size {
      from == to or has_first_step(round.after, roads, from, to)
    }
  } by {
    if from != to { has_a_new_first_step(round, roads, from, to) }
  }
}

proof fn keeps_true_times(round: Round, roads: [Road], at: Int) {
  require round.is_lawful(), keeps_distances(round.before, roads), 0 <= at < round.after.rows.size
  claim every entry in round.after.rows[at] {
    gap(round.after, roads, at, entry.to) <= entry.seconds
  }

  prove every entry in round.after.rows[at] {
    gap(round.after, roads, at, entry.to) <= entry.seconds
  } by {
    (node, source) = (Int(round.kept()[at]), round.source(at, entry))
    round.renumbers(source.to)
    shortcut_is_a_ride(round, roads, node, source)
  }
}

proof fn has_a_new_first_step(round: Round, roads: [Road], from: Int, to: Int) {
  require round.is_lawful(), loses_no_way(round), keeps_distances(round.before, roads)
  require 0 <= from < round.after.rows.size, 0 <= to < round.after.rows.size, from != to
  claim has_first_step(round.after, roads, from, to)

  (a, b) = (Int(round.kept()[from]), Int(round.kept()[to]))
  graphs.numbers_match(round.is_chosen)
  if gap(round.before, roads, a, b) == too_long { return }
  keeps_a_first_step(round, roads, a, b)
  entry = heading(round, roads, a, b, gap(round.before, roads, a, b))
  round.keeps(a, entry)
}

pub proof fn retires_exact_rows(
  round: Round,
  retired: [Retired],
  roads: [Road],
  junction_count: Int,
) {
  require round.is_lawful(),
    keeps_distances(round.before, roads),
    are_exact_rows(retired, roads, junction_count)
  require rounds.is_under_way(round.before, retired, roads, junction_count)
  claim are_exact_rows(retired + round.retired(), roads, junction_count)

  all = retired + round.retired()
  prove every rank, row in all { is_exact_row(row, all[..rank], roads, junction_count) } by {
    if rank >= retired.size {
      row_is_exact(
        round.before,
        retired,
        round.retired()[..rank - retired.size],
        roads,
        junction_count,
        round.chosen()[rank - retired.size],
      )
    }
  }
}

proof fn row_is_exact(
  graph: Graph,
  retired: [Retired],
  more: [Retired],
  roads: [Road],
  junction_count: Int,
  node: Int,
) {
  require keeps_distances(graph, roads),
    rounds.is_under_way(graph, retired, roads, junction_count),
    0 <= node < graph.rows.size
  claim is_exact_row(graph.retired(node), retired + more, roads, junction_count)
}

pub proof fn starts_with_distances(graph: Graph, roads: [Road], junction_count: Int) {
  require graph.is_of(roads, junction_count)
  require every road in roads { road.from < junction_count and road.to < junction_count }
  claim keeps_distances(graph, roads)

  prove every node, row in graph.rows {
    every entry in row { gap(graph, roads, node, entry.to) <= entry.seconds }
  } by {
    rounds.starts_with_roads(graph, roads, junction_count, node)
    prove every each in row { gap(graph, roads, node, each.to) <= each.seconds } by {
      rides.road_is_a_ride(roads, node, each.to, each.seconds)
    }
  }

  prove every from in 0..junction_count {
    every to in 0..junction_count { from == to or has_first_step(graph, roads, from, to) }
  } by {
    if from != to {
      starts_with_a_first_step(graph, roads, junction_count, from, to)
    }
  }
}

proof fn starts_with_a_first_step(
  graph: Graph,
  roads: [Road],
  junction_count: Int,
  from: Int,
  to: Int,
) {
  require graph.is_of(roads, junction_count),
    0 <= from < junction_count,
    0 <= to < junction_count,
    from != to
  require every road in roads { road.from < junction_count and road.to < junction_count }
  claim has_first_step(graph, roads, from, to)

  if distance(roads, from, to) == too_long { return }

  // A quickest ride starts with some road, and the first graph has a link that's as quick.
  rides.starts_with_a_road(roads, from, to)
  if roads.first_where(each => {
    (each.from == from or each.to == from)
      and each.far_end(from) != from
      and each.seconds + distance(roads, each.far_end(from), to) <= distance(roads, from, to)
  }) is some(road) {
    rounds.has_each_road(graph, roads, junction_count, from, road.far_end(from), road.seconds)
  }
}
