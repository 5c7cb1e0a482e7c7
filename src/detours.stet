// What a witness is. Nothing here is ever run.
import ./graphs { Graph }
import ./rows { Entry }

// Whether links lead from one node to another in no more than this time, with no avoided node in
// between.
pub spec fn has_detour(graph: Graph, is_avoided: [Bool], from: Int, to: Int, seconds: Int) -> Bool {
  opaque

  decreases max(seconds, 0)
  claim if result { seconds >= 0 }

  if seconds <= 0 { return seconds == 0 and from == to }
  from == to or any last in 0..graph.rows.size {
    (last == from or is_avoided.get(last) != true) and any entry in graph.rows[last] {
      entry.to == to
        and entry.seconds > 0
        and has_detour(graph, is_avoided, from, last, seconds - entry.seconds)
    }
  }
}

// Whether a search's own test turns away every node that the claims take to be avoided.
pub spec fn are_avoided(is_avoided: [Bool], avoids: fn(u32) -> Bool) -> Bool {
  every node, is_marked in is_avoided {
    not is_marked or (node <= u32.max_value() and avoids(u32(node)))
  }
}

// For a search whose witnesses no claim relies on.
pub fn none_avoided() -> ProofOnly<List<Bool>> {
  claim result.size == 0

  proof_only([])
}

pub proof fn starts_in_place(graph: Graph, is_avoided: [Bool], from: Int) {
  claim has_detour(graph, is_avoided, from, from, 0)
}

pub proof fn goes_on(
  graph: Graph,
  is_avoided: [Bool],
  from: Int,
  last: Int,
  seconds: Int,
  entry: Entry,
) {
  require has_detour(graph, is_avoided, from, last, seconds),
    last == from or is_avoided.get(last) != true
  require graph.row(last).has(entry), entry.seconds > 0
  claim has_detour(graph, is_avoided, from, entry.to, seconds + entry.seconds)
}

pub spec data Step { from: Int, entry: Entry }

pub spec fn last_step(graph: Graph, is_avoided: [Bool], from: Int, to: Int, seconds: Int) -> Step {
  require has_detour(graph, is_avoided, from, to, seconds), from != to
  claim graph.row(result.from).has(result.entry)
    and result.entry.to == to
    and result.entry.seconds > 0
  claim result.from == from or is_avoided.get(result.from) != true
  claim has_detour(graph, is_avoided, from, result.from, seconds - result.entry.seconds)

  nodes = range_list(0, graph.rows.size)
  prove every node in 0..graph.rows.size { nodes[node] == node }
  last = nodes.first_where(node => {
    (node == from or is_avoided.get(node) != true) and any entry in graph.row(node) {
      entry.to == to
        and entry.seconds > 0
        and has_detour(graph, is_avoided, from, node, seconds - entry.seconds)
    }
  }) else 0

  entry = graph.row(last).first_where(each => {
    each.to == to
      and each.seconds > 0
      and has_detour(graph, is_avoided, from, last, seconds - each.seconds)
  }) else Entry { to: 0, seconds: 0, via: 0 }

  Step { from: last, entry }
}

pub proof fn has_time_to_spare(
  graph: Graph,
  is_avoided: [Bool],
  from: Int,
  to: Int,
  seconds: Int,
  more: Int,
) {
  require has_detour(graph, is_avoided, from, to, seconds), more >= seconds
  decreases seconds
  claim has_detour(graph, is_avoided, from, to, more)

  if from != to {
    step = last_step(graph, is_avoided, from, to, seconds)
    has_time_to_spare(
      graph,
      is_avoided,
      from,
      step.from,
      seconds - step.entry.seconds,
      more - step.entry.seconds,
    )
  }
}

// Whether a detour is at least as quick as two of a node's links.
pub spec fn is_witnessed(
  graph: Graph,
  is_avoided: [Bool],
  middle: Int,
  source: Int,
  target: Int,
) -> Bool {
  row = graph.row(middle)
  0 <= target < source < row.size
    and has_detour(
      graph,
      is_avoided,
      row[source].to,
      row[target].to,
      row[source].seconds + row[target].seconds,
    )
}
