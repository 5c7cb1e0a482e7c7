// An overlay as the claims see it, and what a merge has to make of it. Nothing here is ever run.
import ./hierarchy { Section, too_long }
import ./page { no_junction }
import ./road_map { Road, max_junctions }
import ./rows { Entry, is_best_of, moved_all, renumbered }

// Each node's junction and links.
pub spec data Graph { junctions: List<u32>, rows: List<List<Entry>> }

pub spec fn Graph.row(self, node: Int) -> [Entry] { @rows.get(node) else [] }

pub spec fn Graph.junction(self, node: Int) -> Int { @junctions.get(node) else no_junction }

pub spec fn Graph.is_tidy(self) -> Bool {
  every row in @rows { rows.is_tidy(row) }
}

// Whether every link leads to another node, which has as quick a link back, in a time that a
// hierarchy can hold.
pub spec fn Graph.is_two_way(self) -> Bool {
  opaque

  claim if result { @junctions.size == @rows.size }

  @junctions.size == @rows.size and every node, row in @rows {
    every entry in row { @has_twin(node, entry) }
  }
}

pub spec fn Graph.has_twin(self, node: Int, entry: Entry) -> Bool {
  0 <= entry.to < @rows.size
    and entry.to != node
    and 0 < entry.seconds < too_long
    and rows.leads_to(@row(entry.to), node, entry.seconds)
}

pub spec fn Graph.twin(self, node: Int, entry: Entry) -> Entry {
  require @is_two_way(), @row(node).has(entry)
  claim @has_twin(node, entry)
    and @row(entry.to).has(result)
    and result.to == node
    and 0 < result.seconds <= entry.seconds

  prove @has_twin(node, entry)

  @row(entry.to).first_where(back => back.to == node and back.seconds <= entry.seconds) else entry
}

// Whether no link joins two chosen nodes.
pub spec fn Graph.keeps_apart(self, is_chosen: [Bool]) -> Bool {
  is_chosen.size == @rows.size and every node, row in @rows {
    not is_chosen[node] or every entry in row { is_chosen.get(entry.to) == false }
  }
}

// A junction that's been contracted, and the links that it had then, which lead to junctions.
pub spec data Retired { junction: Int, links: List<Entry> }

pub spec fn Graph.retired(self, node: Int) -> Retired {
  Retired { junction: @junction(node), links: moved_all(@row(node), @junctions) }
}

pub spec fn retired_in(section: Section) -> [Retired] {
  range_list(0, section.junctions.size).map(row => Retired {
    junction: section.junctions[row],
    links: section.row(row)
      .map(link => Entry { to: link.to, seconds: link.seconds, via: link.via }),
  })
}

pub spec fn all_retired(sections: [Section]) -> [Retired] {
  sections.flat_map(section => retired_in(section))
}

// A road or a proposal, as it's seen from a node.
pub spec fn ends_at(node: Int, from: Int, entry: Entry) -> [Entry] {
  (if from == node { [entry] } else { [] })
    + if entry.to == node { [Entry { ..entry, to: from }] } else { [] }
}

pub spec fn roads_at(roads: [Road], node: Int) -> [Entry] {
  roads.flat_map(road => road_at(road, node))
}

pub spec fn road_at(road: Road, node: Int) -> [Entry] {
  if road.from == road.to { return [] }
  ends_at(node, road.from, Entry { to: road.to, seconds: road.seconds, via: no_junction })
}

// Whether each junction is a node, with the quickest of its roads to each other one.
pub spec fn Graph.is_of(self, roads: [Road], junction_count: Int) -> Bool {
  @junctions.size == @rows.size == junction_count and every node in 0..junction_count {
    @junctions[node] == node and is_best_of(@rows[node], roads_at(roads, node))
  }
}

// Whether the nodes that stay are kept in order, each with the quickest of its old and its proposed
// links to each other one.
pub spec fn Graph.is_merge_of(self, before: Graph, is_removed: [Bool], proposed: Graph) -> Bool {
  kept = nodes_with(is_removed, false, is_removed.size)
  @junctions.size == @rows.size == kept.size and every at, node in kept {
    @junctions[at] == before.junction(node)
      and is_best_of(
        @rows[at],
        candidates(before.row(node), proposed.row(node), numbering(is_removed)),
      )
  }
}

pub spec fn candidates(row: [Entry], proposed: [Entry], new_numbers: [u32]) -> [Entry] {
  renumbered(row, new_numbers) + moved_all(proposed, new_numbers)
}

// The nodes below `end` that have a flag set, or that don't.
pub spec fn nodes_with(flags: [Bool], flag: Bool, end: Int) -> [u32] {
  decreases end
  claim result.size <= max(end, 0) and is_rising(result)
  claim every node in result { node < end and flags.get(node) == flag }

  if end <= 0 { return [] }
  earlier = nodes_with(flags, flag, end - 1)
  if flags.get(end - 1) == flag and end <= max_junctions {
    earlier + [u32(end - 1)]
  } else {
    earlier
  }
}

pub spec fn is_rising(nodes: [u32]) -> Bool {
  every j in 0..nodes.size {
    every i in 0..j { nodes[i] < nodes[j] }
  }
}

// Each node's new number, or no_junction if it's removed.
pub spec fn numbering(is_removed: [Bool]) -> [u32] {
  opaque

  claim result.size == is_removed.size

  range_list(0, is_removed.size).map(node => new_number(is_removed, node))
}

pub spec fn new_number(is_removed: [Bool], node: Int) -> u32 {
  if is_removed.get(node) != false { return no_junction }
  u32.of(nodes_with(is_removed, false, node).size) else no_junction
}

pub proof fn lists_grow(flags: [Bool], flag: Bool, first: Int, end: Int) {
  require first <= end
  decreases end - first
  claim nodes_with(flags, flag, first).is_prefix_of(nodes_with(flags, flag, end))

  if first < end { lists_grow(flags, flag, first, end - 1) }
}

pub proof fn is_listed(flags: [Bool], flag: Bool, node: Int) {
  require flags.size <= max_junctions, flags.get(node) == flag
  claim nodes_with(flags, flag, flags.size).get(nodes_with(flags, flag, node).size) == u32(node)
}

pub proof fn counts_add_up(flags: [Bool], end: Int) {
  require 0 <= end <= flags.size <= max_junctions
  decreases end
  claim nodes_with(flags, true, end).size + nodes_with(flags, false, end).size == end

  if end > 0 { counts_add_up(flags, end - 1) }
}

pub proof fn numbers_match(is_removed: [Bool]) {
  spec kept = nodes_with(is_removed, false, is_removed.size)
  spec numbers = numbering(is_removed)

  require is_removed.size <= max_junctions

  claim every node, is_gone in is_removed {
    if is_gone {
      numbers[node] == no_junction
    } else {
      numbers[node] < kept.size and kept[numbers[node]] == node
    }
  }

  claim every at, node in kept { numbers[node] == at }
  claim rows.is_one_to_one(numbers)
}

// A list in order that has just the right nodes of a range is the next part of `nodes_with`.
pub proof fn is_next_part(nodes: [u32], flags: [Bool], flag: Bool, first: Int, end: Int) {
  require 0 <= first <= end <= max_junctions, is_rising(nodes)
  require every node in nodes { first <= node < end and flags.get(node) == flag }
  require every node in first..end { flags.get(node) != flag or nodes.has(u32(node)) }
  decreases end - first
  claim nodes_with(flags, flag, end) == nodes_with(flags, flag, first) + nodes

  if first == end { return }
  if flags.get(end - 1) == flag {
    is_next_part(nodes[..nodes.size - 1], flags, flag, first, end - 1)
  } else {
    is_next_part(nodes, flags, flag, first, end - 1)
  }
}
