// Why contracting in rounds makes a hierarchy of the map. Nothing here is ever run.
import ./graphs { Graph, Retired, nodes_with, numbering }
import ./hierarchy { too_long }
import ./page { no_junction }
import ./rides { has_road }
import ./road_map { Road, max_junctions }
import ./rows { Entry, leads_to }

// Each junction has one row, whose links lead to different later junctions, and are real roads or
// else take as long as two links of an earlier row. None takes so long that its file would be
// refused.
pub spec fn is_sound(retired: [Retired], roads: [Road], junction_count: Int) -> Bool {
  retired.size == junction_count
    and (every junction in 0..junction_count { is_retired(retired, junction) })
    and are_sound_rows(retired, roads, junction_count)
}

pub spec fn are_sound_rows(retired: [Retired], roads: [Road], junction_count: Int) -> Bool {
  every rank, row in retired { is_sound_row(row, retired[..rank], roads, junction_count) }
}

pub spec fn is_sound_row(
  row: Retired,
  earlier: [Retired],
  roads: [Road],
  junction_count: Int,
) -> Bool {
  opaque
  is_left(earlier, row.junction, junction_count)
    and row.links.all_distinct(link => link.to)
    and every link in row.links {
      is_left(earlier, link.to, junction_count)
        and link.to != row.junction
        and 0 < link.seconds < too_long
        and is_real(earlier, roads, row.junction, link)
    }
}

pub spec fn is_retired(retired: [Retired], junction: Int) -> Bool {
  any row in retired { row.junction == junction }
}

pub spec fn is_left(retired: [Retired], junction: Int, junction_count: Int) -> Bool {
  0 <= junction < junction_count and not is_retired(retired, junction)
}

// Whether a link between junctions is a road, or takes as long as its two halves.
pub spec fn is_real(retired: [Retired], roads: [Road], from: Int, link: Entry) -> Bool {
  opaque
  if link.via == no_junction { return has_road(roads, from, link.to, link.seconds) }
  any row in retired {
    row.junction == link.via and has_halves(row.links, from, link)
  }
}

pub spec fn has_halves(row: [Entry], from: Int, link: Entry) -> Bool {
  any first in row {
    any second in row {
      first.to == from and second.to == link.to and first.seconds + second.seconds == link.seconds
    }
  }
}

// What holds between rounds.
pub spec fn is_under_way(
  graph: Graph,
  retired: [Retired],
  roads: [Road],
  junction_count: Int,
) -> Bool {
  opaque

  claim if result {
    graph.is_tidy() and graph.is_two_way() and graphs.is_rising(graph.junctions)
  }

  graph.is_tidy()
    and graph.is_two_way()
    and graphs.is_rising(graph.junctions)
    and retired.size + graph.rows.size == junction_count
    and has_the_rest(graph, retired, junction_count)
    and has_real_links(graph, retired, roads)
    and are_sound_rows(retired, roads, junction_count)
}

pub spec fn has_the_rest(graph: Graph, retired: [Retired], junction_count: Int) -> Bool {
  junction_count <= max_junctions
    and (every junction in graph.junctions { is_left(retired, junction, junction_count) })
    and every junction in 0..junction_count {
      is_retired(retired, junction) or any left in graph.junctions { left == junction }
    }
}

spec fn has_real_links(graph: Graph, retired: [Retired], roads: [Road]) -> Bool {
  every node, row in graph.rows {
    every entry in row {
      is_real(retired, roads, graph.junction(node), rows.moved(entry, graph.junctions))
    }
  }
}

// Whether a proposal stands for two links of a chosen node, and isn't too long to keep.
pub spec fn is_shortcut(graph: Graph, is_chosen: [Bool], from: Int, entry: Entry) -> Bool {
  opaque
  from != entry.to and entry.seconds < too_long and any middle in 0..is_chosen.size {
    is_chosen[middle]
      and entry.via == graph.junction(middle)
      and has_halves(graph.row(middle), from, entry)
  }
}

pub spec data Round { before: Graph, is_chosen: List<Bool>, proposed: Graph, after: Graph }

// Whether the round goes by the rules, apart from proposing all that it should.
pub spec fn Round.is_lawful(self) -> Bool {
  @before.is_tidy()
    and @before.is_two_way()
    and @before.keeps_apart(@is_chosen)
    and @is_chosen.size <= max_junctions
    and are_paired_shortcuts(@proposed, @before, @is_chosen)
    and @is_merged()
}

pub spec fn Round.is_merged(self) -> Bool {
  opaque

  claim if result { @after.rows.size == @after.junctions.size == @kept().size }

  @after.is_merge_of(@before, @is_chosen, @proposed)
}

pub spec fn are_paired_shortcuts(proposed: Graph, graph: Graph, is_chosen: [Bool]) -> Bool {
  opaque
  every node in 0..is_chosen.size {
    every entry in proposed.row(node) {
      is_shortcut(graph, is_chosen, node, entry)
        and (not 0 <= entry.to < is_chosen.size
          or proposed.row(entry.to).has(Entry { ..entry, to: node }))
    }
  }
}

pub spec fn Round.kept(self) -> [u32] { nodes_with(@is_chosen, false, @is_chosen.size) }
pub spec fn Round.chosen(self) -> [u32] { nodes_with(@is_chosen, true, @is_chosen.size) }
pub spec fn Round.retired(self) -> [Retired] { @chosen().map(node => @before.retired(node)) }
pub spec fn Round.stays(self, node: Int) -> Bool { @is_chosen.get(node) == false }

pub spec fn Round.number(self, node: Int) -> Int {
  numbering(@is_chosen).get(node) else no_junction
}

// Whether a link is among those that the merge picks from, by the old numbers.
pub spec fn Round.offers(self, node: Int, entry: Entry) -> Bool {
  @stays(node)
    and @stays(entry.to)
    and (@before.row(node).has(entry) or @proposed.row(node).has(entry))
}

pub proof fn Round.renumbers(self, node: Int) {
  require @is_lawful(), @stays(node)
  claim 0 <= @number(node) < @kept().size and @kept()[@number(node)] == node
  claim @after.junction(@number(node)) == @before.junction(node)
}

pub proof fn Round.shortcut_stays(self, node: Int, entry: Entry) {
  require @is_lawful(), @stays(node), @proposed.row(node).has(entry)
  claim @stays(entry.to) and entry.to != node and 0 < entry.seconds < too_long
  claim is_shortcut(@before, @is_chosen, node, entry)
    and @proposed.row(entry.to).has(Entry { ..entry, to: node })

  prove is_shortcut(@before, @is_chosen, node, entry)
}

proof fn Round.merges(self, node: Int) {
  require @is_lawful(), @stays(node)
  claim rows.is_best_of(
    @after.row(@number(node)),
    graphs.candidates(@before.row(node), @proposed.row(node), numbering(@is_chosen)),
  )

  @renumbers(node)
}

// No link is lost, unless to one that's as quick.
pub proof fn Round.keeps(self, node: Int, entry: Entry) {
  require @is_lawful(), @offers(node, entry)
  claim leads_to(@after.row(@number(node)), @number(entry.to), entry.seconds)

  @merges(node)
}

// Nor is one made up.
pub spec fn Round.source(self, at: Int, entry: Entry) -> Entry {
  require @is_lawful(), 0 <= at < @after.rows.size, @after.rows[at].has(entry)
  claim @offers(@kept()[at], result) and @number(@kept()[at]) == at
  claim entry == Entry { ..result, to: @number(result.to) }

  node = @kept()[at]
  numbers = numbering(@is_chosen)
  proof graphs.numbers_match(@is_chosen)
  proof @merges(node)
  prove graphs.candidates(@before.row(node), @proposed.row(node), numbers).has(entry)
  prove every each in @proposed.row(node) { @stays(each.to) } by { @shortcut_stays(node, each) }
  prove any each in @before.row(node) + @proposed.row(node) {
    @stays(each.to) and rows.moved(each, numbers) == entry
  }

  (@before.row(node) + @proposed.row(node)).first_where(
    each => @stays(each.to) and rows.moved(each, numbers) == entry
  ) else entry
}

pub proof fn Round.stays_two_way(self) {
  require @is_lawful()
  claim @after.is_two_way()

  prove every at, row in @after.rows {
    every entry in row { @after.has_twin(at, entry) }
  } by {
    @keeps_twins(at)
  }
}

proof fn Round.keeps_twins(self, at: Int) {
  require @is_lawful(), 0 <= at < @after.rows.size
  claim every entry in @after.rows[at] { @after.has_twin(at, entry) }

  prove every entry in @after.rows[at] { @after.has_twin(at, entry) } by {
    (node, source) = (Int(@kept()[at]), @source(at, entry))
    @renumbers(source.to)
    if @proposed.row(node).has(source) {
      @keeps(source.to, Entry { ..source, to: node })
    } else {
      @keeps(source.to, @before.twin(node, source))
    }
  }
}

proof fn Round.shortcut_is_real(self, retired: [Retired], roads: [Road], node: Int, entry: Entry) {
  require @is_lawful(), is_shortcut(@before, @is_chosen, node, entry)
  require every junction in @before.junctions { junction != no_junction }
  claim is_real(
    retired + @retired(),
    roads,
    @before.junction(node),
    rows.moved(entry, @before.junctions),
  )

  middle = middle_of(@before, @is_chosen, node, entry)
  graphs.is_listed(@is_chosen, true, middle)
  row = @before.retired(middle)
  prove (retired + @retired())[retired.size + nodes_with(@is_chosen, true, middle).size] == row
}

pub spec fn middle_of(graph: Graph, is_chosen: [Bool], from: Int, entry: Entry) -> Int {
  require is_shortcut(graph, is_chosen, from, entry)
  claim is_chosen.get(result) == true
    and entry.via == graph.junction(result)
    and has_halves(graph.row(result), from, entry)

  spec fits = range_list(0, is_chosen.size)
  prove every middle in 0..is_chosen.size { fits[middle] == middle }
  fits.first_where(middle => {
    is_chosen.get(middle) == true
      and entry.via == graph.junction(middle)
      and has_halves(graph.row(middle), from, entry)
  }) else 0
}

proof fn Round.keeps_real_links(self, retired: [Retired], roads: [Road], at: Int) {
  require @is_lawful(), has_real_links(@before, retired, roads), 0 <= at < @after.rows.size
  require every junction in @before.junctions { junction != no_junction }
  claim every entry in @after.rows[at] {
    is_real(retired + @retired(), roads, @after.junction(at), rows.moved(entry, @after.junctions))
  }

  prove every entry in @after.rows[at] {
    is_real(retired + @retired(), roads, @after.junction(at), rows.moved(entry, @after.junctions))
  } by {
    (node, source) = (Int(@kept()[at]), @source(at, entry))
    if @proposed.row(node).has(source) { @shortcut_is_real(retired, roads, node, source) }
  }
}

proof fn Round.retires_a_sound_row(
  self,
  retired: [Retired],
  roads: [Road],
  junction_count: Int,
  count: Int,
) {
  require @is_lawful(),
    graphs.is_rising(@before.junctions),
    has_the_rest(@before, retired, junction_count)
  require has_real_links(@before, retired, roads), 0 <= count < @chosen().size
  claim is_sound_row(@retired()[count], retired + @retired()[..count], roads, junction_count)
}

proof fn Round.leaves_the_rest(self, retired: [Retired], junction_count: Int) {
  require @is_lawful(),
    graphs.is_rising(@before.junctions),
    has_the_rest(@before, retired, junction_count)
  claim has_the_rest(@after, retired + @retired(), junction_count)
    and graphs.is_rising(@after.junctions)

  prove every node, junction in @before.junctions {
    is_retired(@retired(), junction) or any left in @after.junctions { left == junction }
  } by {
    graphs.is_listed(@is_chosen, @is_chosen[node], node)
  }
}

pub proof fn Round.stays_under_way(self, retired: [Retired], roads: [Road], junction_count: Int) {
  require @is_lawful(), is_under_way(@before, retired, roads, junction_count), @after.is_tidy()
  claim is_under_way(@after, retired + @retired(), roads, junction_count)
  claim if @is_chosen.has(true) { @after.rows.size < @before.rows.size }

  all = retired + @retired()
  graphs.counts_add_up(@is_chosen, @is_chosen.size)
  if @is_chosen.find(true) is some(node) { graphs.is_listed(@is_chosen, true, node) }
  @stays_two_way()
  @leaves_the_rest(retired, junction_count)
  prove every at, row in @after.rows {
    every entry in row {
      is_real(all, roads, @after.junction(at), rows.moved(entry, @after.junctions))
    }
  } by {
    @keeps_real_links(retired, roads, at)
  }

  prove every rank, row in all { is_sound_row(row, all[..rank], roads, junction_count) } by {
    if rank >= retired.size {
      @retires_a_sound_row(retired, roads, junction_count, rank - retired.size)
    }
  }
}

pub proof fn starts_under_way(graph: Graph, roads: [Road], junction_count: Int) {
  require graph.is_of(roads, junction_count), junction_count <= max_junctions
  require every road in roads { road.from < junction_count and road.to < junction_count }
  claim is_under_way(graph, [], roads, junction_count)

  prove every node, row in graph.rows {
    every entry in row {
      graph.has_twin(node, entry) and is_real([], roads, node, rows.moved(entry, graph.junctions))
    }
  } by {
    starts_with_roads(graph, roads, junction_count, node)
  }
}

pub proof fn starts_with_roads(graph: Graph, roads: [Road], junction_count: Int, node: Int) {
  require graph.is_of(roads, junction_count), 0 <= node < junction_count
  require every road in roads { road.from < junction_count and road.to < junction_count }
  claim every entry in graph.rows[node] { has_road(roads, node, entry.to, entry.seconds) }
  claim every entry in graph.rows[node] {
    graph.has_twin(node, entry) and is_real([], roads, node, rows.moved(entry, graph.junctions))
  }

  prove every entry in graph.rows[node] {
    has_road(roads, node, entry.to, entry.seconds)
      and entry.via == no_junction
      and graph.has_twin(node, entry)
  } by {
    prove graphs.roads_at(roads, node).has(entry)
  }
}

pub proof fn has_each_road(
  graph: Graph,
  roads: [Road],
  junction_count: Int,
  from: Int,
  to: Int,
  seconds: Int,
) {
  require graph.is_of(roads, junction_count),
    has_road(roads, from, to, seconds),
    from != to,
    0 <= from < junction_count
  claim leads_to(graph.row(from), to, seconds)
}

pub proof fn ends_sound(graph: Graph, retired: [Retired], roads: [Road], junction_count: Int) {
  require is_under_way(graph, retired, roads, junction_count), graph.rows.size == 0
  claim is_sound(retired, roads, junction_count)
}
