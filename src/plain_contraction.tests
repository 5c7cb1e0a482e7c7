// The plain version of the builder, which says what every byte of a hierarchy has to be. It runs
// every search in full, on one thread, and shares no code with the builder that it checks.
import splitmix
import ./hierarchy { SectionLink }
import ./plain_hierarchy { PlainHierarchy, no_via }
import ./road_map { RoadMap }

// Each junction's links, in order of time and then of where they lead.
pub type PlainGraph = List<List<SectionLink>>

pub fn graph_of(map: RoadMap) -> PlainGraph {
  var graph = List.filled(map.junction_count, List<SectionLink>())
  for road in map.roads {
    offer(edit graph, road.from, SectionLink { to: road.to, via: no_via, seconds: road.seconds })
  }

  graph
}

fn offer(edit graph: PlainGraph, from: u32, link: SectionLink) {
  for (near, far) in [(from, link.to), (link.to, from)] {
    edit row = graph[near]
    if near == far or row.any(had => had.to == far and had.seconds <= link.seconds) { return }
    row.retain(had => had.to != far)
    at = row.count(had => (had.seconds, had.to) < (link.seconds, far))
    row.insert(at, SectionLink { ..link, to: far })
  }
}

// Returns the hierarchy, and how many rounds it took.
pub fn build(map: RoadMap, limit: Size) -> (PlainHierarchy, Int) {
  var graph = graph_of(map), order = List<u32>(), rounds = 0
  var left = List.filled_by(graph.size, junction => u32(junction))
  var depths = List.filled(graph.size, 0), importances = List<Int?>.filled(graph.size, none)
  while not left.is_empty() {
    var keys = Map<u32, (Int, u64)>()
    for junction in left {
      importance = importances[junction] else estimate(graph, junction, depths[junction], limit)
      importances[junction] = importance
      keys[junction] = (importance, splitmix.mix(junction))
    }

    chosen = Set.of(left.filter(a => graph[a].all(link => keys[a] < keys[link.to])))
    proposals = chosen.keys().flat_map(junction => shortcuts(graph, junction, chosen, limit))
    for junction in chosen {
      order.push(junction)
      for link in copy graph[junction] {
        graph[link.to].retain(back => back.to != junction)
        depths[link.to] = max(depths[link.to], depths[junction] + 1)
        importances[link.to] = none
      }
    }

    for (from, link) in proposals { offer(edit graph, from, link) }
    left.retain(junction => not chosen.has(junction))
    rounds += 1
  }

  var ranks = Map.of_pairs([(no_via, no_via)])
  for rank, junction in order { ranks[junction] = u32(rank) }
  rows = order.map(junction => {
    graph[junction]
      .map(link => SectionLink { ..link, to: ranks[link.to], via: ranks[link.via] })
      .sorted_by(link => link.to)
  })

  (PlainHierarchy { junctions: order, rows }, rounds)
}

pub fn estimate(graph: PlainGraph, junction: u32, depth: Int, limit: Size) -> Int {
  count = graph[junction].size
  if count > 256 { return 1000 * depth + 500 * (count - 1) }
  1000 * depth + 1000 * shortcuts(graph, junction, Set.of([junction]), limit).size / max(count, 1)
}

// Returns each shortcut by way of the junction for which no witness was found, with its start.
pub fn shortcuts(
  graph: PlainGraph,
  via: u32,
  avoided: Set<u32>,
  limit: Size,
) -> List<(u32, SectionLink)> {
  var found = List<(u32, SectionLink)>()
  for i, source in graph[via] {
    wanted = graph[via][..i].map(link => {
      SectionLink { to: link.to, via, seconds: source.seconds + link.seconds }
    })

    for link in search(graph, source.to, wanted, avoided, limit) { found.push((source.to, link)) }
  }

  found
}

// Returns those of the wanted shortcuts for which it finds no witness.
fn search(
  graph: PlainGraph,
  start: u32,
  take wanted: List<SectionLink>,
  avoided: Set<u32>,
  limit: Size,
) -> List<SectionLink> {
  var times = Map.of_pairs([(start, 0)]), queue = Deque<(u32, Int)>(), links_left = limit
  queue.push_back((start, 0))
  while queue.pop_front() is some((here, time)) {
    horizon = wanted.last()?.seconds else break
    if time > times[here] { continue }
    for link in graph[here] {
      if links_left == 0 { break }
      links_left -= 1
      arrival = time + link.seconds
      if arrival > horizon or (times.get(link.to) is some(known) and known <= arrival) { continue }
      times[link.to] = arrival
      if not avoided.has(link.to) { queue.push_back((link.to, arrival)) }
    }

    wanted.retain(link => not (times.get(link.to) is some(detour) and detour <= link.seconds))
  }

  wanted
}
