// Compares a hierarchy's links with a map's roads, one by one.
//
// Building never drops a road, and only replaces one with a quicker link between the same two
// junctions. So a hierarchy still shows which roads it was built from, as far as any route depends
// on them, and its file needs no record of the map.
import parallel
import ./exactness { gap, gaps_are_distances, has_only_real_roads, has_real_roads, is_exact }
import ./graphs { Retired }
import ./hierarchy { Hierarchy, section_size, too_long }
import ./kept_roads
import ./page { no_junction }
import ./rides { distance, has_road }
import ./road_map { Road, RoadMap }

part proofs/agreement

// Each road of the hierarchy is one of the map's, and each of the map's has a link that's as quick.
pub spec fn agrees(hierarchy: Hierarchy, roads: [Road]) -> Bool {
  has_only_real_roads(hierarchy, roads) and every road in roads { has_link_for(hierarchy, road) }
}

// A loop needs no link.
pub spec fn has_link_for(hierarchy: Hierarchy, road: Road) -> Bool {
  opaque
  road.from == road.to or any rank in 0..hierarchy.junction_count() {
    any link in hierarchy.row(rank) {
      road.joins(hierarchy.junction_of(rank), hierarchy.junction_of(link.to))
        and link.seconds <= road.seconds
    }
  }
}

// This joins what `contraction.build` claims to what `first_difference` asks for. `relisted` has
// the same roads, in any order and at either end.
pub proof fn built_agrees(
  hierarchy: Hierarchy,
  retired: [Retired],
  roads: [Road],
  relisted: [Road],
) {
  require is_exact(hierarchy, roads),
    exactness.stores(hierarchy, retired),
    kept_roads.are_kept(retired, roads)
  require every road in roads { has_road(relisted, road.from, road.to, road.seconds) }
  require every road in relisted { has_road(roads, road.from, road.to, road.seconds) }
  claim agrees(hierarchy, relisted)
}

pub type Difference = only_in_map(Road) | only_in_hierarchy(Road)

// What a hierarchy has for one of the map's roads. `at` is a link's index in its rank's section.
// Staying put is quicker than any loop.
type Match = same_time(rank: u32, at: Int) | quicker | missing

pub fn first_difference(map: RoadMap, hierarchy: Hierarchy) -> Difference? {
  proved require hierarchy.is_well_formed(), hierarchy.junction_count() == map.junction_count
  claim (result is none) == agrees(hierarchy, map.roads)
  claim if result is some(:only_in_map(road)) {
    map.roads.has(road) and not has_link_for(hierarchy, road)
  }

  claim if result is some(:only_in_hierarchy(road)) {
    hierarchy.has_road(road) and not has_road(map.roads, road.from, road.to, road.seconds)
  }

  ranks = hierarchy.ranks()
  matches = parallel.map(map.roads, road => match_for(hierarchy, ranks, road))

  // Marking the links takes far less time than looking each one up in a set of the map's roads.
  var is_on_map = hierarchy.sections.map(section => List.filled(section.tos.size, false))
  for index, each in matches {
    invariant every road in map.roads[..index] { has_link_for(hierarchy, road) }
    invariant are_marks_for(is_on_map, hierarchy, map.roads[..index])

    match each {
      :same_time(rank, at) => {
        proof shares_no_link(hierarchy, rank, at)
        is_on_map[rank / section_size][at] = true
      }
      :quicker => {}
      :missing => return :only_in_map(map.roads[index])
    }
  }

  :only_in_hierarchy(try first_unmarked_road(hierarchy, is_on_map, proof_only(map.roads)))
}

fn match_for(hierarchy: Hierarchy, ranks: [u32], road: Road) -> Match {
  proved require hierarchy.is_well_formed(), hierarchy.has_ranks(ranks)
  proved require road.from < ranks.size, road.to < ranks.size
  claim (result is not :missing) == has_link_for(hierarchy, road)
  claim is_match(result, hierarchy, road)

  (low, high) = (min(ranks[road.from], ranks[road.to]), max(ranks[road.from], ranks[road.to]))
  proof has_one_link(hierarchy, ranks, road, low, high)
  proof hierarchy.row_is_in_section(low)
  if road.from == road.to { return :quicker }
  at = hierarchy.find_link(low, high) else return :missing
  seconds = hierarchy.sections[low / section_size].times.at(at)
  if seconds == road.seconds { return :same_time(low, at) }
  if seconds < road.seconds { :quicker } else { :missing }
}

fn first_unmarked_road(
  hierarchy: Hierarchy,
  marks: [List<Bool>],
  roads: ProofOnly<List<Road>>,
) -> Road? {
  proved require hierarchy.is_well_formed(), are_marks_for(marks, hierarchy, roads)
  claim (result is none) == has_only_real_roads(hierarchy, roads)
  claim if result is some(road) {
    hierarchy.has_road(road) and not has_road(roads, road.from, road.to, road.seconds)
  }

  for rank in 0..hierarchy.junction_count() {
    invariant every done in 0..rank { has_real_roads(hierarchy, roads, done) }

    proof hierarchy.row_is_in_section(rank)
    proof hierarchy.links_are_sound(rank)
    section = hierarchy.sections[rank / section_size]
    (start, end) = section.span(rank % section_size)
    for at in start..end {
      if marks[rank / section_size][at] or section.via_at(at) != no_junction { continue }
      (a, b) = (hierarchy.junction_at(rank), hierarchy.junction_at(section.tos[at]))
      road = Road { from: min(a, b), to: max(a, b), seconds: u32(section.times.at(at)) }
      prove hierarchy.is_road(rank, section.link_at(at), road)
      return road
    }
  }

  none
}
