// Why the marks show whether a hierarchy agrees with a map, and why its routes are then right.
part of agreement

// Whether the link at this index of a rank's section is in that rank's row, and is just like a
// road.
spec fn is_like(hierarchy: Hierarchy, rank: Int, at: Int, road: Road) -> Bool {
  if not hierarchy.is_in_row(rank, at) { return false }
  link = hierarchy.sections[rank / section_size].link_at(at)
  road.joins(hierarchy.junction_of(rank), hierarchy.junction_of(link.to))
    and link.seconds == road.seconds
}

spec fn is_match(found: Match, hierarchy: Hierarchy, road: Road) -> Bool {
  (if found is :same_time(rank, at) { is_like(hierarchy, rank, at, road) } else { true })
    and every rank: Int {
      every at: Int {
        not is_like(hierarchy, rank, at, road)
          or (found is :same_time(r, a) and r == rank and a == at)
      }
    }
}

// Whether just those links are marked that are like one of the roads.
spec fn are_marks_for(marks: [List<Bool>], hierarchy: Hierarchy, roads: [Road]) -> Bool {
  marks.size == hierarchy.sections.size
    and (every index, section in hierarchy.sections { marks[index].size == section.tos.size })
    and every rank in 0..hierarchy.junction_count() {
      every at, is_marked in marks[rank / section_size] {
        not hierarchy.is_in_row(rank, at)
          or is_marked == any road in roads { is_like(hierarchy, rank, at, road) }
      }
    }
}

proof fn shares_no_link(hierarchy: Hierarchy, rank: Int, at: Int) {
  require hierarchy.is_in_row(rank, at)
  claim every other in 0..hierarchy.junction_count() {
    other == rank
      or other / section_size != rank / section_size
      or not hierarchy.is_in_row(other, at)
  }
}

// A link between a road's ends can only lead from the lower one's rank to the higher one's.
proof fn has_one_link(hierarchy: Hierarchy, ranks: [u32], road: Road, low: Int, high: Int) {
  require hierarchy.is_well_formed(), hierarchy.has_ranks(ranks)
  require road.from < ranks.size, road.to < ranks.size
  require low == min(ranks[road.from], ranks[road.to]),
    high == max(ranks[road.from], ranks[road.to])
  claim every rank in 0..hierarchy.junction_count() {
    every link in hierarchy.row(rank) {
      road.joins(hierarchy.junction_of(rank), hierarchy.junction_of(link.to))
        == (rank == low and link.to == high)
    }
  } by {
    hierarchy.ranks_are_all(ranks)
  }

  claim every rank: Int {
    every at: Int {
      not is_like(hierarchy, rank, at, road)
        or (rank == low and low < high and hierarchy.sections[rank / section_size].tos[at] == high)
    }
  } by {
    if is_like(hierarchy, rank, at, road) { hierarchy.row_is_in_section(rank) }
  }
}

// A hierarchy that gives one map's quickest routes gives those of any map that it agrees with.
pub proof fn agreeing_is_exact(hierarchy: Hierarchy, built_from: [Road], roads: [Road]) {
  require is_exact(hierarchy, built_from), agrees(hierarchy, roads)
  claim is_exact(hierarchy, roads)

  prove every a in 0..hierarchy.junction_count() {
    every b in 0..hierarchy.junction_count() {
      gap(hierarchy, roads, a, b) == gap(hierarchy, built_from, a, b)
    }
  } by {
    is_no_quicker(hierarchy, built_from, roads, hierarchy.junction_of(a), hierarchy.junction_of(b))
    is_no_slower(hierarchy, built_from, roads, a, b)
  }

  prove every high in 0..hierarchy.junction_count() {
    every low in 0..high { exactness.has_first_step(hierarchy, roads, low, high) }
  } by {
    hierarchy.links_are_sound(low)
  }
}

// Each road of a ride on the map has a link, which stands for a ride on the map it was built from.
proof fn is_no_quicker(
  hierarchy: Hierarchy,
  built_from: [Road],
  roads: [Road],
  from: Int,
  to: Int,
) {
  require is_exact(hierarchy, built_from), every road in roads { has_link_for(hierarchy, road) }
  decreases distance(roads, from, to)
  claim distance(built_from, from, to) <= distance(roads, from, to)

  if from == to or distance(roads, from, to) == too_long { return }

  // A quickest ride has a first road, and the rest of it is a shorter ride.
  rides.starts_with_a_road(roads, from, to)
  if roads.first_where(road => {
    (road.from == from or road.to == from)
      and road.seconds + distance(roads, road.far_end(from), to) <= distance(roads, from, to)
  }) is some(road) {
    road_is_no_quicker(hierarchy, built_from, road)
    is_no_quicker(hierarchy, built_from, roads, road.far_end(from), to)
    rides.is_the_same_back(built_from, road.from, road.to)
    rides.no_detour_is_quicker(built_from, from, road.far_end(from), to)
  }
}

proof fn road_is_no_quicker(hierarchy: Hierarchy, built_from: [Road], road: Road) {
  require is_exact(hierarchy, built_from), has_link_for(hierarchy, road)
  claim distance(built_from, road.from, road.to) <= road.seconds

  rides.is_the_same_back(built_from, road.from, road.to)
  prove every rank in 0..hierarchy.junction_count() {
    every link in hierarchy.row(rank) { gap(hierarchy, built_from, rank, link.to) <= link.seconds }
  } by {
    hierarchy.links_are_sound(rank)
    exactness.link_is_a_ride(hierarchy, built_from, rank, link.to)
  }
}

// The links of a quickest route all unpack into roads of the map.
proof fn is_no_slower(hierarchy: Hierarchy, built_from: [Road], roads: [Road], a: Int, b: Int) {
  require is_exact(hierarchy, built_from), has_only_real_roads(hierarchy, roads)
  require 0 <= a < hierarchy.junction_count(), 0 <= b < hierarchy.junction_count()
  decreases 2 * hierarchy.junction_count() - a - b
  claim gap(hierarchy, roads, a, b) <= gap(hierarchy, built_from, a, b)

  (low, high) = (min(a, b), max(a, b))
  if a == b or gap(hierarchy, built_from, a, b) == too_long { return }
  link = exactness.first_step(hierarchy, built_from, u32(low), u32(high))
  hierarchy.links_are_sound(low)
  exactness.link_is_a_ride(hierarchy, roads, low, link.to)
  is_no_slower(hierarchy, built_from, roads, link.to, high)
  gaps_are_distances(hierarchy, roads, low, link.to, high)
}
