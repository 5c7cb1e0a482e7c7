// What it takes for a hierarchy to give a map's quickest routes. Nothing here is ever run.
import ./hierarchy { Hierarchy, Link, too_long }
import ./page { no_junction }
import ./rides { distance }
import ./road_map { Road }

// The hierarchy's roads are real, and a quickest ride from any rank to any higher one can start
// with one of the lower one's links.
pub spec fn is_exact(hierarchy: Hierarchy, roads: [Road]) -> Bool {
  opaque

  claim if result { hierarchy.is_well_formed() }

  hierarchy.is_well_formed()
    and (every rank in 0..hierarchy.junction_count() { has_real_roads(hierarchy, roads, rank) })
    and every high in 0..hierarchy.junction_count() {
      every low in 0..high { has_first_step(hierarchy, roads, low, high) }
    }
}

pub spec fn has_real_roads(hierarchy: Hierarchy, roads: [Road], rank: Int) -> Bool {
  every link in hierarchy.row(rank) {
    link.via != no_junction
      or rides.has_road(roads, hierarchy.place(rank), hierarchy.place(link.to), link.seconds)
  }
}

pub spec fn has_first_step(hierarchy: Hierarchy, roads: [Road], low: Int, high: Int) -> Bool {
  gap(hierarchy, roads, low, high) == too_long or any link in hierarchy.row(low) {
    link.seconds + gap(hierarchy, roads, link.to, high) <= gap(hierarchy, roads, low, high)
  }
}

// The distance between two ranks.
pub spec fn gap(hierarchy: Hierarchy, roads: [Road], a: Int, b: Int) -> Int {
  distance(roads, hierarchy.place(a), hierarchy.place(b))
}

pub proof fn gaps_are_distances(hierarchy: Hierarchy, roads: [Road], a: Int, b: Int, c: Int) {
  claim gap(hierarchy, roads, a, c) <= gap(hierarchy, roads, a, b) + gap(hierarchy, roads, b, c)
  claim gap(hierarchy, roads, a, b) == gap(hierarchy, roads, b, a)
    and gap(hierarchy, roads, a, a) == 0

  rides.no_detour_is_quicker(roads, hierarchy.place(a), hierarchy.place(b), hierarchy.place(c))
  rides.is_the_same_back(roads, hierarchy.place(a), hierarchy.place(b))
  rides.is_zero_in_place(roads, hierarchy.place(a), hierarchy.place(a))
}

// No link is quicker than the roads allow, since a shortcut takes as long as its halves.
pub proof fn link_is_a_ride(hierarchy: Hierarchy, roads: [Road], a: Int, b: Int) {
  require is_exact(hierarchy, roads), hierarchy.link_time(a, b) > 0
  require 0 <= a < hierarchy.junction_count(), 0 <= b < hierarchy.junction_count()
  decreases min(a, b)
  claim gap(hierarchy, roads, a, b) <= hierarchy.link_time(a, b)

  (low, high) = (min(a, b), max(a, b))
  hierarchy.links_are_sound(low)
  gaps_are_distances(hierarchy, roads, a, b, a)
  prove has_real_roads(hierarchy, roads, low)
  if hierarchy.row(low).first_where(link => link.to == high) is some(link) {
    if link.via == no_junction {
      rides.road_is_a_ride(roads, hierarchy.place(low), hierarchy.place(high), link.seconds)
    } else {
      hierarchy.links_are_sound(link.via)
      link_is_a_ride(hierarchy, roads, low, link.via)
      link_is_a_ride(hierarchy, roads, link.via, high)
      gaps_are_distances(hierarchy, roads, low, link.via, high)
    }
  }
}

pub proof fn roads_are_real(hierarchy: Hierarchy, roads: [Road], ride: [Road]) {
  require is_exact(hierarchy, roads), every road in ride { hierarchy.has_road(road) }
  claim every road in ride { rides.has_road(roads, road.from, road.to, road.seconds) }

  prove every rank in 0..hierarchy.junction_count() { has_real_roads(hierarchy, roads, rank) }
}
