// What it takes for a hierarchy to give a map's quickest routes. Nothing here is ever run.
import ./first_steps
import ./graphs { Retired }
import ./hierarchy { Hierarchy, SectionLink, too_long }
import ./page { no_junction }
import ./rides { distance }
import ./road_map { Road }
import ./rounds
import ./rows { Entry }

// The hierarchy's roads are real, and a quickest ride from any rank to any higher one can start
// with one of the lower one's links.
pub spec fn is_exact(hierarchy: Hierarchy, roads: [Road]) -> Bool {
  opaque

  claim if result {
    hierarchy.is_well_formed() and has_only_real_roads(hierarchy, roads)
  }

  hierarchy.is_well_formed()
    and has_only_real_roads(hierarchy, roads)
    and every high in 0..hierarchy.junction_count() {
      every low in 0..high { has_first_step(hierarchy, roads, low, high) }
    }
}

pub spec fn has_only_real_roads(hierarchy: Hierarchy, roads: [Road]) -> Bool {
  opaque
  every rank in 0..hierarchy.junction_count() { has_real_roads(hierarchy, roads, rank) }
}

pub spec fn has_real_roads(hierarchy: Hierarchy, roads: [Road], rank: Int) -> Bool {
  every link in hierarchy.row(rank) {
    link.via != no_junction
      or rides.has_road(
        roads,
        hierarchy.junction_of(rank),
        hierarchy.junction_of(link.to),
        link.seconds,
      )
  }
}

pub spec fn has_first_step(hierarchy: Hierarchy, roads: [Road], low: Int, high: Int) -> Bool {
  gap(hierarchy, roads, low, high) == too_long or any link in hierarchy.row(low) {
    link.seconds + gap(hierarchy, roads, link.to, high) <= gap(hierarchy, roads, low, high)
  }
}

pub spec fn first_step(hierarchy: Hierarchy, roads: [Road], low: u32, high: u32) -> SectionLink {
  require is_exact(hierarchy, roads), low < high < hierarchy.junction_count()
  require gap(hierarchy, roads, low, high) < too_long
  claim hierarchy.row(low).has(result) and result.to > low and result.seconds > 0
  claim result.seconds + gap(hierarchy, roads, result.to, high) <= gap(hierarchy, roads, low, high)

  prove has_first_step(hierarchy, roads, low, high)
  proof hierarchy.links_are_sound(low)

  hierarchy.row(low).first_where(link => {
    link.seconds + gap(hierarchy, roads, link.to, high) <= gap(hierarchy, roads, low, high)
  }) else SectionLink { to: 0, via: 0, seconds: 0 }
}

// Whether a hierarchy has just these rows, by rank. It's what writing a file and reading it back is
// meant to give, which only tests check.
pub spec fn stores(hierarchy: Hierarchy, retired: [Retired]) -> Bool {
  hierarchy.junction_count() == retired.size and every rank, row in retired {
    hierarchy.junction_of(rank) == row.junction
      and (every link in hierarchy.row(rank) {
        any entry in row.links { is_same(hierarchy, link, entry) }
      })
      and every entry in row.links {
        any link in hierarchy.row(rank) { is_same(hierarchy, link, entry) }
      }
  }
}

pub spec fn is_same(hierarchy: Hierarchy, link: SectionLink, entry: Entry) -> Bool {
  hierarchy.junction_of(link.to) == entry.to
    and link.seconds == entry.seconds
    and (link.via == no_junction) == (entry.via == no_junction)
}

// This joins what `contraction.build` claims to what `routing.find` asks for.
pub proof fn built_is_exact(
  hierarchy: Hierarchy,
  retired: [Retired],
  roads: [Road],
  junction_count: Int,
) {
  require rounds.is_sound(retired, roads, junction_count),
    first_steps.are_exact_rows(retired, roads, junction_count)
  require hierarchy.is_well_formed(), stores(hierarchy, retired)
  claim is_exact(hierarchy, roads)

  prove every rank in 0..retired.size { has_real_roads(hierarchy, roads, rank) } by {
    prove rounds.is_sound_row(retired[rank], retired[..rank], roads, junction_count)
  }

  prove every high in 0..retired.size {
    every low in 0..high { has_first_step(hierarchy, roads, low, high) }
  } by {
    prove first_steps.is_exact_row(retired[low], retired[..low], roads, junction_count)
    prove retired[..high][low].junction != retired[high].junction
    prove rounds.is_left(retired[..low], retired[high].junction, junction_count)
  }
}

// The distance between two ranks.
pub spec fn gap(hierarchy: Hierarchy, roads: [Road], a: Int, b: Int) -> Int {
  distance(roads, hierarchy.junction_of(a), hierarchy.junction_of(b))
}

pub proof fn gaps_are_distances(hierarchy: Hierarchy, roads: [Road], a: Int, b: Int, c: Int) {
  claim gap(hierarchy, roads, a, c) <= gap(hierarchy, roads, a, b) + gap(hierarchy, roads, b, c)
  claim gap(hierarchy, roads, a, b) == gap(hierarchy, roads, b, a)
    and gap(hierarchy, roads, a, a) == 0

  rides.no_detour_is_quicker(
    roads,
    hierarchy.junction_of(a),
    hierarchy.junction_of(b),
    hierarchy.junction_of(c),
  )
  rides.is_the_same_back(roads, hierarchy.junction_of(a), hierarchy.junction_of(b))
}

// No link is quicker than the roads allow, since a shortcut takes as long as its halves.
pub proof fn link_is_a_ride(hierarchy: Hierarchy, roads: [Road], a: Int, b: Int) {
  require hierarchy.is_well_formed(),
    has_only_real_roads(hierarchy, roads),
    hierarchy.link_time(a, b) > 0
  require 0 <= a < hierarchy.junction_count(), 0 <= b < hierarchy.junction_count()
  decreases min(a, b)
  claim gap(hierarchy, roads, a, b) <= hierarchy.link_time(a, b)

  (low, high) = (min(a, b), max(a, b))
  hierarchy.links_are_sound(low)
  if hierarchy.row(low).first_where(link => link.to == high) is some(link) {
    if link.via == no_junction {
      rides.road_is_a_ride(
        roads,
        hierarchy.junction_of(low),
        hierarchy.junction_of(high),
        link.seconds,
      )
    } else {
      hierarchy.links_are_sound(link.via)
      link_is_a_ride(hierarchy, roads, low, link.via)
      link_is_a_ride(hierarchy, roads, link.via, high)
      gaps_are_distances(hierarchy, roads, low, link.via, high)
    }
  }
}

pub proof fn roads_are_real(hierarchy: Hierarchy, roads: [Road], ride: [Road]) {
  require is_exact(hierarchy, roads), every road in ride { hierarchy.has_road(road) }
  claim every road in ride { rides.has_road(roads, road.from, road.to, road.seconds) }
}
