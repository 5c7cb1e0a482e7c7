// Why two climbs find the quickest route in an exact hierarchy.
part of routing

// Whether each rank has a link with the next.
spec fn is_chain(hierarchy: Hierarchy, ranks: [u32]) -> Bool {
  (every rank in ranks { rank < hierarchy.junction_count() })
    and every i in 1..ranks.size { hierarchy.link_time(ranks[i - 1], ranks[i]) > 0 }
}

// Whether all that a search has recorded comes of climbing links from `start`.
spec fn Climb.is_from(self, hierarchy: Hierarchy, start: u32) -> Bool {
  @start == start
    and @time_to(start) == 0
    and (every rank, arrival in @reached {
      rank < hierarchy.junction_count() and 0 <= arrival.seconds < too_long
    })
    and (every rank, arrival in @reached {
      if arrival.parent == no_junction {
        rank == start
      } else {
        hierarchy.link_time(arrival.parent, rank) > 0
          and @time_to(arrival.parent) + hierarchy.link_time(arrival.parent, rank)
            <= arrival.seconds
      }
    })
    and every queued in @queue.items() { @time_to(queued.rank) <= queued.seconds < too_long }
}

spec fn is_meeting(best: TimedRank, one: Climb, other: Climb) -> Bool {
  if best.rank == no_junction { return best.seconds == too_long }
  one.reached.has(best.rank)
    and other.reached.has(best.rank)
    and one.time_to(best.rank) + other.time_to(best.rank) <= best.seconds < too_long
}

spec fn Climb.is_waiting(self, rank: u32) -> Bool {
  @queue.items().has(TimedRank { seconds: @time_to(rank), rank })
}

// Whether a rank is stalled, or else has had its links followed as far as they matter.
spec fn Climb.is_settled(self, hierarchy: Hierarchy, rank: u32, limit: Int) -> Bool {
  (any link in hierarchy.row(rank) { @time_to(link.to) + link.seconds < @time_to(rank) })
    or every link in hierarchy.row(rank) {
      min(@time_to(link.to), limit) <= @time_to(rank) + link.seconds
    }
}

// Whether the search has overlooked nothing, unless it's at the rank `except`.
spec fn Climb.is_thorough(self, hierarchy: Hierarchy, limit: Int, except: u32) -> Bool {
  is_heap(@queue.items(), is_sooner) and every rank, _ in @reached {
    rank == except or @is_waiting(rank) or @is_settled(hierarchy, rank, limit)
  }
}

// Whether a search has only found quicker ways since then, and queued each of them.
spec fn Climb.improves_on(self, before: Climb) -> Bool {
  every rank: u32 {
    @time_to(rank) <= before.time_to(rank)
      and (@is_waiting(rank)
        or (@time_to(rank) == before.time_to(rank) and not before.is_waiting(rank)))
  }
}

spec fn misses_no_meeting(best: TimedRank, one: Climb, other: Climb) -> Bool {
  every rank, _ in one.reached {
    one.is_waiting(rank)
      or other.is_waiting(rank)
      or best.seconds <= one.time_to(rank) + other.time_to(rank)
  }
}

proof fn still_misses_no_meeting(best: TimedRank, before: Climb, after: Climb, other: Climb) {
  require misses_no_meeting(best, before, other), after.improves_on(before)
  require every _, arrival in after.reached { arrival.seconds < too_long }
  claim misses_no_meeting(best, after, other)
}

spec fn Climb.has_ended(self, hierarchy: Hierarchy, limit: Int) -> Bool {
  @is_from(hierarchy, @start)
    and @is_thorough(hierarchy, limit, no_junction)
    and @next_time() >= limit
}

proof fn Climb.is_no_quicker_than_roads(self, hierarchy: Hierarchy, roads: [Road], rank: u32) {
  require is_exact(hierarchy, roads), @is_from(hierarchy, @start)
  decreases @time_to(rank)
  claim gap(hierarchy, roads, @start, rank) <= @time_to(rank)

  if @reached.get(rank) is some(arrival) and arrival.parent != no_junction {
    @is_no_quicker_than_roads(hierarchy, roads, arrival.parent)
    exactness.link_is_a_ride(hierarchy, roads, arrival.parent, rank)
    gaps_are_distances(hierarchy, roads, @start, arrival.parent, rank)
  }
}

proof fn Climb.has_left_nothing(self, hierarchy: Hierarchy, limit: Int, rank: u32) {
  require @has_ended(hierarchy, limit), @time_to(rank) < limit <= too_long
  claim not @is_waiting(rank)
}

// A rank that was reached as early as it can be isn't stalled.
proof fn Climb.goes_on(self, hierarchy: Hierarchy, roads: [Road], limit: Int, rank: u32) {
  require is_exact(hierarchy, roads), @has_ended(hierarchy, limit)
  require @time_to(rank) <= gap(hierarchy, roads, @start, rank), @time_to(rank) < limit <= too_long
  claim every link in hierarchy.row(rank) {
    min(@time_to(link.to), limit) <= @time_to(rank) + link.seconds
  }

  @has_left_nothing(hierarchy, limit, rank)
  hierarchy.links_are_sound(rank)
  prove every link in hierarchy.row(rank) {
    @time_to(link.to) + link.seconds >= @time_to(rank)
  } by {
    @is_no_quicker_than_roads(hierarchy, roads, link.to)
    exactness.link_is_a_ride(hierarchy, roads, link.to, rank)
    gaps_are_distances(hierarchy, roads, @start, link.to, rank)
  }
}

// If the searches have reached two ranks on a quickest ride, the lower one has gone on along it,
// and so on until they met.
proof fn climbs_meet(
  hierarchy: Hierarchy,
  roads: [Road],
  best: TimedRank,
  one: Climb,
  other: Climb,
  a: u32,
  b: u32,
) {
  spec quickest = gap(hierarchy, roads, one.start, other.start)

  require is_exact(hierarchy, roads), best.seconds <= too_long, misses_no_meeting(best, one, other)
  require one.has_ended(hierarchy, best.seconds), other.has_ended(hierarchy, best.seconds)
  require one.time_to(a) + gap(hierarchy, roads, a, b) + other.time_to(b) <= quickest
  decreases 2 * u32.max_value() - a - b

  claim best.seconds <= quickest

  if best.seconds <= quickest { return }
  gaps_are_distances(hierarchy, roads, a, b, other.start)
  gaps_are_distances(hierarchy, roads, one.start, a, other.start)
  gaps_are_distances(hierarchy, roads, other.start, b, b)
  one.is_no_quicker_than_roads(hierarchy, roads, a)
  other.is_no_quicker_than_roads(hierarchy, roads, b)
  if a == b {
    one.has_left_nothing(hierarchy, best.seconds, a)
    other.has_left_nothing(hierarchy, best.seconds, b)
  } else if a < b {
    one.goes_on(hierarchy, roads, best.seconds, a)
    climbs_meet(hierarchy, roads, best, one, other, first_step(hierarchy, roads, a, b).to, b)
  } else {
    other.goes_on(hierarchy, roads, best.seconds, b)
    next = first_step(hierarchy, roads, b, a).to
    climbs_meet(hierarchy, roads, best, one, other, a, next)
  }
}

// Whether the link from `a` to `b` is part of a quickest ride from `start` to `end`.
spec fn is_on_the_way(
  hierarchy: Hierarchy,
  roads: [Road],
  start: u32,
  a: u32,
  b: u32,
  end: u32,
) -> Bool {
  gap(hierarchy, roads, start, a) + hierarchy.link_time(a, b) + gap(hierarchy, roads, end, b)
    <= gap(hierarchy, roads, start, end)
}

// The ranks from a quickest meeting back to a search's start are on the way.
proof fn Climb.came_the_quickest_way(
  self,
  hierarchy: Hierarchy,
  roads: [Road],
  down: [u32],
  end: u32,
) {
  require is_exact(hierarchy, roads), @is_from(hierarchy, @start), @is_way_down(down)
  require down.size > 0
  require @time_to(down[0]) + gap(hierarchy, roads, end, down[0])
    <= gap(hierarchy, roads, @start, end)
  decreases down.size
  claim every i in 1..down.size {
    is_on_the_way(hierarchy, roads, @start, down[i], down[i - 1], end)
  }

  if down.size > 1 {
    @is_no_quicker_than_roads(hierarchy, roads, down[1])
    exactness.link_is_a_ride(hierarchy, roads, down[0], down[1])
    gaps_are_distances(hierarchy, roads, end, down[0], down[1])
    @came_the_quickest_way(hierarchy, roads, down[1..], end)
  }
}

spec fn Climb.is_way_down(self, ranks: [u32]) -> Bool {
  (every rank in ranks { rank != no_junction })
    and every i in 1..ranks.size { @reached.get(ranks[i - 1])?.parent == ranks[i] }
}

spec fn is_quickest(hierarchy: Hierarchy, roads: [Road], ranks: [u32]) -> Bool {
  is_exact(hierarchy, roads) and every i in 1..ranks.size {
    is_on_the_way(hierarchy, roads, ranks[0], ranks[i - 1], ranks[i], ranks[ranks.size - 1])
  }
}

proof fn meeting_is_quickest(
  hierarchy: Hierarchy,
  roads: [Road],
  best: TimedRank,
  one: Climb,
  other: Climb,
) {
  require is_meeting(best, one, other), misses_no_meeting(best, one, other)
  require one.has_ended(hierarchy, best.seconds), other.has_ended(hierarchy, best.seconds)
  claim if is_exact(hierarchy, roads) {
    best.seconds == gap(hierarchy, roads, one.start, other.start)
  }

  if not is_exact(hierarchy, roads) { return }
  climbs_meet(hierarchy, roads, best, one, other, one.start, other.start)
  one.is_no_quicker_than_roads(hierarchy, roads, best.rank)
  gaps_are_distances(hierarchy, roads, one.start, best.rank, other.start)
  gaps_are_distances(hierarchy, roads, other.start, best.rank, best.rank)
}

proof fn ways_down_are_quickest(
  hierarchy: Hierarchy,
  roads: [Road],
  one: Climb,
  other: Climb,
  up: [u32],
  down: [u32],
) {
  require is_exact(hierarchy, roads),
    one.is_from(hierarchy, one.start),
    other.is_from(hierarchy, other.start)
  require up.last() == one.start, down.last() == other.start, up[0] == down[0]
  require one.is_way_down(up), other.is_way_down(down)
  require one.time_to(up[0]) + other.time_to(up[0]) <= gap(hierarchy, roads, one.start, other.start)
  claim is_quickest(hierarchy, roads, up.reversed() + down[1..])

  one.is_no_quicker_than_roads(hierarchy, roads, up[0])
  gaps_are_distances(hierarchy, roads, one.start, other.start, other.start)
  one.came_the_quickest_way(hierarchy, roads, up, other.start)
  other.came_the_quickest_way(hierarchy, roads, down, one.start)
}

proof fn halves_are_on_the_way(
  hierarchy: Hierarchy,
  roads: [Road],
  start: u32,
  a: u32,
  via: u32,
  b: u32,
  end: u32,
) {
  require a < hierarchy.junction_count(),
    b < hierarchy.junction_count(),
    via < hierarchy.junction_count()
  require hierarchy.link_time(a, via) > 0, hierarchy.link_time(via, b) > 0
  require hierarchy.link_time(a, via) + hierarchy.link_time(via, b) == hierarchy.link_time(a, b)
  claim if is_exact(hierarchy, roads) and is_on_the_way(hierarchy, roads, start, a, b, end) {
    is_on_the_way(hierarchy, roads, start, a, via, end)
      and is_on_the_way(hierarchy, roads, start, via, b, end)
  }

  if not is_exact(hierarchy, roads) { return }
  exactness.link_is_a_ride(hierarchy, roads, b, via)
  gaps_are_distances(hierarchy, roads, start, a, via)
  gaps_are_distances(hierarchy, roads, end, b, via)
}

// A link that's on the way leads as much farther from the start as it takes.
proof fn makes_headway(hierarchy: Hierarchy, roads: [Road], start: u32, a: u32, b: u32, end: u32) {
  require a < hierarchy.junction_count(),
    b < hierarchy.junction_count(),
    hierarchy.link_time(a, b) > 0
  claim if is_exact(hierarchy, roads) and is_on_the_way(hierarchy, roads, start, a, b, end) {
    gap(hierarchy, roads, start, b) == gap(hierarchy, roads, start, a) + hierarchy.link_time(a, b)
  }

  if not is_exact(hierarchy, roads) { return }
  exactness.link_is_a_ride(hierarchy, roads, a, b)
  gaps_are_distances(hierarchy, roads, start, a, b)
  gaps_are_distances(hierarchy, roads, start, b, end)
}

// Whether some ranks are all different, and none is farther from the start than `seconds`.
spec fn are_passed(
  hierarchy: Hierarchy,
  roads: [Road],
  start: u32,
  passed: [u32],
  seconds: Int,
) -> Bool {
  passed.all_distinct(rank => Int(rank)) and every rank in passed {
    rank < hierarchy.junction_count() and gap(hierarchy, roads, start, rank) <= seconds
  }
}

proof fn passes_another(
  hierarchy: Hierarchy,
  roads: [Road],
  start: u32,
  passed: [u32],
  seconds: Int,
  next: u32,
) {
  require hierarchy.is_well_formed(), next < hierarchy.junction_count()
  claim if are_passed(hierarchy, roads, start, passed, seconds)
      and seconds < gap(hierarchy, roads, start, next) {
    are_passed(hierarchy, roads, start, passed + [next], gap(hierarchy, roads, start, next))
      and passed.size < hierarchy.junction_count()
  }

  if are_passed(hierarchy, roads, start, passed, seconds)
      and seconds < gap(hierarchy, roads, start, next) {
    pigeonhole_in_range(passed + [next], rank => Int(rank), 0, hierarchy.junction_count())
  }
}
