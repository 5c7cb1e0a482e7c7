// Checks that a hierarchy has all the structure that a query relies on.
//
// Rows are short, and where they end is hard to predict. So the loops here run over all of a
// section's links at once, and seldom branch.
import parallel
import ./hierarchy { Hierarchy, Section, section_bits, section_size, too_long }
import ./page { no_junction }
import ./road_map { Seconds, max_junctions }

// Rows of up to this many links are searched with one vector.
const lanes = 8

// How many shortcuts ahead to start fetching a row, which is usually far from the last one.
const lookahead = 16

pub fn is_sound(hierarchy: Hierarchy) -> Bool {
  sections = hierarchy.sections
  if sections.size > max_junctions / section_size { return false }
  for index, section in sections {
    is_last = index == sections.size - 1
    if not (has_all_fields(section) and (is_last or section.junctions.size == section_size)) {
      return false
    }
  }

  count = hierarchy.junction_count()
  verdicts = parallel.filled_by(sections.size + 1, job => {
    if job == 0 {
      is_an_ordering(sections, count)
    } else {
      has_sound_links(sections, job - 1, count)
    }
  })

  not verdicts.has(false)
}

fn has_all_fields(section: Section) -> Bool {
  Section { junctions, starts, tos, vias, times } = section
  junctions.size <= section_size
    and starts.count() == junctions.size + 1
    and starts.at(0) == 0
    and starts.at(junctions.size) == tos.size
    and times.count() == tos.size
    and (vias.is_empty() or vias.size == tos.size)
}

// Whether each junction has one rank. There are as many of each, so it's enough that none is left
// out.
fn is_an_ordering(sections: [Section], count: Size) -> Bool {
  var is_seen = List.filled(count, false)
  for section in sections {
    for junction in section.junctions {
      if junction >= count { return false }
      is_seen[junction] = true
    }
  }

  not is_seen.has(false)
}

fn has_sound_links(sections: [Section], index: Int, count: Size) -> Bool {
  section = sections[index]
  froms = lower_ends(section, u32(index * section_size)) else return false
  leads_up_in_order(froms, section.tos, u32(count))
    and has_possible_times(section)
    and shortcuts_add_up(sections, section, froms)
}

// Returns the rank that each link leads from, or none if the rows overlap.
fn lower_ends(section: Section, first_rank: u32) -> List<u32>? {
  var ranks = List.filled(section.tos.size + 1, first_rank), previous = 0
  for row in 0..section.junctions.size {
    start = section.starts.at(row)
    if not previous <= start < ranks.size { return none }
    ranks[start] = first_rank + u32(row)
    previous = start
  }

  var latest = first_rank
  for edit rank in ranks {
    latest = max(latest, rank)
    rank = latest
  }

  ranks.pop()
  ranks
}

simd fn leads_up_in_order(froms: [u32], tos: [u32], count: u32) -> Bool {
  require froms.size == tos.size

  var flaws = u32(0)
  for at, to in tos { flaws |= u32(Int((to <= froms[at]) | (to >= count))) }
  for at in 1..tos.size {
    flaws |= u32(Int((froms[at] == froms[at - 1]) & (tos[at] <= tos[at - 1])))
  }

  flaws == 0
}

simd fn has_possible_times(section: Section) -> Bool {
  match section.times {
    :short(times) => not times.has(0)
    :long(times) => {
      for at, time in times {
        is_road = section.vias.is_empty() or section.vias[at] == no_junction
        if not (if is_road { Seconds.of(time) is not none } else { 0 < time < too_long }) {
          return false
        }
      }

      true
    }
  }
}

// Whether each shortcut takes as long as two links from a lower rank to its ends.
simd fn shortcuts_add_up(sections: [Section], section: Section, froms: [u32]) -> Bool {
  vias = section.vias
  var shortcuts = List.filled(vias.size, 0), count = 0
  for at, via in vias {
    shortcuts[count] = at
    count += Int(via != no_junction)
  }

  shortcuts.truncate(count)
  for at in shortcuts {
    if vias[at] >= froms[at] { return false }
    below = section_with(sections, vias[at]) else return false
    below.starts.prefetch(vias[at] % section_size)
  }

  var spans = List.filled(shortcuts.size, (0, 0))
  for index, at in shortcuts {
    below = section_with(sections, vias[at]) else return false
    row = vias[at] % section_size
    if row + 1 >= below.starts.count() { return false }
    spans[index] = below.span(row)
  }

  for index, at in shortcuts {
    if shortcuts.get(index + lookahead) is some(soon) {
      prefetch_row(sections, vias[soon], spans[index + lookahead].0)
    }

    below = section_with(sections, vias[at]) else return false
    (start, end) = spans[index]
    if not 0 <= start <= end <= below.tos.size { return false }
    first = start + position(below.tos[start..], end - start, froms[at])
    second = start + position(below.tos[start..], end - start, section.tos[at])
    if max(first, second) >= end { return false }
    if below.times.at(first).checked_add(below.times.at(second)) != section.times.at(at) {
      return false
    }
  }

  true
}

inline fn section_with(sections: [Section], rank: u32) -> read Section? {
  sections.get(rank >> section_bits)
}

inline fn prefetch_row(sections: [Section], rank: u32, start: Int) {
  section = section_with(sections, rank) else return
  if not 0 <= start <= section.tos.size { return }
  section.tos.prefetch(start)
  section.tos.prefetch(start + lanes - 1)
  section.times.prefetch(start)
}

// Returns where a rank is among the first `size`, which are in order, or else at least `size`.
inline fn position(ranks: [u32], size: Int, wanted: u32) -> Int {
  if size > lanes or ranks.size < lanes {
    at = ranks[..size].partition_point(rank => rank < wanted)
    return if at < size and ranks[at] == wanted { at } else { size }
  }

  var matches: u32 = 0
  for k in 0..lanes {
    matches |= if ranks[k] == wanted { u32(1) << k } else { 0 }
  }

  matches.trailing_zeros()
}
