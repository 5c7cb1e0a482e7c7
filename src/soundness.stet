// Checks that a hierarchy has all the structure that a query relies on.
//
// Rows are short, and where they end is hard to predict. So the loops here run over all of a
// section's links at once, and seldom branch.
import parallel
import ./hierarchy { Hierarchy, SectionLink, Section, section_bits, section_size, too_long }
import ./page { no_junction }
import ./road_map { Seconds, max_junctions }

part proofs/soundness

// Rows of up to this many links are searched with one vector.
const lanes = 8

// How many shortcuts ahead to start fetching a row, which is usually far from the last one.
const lookahead = 16

pub fn is_sound(hierarchy: Hierarchy) -> Bool {
  claim if result { hierarchy.is_well_formed() }

  sections = hierarchy.sections
  if sections.size > max_junctions / section_size { return false }
  for index, section in sections {
    is_last = index == sections.size - 1
    if not (has_all_fields(section) and (is_last or section.junctions.size == section_size)) {
      return false
    }
  }

  count = hierarchy.junction_count()
  verdicts = parallel.filled_by(sections.size + 1, job => {
    if job == 0 {
      is_an_ordering(sections, count)
    } else {
      has_sound_links(sections, job - 1, count)
    }
  })

  if verdicts.has(false) { return false }
  prove verdicts[0]
  prove every index in 0..sections.size { is_sound_section(sections, index, count) } by {
    prove verdicts[index + 1]
  }

  prove hierarchy.is_laid_out()
  prove every rank in 0..count { hierarchy.has_sound_row(rank) } by {
    row_is_sound(hierarchy, rank)
  }

  true
}

fn has_all_fields(section: Section) -> Bool {
  Section { junctions, starts, tos, vias, times } = section
  junctions.size <= section_size
    and starts.count() == junctions.size + 1
    and starts.at(0) == 0
    and starts.at(junctions.size) == tos.size
    and times.count() == tos.size
    and (vias.is_empty() or vias.size == tos.size)
}

// Whether each junction has one rank. There are as many of each, so it's enough that none is left
// out.
fn is_an_ordering(sections: [Section], count: Size) -> Bool {
  claim if result {
    every section in sections {
      every junction in section.junctions { junction < count }
    }
  }

  claim if result {
    every junction in 0..count { is_listed(sections, junction) }
  }

  var is_seen = List.filled(count, false)
  for section in sections {
    invariant every each in 0..count { not is_seen[each] or is_listed(sections, each) }

    for junction in section.junctions {
      invariant every each in 0..count { not is_seen[each] or is_listed(sections, each) }

      if junction >= count { return false }
      is_seen[junction] = true
    }
  }

  not is_seen.has(false)
}

spec fn is_listed(sections: [Section], junction: Int) -> Bool {
  any section in sections {
    any each in section.junctions { each == junction }
  }
}

fn has_sound_links(sections: [Section], index: Int, count: Size) -> Bool {
  proved require 0 <= index < sections.size <= max_junctions / section_size
  proved require every each in sections { each.has_fields() }
  proved require sections[index].starts.at(sections[index].junctions.size)
    == sections[index].tos.size
  claim if result { is_sound_section(sections, index, count) }

  section = sections[index]
  froms = lower_ends(section, u32(index * section_size)) else return false
  leads_up_in_order(froms, section.tos, u32(count))
    and has_possible_times(section)
    and shortcuts_add_up(sections, section, froms)
}

// Returns the rank that each link leads from, or none if the rows overlap.
fn lower_ends(section: Section, first_rank: u32) -> List<u32>? {
  proved require section.has_fields(), section.starts.at(section.junctions.size) == section.tos.size
  claim if result is some(froms) { section.has_rows() and froms.size == section.tos.size }
  claim if result is some(froms) {
    every row in 0..section.junctions.size {
      every at in section.starts.at(row)..section.starts.at(row + 1) {
        froms[at] == first_rank + row
      }
    }
  }

  var ranks = List.filled(section.tos.size + 1, first_rank), previous = 0
  for row in 0..section.junctions.size {
    invariant previous == if row == 0 { 0 } else { section.starts.at(row - 1) }
    invariant every r in 0..row { 0 <= section.starts.at(r) <= previous < ranks.size }
    invariant every r in 0..row {
      every q in 0..r { section.starts.at(q) <= section.starts.at(r) }
    }

    invariant every r in 0..row { ranks[section.starts.at(r)] >= first_rank + r }
    invariant every rank in ranks { rank <= first_rank + max(row - 1, 0) }
    invariant every r in 1..row {
      every at in 0..section.starts.at(r) { ranks[at] < first_rank + r }
    }

    start = section.starts.at(row)
    if not previous <= start < ranks.size { return none }
    ranks[start] = first_rank + u32(row)
    previous = start
  }

  spec marks = ranks
  var latest = first_rank
  for done, edit rank in ranks {
    invariant every at in done..ranks.size { ranks[at] == marks[at] }
    invariant every at in 0..done { marks[at] <= latest }
    invariant every r in 0..section.junctions.size {
      done > section.starts.at(r + 1) or latest <= first_rank + r
    }

    invariant every r in 0..section.junctions.size {
      every at in section.starts.at(r)..min(done, section.starts.at(r + 1)) {
        ranks[at] == first_rank + r
      }
    }

    latest = max(latest, rank)
    rank = latest
  }

  ranks.pop()
  ranks
}

simd fn leads_up_in_order(froms: [u32], tos: [u32], count: u32) -> Bool {
  require froms.size == tos.size
  claim if result {
    every at in 0..tos.size { froms[at] < tos[at] < count }
  }

  claim if result {
    every at in 1..tos.size { froms[at] != froms[at - 1] or tos[at - 1] < tos[at] }
  }

  var flaws = u32(0)
  for at, to in tos { flaws |= u32(Int((to <= froms[at]) | (to >= count))) }

  for at in 1..tos.size {
    flaws |= u32(Int((froms[at] == froms[at - 1]) & (tos[at] <= tos[at - 1])))
  }

  flaws == 0
}

simd fn has_possible_times(section: Section) -> Bool {
  proved require section.has_fields()
  claim if result {
    every at in 0..section.tos.size { is_possible(section.link_at(at)) }
  }

  match section.times {
    :short(times) => not times.has(0)
    :long(times) => {
      for at, time in times {
        is_road = section.vias.is_empty() or section.vias[at] == no_junction
        if not (if is_road { Seconds.of(time) is not none } else { 0 < time < too_long }) {
          return false
        }
      }

      true
    }
  }
}

// Whether each shortcut takes as long as two links from a lower rank to its ends.
simd fn shortcuts_add_up(sections: [Section], section: Section, froms: [u32]) -> Bool {
  proved require section.has_fields(), froms.size == section.tos.size
  proved require every each in sections { each.has_fields() }
  claim if result {
    every at in 0..froms.size { adds_up(sections, froms[at], section.link_at(at)) }
  }

  vias = section.vias
  var shortcuts = List.filled(vias.size, 0), count = 0
  for at, via in vias {
    invariant 0 <= count <= at and every i in 0..count { 0 <= shortcuts[i] < at }
    invariant every k in 0..at {
      vias[k] == no_junction or any i in 0..count { shortcuts[i] == k }
    }

    shortcuts[count] = at
    count += Int(via != no_junction)
  }

  shortcuts.truncate(count)
  for at in shortcuts {
    if vias[at] >= froms[at] { return false }
    below = section_with(sections, vias[at]) else return false
    below.starts.prefetch(vias[at] % section_size)
  }

  var spans = List.filled(shortcuts.size, (0, 0))
  for index, at in shortcuts {
    invariant every i in 0..index { is_span_of(sections, vias[shortcuts[i]], spans[i]) }

    below = section_with(sections, vias[at]) else return false
    row = vias[at] % section_size
    if row + 1 >= below.starts.count() { return false }
    spans[index] = below.span(row)
  }

  for index, at in shortcuts {
    invariant every k in shortcuts[..index] { adds_up(sections, froms[k], section.link_at(k)) }

    if shortcuts.get(index + lookahead) is some(soon) {
      prefetch_row(sections, vias[soon], spans[index + lookahead].0)
    }

    below = section_with(sections, vias[at]) else return false
    (start, end) = spans[index]
    if not 0 <= start <= end <= below.tos.size { return false }
    first = start + position(below.tos[start..], end - start, froms[at])
    second = start + position(below.tos[start..], end - start, section.tos[at])
    if max(first, second) >= end { return false }
    if below.times.at(first).checked_add(below.times.at(second)) != section.times.at(at) {
      return false
    }
  }

  true
}

spec fn is_span_of(sections: [Section], rank: u32, span: (Int, Int)) -> Bool {
  sections.get(rank / section_size) is some(section)
    and rank % section_size + 1 < section.starts.count()
    and span == section.span(rank % section_size)
}

inline fn section_with(sections: [Section], rank: u32) -> read Section? {
  sections.get(rank >> section_bits)
}

inline fn prefetch_row(sections: [Section], rank: u32, start: Int) {
  section = section_with(sections, rank) else return
  if not 0 <= start <= section.tos.size { return }
  section.tos.prefetch(start)
  section.tos.prefetch(start + lanes - 1)
  section.times.prefetch(start)
}

// Returns where a rank is among the first `size`, which are in order, or else at least `size`.
inline fn position(ranks: [u32], size: Int, wanted: u32) -> Int {
  claim result >= 0 and (result >= size or ranks[result] == wanted)

  if size > lanes or ranks.size < lanes {
    at = ranks[..size].partition_point(rank => rank < wanted)
    return if at < size and ranks[at] == wanted { at } else { size }
  }

  var matches: u32 = 0
  for k in 0..lanes {
    matches |= if ranks[k] == wanted { u32(1) << k } else { 0 }
  }

  matches.trailing_zeros()
}
