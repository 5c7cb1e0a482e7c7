// Why checks that go by a link's index in its section show that each row is sound.
part of soundness

// What `has_sound_links` finds, by each link's index in its section.
spec fn is_sound_section(sections: [Section], index: Int, count: Int) -> Bool {
  require 0 <= index < sections.size

  section = sections[index]
  section.has_rows() and every row in 0..section.junctions.size {
    every at in section.starts.at(row)..section.starts.at(row + 1) {
      index * section_size + row < section.tos[at] < count
        and (at == section.starts.at(row) or section.tos[at - 1] < section.tos[at])
        and is_possible(section.link_at(at))
        and adds_up(sections, index * section_size + row, section.link_at(at))
    }
  }
}

spec fn is_possible(link: SectionLink) -> Bool {
  0 < link.seconds < too_long and (link.via != no_junction or link.seconds <= u32.max_value())
}

spec fn adds_up(sections: [Section], from: Int, link: SectionLink) -> Bool {
  opaque
  if link.via == no_junction { return true }
  if link.via >= from or link.via / section_size >= sections.size { return false }
  (below, row) = (sections[link.via / section_size], link.via % section_size)
  if not below.has_rows() { return true }
  row < below.junctions.size and any first in below.starts.at(row)..below.starts.at(row + 1) {
    any second in below.starts.at(row)..below.starts.at(row + 1) {
      below.tos[first] == from
        and below.tos[second] == link.to
        and below.times.at(first) + below.times.at(second) == link.seconds
    }
  }
}

proof fn row_is_sound(hierarchy: Hierarchy, rank: Int) {
  require hierarchy.is_laid_out(), 0 <= rank < hierarchy.junction_count()
  require is_sound_section(hierarchy.sections, rank / section_size, hierarchy.junction_count())
  claim hierarchy.has_sound_row(rank)

  links = hierarchy.row(rank)
  prove every i in 0..links.size { hierarchy.is_sound_link(rank, links[i]) } by {
    halves_are_in_row(hierarchy, rank, links[i])
  }
}

proof fn halves_are_in_row(hierarchy: Hierarchy, rank: Int, link: SectionLink) {
  require hierarchy.is_laid_out(), 0 <= rank < hierarchy.junction_count()
  require adds_up(hierarchy.sections, rank, link)
  claim if link.via != no_junction { link.via < rank and hierarchy.has_halves(rank, link) }

  if link.via != no_junction { hierarchy.row_is_in_section(link.via) }
}
