// A finished contraction hierarchy. A junction's rank is its place in the order of contraction, and
// it keeps the links that it had then, which all lead up to higher ranks, and are in their order.
import ./numbers { Numbers }
import ./page { no_junction }
import ./road_map { max_junctions }

// No quickest route takes this long, since it passes each junction at most once.
pub const too_long = max_junctions << 32

pub const section_bits = 12
pub const section_size = 1 << section_bits

// A road, or a shortcut that stands for two links that meet at `via`. `to` and `via` are ranks.
pub data Link { to: u32, via: u32, seconds: Int }

// Some junctions, each with a row of links. `starts` says where each row begins, and then where the
// last one ends. The other lists hold the links' fields, but a section of roads alone has no
// `vias`.
pub data Section {
  junctions: List<u32>,
  starts: Numbers,
  tos: List<u32>,
  vias: List<u32>,
  times: Numbers,
}

// It's kept in sections, so that they can be read and checked in parallel. All but the last have
// `section_size` ranks.
pub data Hierarchy { sections: List<Section> }

pub fn Hierarchy.junction_count(self) -> Size {
  last = @sections.last() else return 0
  (@sections.size - 1) * section_size + last.junctions.size
}

pub fn Hierarchy.junction_at(self, rank: Int) -> u32 {
  @sections[rank / section_size].junctions[rank % section_size]
}

pub fn Hierarchy.rank_of(self, junction: Int) -> u32 {
  for index, section in @sections {
    if section.junctions.find(u32(junction)) is some(row) { return u32(index * section_size + row) }
  }

  panic("every junction has a rank")
}

pub fn Hierarchy.links_of(self, rank: Int) -> List<Link> {
  (section, row) = (rank / section_size, rank % section_size)
  (start, end) = @sections[section].span(row)
  List.filled_by(end - start, index => @sections[section].link_at(start + index))
}

pub fn Hierarchy.link_between(self, low: Int, high: Int) -> Link? {
  section = @sections[low / section_size]
  (start, end) = section.span(low % section_size)
  index = start + section.tos[start..end].partition_point(to => to < high)
  if index < end and section.tos[index] == high { section.link_at(index) } else { none }
}

// Returns where a row's links start and end.
pub inline fn Section.span(self, row: Int) -> (Int, Int) { (@starts.at(row), @starts.at(row + 1)) }

pub inline fn Section.via_at(self, index: Int) -> u32 {
  if @vias.is_empty() { no_junction } else { @vias[index] }
}

fn Section.link_at(self, index: Int) -> Link {
  Link { to: @tos[index], via: @via_at(index), seconds: @times.at(index) }
}
