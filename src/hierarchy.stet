// A finished contraction hierarchy. A junction's rank is its index in the order of contraction, and
// it keeps the links that it had then, which all lead up to higher ranks, and are in their order.
import ./numbers { Numbers }
import ./page { no_junction }
import ./road_map { Road, max_junctions }

// No quickest route takes this long, since it passes each junction at most once.
pub const too_long = max_junctions << 32

pub const section_bits = 12
pub const section_size = 1 << section_bits

// A road, or a shortcut that stands for two links that meet at `via`. `to` and `via` are numbered
// as in the section that it comes from.
pub data SectionLink { to: u32, via: u32, seconds: Int }

// Some junctions, each with a row of links. `starts` says where each row begins, and then where the
// last one ends. The other lists hold the links' fields, but a section of roads alone has no
// `vias`.
//
// What `tos` and `vias` hold depends on where a section comes from. In a Hierarchy, they're ranks.
// From `contraction.build`, they're junctions, since a row is made before its neighbors have ranks,
// and a row's links aren't in order of rank. `hierarchy_file.write` turns those into ranks, so the
// only way from built sections to a Hierarchy is through a file.
pub data Section {
  junctions: List<u32>,
  starts: Numbers,
  tos: List<u32>,
  vias: List<u32>,
  times: Numbers,
}

// It's kept in sections, so that they can be read and checked in parallel. All but the last have
// `section_size` ranks. Their links' `to` and `via` are ranks too.
pub data Hierarchy { sections: List<Section> }

// All that a query relies on. Whether the links are those of any one map is another matter.
pub spec fn Hierarchy.is_well_formed(self) -> Bool {
  opaque

  claim if result { @is_laid_out() and @junction_count() <= max_junctions }

  @is_laid_out()
    and (every rank in 0..@junction_count() { @junction_at(rank) < @junction_count() })
    and (every junction in 0..@junction_count() { @has_rank(junction) })
    and (every rank in 0..@junction_count() { @has_sound_row(rank) })
}

pub spec fn Hierarchy.is_laid_out(self) -> Bool {
  @has_full_sections() and every section in @sections { section.has_rows() }
}

pub spec fn Hierarchy.has_full_sections(self) -> Bool {
  @sections.size <= max_junctions / section_size and every index, section in @sections {
    section.has_fields()
      and section.junctions.size <= section_size
      and (index == @sections.size - 1 or section.junctions.size == section_size)
  }
}

pub spec fn Section.has_fields(self) -> Bool {
  @starts.count() == @junctions.size + 1
    and @times.count() == @tos.size
    and (@vias.is_empty() or @vias.size == @tos.size)
}

pub spec fn Section.has_rows(self) -> Bool {
  @has_fields()
    and every row in 0..@junctions.size { 0 <= @starts.at(row) <= @starts.at(row + 1) <= @tos.size }
}

pub spec fn Hierarchy.has_rank(self, junction: Int) -> Bool {
  any section in @sections {
    any each in section.junctions { each == junction }
  }
}

// A rank's links, or none if there's no such rank.
pub spec fn Hierarchy.row(self, rank: Int) -> [SectionLink] {
  opaque
  if not 0 <= rank / section_size < @sections.size or rank < 0 { return [] }
  @sections[rank / section_size].row(rank % section_size)
}

pub spec fn Section.row(self, row: Int) -> [SectionLink] {
  if not (@has_rows() and 0 <= row < @junctions.size) { return [] }
  range_list(@starts.at(row), @starts.at(row + 1)).map(index => @link_at(index))
}

pub proof fn Hierarchy.row_is_in_section(self, rank: Int) {
  require @is_laid_out(), 0 <= rank < @junction_count()

  spec section = @sections[rank / section_size]
  spec start = section.starts.at(rank % section_size)
  spec end = section.starts.at(rank % section_size + 1)
  claim 0 <= start <= end <= section.tos.size and @row(rank).size == end - start
  claim every i in 0..end - start { @row(rank)[i] == section.link_at(start + i) }
  claim every at in start..end { @row(rank)[at - start] == section.link_at(at) }
}

// Whether the link at this index of a rank's section is one of that rank's.
pub spec fn Hierarchy.is_in_row(self, rank: Int, at: Int) -> Bool {
  if not (@is_laid_out() and 0 <= rank < @junction_count()) { return false }
  starts = @sections[rank / section_size].starts
  starts.at(rank % section_size) <= at < starts.at(rank % section_size + 1)
}

pub spec fn Hierarchy.has_sound_row(self, rank: Int) -> Bool {
  (every link in @row(rank) { @is_sound_link(rank, link) }) and every j in 0..@row(rank).size {
    every i in 0..j { @row(rank)[i].to < @row(rank)[j].to }
  }
}

pub spec fn Hierarchy.is_sound_link(self, rank: Int, link: SectionLink) -> Bool {
  rank < link.to < @junction_count()
    and 0 < link.seconds < too_long
    and if link.via == no_junction {
      link.seconds <= u32.max_value()
    } else {
      link.via < rank and @has_halves(rank, link)
    }
}

// Whether a shortcut takes as long as two links from its `via` to its ends.
pub spec fn Hierarchy.has_halves(self, rank: Int, link: SectionLink) -> Bool {
  any first in @row(link.via) {
    any second in @row(link.via) {
      first.to == rank and second.to == link.to and first.seconds + second.seconds == link.seconds
    }
  }
}

// The junction at a rank, or -1 if there's none. Unlike `junction_at`, it takes any number.
pub spec fn Hierarchy.junction_of(self, rank: Int) -> Int {
  opaque

  claim if @is_laid_out() and 0 <= rank < @junction_count() { result == @junction_at(rank) }

  if @is_laid_out() and 0 <= rank < @junction_count() { Int(@junction_at(rank)) } else { -1 }
}

// Whether one of the links is this road, in either direction.
pub spec fn Hierarchy.has_road(self, road: Road) -> Bool {
  opaque
  any rank in 0..@junction_count() {
    any link in @row(rank) { @is_road(rank, link, road) }
  }
}

pub spec fn Hierarchy.is_road(self, rank: Int, link: SectionLink, road: Road) -> Bool {
  @is_laid_out()
    and 0 <= rank < link.to < @junction_count()
    and link.via == no_junction
    and link.seconds == road.seconds
    and road.joins(@junction_at(rank), @junction_at(link.to))
}

// The time of the link between two ranks, or 0 if they have none.
pub spec fn Hierarchy.link_time(self, a: Int, b: Int) -> Int {
  opaque

  claim result == 0
    or any link in @row(min(a, b)) { link.to == max(a, b) and link.seconds == result }

  @row(min(a, b)).first_where(link => link.to == max(a, b))?.seconds else 0
}

pub proof fn Hierarchy.link_time_is_shared(self, a: Int, b: Int) {
  about @link_time(a, b)
  claim @link_time(a, b) == @link_time(b, a)
}

pub proof fn Hierarchy.links_are_sound(self, rank: Int) {
  require @is_well_formed(), 0 <= rank < @junction_count()
  claim every link in @row(rank) { @is_sound_link(rank, link) }
  claim every link in @row(rank) {
    @link_time(rank, link.to) == link.seconds and @link_time(link.to, rank) == link.seconds
  }
}

pub fn Hierarchy.junction_count(self) -> Size {
  last = @sections.last() else return 0
  (@sections.size - 1) * section_size + last.junctions.size
}

pub fn Hierarchy.junction_at(self, rank: Int) -> u32 {
  @sections[rank / section_size].junctions[rank % section_size]
}

pub fn Hierarchy.rank_of(self, junction: Int) -> u32 {
  proved require @is_well_formed(), 0 <= junction < @junction_count()
  claim never panics
  claim result < @junction_count() and @junction_at(result) == junction

  prove @has_rank(junction)
  for index, section in @sections {
    if section.junctions.find(u32(junction)) is some(row) { return u32(index * section_size + row) }
  }

  panic("every junction has a rank")
}

// Returns each junction's rank.
pub fn Hierarchy.ranks(self) -> List<u32> {
  proved require @is_well_formed()
  claim @has_ranks(result)

  var ranks = List.filled(@junction_count(), u32(0))
  for rank in 0..@junction_count() {
    invariant every done in 0..rank {
      ranks.get(@junction_of(done)) is some(found)
        and found < rank
        and @junction_of(found) == @junction_of(done)
    }

    ranks[@junction_at(rank)] = u32(rank)
  }

  prove every junction, rank in ranks { rank < ranks.size and @junction_of(rank) == junction } by {
    prove @junction_of(@rank_of(junction)) == junction
  }

  ranks
}

pub spec fn Hierarchy.has_ranks(self, ranks: [u32]) -> Bool {
  ranks.size == @junction_count() and every junction, rank in ranks {
    rank < @junction_count() and @junction_of(rank) == junction
  }
}

// There are as many ranks as junctions, so no junction has a second one.
pub proof fn Hierarchy.ranks_are_all(self, ranks: [u32]) {
  require @has_ranks(ranks)
  claim every rank in 0..ranks.size { ranks.get(@junction_of(rank)) is some(same) and same == rank }

  pigeonhole_in_range(ranks, rank => Int(rank), 0, ranks.size)
}

pub fn Hierarchy.links_of(self, rank: Int) -> List<SectionLink> {
  proved require @is_laid_out(), 0 <= rank < @junction_count()
  claim never panics
  claim result == @row(rank)

  (section, row) = (rank / section_size, rank % section_size)
  (start, end) = @sections[section].span(row)
  List.filled_by(end - start, index => @sections[section].link_at(start + index))
}

pub fn Hierarchy.link_between(self, low: Int, high: Int) -> SectionLink? {
  proved require @is_well_formed(), 0 <= low < @junction_count()
  claim never panics
  claim if result is some(link) { link.to == high and @row(low).has(link) }
  claim result is not none or every link in @row(low) { link.to != high }

  proof @row_is_in_section(low)
  @sections[low / section_size].link_at(try @find_link(low, high))
}

// Returns where the link between two ranks is in the lower one's section.
pub inline fn Hierarchy.find_link(self, low: Int, high: Int) -> Int? {
  proved require @is_well_formed(), 0 <= low < @junction_count()
  claim never panics
  claim every at: Int {
    (result == at) == (@is_in_row(low, at) and @sections[low / section_size].tos[at] == high)
  }

  proof @row_is_in_section(low)
  section = @sections[low / section_size]
  (start, end) = section.span(low % section_size)

  index = start + section.tos[start..end].partition_point(to => to < high)
  if index < end and section.tos[index] == high { index } else { none }
}

// Returns where a row's links start and end.
pub inline fn Section.span(self, row: Int) -> (Int, Int) { (@starts.at(row), @starts.at(row + 1)) }

pub inline fn Section.via_at(self, index: Int) -> u32 {
  if @vias.is_empty() { no_junction } else { @vias[index] }
}

pub fn Section.link_at(self, index: Int) -> SectionLink {
  SectionLink { to: @tos[index], via: @via_at(index), seconds: @times.at(index) }
}
