// The plain version of a hierarchy, which says which ones are sound. Its checks share no code with
// those in soundness.stet.
import crc
import ./hierarchy { Hierarchy, SectionLink, Section, section_size }
import ./numbers { Numbers }

pub const no_via: u32 = 0xffff_ffff

// Both lists are indexed by rank.
pub data PlainHierarchy { junctions: List<u32>, rows: List<List<SectionLink>> }

pub fn PlainHierarchy.is_sound(self) -> Bool {
  if @junctions.sorted() != List.filled_by(@rows.size, junction => u32(junction)) { return false }
  for rank, row in @rows {
    var previous = rank
    for link in row {
      if not (previous < link.to < @rows.size and @adds_up(rank, link)) { return false }
      previous = link.to
    }
  }

  true
}

fn PlainHierarchy.adds_up(self, rank: Int, link: SectionLink) -> Bool {
  if link.via == no_via { return 0 < link.seconds < 1 << 32 }
  if link.via >= rank or not 0 < link.seconds < 1 << 62 { return false }
  first = @rows[link.via].first_where(half => half.to == rank) else return false
  second = @rows[link.via].first_where(half => half.to == link.to) else return false
  first.seconds.checked_add(second.seconds) == link.seconds
}

pub fn PlainHierarchy.in_sections(self) -> Hierarchy {
  var sections = List<Section>()
  for first in 0..@rows.size by section_size {
    rows = @rows[first..].first_items(section_size)
    links = rows.flatten()
    var starts: List<Int> = [0]
    for at, row in rows { starts.push(starts[at] + row.size) }
    sections.push(Section {
      junctions: @junctions[first..].first_items(section_size),
      starts: Numbers.of(starts),
      tos: links.map(link => link.to),
      vias: links.map(link => link.via),
      times: Numbers.of(links.map(link => link.seconds)),
    })
  }

  Hierarchy { sections }
}

// A road from rank 1 to rank 2 by way of rank 0, and the shortcut that stands for it.
pub fn bend() -> PlainHierarchy {
  PlainHierarchy {
    junctions: [1, 0, 2],
    rows: [
      [
        SectionLink { to: 1, via: no_via, seconds: 4 },
        SectionLink { to: 2, via: no_via, seconds: 5 },
      ],
      [SectionLink { to: 2, via: 0, seconds: 9 }],
      [],
    ],
  }
}

// A ring of roads that's contracted in order, so each shortcut goes by way of the rank before.
pub fn ring(count: Size, seconds: Int) -> PlainHierarchy {
  last = u32(count - 1)
  rows = List.filled_by(count, rank => {
    var row = List<SectionLink>()
    if rank + 1 < last {
      row.push(SectionLink { to: u32(rank + 1), via: no_via, seconds })
    }

    via = if rank == 0 { no_via } else { u32(rank - 1) }
    if rank < last {
      row.push(SectionLink { to: last, via, seconds: (rank + 1) * seconds })
    }

    row
  })

  PlainHierarchy { junctions: List.filled_by(count, rank => last - u32(rank)), rows }
}

// Rank 0 is the hub of a star. The shortcut from 2 to 3 goes in and out of the spoke at 1.
pub fn doubling_back() -> PlainHierarchy {
  rows: List<List<(u32, u32, Int)>> = [
    [(1, no_via, 1), (2, no_via, 1), (3, no_via, 1)],
    [(2, 0, 2), (3, 0, 2)],
    [(3, 1, 4)],
    [],
  ]
  PlainHierarchy {
    junctions: [0, 1, 2, 3],
    rows: rows.map(row => row.map(((to, via, seconds)) => SectionLink { to, via, seconds })),
  }
}

pub fn PlainHierarchy.file(self) -> List<u8> {
  var file = copy "CYCLECH1".bytes
  file.put_le32(u32(@junctions.size))
  file.put_le64(u64(@rows.sum(row => row.size)))
  for rank, junction in @junctions {
    file.put_le32(junction)
    file.put_le32(u32(@rows[rank].size))
  }

  for link in @rows.flatten() {
    file.put_le32(link.to)
    file.put_le32(link.via)
    file.put_le_i64(link.seconds)
  }

  file.put_le32(crc.crc32(0, file))
  file
}
