// A node's links as the claims see them, however they're stored. Nothing here is ever run.
import ./page { Link, Width, no_junction }

pub spec data Entry { to: Int, seconds: Int, via: Int }

pub spec fn entry_of<W: Width>(link: Link<W>, via: u32) -> Entry {
  Entry { to: link.to, seconds: link.time(), via }
}

// A page of roads alone has no `vias`.
pub spec fn entries_of<W: Width>(links: [Link<W>], vias: [u32]) -> [Entry] {
  opaque

  claim result.size == links.size
  claim every at in 0..links.size {
    result[at] == entry_of(links[at], vias.get(at) else no_junction)
  }

  range_list(0, links.size).map(at => entry_of(links[at], vias.get(at) else no_junction))
}

pub spec fn is_copy_of<W: Width>(links: [Link<W>], row: [Entry]) -> Bool {
  links.size == row.size and every at in 0..links.size {
    links[at].to == row[at].to and links[at].time() == row[at].seconds
  }
}

// Whether a row is in order of time, and leads to no node twice.
pub spec fn is_tidy(row: [Entry]) -> Bool {
  is_by_time(row) and row.all_distinct(entry => entry.to)
}

pub spec fn is_by_time(row: [Entry]) -> Bool {
  every j in 0..row.size {
    every i in 0..j { row[i].seconds <= row[j].seconds }
  }
}

// Whether a row has a link to a node that takes no longer than this.
pub spec fn leads_to(row: [Entry], to: Int, seconds: Int) -> Bool {
  any entry in row { entry.to == to and entry.seconds <= seconds }
}

// Whether a tidy row has the quickest of the candidates for each node, and nothing else.
pub spec fn is_best_of(row: [Entry], candidates: [Entry]) -> Bool {
  opaque

  claim if result { is_tidy(row) }

  is_tidy(row)
    and (every entry in row { candidates.has(entry) })
    and every candidate in candidates { leads_to(row, candidate.to, candidate.seconds) }
}

pub proof fn is_its_own_best(row: [Entry]) {
  require is_tidy(row)
  claim is_best_of(row, row)
}

// Candidates can be merged a few at a time.
pub proof fn stays_best(row: [Entry], earlier: [Entry], candidates: [Entry], more: [Entry]) {
  require is_best_of(earlier, candidates), is_best_of(row, earlier + more)
  claim is_best_of(row, candidates + more)
}

// Whether these can be where each row ends, in a list of this size.
pub spec fn are_ends(ends: [Int], size: Int) -> Bool {
  start_of(ends, ends.size) == size
    and every row, end in ends { 0 <= start_of(ends, row) <= end <= size }
}

pub spec fn start_of(ends: [Int], row: Int) -> Int { ends.get(row - 1) else 0 }

pub spec fn ends_of<W: Width>(starts: [W]) -> [Int] {
  range_list(1, max(starts.size, 1)).map(row => starts[row].int())
}

pub spec fn part_of(all: [Entry], start: Int, end: Int) -> [Entry] {
  if 0 <= start <= end <= all.size { all[start..end] } else { [] }
}

pub spec fn rows_of(all: [Entry], ends: [Int]) -> [[Entry]] {
  opaque

  claim result.size == ends.size
  claim every row, end in ends { result[row] == part_of(all, start_of(ends, row), end) }

  range_list(0, ends.size).map(row => part_of(all, start_of(ends, row), ends[row]))
}

pub proof fn adds_rows(all: [Entry], ends: [Int], more: [Entry], more_ends: [Int], joined: [Int]) {
  require are_ends(ends, all.size), are_ends(more_ends, more.size)
  require joined == ends + more_ends.map(end => all.size + end)
  claim are_ends(joined, all.size + more.size)
  claim rows_of(all + more, joined) == rows_of(all, ends) + rows_of(more, more_ends)
}

pub proof fn adds_a_row(all: [Entry], ends: [Int], row: [Entry]) {
  require are_ends(ends, all.size)
  claim are_ends(ends + [all.size + row.size], all.size + row.size)
  claim rows_of(all + row, ends + [all.size + row.size]) == rows_of(all, ends) + [row]
}

// The links that stay, with their nodes' new numbers.
pub spec fn renumbered(row: [Entry], new_numbers: [u32]) -> [Entry] {
  decreases row.size
  claim every entry in row {
    not stays(entry, new_numbers) or result.has(moved(entry, new_numbers))
  }

  claim every kept in result {
    any entry in row {
      stays(entry, new_numbers) and kept == moved(entry, new_numbers)
    }
  }

  last = row.last() else return []
  renumbered(row[..row.size - 1], new_numbers)
    + if stays(last, new_numbers) { [moved(last, new_numbers)] } else { [] }
}

pub spec fn stays(entry: Entry, new_numbers: [u32]) -> Bool {
  moved(entry, new_numbers).to != no_junction
}

pub spec fn moved(entry: Entry, new_numbers: [u32]) -> Entry {
  Entry { ..entry, to: new_numbers.get(entry.to) else no_junction }
}

pub spec fn moved_all(row: [Entry], new_numbers: [u32]) -> [Entry] {
  row.map(entry => moved(entry, new_numbers))
}

pub spec fn is_one_to_one(new_numbers: [u32]) -> Bool {
  every j in 0..new_numbers.size {
    every i in 0..j {
      new_numbers[i] == no_junction or new_numbers[i] != new_numbers[j]
    }
  }
}

pub proof fn stays_tidy(row: [Entry], new_numbers: [u32]) {
  require is_tidy(row), is_one_to_one(new_numbers)
  decreases row.size
  claim is_tidy(renumbered(row, new_numbers))

  if row.last() is some(last) { stays_tidy(row[..row.size - 1], new_numbers) }
}
