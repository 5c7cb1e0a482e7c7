// Makes a page of the next round's graph from the links that stay and those that were proposed.
import parallel
import ./page { Link, Page, Width }

// Longer rows are merged by way of a Map, instead of having each link inserted.
const max_inserted = 32

// A page with many more links than this is made in parts, since a dense graph may be a single page.
const links_per_part = 50_000

// A link that's proposed for one row of a page.
pub data Offer<W> { row: u32, via: u32, link: Link<W> }

// Each row's offers, chained together in order. A chain ends with an index that's past the last.
data Chains<W> { offers: [Offer<W>], firsts: List<Int>, nexts: List<Int> }

// Some rows that are being made, of which the last runs from `start` to `end`. `seen` has a bit for
// the low six bits of each node that this row leads to, which saves most searches for a doubled
// link.
pub type Draft<W> {
  links: List<Link<W>>,
  vias: List<u32>,
  ends: List<Int>,
  start: Size,
  end: Size,
  seen: u64,
}

// `keep_old` adds a row's old links in order, and `old_count` gives the most that a range of rows
// can have. Of several links to one node, the quickest stays. In a tie, that's the old one, or else
// the first offered. Each row comes out in order of time, and then of where its links lead.
pub inline fn make_page<W: Width>(
  take junctions: List<u32>,
  offers: [Offer<W>],
  old_count: pure fn(Int, Int) -> Size,
  keep_old: pure fn(Int, edit Draft<W>),
) -> Page<W> {
  row_count = junctions.size
  room = old_count(0, row_count) + offers.size
  part_size = max(row_count / (1 + room / links_per_part), 1)
  var firsts = List.filled(row_count, offers.size), nexts = List.filled(offers.size, 0)
  for index in reverse 0..offers.size {
    nexts[index] = replace(edit firsts[offers[index].row], index)
  }

  chains = Chains { offers, firsts, nexts }
  drafts = parallel.filled_by(row_count.ceil_div(part_size), part => {
    (first, end) = (part * part_size, min((part + 1) * part_size, row_count))
    is_whole = part_size == row_count
    own_room = if is_whole { room } else { old_count(first, end) + chains.count(first, end) }
    make_draft(chains, first, end, own_room, keep_old)
  })

  join(junctions, drafts)
}

// Returns how many offers a range of rows has.
fn Chains.count<W: Width>(self, first: Int, end: Int) -> Size {
  var count = 0
  for head in @firsts[first..end] {
    var next = head
    while next < @nexts.size { (count, next) = (count + 1, @nexts[next]) }
  }

  count
}

inline fn make_draft<W: Width>(
  chains: Chains<W>,
  first: Int,
  end: Int,
  room: Size,
  keep_old: fn(Int, edit Draft<W>),
) -> Draft<W> {
  Chains { offers, firsts, nexts } = chains
  var draft = Draft {
    links: List.filled(room, Link { to: 0, seconds: W.from(0) }),
    vias: List.filled(room, u32(0)),
    ends: List.filled(end - first, 0),
    start: 0,
    end: 0,
    seen: 0,
  }

  for row in first..end {
    (draft.start, draft.seen) = (draft.end, 0)
    keep_old(row, edit draft)

    var next = firsts[row]
    while next < offers.size and draft.end - draft.start < max_inserted {
      draft.insert(offers[next])
      next = nexts[next]
    }

    if next < offers.size {
      draft.end = draft.start + merge_long_row(
        edit draft.links[draft.start..],
        edit draft.vias[draft.start..],
        draft.end - draft.start,
        chains,
        next,
      )
    }

    draft.ends[row - first] = draft.end
  }

  draft
}

simd fn join<W: Width>(take junctions: List<u32>, drafts: [Draft<W>]) -> Page<W> {
  var starts: List<W> = [W.from(0)], links = List<Link<W>>(), vias = List<u32>()
  size = drafts.sum(draft => draft.end)
  starts.reserve_exact(junctions.size)
  links.reserve_exact(size)
  vias.reserve_exact(size)
  for draft in drafts {
    offset = links.size
    starts.extend(draft.ends.map(end => W.from(offset + end)))
    links.extend(draft.links[..draft.end])
    vias.extend(draft.vias[..draft.end])
  }

  Page { junctions, starts, links, vias }
}

// Adds an old link if it stays. That's hard to predict, so this doesn't branch on it.
pub inline fn Draft.keep<W: Width>(edit self, link: Link<W>, via: u32, stays: Bool) {
  @put(@end, link, via)
  @seen |= bit_for(link)
  @end += Int(stays)
}

inline fn Draft.insert<W: Width>(edit self, offer: Offer<W>) {
  link = offer.link
  var at: Int = @end
  if @seen & bit_for(link) != 0 {
    at = @start
    while at < @end and @links[at].to != link.to { at += 1 }
    if at < @end and @links[at].time() <= link.time() { return }
  }

  @end += Int(at == @end)
  @seen |= bit_for(link)
  while at > @start and goes_before(link, @links[at - 1]) {
    @put(at, @links[at - 1], @vias[at - 1])
    at -= 1
  }

  @put(at, link, offer.via)
}

inline fn Draft.put<W: Width>(edit self, at: Int, link: Link<W>, via: u32) {
  @links[at] = link
  @vias[at] = via
}

inline fn bit_for<W: Width>(link: Link<W>) -> u64 { u64(1) << Int(link.to & 63) }

inline fn goes_before<W: Width>(a: Link<W>, b: Link<W>) -> Bool {
  a.time() < b.time() or (a.time() == b.time() and a.to < b.to)
}

// Merges a chain of offers into the first `size` links, and returns how many links that makes.
fn merge_long_row<W: Width>(
  edit links: [Link<W>],
  edit vias: [u32],
  size: Size,
  chains: Chains<W>,
  first: Int,
) -> Size {
  var best = Map<u32, Contender<W>>(), next = first
  best.reserve(size)
  for at, link in links[..size] {
    best[link.to] = Contender { link, via: vias[at], is_old: true }
  }

  while chains.offers.get(next) is some(Offer { link, via, .. }) {
    offered = Contender { link, via, is_old: false }
    edit holder = best.get_or_insert(link.to, offered)
    if link.time() < holder.link.time() { holder = offered }
    next = chains.nexts[next]
  }

  // The old links that stay are still in order, so only the new ones have to be sorted.
  var old_count = 0, added = List<Contender<W>>()
  for _, winner in best {
    if winner.is_old {
      (links[old_count], vias[old_count]) = (winner.link, winner.via)
      old_count += 1
    } else {
      added.push(winner)
    }
  }

  added.sort_with((a, b) => goes_before(a.link, b.link))
  for index, winner in reverse added {
    while old_count > 0 and goes_before(winner.link, links[old_count - 1]) {
      old_count -= 1
      (links[old_count + index + 1], vias[old_count + index + 1]) =
        (links[old_count], vias[old_count])
    }

    (links[old_count + index], vias[old_count + index]) = (winner.link, winner.via)
  }

  best.size
}

data Contender<W> { link: Link<W>, via: u32, is_old: Bool }
