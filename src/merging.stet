// Makes a page of the next round's graph from the links that stay and those that were proposed.
import ./page { Link, Page, Width }

// Longer rows are merged by way of a Map, instead of having each link inserted.
const max_inserted = 32

// A link that's proposed for one row of a page.
pub data Offer<W> { row: u32, via: u32, link: Link<W> }

// A page that's being made, whose last row runs from `start` to `end`. `seen` has a bit for the low
// six bits of each node that this row leads to, which saves most searches for a doubled link.
pub type Draft<W> { links: List<Link<W>>, vias: List<u32>, start: Size, end: Size, seen: u64 }

// `keep_old` adds a row's old links in order, of which there are at most `old_count` in all. Of
// several links to one node, the quickest stays. In a tie, that's the old one, or else the first
// offered. Each row comes out in order of time, and then of where its links lead.
pub inline fn make_page<W: Width>(
  take junctions: List<u32>,
  offers: [Offer<W>],
  old_count: Size,
  keep_old: fn(Int, edit Draft<W>),
) -> Page<W> {
  // Each row's offers are chained together, in order.
  var firsts = List.filled(junctions.size, offers.size), nexts = List.filled(offers.size, 0)
  for index in reverse 0..offers.size {
    nexts[index] = replace(edit firsts[offers[index].row], index)
  }

  room = old_count + offers.size
  var starts = List.filled(junctions.size + 1, W.from(0))
  var draft = Draft {
    links: List.filled(room, Link { to: 0, seconds: W.from(0) }),
    vias: List.filled(room, u32(0)),
    start: 0,
    end: 0,
    seen: 0,
  }

  for row, first in firsts {
    (draft.start, draft.seen) = (draft.end, 0)
    keep_old(row, edit draft)

    var next = first
    while next < offers.size and draft.end - draft.start < max_inserted {
      draft.insert(offers[next])
      next = nexts[next]
    }

    if next < offers.size {
      draft.end = draft.start + merge_long_row(
        edit draft.links[draft.start..],
        edit draft.vias[draft.start..],
        draft.end - draft.start,
        offers,
        nexts,
        next,
      )
    }

    starts[row + 1] = W.from(draft.end)
  }

  Page { junctions, starts, links: draft.links[..draft.end], vias: draft.vias[..draft.end] }
}

// Adds an old link if it stays. That's hard to predict, so this doesn't branch on it.
pub inline fn Draft.keep<W: Width>(edit self, link: Link<W>, via: u32, stays: Bool) {
  @put(@end, link, via)
  @seen |= bit_for(link)
  @end += Int(stays)
}

inline fn Draft.insert<W: Width>(edit self, offer: Offer<W>) {
  link = offer.link
  var at: Int = @end
  if @seen & bit_for(link) != 0 {
    at = @start
    while at < @end and @links[at].to != link.to { at += 1 }
    if at < @end and @links[at].time() <= link.time() { return }
  }

  @end += Int(at == @end)
  @seen |= bit_for(link)
  while at > @start and goes_before(link, @links[at - 1]) {
    @put(at, @links[at - 1], @vias[at - 1])
    at -= 1
  }

  @put(at, link, offer.via)
}

inline fn Draft.put<W: Width>(edit self, at: Int, link: Link<W>, via: u32) {
  @links[at] = link
  @vias[at] = via
}

inline fn bit_for<W: Width>(link: Link<W>) -> u64 { u64(1) << Int(link.to & 63) }

inline fn goes_before<W: Width>(a: Link<W>, b: Link<W>) -> Bool {
  a.time() < b.time() or (a.time() == b.time() and a.to < b.to)
}

// Merges a chain of offers into the first `size` links, and returns how many links that makes.
fn merge_long_row<W: Width>(
  edit links: [Link<W>],
  edit vias: [u32],
  size: Size,
  offers: [Offer<W>],
  nexts: [Int],
  first: Int,
) -> Size {
  var best = Map<u32, Contender<W>>(), next = first
  best.reserve(size)
  for at, link in links[..size] {
    best[link.to] = Contender { link, via: vias[at], is_old: true }
  }

  while offers.get(next) is some(Offer { link, via, .. }) {
    offered = Contender { link, via, is_old: false }
    edit holder = best.get_or_insert(link.to, offered)
    if link.time() < holder.link.time() { holder = offered }
    next = nexts[next]
  }

  // The old links that stay are still in order, so only the new ones have to be sorted.
  var old_count = 0, added = List<Contender<W>>()
  for _, winner in best {
    if winner.is_old {
      (links[old_count], vias[old_count]) = (winner.link, winner.via)
      old_count += 1
    } else {
      added.push(winner)
    }
  }

  added.sort_with((a, b) => goes_before(a.link, b.link))
  for index, winner in reverse added {
    while old_count > 0 and goes_before(winner.link, links[old_count - 1]) {
      old_count -= 1
      (links[old_count + index + 1], vias[old_count + index + 1]) =
        (links[old_count], vias[old_count])
    }

    (links[old_count + index], vias[old_count + index]) = (winner.link, winner.via)
  }

  best.size
}

data Contender<W> { link: Link<W>, via: u32, is_old: Bool }
