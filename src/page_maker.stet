// Makes one page of a new overlay from the links that stay and those that are offered.
import parallel
import ./overlay { Overlay }
import ./page { Link, Page, Width, no_junction }
import ./page_offers { Offer, offered }
import ./rows {
  Entry, entries_of, entry_of, is_best_of, is_by_time, is_tidy, leads_to, renumbered, rows_of,
  are_ends,
}

part proofs/page_maker

// Longer rows are merged by way of a Map, instead of having each link inserted.
const max_inserted = 32

// A page with many more links than this is made in parts, since a dense graph may be a single page.
const links_per_part = 50_000

// The nodes of the last overlay whose rows make a new page. The first overlay has none.
pub data Survivors<W> { overlay: read Overlay<W>, nodes: [u32], new_numbers: [u32] }

pub spec fn Survivors.row<W: Width>(self, row: Int) -> [Entry] {
  node = @nodes.get(row) else return []
  renumbered(@overlay.row(node), @new_numbers)
}

// Each row's offers, chained together in order. A chain ends with an index that's past the last.
data Chains<W> { offers: [Offer<W>], firsts: List<Int>, nexts: List<Int> }

// Some rows that are being made, of which the last runs from `start` to `end`. `seen` has a bit for
// the low six bits of each node that this row leads to, which saves most searches for a doubled
// link.
type Draft<W> {
  links: List<Link<W>>,
  vias: List<u32>,
  ends: List<Int>,
  start: Size,
  end: Size,
  seen: u64,
}

// Whether each row, from the one numbered `first` on, is the best of its old links and its offers.
pub spec fn are_merged<W: Width>(
  made: [[Entry]],
  survivors: Survivors<W>?,
  offers: [Offer<W>],
  first: Int,
) -> Bool {
  every at, row in made {
    is_best_of(row, old_row(survivors, first + at) + offered(offers, first + at, 0))
  }
}

pub spec fn old_row<W: Width>(survivors: Survivors<W>?, row: Int) -> [Entry] {
  if survivors is some(kept) { kept.row(row) } else { [] }
}

pub spec fn are_tidy<W: Width>(survivors: Survivors<W>?) -> Bool {
  if survivors is some(kept) {
    every row in 0..kept.nodes.size { is_tidy(kept.row(row)) }
  }
}

// Of several links to one node, the quickest stays. In a tie, that's the old one, or else the first
// offered. Each row comes out in order of time, and then of where its links lead.
pub inline fn make_page<W: Width>(
  take junctions: List<u32>,
  offers: [Offer<W>],
  survivors: Survivors<W>?,
) -> Page<W> {
  proved require are_tidy(survivors)
  claim result.junctions == old junctions and result.is_laid_out()
  claim are_merged(result.rows(), survivors, offers, 0)

  row_count = junctions.size
  room = old_count(survivors, 0, row_count) + offers.size
  part_size = max(row_count / (1 + room / links_per_part), 1)
  chains = Chains.of(offers, row_count)
  drafts = parallel.filled_by(row_count.ceil_div(part_size), part => {
    (first, end) = (part * part_size, min((part + 1) * part_size, row_count))
    is_whole = part_size == row_count
    own_room = if is_whole {
      room
    } else {
      old_count(survivors, first, end) + chains.count(first, end)
    }

    make_draft(chains, first, end, own_room, survivors)
  })

  proof parts_join_up(drafts, drafts.size, part_size, row_count, survivors, offers)
  join(junctions, drafts)
}

// Returns the most old links that a range of rows can keep.
inline fn old_count<W: Width>(survivors: Survivors<W>?, first: Int, end: Int) -> Size {
  if survivors is some(kept) { kept.link_count(first, end) } else { 0 }
}

inline fn Chains.of<W: Width>(offers: [Offer<W>], row_count: Size) -> Chains<W> {
  claim result.offers == offers and result.firsts.size == row_count and result.is_linked()

  var firsts = List.filled(row_count, offers.size), nexts = List.filled(offers.size, 0)
  for index in reverse 0..offers.size {
    nexts[index] = replace(edit firsts[offers[index].row], index)
  }

  Chains { offers, firsts, nexts }
}

// Returns how many offers a range of rows has.
fn Chains.count<W: Width>(self, first: Int, end: Int) -> Size {
  var count = 0
  for head in @firsts[first..end] {
    var next = head
    while next < @nexts.size { (count, next) = (count + 1, @nexts[next]) }
  }

  count
}

inline fn make_draft<W: Width>(
  chains: Chains<W>,
  first: Int,
  end: Int,
  room: Size,
  survivors: Survivors<W>?,
) -> Draft<W> {
  proved require chains.is_linked(), are_tidy(survivors)
  claim result.is_done() and result.ends.size == end - first
  claim are_merged(result.rows(), survivors, chains.offers, first)

  var draft = Draft {
    links: List.filled(room, Link { to: 0, seconds: W.from(0) }),
    vias: List.filled(room, u32(0)),
    ends: List.filled(end - first, 0),
    start: 0,
    end: 0,
    seen: 0,
  }

  for row in first..end {
    invariant are_merged(
      rows_of(draft.all()[..draft.end], draft.ends[..row - first]),
      survivors,
      chains.offers,
      first,
    )

    spec done = draft.all()[..draft.end]
    spec ends = draft.ends[..row - first]
    (draft.start, draft.seen) = (draft.end, 0)
    if survivors is some(kept) { kept.add_row(row, edit draft) }
    prove draft.row() == old_row(survivors, row)
    draft.add_offers(chains, row)
    draft.ends[row - first] = draft.end
    proof rows.adds_a_row(done, ends, draft.row())
  }

  draft
}

inline fn Survivors.link_count<W: Width>(self, first: Int, end: Int) -> Size {
  @nodes[first..end].sum(node => @overlay.link_count(node))
}

// Adds the links of a row that stay, in order.
inline fn Survivors.add_row<W: Width>(self, row: Int, edit draft: Draft<W>) {
  proved require draft.is_open(), draft.row() == []
  claim draft.is_open() and draft.goes_on_from(old draft) and draft.row() == @row(row)
  claim 0 <= row < @nodes.size

  node = @nodes[row]
  spec entries = @overlay.row(node)
  spec var done = 0
  @overlay.each_link(node, (link, via) => {
    invariant draft.is_open() and draft.goes_on_from(old draft)
    invariant 0 <= done <= entries.size and draft.row() == renumbered(entries[..done], @new_numbers)

    prove entries[done] == entry_of(link, via)
    spec done += 1
    to = @new_numbers[link.to]
    draft.keep(Link { ..link, to }, via, stays: to != no_junction)
  })
}

inline fn Draft.add_offers<W: Width>(edit self, chains: Chains<W>, row: Int) {
  proved require chains.is_linked(), @is_open(), is_tidy(@row())
  claim @start <= @end <= @links.size == @vias.size and @goes_on_from(old self)
  claim is_best_of(@row(), (old self).row() + offered(chains.offers, row, 0))

  Chains { offers, firsts, nexts } = chains
  var next = firsts[row]
  spec var seen = @row()
  proof rows.is_its_own_best(seen)
  proof skips_nothing(offers, row, 0, next)
  while next < offers.size and @end - @start < max_inserted {
    invariant @is_open()
      and @goes_on_from(old self)
      and chains.is_at(row, next)
      and is_best_of(@row(), seen)
    invariant seen + offered(offers, row, next) == (old self).row() + offered(offers, row, 0)

    spec earlier = @row()
    proof chains.follows(row, next)
    @insert(offers[next])
    proof rows.stays_best(@row(), earlier, seen, [offers[next].entry()])
    spec seen = seen + [offers[next].entry()]
    next = nexts[next]
  }

  if next < offers.size {
    spec earlier = @row()
    prove entries_of(@links[@start..], @vias[@start..])[..@end - @start] == earlier
    @end = @start
      + merge_long_row(edit @links[@start..], edit @vias[@start..], @end - @start, chains, next)
    prove entries_of(@links[@start..], @vias[@start..])[..@end - @start] == @row()
    proof rows.stays_best(@row(), earlier, seen, offered(offers, row, next))
  }
}

simd fn join<W: Width>(take junctions: List<u32>, drafts: [Draft<W>]) -> Page<W> {
  proved require every draft in drafts { draft.is_done() }
  proved require all_rows(drafts, drafts.size).size == junctions.size
  claim result.junctions == old junctions and result.is_laid_out()
  claim result.rows() == all_rows(drafts, drafts.size)

  var starts: List<W> = [W.from(0)], links = List<Link<W>>(), vias = List<u32>()
  size = drafts.sum(draft => draft.end)
  starts.reserve_exact(junctions.size)
  links.reserve_exact(size)
  vias.reserve_exact(size)
  for count, draft in drafts {
    invariant starts.size > 0 and starts[0].int() == 0 and links.size == vias.size
    invariant rows_of(entries_of(links, vias), rows.ends_of(starts)) == all_rows(drafts, count)

    spec earlier = entries_of(links, vias)
    spec ends = rows.ends_of(starts)
    offset = links.size
    starts.extend(draft.ends.map(end => W.from(offset + end)))
    links.extend(draft.links[..draft.end])
    vias.extend(draft.vias[..draft.end])
    prove entries_of(links, vias) == earlier + draft.all()[..draft.end]
    proof rows.adds_rows(earlier, ends, draft.all()[..draft.end], draft.ends, rows.ends_of(starts))
  }

  Page { junctions, starts, links, vias }
}

// Adds an old link if it stays. That's hard to predict, so this doesn't branch on it.
inline fn Draft.keep<W: Width>(edit self, link: Link<W>, via: u32, stays: Bool) {
  proved require @is_open()
  claim @is_open() and @goes_on_from(old self)
  claim @row() == (old self).row() + if stays { [entry_of(link, via)] } else { [] }

  @put(@end, link, via)
  @seen |= bit_for(link)
  @end += Int(stays)
}

inline fn Draft.insert<W: Width>(edit self, offer: Offer<W>) {
  proved require @is_open(), is_tidy(@row())
  claim @is_open() and @goes_on_from(old self)
  claim is_best_of(@row(), (old self).row() + [offer.entry()])

  link = offer.link
  var at: Int = @end
  if @seen & bit_for(link) != 0 {
    at = @start
    while at < @end and @links[at].to != link.to {
      invariant @start <= at <= @end and every i in @start..at { @links[i].to != link.to }

      at += 1
    }

    if at < @end and @links[at].time() <= link.time() {
      prove @row()[at - @start].to == link.to
      proof ignores_the_slower(@row(), offer.entry())
      return
    }
  }

  spec before = self
  spec hole = at
  prove every i in 0..@row().size { (@row()[i].to == link.to) == (i == hole - @start) }
  proof keeps_its_bits(@seen, link.to)
  @end += Int(at == @end)
  @seen |= bit_for(link)
  spec opened = self
  while at > @start and goes_before(link, @links[at - 1]) {
    invariant identical(self, Draft { ..opened, links: @links, vias: @vias })
    invariant @links.size == @vias.size == before.links.size and (at == hole or hole < @links.size)
    invariant @start <= at <= hole and (at == hole or link.time() <= before.links[at].time())
    invariant every i in 0..@links.size {
      source = if at < i <= hole { i - 1 } else { i }
      @links[i] == before.links[source] and @vias[i] == before.vias[source]
    }

    @put(at, @links[at - 1], @vias[at - 1])
    at -= 1
  }

  @put(at, link, offer.via)
  proof inserts_the_best(before.row(), @row(), offer.entry(), at - @start, hole - @start)
}

inline fn Draft.put<W: Width>(edit self, at: Int, link: Link<W>, via: u32) {
  @links[at] = link
  @vias[at] = via
}

inline fn bit_for<W: Width>(link: Link<W>) -> u64 { u64(1) << Int(link.to & 63) }

inline fn goes_before<W: Width>(a: Link<W>, b: Link<W>) -> Bool {
  a.time() < b.time() or (a.time() == b.time() and a.to < b.to)
}

// Merges a chain of offers into the first `size` links, and returns how many links that makes.
fn merge_long_row<W: Width>(
  edit links: [Link<W>],
  edit vias: [u32],
  size: Size,
  chains: Chains<W>,
  first: Int,
) -> Size {
  proved require size <= links.size == vias.size, is_tidy(entries_of(links, vias)[..size])
  proved require chains.is_linked(), 0 <= first < chains.offers.size
  claim result <= links.size
    and is_best_of(
      entries_of(links, vias)[..result],
      entries_of(old links, old vias)[..size]
        + offered(chains.offers, chains.offers[first].row, first),
    )

  best = quickest_to_each(links[..size], vias, chains, first)

  // The old links that stay are still in order, so only the new ones have to be sorted.
  var old_count = 0, added = List<Contender<W>>()
  spec var done = 0
  for _, winner in best {
    invariant 0 <= old_count <= links.size and old_count + added.size == done
    invariant is_by_time(entries_of(links, vias)[..old_count])
    invariant every i in 0..old_count {
      every later in best.values()[done..] {
        not later.is_old or links[i].time() <= later.link.time()
      }
    }

    invariant is_permutation(
      entries_of(links, vias)[..old_count] + winners(added),
      winners(best.values()[..done]),
    )

    prove winners(best.values()[..done + 1]) == winners(best.values()[..done]) + [winner.entry()]
    spec done += 1
    if winner.is_old {
      spec kept = entries_of(links, vias)[..old_count]
      (links[old_count], vias[old_count]) = (winner.link, winner.via)
      old_count += 1
      prove entries_of(links, vias)[..old_count] == kept + [winner.entry()]
    } else {
      added.push(winner)
    }
  }

  added.sort_with((a, b) => goes_before(a.link, b.link))
  merge_in(edit links, edit vias, old_count, added)
  proof winners_are_best(
    entries_of(links, vias)[..best.size],
    best,
    entries_of(old links, old vias)[..size]
      + offered(chains.offers, chains.offers[first].row, first),
  )

  best.size
}

fn quickest_to_each<W: Width>(
  links: [Link<W>],
  vias: [u32],
  chains: Chains<W>,
  first: Int,
) -> Map<u32, Contender<W>> {
  proved require links.size <= vias.size, is_tidy(entries_of(links, vias))
  proved require chains.is_linked(), 0 <= first < chains.offers.size
  claim holds_the_best(
    result,
    entries_of(links, vias) + offered(chains.offers, chains.offers[first].row, first),
  )

  var best = Map<u32, Contender<W>>(), next = first
  best.reserve(links.size)
  for at, link in links {
    invariant best.size == at and every i in 0..at {
      best.keys()[i] == links[i].to
        and best.values()[i] == Contender { link: links[i], via: vias[i], is_old: true }
    }

    prove every i in 0..at {
      entries_of(links, vias)[i].to != entries_of(links, vias)[at].to
    }

    best[link.to] = Contender { link, via: vias[at], is_old: true }
  }

  spec row = Int(chains.offers[first].row)
  spec var seen = entries_of(links, vias)

  while chains.offers.get(next) is some(Offer { link, via, .. }) {
    invariant chains.is_at(row, next) and holds_the_best(best, seen)
    invariant seen + offered(chains.offers, row, next)
      == entries_of(links, vias) + offered(chains.offers, row, first)

    proof chains.follows(row, next)
    spec seen = seen + [entry_of(link, via)]
    challenger = Contender { link, via, is_old: false }
    edit holder = best.get_or_insert(link.to, challenger)
    if link.time() < holder.link.time() { holder = challenger }
    next = chains.nexts[next]
  }

  best
}

// Merges some links into the first `size`, from the back. Both lots are in order.
fn merge_in<W: Width>(edit links: [Link<W>], edit vias: [u32], size: Size, added: [Contender<W>]) {
  proved require size <= links.size == vias.size
  proved require is_by_time(entries_of(links, vias)[..size]), is_by_time(winners(added))
  claim size + added.size <= links.size and is_by_time(entries_of(links, vias)[..size + added.size])
  claim is_permutation(
    entries_of(links, vias)[..size + added.size],
    entries_of(old links, old vias)[..size] + winners(added),
  )

  spec olds = entries_of(links, vias)[..size]
  spec news = winners(added)
  spec var merged: [Entry] = []
  var old_count = size
  for index, winner in reverse added {
    while old_count > 0 and goes_before(winner.link, links[old_count - 1]) {
      invariant is_placed(entries_of(links, vias), olds[..old_count], old_count + index + 1, merged)

      proof takes_an_old_one(merged, olds, old_count, news, index + 1)
      old_count -= 1
      spec merged = [olds[old_count]] + merged
      (links[old_count + index + 1], vias[old_count + index + 1]) =
        (links[old_count], vias[old_count])
    }

    proof takes_a_new_one(merged, olds, old_count, news, index + 1)
    spec merged = [news[index]] + merged
    (links[old_count + index], vias[old_count + index]) = (winner.link, winner.via)
  }

  prove entries_of(links, vias)[..size + added.size] == olds[..old_count] + merged
  proof ends_merged(merged, olds, old_count, news)
}

data Contender<W> { link: Link<W>, via: u32, is_old: Bool }
