// Why inserting links one at a time, or merging them by way of a Map, keeps the quickest.
part of page_maker

// Whether `next` is a row's first offer from `from` on.
spec fn is_next<W: Width>(offers: [Offer<W>], row: Int, from: Int, next: Int) -> Bool {
  0 <= from <= next <= offers.size
    and (next == offers.size or offers[next].row == row)
    and every at in from..next { offers[at].row != row }
}

spec fn Chains.is_linked<W: Width>(self) -> Bool {
  opaque
  @nexts.size == @offers.size
    and (every row, first in @firsts { is_next(@offers, row, 0, first) })
    and every at, next in @nexts { is_next(@offers, @offers[at].row, at + 1, next) }
}

proof fn skips_nothing<W: Width>(offers: [Offer<W>], row: Int, from: Int, next: Int) {
  require is_next(offers, row, from, next)
  decreases next - from
  claim offered(offers, row, from) == offered(offers, row, next)

  if from < next { skips_nothing(offers, row, from + 1, next) }
}

spec fn Chains.is_at<W: Width>(self, row: Int, at: Int) -> Bool { is_next(@offers, row, at, at) }

proof fn Chains.follows<W: Width>(self, row: Int, at: Int) {
  require @is_linked(), @is_at(row, at), at < @offers.size
  claim at < @nexts.size and @is_at(row, @nexts[at])
  claim offered(@offers, row, at) == [@offers[at].entry()] + offered(@offers, row, @nexts[at])

  skips_nothing(@offers, row, at + 1, @nexts[at])
}

spec fn Draft.all<W: Width>(self) -> [Entry] { entries_of(@links, @vias) }

// The row that's being made.
spec fn Draft.row<W: Width>(self) -> [Entry] {
  if @start <= @end <= @links.size { @all()[@start..@end] } else { [] }
}

spec fn Draft.is_open<W: Width>(self) -> Bool {
  @start <= @end <= @links.size == @vias.size
    and every at in @start..@end { has_bit(@seen, @links[at].to) }
}

spec fn has_bit(seen: u64, to: u32) -> Bool {
  opaque
  seen & (u64(1) << Int(to & 63)) != 0
}

proof fn keeps_its_bits(seen: u64, to: u32) {
  claim has_bit(seen | (u64(1) << Int(to & 63)), to)
  claim every other: u32 {
    not has_bit(seen, other) or has_bit(seen | (u64(1) << Int(to & 63)), other)
  }
}

// Whether only the row that's being made has changed.
spec fn Draft.goes_on_from<W: Width>(self, earlier: Draft<W>) -> Bool {
  @start == earlier.start
    and @ends == earlier.ends
    and @start <= @links.size == earlier.links.size
    and @all()[..@start] == earlier.all()[..@start]
}

// An entry goes in at `at`, and those up to `hole` move along, over any slower one to its node.
proof fn inserts_the_best(before: [Entry], after: [Entry], entry: Entry, at: Int, hole: Int) {
  require is_tidy(before), 0 <= at <= hole <= before.size, after.size == max(before.size, hole + 1)
  require every i in 0..after.size {
    after[i] == if i == at { entry } else if at < i <= hole { before[i - 1] } else { before[i] }
  }

  require every i in 0..before.size { (before[i].to == entry.to) == (i == hole) }
  require hole == before.size or entry.seconds < before[hole].seconds
  require at == 0 or before[at - 1].seconds <= entry.seconds
  require at == hole or entry.seconds <= before[at].seconds
  claim is_best_of(after, before + [entry])
}

proof fn ignores_the_slower(row: [Entry], entry: Entry) {
  require is_tidy(row), leads_to(row, entry.to, entry.seconds)
  claim is_best_of(row, row + [entry])
}

spec fn Contender.entry<W: Width>(self) -> Entry { entry_of(@link, @via) }

spec fn winners<W: Width>(contenders: [Contender<W>]) -> [Entry] {
  contenders.map(each => each.entry())
}

// Whether a Map has the quickest of the candidates for each node, and the old ones are in order.
spec fn holds_the_best<W: Width>(best: Map<u32, Contender<W>>, candidates: [Entry]) -> Bool {
  (every to, holder in best { holder.link.to == to and candidates.has(holder.entry()) })
    and (every candidate in candidates { holds_as_quick(best, candidate) })
    and are_old_in_order(best.values())
}

spec fn holds_as_quick<W: Width>(best: Map<u32, Contender<W>>, candidate: Entry) -> Bool {
  0 <= candidate.to <= u32.max_value()
    and best.get(u32(candidate.to)) is some(holder)
    and holder.link.time() <= candidate.seconds
}

spec fn are_old_in_order<W: Width>(contenders: [Contender<W>]) -> Bool {
  every j in 0..contenders.size {
    every i in 0..j {
      not (contenders[i].is_old and contenders[j].is_old)
        or contenders[i].link.time() <= contenders[j].link.time()
    }
  }
}

proof fn winners_are_best<W: Width>(
  row: [Entry],
  best: Map<u32, Contender<W>>,
  candidates: [Entry],
) {
  require holds_the_best(best, candidates),
    is_by_time(row),
    is_permutation(row, winners(best.values()))
  claim is_best_of(row, candidates)
}

// Whether `merged` has all but the first few of two lists, and goes after those.
spec fn is_merged(
  merged: [Entry],
  olds: [Entry],
  old_count: Int,
  news: [Entry],
  new_count: Int,
) -> Bool {
  opaque

  claim if result { merged.size == olds.size - old_count + news.size - new_count }

  0 <= old_count <= olds.size
    and 0 <= new_count <= news.size
    and merged.size == olds.size - old_count + news.size - new_count
    and is_by_time(olds)
    and is_by_time(news)
    and is_by_time(merged)
    and is_permutation(merged, olds[old_count..] + news[new_count..])
    and (merged.size == 0 or old_count == 0 or olds[old_count - 1].seconds <= merged[0].seconds)
    and (merged.size == 0 or new_count == 0 or news[new_count - 1].seconds <= merged[0].seconds)
}

spec fn is_placed(all: [Entry], front: [Entry], at: Int, back: [Entry]) -> Bool {
  front.size <= all.size
    and (every i in 0..front.size { all[i] == front[i] })
    and (back.size == 0
      or 0 <= at
        and at + back.size <= all.size
        and every i in at..at + back.size { all[i] == back[i - at] })
}

proof fn takes_an_old_one(
  merged: [Entry],
  olds: [Entry],
  old_count: Int,
  news: [Entry],
  new_count: Int,
) {
  require is_merged(merged, olds, old_count, news, new_count), old_count > 0, new_count > 0
  require news[new_count - 1].seconds <= olds[old_count - 1].seconds
  claim is_merged([olds[old_count - 1]] + merged, olds, old_count - 1, news, new_count)
}

proof fn takes_a_new_one(
  merged: [Entry],
  olds: [Entry],
  old_count: Int,
  news: [Entry],
  new_count: Int,
) {
  require is_merged(merged, olds, old_count, news, new_count), new_count > 0
  require old_count == 0 or olds[old_count - 1].seconds <= news[new_count - 1].seconds
  claim is_merged([news[new_count - 1]] + merged, olds, old_count, news, new_count - 1)
}

proof fn ends_merged(merged: [Entry], olds: [Entry], old_count: Int, news: [Entry]) {
  require is_merged(merged, olds, old_count, news, 0)
  claim is_by_time(olds[..old_count] + merged)
    and is_permutation(olds[..old_count] + merged, olds + news)
}

spec fn Draft.is_done<W: Width>(self) -> Bool {
  @end <= @links.size == @vias.size and are_ends(@ends, @end)
}

spec fn Draft.rows<W: Width>(self) -> [[Entry]] { rows_of(@all()[..min(@end, @links.size)], @ends) }

// The rows of the first few drafts.
spec fn all_rows<W: Width>(drafts: [Draft<W>], count: Int) -> [[Entry]] {
  decreases count

  if not 0 < count <= drafts.size { return [] }
  all_rows(drafts, count - 1) + drafts[count - 1].rows()
}

proof fn parts_join_up<W: Width>(
  drafts: [Draft<W>],
  count: Int,
  part_size: Int,
  row_count: Int,
  survivors: Survivors<W>?,
  offers: [Offer<W>],
) {
  require 0 <= count <= drafts.size, part_size > 0, row_count >= 0
  require every part, draft in drafts {
    draft.ends.size == min((part + 1) * part_size, row_count) - part * part_size
      and are_merged(draft.rows(), survivors, offers, part * part_size)
  }

  decreases count
  claim all_rows(drafts, count).size == min(count * part_size, row_count)
  claim are_merged(all_rows(drafts, count), survivors, offers, 0)

  if count > 0 {
    parts_join_up(drafts, count - 1, part_size, row_count, survivors, offers)
  }
}
