// Why comparing ranges, a batch at a time, chooses no two neighbors and yet chooses something.
part of importance

spec fn has_link<W: Width>(overlay: Overlay<W>, from: Int, to: Int) -> Bool {
  any entry in overlay.row(from) { entry.to == to }
}

spec fn are_neighbors<W: Width>(overlay: Overlay<W>, a: Int, b: Int) -> Bool {
  has_link(overlay, a, b) and has_link(overlay, b, a)
}

// Whether the order of nodes is strict. It is if no link is a loop, and no junction is repeated.
spec fn can_break_ties<W: Width>(overlay: Overlay<W>) -> Bool {
  opaque
  overlay.graph().is_two_way() and graphs.is_rising(overlay.junctions)
}

spec fn tie_key<W: Width>(overlay: Overlay<W>, node: Int) -> u64 {
  opaque
  splitmix.mix(overlay.junctions.get(node) else 0)
}

// Whether a node that's at most this important goes before one that's at least that important.
spec fn goes_before<W: Width>(overlay: Overlay<W>, a: Int, most: Int, b: Int, least: Int) -> Bool {
  most < least or (most == least and tie_key(overlay, a) < tie_key(overlay, b))
}

spec fn exact_importance(depth: Int, shortcuts: Int, link_count: Int) -> Int {
  opaque
  if link_count > max_tried_links { return unit * depth + unit / 2 * (link_count - 1) }
  unit * depth + (shortcuts * (shares.get(link_count) else 0)).floor_div(1 << 32)
}

spec fn Estimate.floor(self, link_count: Int) -> Int {
  exact_importance(@depth, @shortcuts, link_count)
}

spec fn Estimate.worst_case(self, link_count: Int) -> Int {
  @shortcuts + link_count * (link_count - 1) / 2 - (Int(@searched) + 1) * @searched / 2
}

spec fn Estimate.ceiling(self, link_count: Int) -> Int {
  exact_importance(@depth, @worst_case(link_count), link_count)
}

pub spec fn Estimate.is_within(self, earlier: Estimate) -> Bool {
  @depth == earlier.depth
    and @shortcuts >= earlier.shortcuts
    and @worst_case(0) <= earlier.worst_case(0)
}

proof fn Estimate.narrows(self, earlier: Estimate, link_count: Int) {
  require @is_within(earlier)
  claim @floor(link_count) >= earlier.floor(link_count)
    and @ceiling(link_count) <= earlier.ceiling(link_count)
}

spec fn Range.is_of(self, estimate: Estimate, link_count: Int) -> Bool {
  @least == estimate.floor(link_count) and @most == estimate.ceiling(link_count)
}

spec fn are_ranges<W: Width>(
  ranges: [Range],
  overlay: Overlay<W>,
  first: Int,
  estimates: [Estimate],
) -> Bool {
  ranges.size == estimates.size
    and every at, range in ranges { range.is_of(estimates[at], overlay.row(first + at).size) }
}

// Whether each node that has lost has a rival that's sure to go before it.
spec fn have_lost_fairly<W: Width>(
  overlay: Overlay<W>,
  first: Int,
  is_chosen: [Bool],
  ranges: [Range],
  winners: [Int],
) -> Bool {
  is_chosen.size == ranges.size == winners.size
    and (not can_break_ties(overlay) or every at, winner in winners {
      is_chosen[at]
        or (0 <= winner < ranges.size
          and goes_before(
            overlay,
            first + winner,
            ranges[winner].most,
            first + at,
            ranges[at].least,
          ))
    })
}

spec fn floor_at<W: Width>(
  overlay: Overlay<W>,
  first: Int,
  estimates: [Estimate],
  node: Int,
) -> Int {
  estimate = estimates.get(node - first) else return 0
  estimate.floor(overlay.row(node).size)
}

spec fn is_beaten<W: Width>(
  overlay: Overlay<W>,
  first: Int,
  estimates: [Estimate],
  node: Int,
) -> Bool {
  opaque
  any other in first..first + estimates.size {
    goes_before(
      overlay,
      other,
      floor_at(overlay, first, estimates, other),
      node,
      floor_at(overlay, first, estimates, node),
    )
  }
}

proof fn is_beaten_overall<W: Width>(
  overlay: Overlay<W>,
  estimates: [Estimate],
  first: Int,
  end: Int,
  node: Int,
) {
  require 0 <= first <= node < end <= estimates.size,
    is_beaten(overlay, first, estimates[first..end], node)
  claim is_beaten(overlay, 0, estimates, node)
}

// Whether a node may yet be chosen.
spec fn Choice.is_candidate(self, first: Int, node: Int) -> Bool {
  @is_chosen.get(node - first) == true or any listed in @on_border { listed == node }
}

spec fn Choice.is_apart<W: Width>(self, overlay: Overlay<W>, first: Int, end: Int) -> Bool {
  opaque

  claim if result { @is_chosen.size == end - first }

  @is_chosen.size == end - first
    and (every node in @on_border { first <= node < end })
    and (every a in first..end {
      every b in first..end {
        not (@is_candidate(first, a) and @is_candidate(first, b) and are_neighbors(overlay, a, b))
      }
    })
    and every a in first..end {
      not @is_chosen[a - first]
        or (any listed in @on_border { listed == a })
        or every entry in overlay.row(a) { first <= entry.to < end }
    }
}

spec fn Choice.is_fair<W: Width>(
  self,
  overlay: Overlay<W>,
  first: Int,
  estimates: [Estimate],
) -> Bool {
  opaque
  not can_break_ties(overlay) or every at, is_chosen in @is_chosen {
    is_chosen or is_beaten(overlay, first, estimates, first + at)
  }
}

spec fn are_choices<W: Width>(
  choices: [Choice],
  overlay: Overlay<W>,
  bounds: [Int],
  estimates: [Estimate],
) -> Bool {
  bounds.size == choices.size + 1 and bounds[0] == 0 and every batch, choice in choices {
    0 <= bounds[batch] <= bounds[batch + 1] <= bounds[choices.size] <= estimates.size
      and choice.is_apart(overlay, bounds[batch], bounds[batch + 1])
      and choice.is_fair(overlay, bounds[batch], estimates[bounds[batch]..bounds[batch + 1]])
  }
}

spec fn beats_its_neighbors<W: Width>(
  overlay: Overlay<W>,
  estimates: [Estimate],
  node: Int,
) -> Bool {
  opaque
  every entry in overlay.row(node) {
    goes_before(
      overlay,
      node,
      floor_at(overlay, 0, estimates, node),
      entry.to,
      floor_at(overlay, 0, estimates, entry.to),
    )
  }
}

// What becomes of a node that's on the border.
spec fn is_decided<W: Width>(
  overlay: Overlay<W>,
  estimates: [Estimate],
  node: Int,
  is_chosen: Bool,
) -> Bool {
  if is_chosen {
    beats_its_neighbors(overlay, estimates, node)
  } else {
    not can_break_ties(overlay) or is_beaten(overlay, 0, estimates, node)
  }
}

spec fn Choice.ends_as<W: Width>(
  self,
  overlay: Overlay<W>,
  estimates: [Estimate],
  first: Int,
  node: Int,
  is_chosen: Bool,
) -> Bool {
  if any listed in @on_border { listed == node } {
    is_decided(overlay, estimates, node, is_chosen)
  } else {
    @is_chosen.get(node - first) == is_chosen
  }
}

spec fn are_decided<W: Width>(
  is_chosen: [Bool],
  overlay: Overlay<W>,
  estimates: [Estimate],
  choices: [Choice],
  bounds: [Int],
) -> Bool {
  bounds.size > choices.size and every batch, choice in choices {
    every node in bounds[batch]..bounds[batch + 1] {
      0 <= node < is_chosen.size
        and choice.ends_as(overlay, estimates, bounds[batch], node, is_chosen[node])
    }
  }
}

proof fn are_not_both_chosen<W: Width>(
  is_chosen: [Bool],
  overlay: Overlay<W>,
  estimates: [Estimate],
  choices: [Choice],
  bounds: [Int],
  a: Int,
  b: Int,
) {
  require are_choices(choices, overlay, bounds, estimates),
    are_decided(is_chosen, overlay, estimates, choices, bounds)
  require bounds[choices.size] == is_chosen.size, 0 <= a < is_chosen.size, 0 <= b < is_chosen.size
  claim not (is_chosen[a] and is_chosen[b] and are_neighbors(overlay, a, b))

  if not (is_chosen[a] and is_chosen[b] and are_neighbors(overlay, a, b)) { return }
  is_compared_again(is_chosen, overlay, estimates, choices, bounds, a, b)
  is_compared_again(is_chosen, overlay, estimates, choices, bounds, b, a)
}

proof fn is_compared_again<W: Width>(
  is_chosen: [Bool],
  overlay: Overlay<W>,
  estimates: [Estimate],
  choices: [Choice],
  bounds: [Int],
  a: Int,
  b: Int,
) {
  require are_choices(choices, overlay, bounds, estimates),
    are_decided(is_chosen, overlay, estimates, choices, bounds)
  require bounds[choices.size] == is_chosen.size, 0 <= a < is_chosen.size, 0 <= b < is_chosen.size
  require is_chosen[a], is_chosen[b], are_neighbors(overlay, a, b)
  claim beats_its_neighbors(overlay, estimates, a)

  batch = batches.batch_of(bounds, a)
  (choice, first, end) = (choices[batch], bounds[batch], bounds[batch + 1])
  prove choice.is_candidate(first, a)
}

proof fn something_is_chosen<W: Width>(
  is_chosen: [Bool],
  overlay: Overlay<W>,
  estimates: [Estimate],
  choices: [Choice],
  bounds: [Int],
) {
  require are_choices(choices, overlay, bounds, estimates),
    are_decided(is_chosen, overlay, estimates, choices, bounds)
  require bounds[choices.size] == is_chosen.size == estimates.size
  claim if can_break_ties(overlay) and is_chosen.size > 0 { is_chosen.has(true) }

  if not (can_break_ties(overlay) and is_chosen.size > 0) { return }
  node = first_of_all(overlay, estimates, estimates.size)
  batch = batches.batch_of(bounds, node)
  (choice, first, end) = (choices[batch], bounds[batch], bounds[batch + 1])
  if not choice.is_chosen[node - first] { is_beaten_overall(overlay, estimates, first, end, node) }
}

spec fn first_of_all<W: Width>(overlay: Overlay<W>, estimates: [Estimate], count: Int) -> Int {
  require count > 0
  decreases count
  claim 0 <= result < count and every other in 0..count {
    not goes_before(
      overlay,
      other,
      floor_at(overlay, 0, estimates, other),
      result,
      floor_at(overlay, 0, estimates, result),
    )
  }

  if count == 1 { return 0 }
  (best, last) = (first_of_all(overlay, estimates, count - 1), count - 1)
  if goes_before(
    overlay,
    last,
    floor_at(overlay, 0, estimates, last),
    best,
    floor_at(overlay, 0, estimates, best),
  ) {
    last
  } else {
    best
  }
}

proof fn ties_are_broken<W: Width>(overlay: Overlay<W>, node: Int) {
  claim not can_break_ties(overlay) or every entry in overlay.row(node) {
    not 0 <= node < overlay.node_count
      or (0 <= entry.to < overlay.node_count
        and tie_key(overlay, node) != tie_key(overlay, entry.to))
  }

  if not (can_break_ties(overlay) and 0 <= node < overlay.node_count) { return }
  prove overlay.graph().row(node) == overlay.row(node)
  prove every entry in overlay.row(node) {
    tie_key(overlay, node) != tie_key(overlay, entry.to)
  } by {
    scrambles_apart(overlay.junctions[node], overlay.junctions[entry.to])
  }
}

// Each of the scrambler's steps can be undone.
proof fn scrambles_apart(a: u64, b: u64) {
  require a != b
  claim splitmix.mix(a) != splitmix.mix(b)

  (a1, b1) = (shifted_in(a, 30), shifted_in(b, 30))
  (a2, b2) = (a1 *% first_factor, b1 *% first_factor)
  (a3, b3) = (shifted_in(a2, 27), shifted_in(b2, 27))
  (a4, b4) = (a3 *% second_factor, b3 *% second_factor)
  shifts_are_undone(a)
  shifts_are_undone(b)
  products_differ(a1, b1)
  shifts_are_undone(a2)
  shifts_are_undone(b2)
  products_differ(a3, b3)
  shifts_are_undone(a4)
}

const first_factor: u64 = 0xbf58_476d_1ce4_e5b9
const second_factor: u64 = 0x94d0_49bb_1331_11eb

spec fn shifted_in(n: u64, bits: u8) -> u64 { n ^ (n >> (bits % 64)) }

spec fn shifted_out(n: u64, bits: u8) -> u64 {
  opaque
  n ^ (n >> (bits % 64)) ^ (n >> (2 * bits % 64))
}

proof fn shifts_are_undone(n: u64) {
  claim shifted_out(shifted_in(n, 27), 27) == n
  claim shifted_out(shifted_in(n, 30), 30) == n
  claim shifted_out(shifted_in(n, 31), 31) == n
}

proof fn products_differ(a: u64, b: u64) {
  require a != b
  claim a *% first_factor != b *% first_factor and a *% second_factor != b *% second_factor

  (first_inverse, second_inverse) = (0x96de_1b17_3f11_9089, 0x3196_42b2_d24d_8ec3)
  is_undone(a, first_factor, first_inverse, a *% first_factor)
  is_undone(b, first_factor, first_inverse, b *% first_factor)
  is_undone(a, second_factor, second_inverse, a *% second_factor)
  is_undone(b, second_factor, second_inverse, b *% second_factor)
}

proof fn is_undone(n: Int, factor: Int, inverse: Int, product: Int) {
  require 0 <= n < 1 << 64, factor > 0, inverse > 0
  require factor * inverse % (1 << 64) == 1, product == n * factor % (1 << 64)
  claim product * inverse % (1 << 64) == n
}

spec fn have_narrowed(ranges: [Range], earlier: [Range]) -> Bool {
  ranges.size == earlier.size and every at, range in ranges {
    earlier[at].least <= range.least and range.most <= earlier[at].most
  }
}

// `has_won` says which nodes were still chosen at the end of their own turns, of which `done` have
// been taken.
spec fn are_apart<W: Width>(
  overlay: Overlay<W>,
  first: Int,
  done: Int,
  is_chosen: [Bool],
  has_won: [Bool],
  on_border: [u32],
) -> Bool {
  has_won.size == is_chosen.size
    and (every at, won in has_won {
      if at < done { won or not is_chosen[at] } else { not won }
    })
    and (every node in on_border { has_won.get(node - first) == true })
    and (every at, won in has_won {
      not won or every entry in overlay.row(first + at) { is_chosen.get(entry.to - first) != true }
    })
    and (every a in 0..has_won.size {
      every b in 0..has_won.size {
        not (has_won[a] and has_won[b] and are_neighbors(overlay, first + a, first + b))
      }
    })
    and every at, won in has_won {
      not won
        or (any listed in on_border { listed == first + at })
        or every entry in overlay.row(first + at) { first <= entry.to < first + has_won.size }
    }
}

proof fn twins_are_neighbors<W: Width>(overlay: Overlay<W>) {
  claim not overlay.graph().is_two_way() or every node, row in overlay.graph().rows {
    every entry in row {
      0 <= entry.to < overlay.node_count and are_neighbors(overlay, node, entry.to)
    }
  }
}

proof fn Estimate.has_searches_left(self, link_count: Int) {
  require link_count >= 0, @floor(link_count) < @ceiling(link_count)
  claim @searched < link_count - 1
}
