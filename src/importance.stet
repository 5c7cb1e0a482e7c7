// Decides which nodes a round contracts. This sets how good the hierarchy is, but any choice in
// which no two nodes are neighbors gives the right routes.
//
// A node is important if contracting it would add many shortcuts for the links that it removes, or
// if many levels of contracted nodes already lie below it, which is its depth. Counting those
// shortcuts takes a search from each link, but the count is only needed to compare neighbors. So
// each search narrows a range, and no more are run once the ranges settle who goes first.
import parallel
import splitmix
import ./batches
import ./graphs
import ./overlay { Overlay }
import ./page { Link, Width }
import ./window { Window }
import ./witness { Searcher, can_be_searched }

part proofs/importance

// The importance of one level of depth, and of one shortcut for each link that's removed.
const unit = 1000

// Trying every pair of a hub's links would take too long, and it will be contracted late anyway.
const max_tried_links = 256

// `unit` over each number of links, with 32 bits after the point, which saves a division.
const shares: List<Size> =
  List.filled_by(max_tried_links + 1, links => Size((unit << 32).ceil_div(max(links, 1))))

// What's been learned about a node since its links last changed.
pub data Estimate {
  depth: u32 = 0,
  searched: u8 = 0,    // the last source that has been searched from
  shortcuts: u16 = 0,  // how many those searches called for
  hopeless: u8 = 0,    // a bit for each of the first sources, if it's sure to have no witnesses
}

// Forgets the searches, since a neighbor has been contracted at the depth `above`.
pub inline fn Estimate.start_again(edit self, above: u32) {
  self = Estimate { depth: max(@depth, above + 1) }
}

pub inline fn Estimate.is_hopeless(self, source: Int) -> Bool {
  source <= 8 and (@hopeless >> (source - 1)) & 1 == 1
}

// Whether no search is left to run, so that the least and the most are the same.
pub inline fn Estimate.is_pinned_down(self, link_count: Int) -> Bool {
  (@searched >= link_count - 1) | (link_count > max_tried_links)
}

// The importance if every search that's left finds all its witnesses.
inline fn Estimate.least(self, link_count: Int) -> Int {
  claim result == @floor(link_count)

  importance(@depth, @shortcuts, link_count)
}

// The importance if they find none.
inline fn Estimate.most(self, link_count: Int) -> Int {
  claim result == @ceiling(link_count)

  untried = pairs(link_count) - pairs(Int(@searched) + 1)
  importance(@depth, @shortcuts + untried, link_count)
}

// The least and the most that a node's importance may be.
data Range { least: Int, most: Int } where least <= most

inline fn Estimate.range(self, link_count: Int) -> Range {
  Range { least: @least(link_count), most: @most(link_count) }
}

inline fn Range.width(self) -> Int { @most - @least }

// `tie` is 1 if this node would win a tie, and otherwise 0.
inline fn Range.may_go_before(self, other: Range, tie: Int) -> Bool { @least < other.most + tie }
inline fn Range.must_go_before(self, other: Range, tie: Int) -> Bool { @most < other.least + tie }

inline fn pairs(count: Int) -> Int { (count * (count - 1)) >> 1 }

inline fn importance(depth: Int, shortcuts: Int, link_count: Int) -> Int {
  claim result == exact_importance(depth, shortcuts, link_count)

  if link_count > max_tried_links { return unit * depth + unit / 2 * (link_count - 1) }
  unit * depth + ((shortcuts * shares[link_count]) >> 32)
}

// Runs the node's next search.
inline fn Estimate.narrow<W: Width>(
  edit self,
  overlay: Overlay<W>,
  node: u32,
  edit searcher: Searcher,
) {
  proved require searcher.serves(overlay, node, node + 1), @searched < overlay.row(node).size - 1
  claim @is_within(old self) and searcher.is_as_ready_as(old searcher)

  @searched += 1
  source = Int(@searched)
  found = searcher.search(overlay, node, source, _ => false)
  @shortcuts += u16(found.unwitnessed)
  if source <= 8 and found.is_complete {
    @hopeless |= u8(Int(found.unwitnessed == source) << (source - 1))
  }
}

pub inline fn Estimate.pin_down<W: Width>(
  edit self,
  overlay: Overlay<W>,
  node: u32,
  edit searcher: Searcher,
) {
  proved require searcher.serves(overlay, node, node + 1)
  claim @is_within(old self) and searcher.is_as_ready_as(old searcher)

  while not @is_pinned_down(overlay.link_count(node)) { @narrow(overlay, node, edit searcher) }
}

// Returns whether each node is chosen, which it is if it goes before all of its neighbors.
pub fn choose<W: Width>(
  overlay: Overlay<W>,
  edit window: Window,
  edit estimates: [Estimate],
  witness_limit: Size,
) -> List<Bool> {
  require estimates.size == overlay.node_count
  proved require can_be_searched(overlay), graphs.is_rising(overlay.junctions)
  proved require window.is_onto(overlay.graph())
  claim window.is_onto(overlay.graph())
  claim result.size == overlay.node_count

  // No link joins two chosen nodes, whatever their importances are. And something is chosen.
  claim overlay.graph().keeps_apart(result)
  claim result.size == 0 or result.has(true)

  var choices = List<Choice>(), bounds: List<Int> = [0]
  stages = window.stages(overlay.node_count)
  for stage in 1..stages.size {
    invariant are_choices(choices, overlay, bounds, estimates)
      and bounds[choices.size] == stages[stage - 1]

    window.serve(overlay, stages[stage - 1], stages[stage])
    starts = batches.bounds(stages[stage - 1], stages[stage])
    made = choose_in_stage(overlay, window, starts, edit estimates, witness_limit)

    choices.append(made)
    bounds.extend(starts[1..])
  }

  is_chosen = settle_borders(overlay, estimates, choices, bounds)
  prove every a in 0..is_chosen.size {
    every b in 0..is_chosen.size {
      not (is_chosen[a] and is_chosen[b] and are_neighbors(overlay, a, b))
    }
  } by {
    are_not_both_chosen(is_chosen, overlay, estimates, choices, bounds, a, b)
  }

  proof something_is_chosen(is_chosen, overlay, estimates, choices, bounds)
  proof twins_are_neighbors(overlay)
  is_chosen
}

fn choose_in_stage<W: Width>(
  overlay: Overlay<W>,
  window: Window,
  starts: [Int],
  edit estimates: [Estimate],
  witness_limit: Size,
) -> List<Choice> {
  proved require can_be_searched(overlay), estimates.size == overlay.node_count, starts.size >= 2
  proved require batches.are_bounds(starts, starts[0], starts[starts.size - 1])
  proved require window.serves(overlay.graph(), starts[0], starts[starts.size - 1])
  proved require 0 <= starts[0], starts[starts.size - 1] <= estimates.size
  claim result.size == starts.size - 1 and estimates[..starts[0]] == (old estimates)[..starts[0]]
  claim every batch, choice in result {
    choice.is_apart(overlay, starts[batch], starts[batch + 1])
      and choice.is_fair(overlay, starts[batch], estimates[starts[batch]..starts[batch + 1]])
  }

  parallel.map_parts(edit estimates, starts, (batch, edit part) => {
    choose_in_batch(overlay, window, starts[batch], edit part, witness_limit)
  })
}

// Both ends of a link between batches have estimates that are pinned down.
fn settle_borders<W: Width>(
  overlay: Overlay<W>,
  estimates: [Estimate],
  choices: [Choice],
  bounds: [Int],
) -> List<Bool> {
  proved require overlay.is_laid_out(), estimates.size == overlay.node_count
  proved require are_choices(choices, overlay, bounds, estimates)
  claim result.size == bounds[choices.size]
    and are_decided(result, overlay, estimates, choices, bounds)

  settled = parallel.filled_by(choices.size, batch => {
    choices[batch].settled(overlay, estimates, bounds[batch])
  })

  var is_chosen = List<Bool>()
  is_chosen.reserve_exact(overlay.node_count)
  for batch, part in settled {
    invariant is_chosen.size == bounds[batch]
      and are_decided(is_chosen, overlay, estimates, choices[..batch], bounds)

    is_chosen.extend(part)
  }

  is_chosen
}

fn Choice.settled<W: Width>(
  self,
  overlay: Overlay<W>,
  estimates: [Estimate],
  first: Int,
) -> List<Bool> {
  proved require overlay.is_laid_out(), estimates.size == overlay.node_count
  claim result.size == @is_chosen.size
  claim every node in first..first + result.size {
    @ends_as(overlay, estimates, first, node, result[node - first])
  }

  var is_chosen = copy @is_chosen
  for node in @on_border {
    is_chosen[node - first] = goes_first(overlay, estimates, node)
  }

  is_chosen
}

inline fn goes_first<W: Width>(overlay: Overlay<W>, estimates: [Estimate], node: u32) -> Bool {
  proved require overlay.is_laid_out(), estimates.size == overlay.node_count
  claim is_decided(overlay, estimates, node, result)

  own = estimates[node].least(overlay.link_count(node))
  proof ties_are_broken(overlay, node)
  for at, link in overlay.links_of(node) {
    invariant every entry in overlay.row(node)[..at] {
      goes_before(overlay, node, own, entry.to, floor_at(overlay, 0, estimates, entry.to))
    }

    other = estimates[link.to].least(overlay.link_count(link.to))
    if own >= other + Int(wins_tie(overlay, node, link.to)) { return false }
  }

  true
}

// Ties go by a scrambled junction number. By the plain number, a road of equal junctions would lose
// only the one at its end in each round. No two numbers scramble alike, so a round always has a
// node that goes before all the others.
inline fn wins_tie<W: Width>(overlay: Overlay<W>, a: u32, b: u32) -> Bool {
  claim result == (tie_key(overlay, a) < tie_key(overlay, b))

  splitmix.mix(overlay.junctions[a]) < splitmix.mix(overlay.junctions[b])
}

// Which of a batch's nodes go before all their neighbors in that batch, and which of those have
// neighbors in another.
data Choice { is_chosen: List<Bool>, on_border: List<u32> }

simd fn choose_in_batch<W: Width>(
  overlay: Overlay<W>,
  window: Window,
  first: Size,
  edit estimates: [Estimate],
  witness_limit: Size,
) -> Choice {
  proved require can_be_searched(overlay), first + estimates.size <= overlay.node_count
  proved require window.serves(overlay.graph(), first, first + estimates.size)
  claim result.is_apart(overlay, first, first + estimates.size)
    and result.is_fair(overlay, first, estimates)

  var searcher = Searcher.new(window, witness_limit), on_border = List<u32>()
  var is_chosen = List.filled(estimates.size, true)
  var ranges =
    List.filled_by(estimates.size, at => estimates[at].range(overlay.link_count(u32(first + at))))
  spec var winners = range_list(0, estimates.size)
  spec var has_won = range_list(0, estimates.size).map(_ => false)
  for at in 0..estimates.size {
    invariant are_ranges(ranges, overlay, first, estimates)
      and have_lost_fairly(overlay, first, is_chosen, ranges, winners)
    invariant searcher.serves(overlay, first, first + estimates.size)
    invariant are_apart(overlay, first, at, is_chosen, has_won, on_border)

    node = u32(first + at)
    links = overlay.links_of(node)
    is_on_border = overlay.may_lead_outside(node, first, first + estimates.size)
      and links.any(link => not 0 <= link.to - first < estimates.size)

    // Another batch can't ask for more about this node.
    if is_on_border {
      spec earlier = estimates[at]
      estimates[at].pin_down(overlay, node, edit searcher)
      proof estimates[at].narrows(earlier, links.size)
      ranges[at] = estimates[at].range(links.size)
    }

    if not is_chosen[at] { continue }

    // Most nodes lose, so it's cheapest to start with the neighbor that's likeliest to win.
    start = likeliest_winner(first, ranges, links)
    spec entered = is_chosen
    proof ties_are_broken(overlay, node)
    for turn in start..start + links.size {
      invariant are_ranges(ranges, overlay, first, estimates)
        and have_lost_fairly(overlay, first, is_chosen, ranges, winners)
      invariant every each in 0..is_chosen.size { entered[each] or not is_chosen[each] }
      invariant every index, link in links {
        not (start <= index < turn or index + links.size < turn)
          or is_chosen.get(link.to - first) != true
      }

      index = if turn < links.size { turn } else { turn - links.size }
      rival = links[index].to - first
      if not 0 <= rival < estimates.size { continue }

      wins = compare(overlay, first, at, rival, edit estimates, edit ranges, edit searcher)
      if not wins {
        is_chosen[at] = false
        spec winners = winners.with_item_at(at, rival)
        break
      }

      is_chosen[rival] = false
      spec winners = winners.with_item_at(rival, at)
    }

    spec has_won = has_won.with_item_at(at, is_chosen[at])
    if is_on_border and is_chosen[at] { on_border.push(node) }
  }

  choice = Choice { is_chosen, on_border }
  prove every node in first..first + estimates.size {
    not choice.is_candidate(first, node) or has_won[node - first]
  }

  choice
}

// Returns whether the node at `at` goes before its rival. The wider of their two ranges is narrowed
// until they don't overlap.
inline fn compare<W: Width>(
  overlay: Overlay<W>,
  first: Size,
  at: Int,
  rival: Int,
  edit estimates: [Estimate],
  edit ranges: [Range],
  edit searcher: Searcher,
) -> Bool {
  proved require searcher.serves(overlay, first, first + estimates.size),
    are_ranges(ranges, overlay, first, estimates)
  claim searcher.is_as_ready_as(old searcher)
  claim are_ranges(ranges, overlay, first, estimates) and have_narrowed(ranges, old ranges)
  claim if result {
    goes_before(overlay, first + at, ranges[at].most, first + rival, ranges[rival].least)
  } else {
    not goes_before(overlay, first + at, ranges[at].least, first + rival, ranges[rival].most)
  }

  tie = Int(wins_tie(overlay, u32(first + at), u32(first + rival)))
  while ranges[at].may_go_before(ranges[rival], tie) {
    invariant are_ranges(ranges, overlay, first, estimates) and have_narrowed(ranges, old ranges)

    if ranges[at].must_go_before(ranges[rival], tie) { return true }
    wider = if ranges[at].width() >= ranges[rival].width() { at } else { rival }
    spec earlier = estimates[wider]
    proof earlier.has_searches_left(overlay.row(first + wider).size)
    estimates[wider].narrow(overlay, u32(first + wider), edit searcher)
    proof estimates[wider].narrows(earlier, overlay.row(first + wider).size)
    ranges[wider] = estimates[wider].range(overlay.link_count(u32(first + wider)))
  }

  false
}

// Returns which link leads to the node in this batch whose range has the lowest middle.
inline fn likeliest_winner<W: Width>(first: Size, ranges: [Range], links: [Link<W>]) -> Int {
  claim 0 <= result <= links.size

  var best = 0, lowest = Int.max_value()
  for index, link in links {
    range = ranges.get(link.to - first) else continue
    middle = range.least + range.most
    best = if middle < lowest { index } else { best }
    lowest = min(middle, lowest)
  }

  best
}
