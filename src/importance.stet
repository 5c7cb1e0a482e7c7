// Decides which nodes a round contracts. This sets how good the hierarchy is, but any choice in
// which no two nodes are neighbors gives the right routes.
//
// A node is important if contracting it would add many shortcuts for the links that it removes, or
// if many levels of contracted nodes already lie below it, which is its depth. Counting those
// shortcuts takes a search from each link, but the count is only needed to compare neighbors. So
// each search narrows a range, and no more are run once the ranges settle who goes first.
import parallel
import splitmix
import ./overlay { Overlay }
import ./page { Link, Width }
import ./window { Window }
import ./witness { Searcher }

// The importance of one level of depth, and of one shortcut for each link that's removed.
const unit = 1000

// Trying every pair of a hub's links would take too long, and it will be contracted late anyway.
const max_tried_links = 256

// `unit` over each number of links, with 32 bits after the point, which saves a division.
const shares: List<Int> =
  List.filled_by(max_tried_links + 1, links => { (unit << 32).ceil_div(max(links, 1)) })

// What's been learned about a node since its links last changed.
pub data Estimate {
  depth: u32 = 0,
  searched: u8 = 0,    // the last source that has been searched from
  shortcuts: u16 = 0,  // how many those searches called for
  hopeless: u8 = 0,    // a bit for each of the first sources, if it's sure to have no witnesses
}

// Forgets the searches, since a neighbor has been contracted at the depth `above`.
pub inline fn Estimate.start_again(edit self, above: u32) {
  self = Estimate { depth: max(@depth, above + 1) }
}

pub inline fn Estimate.is_hopeless(self, source: Int) -> Bool {
  source <= 8 and (@hopeless >> (source - 1)) & 1 == 1
}

pub inline fn Estimate.is_exact(self, link_count: Int) -> Bool {
  (@searched >= link_count - 1) | (link_count > max_tried_links)
}

// The importance if every search that's left finds all its witnesses.
inline fn Estimate.least(self, link_count: Int) -> Int {
  importance(@depth, @shortcuts, link_count)
}

// The importance if they find none.
inline fn Estimate.most(self, link_count: Int) -> Int {
  untried = pairs(link_count) - pairs(Int(@searched) + 1)
  importance(@depth, @shortcuts + untried, link_count)
}

// The least and the most that a node's importance may be.
data Range { least: Int, most: Int }

inline fn Estimate.range(self, link_count: Int) -> Range {
  Range { least: @least(link_count), most: @most(link_count) }
}

inline fn Range.width(self) -> Int { @most - @least }

// `tie` is 1 if this node would win a tie, and otherwise 0.
inline fn Range.may_go_before(self, other: Range, tie: Int) -> Bool { @least < other.most + tie }
inline fn Range.must_go_before(self, other: Range, tie: Int) -> Bool { @most < other.least + tie }

inline fn pairs(count: Int) -> Int { (count * (count - 1)) >> 1 }

inline fn importance(depth: Int, shortcuts: Int, link_count: Int) -> Int {
  if link_count > max_tried_links { return unit * depth + unit / 2 * (link_count - 1) }
  unit * depth + ((shortcuts * shares[link_count]) >> 32)
}

// Runs the node's next search.
inline fn Estimate.narrow<W: Width>(
  edit self,
  overlay: Overlay<W>,
  node: u32,
  edit searcher: Searcher,
) {
  @searched += 1
  source = Int(@searched)
  found = searcher.search(overlay, node, source, _ => false)
  @shortcuts += u16(found.unwitnessed)
  if source <= 8 and found.is_complete {
    @hopeless |= u8(Int(found.unwitnessed == source) << (source - 1))
  }
}

pub inline fn Estimate.make_exact<W: Width>(
  edit self,
  overlay: Overlay<W>,
  node: u32,
  edit searcher: Searcher,
) {
  while not @is_exact(overlay.link_count(node)) { @narrow(overlay, node, edit searcher) }
}

// Returns whether each node is chosen, which it is if it goes before all of its neighbors.
pub fn choose<W: Width>(
  overlay: Overlay<W>,
  edit window: Window,
  edit estimates: [Estimate],
  witness_limit: Size,
) -> List<Bool> {
  require estimates.size == overlay.node_count

  tested claim result.size == overlay.node_count

  // No two neighbors are both chosen, whatever their importances are.
  tested claim every a in 0..result.size {
    every b in 0..result.size {
      not (result[a] and result[b] and has_link(overlay, a, b) and has_link(overlay, b, a))
    }
  }

  choices = window.map_batches(overlay, edit estimates, (view, first, edit part) => {
    choose_in_batch(overlay, view, first, edit part, witness_limit)
  })

  var is_chosen = List<Bool>(), bounds: List<Int> = [0]
  is_chosen.reserve_exact(overlay.node_count)
  for choice in choices {
    is_chosen.extend(choice.is_chosen)
    bounds.push(is_chosen.size)
  }

  // Both ends of a link between batches have exact estimates.
  parallel.parts(edit is_chosen, bounds, (batch, edit part) => {
    for node in choices[batch].on_border {
      own = estimates[node].least(overlay.link_count(node))
      part[node - bounds[batch]] = overlay.links_of(node).all(link => {
        other = estimates[link.to].least(overlay.link_count(link.to))
        own < other + Int(wins_tie(overlay.junctions, node, link.to))
      })
    }
  })

  is_chosen
}

// Ties go by a scrambled junction number. By the plain number, a road of equal junctions would lose
// only the one at its end in each round. No two numbers scramble alike, so a round always has a
// node that goes before all the others.
inline fn wins_tie(junctions: [u32], a: u32, b: u32) -> Bool {
  splitmix.mix(junctions[a]) < splitmix.mix(junctions[b])
}

spec fn has_link<W: Width>(overlay: Overlay<W>, from: Int, to: Int) -> Bool {
  any link in overlay.links_of(u32(from)) { link.to == to }
}

// Which of a batch's nodes go before all their neighbors in that batch, and which of those have
// neighbors in another.
data Choice { is_chosen: List<Bool>, on_border: List<u32> }

simd fn choose_in_batch<W: Width>(
  overlay: Overlay<W>,
  window: Window,
  first: Size,
  edit estimates: [Estimate],
  witness_limit: Size,
) -> Choice {
  var searcher = Searcher.new(window, witness_limit), on_border = List<u32>()
  var is_chosen = List.filled(estimates.size, true)
  var ranges =
    List.filled_by(estimates.size, at => estimates[at].range(overlay.link_count(u32(first + at))))
  for at in 0..estimates.size {
    node = u32(first + at)
    links = overlay.links_of(node)
    is_on_border = overlay.may_lead_outside(node, first, first + estimates.size)
      and links.any(link => not 0 <= link.to - first < estimates.size)

    // Another batch can't ask for more about this node.
    if is_on_border {
      estimates[at].make_exact(overlay, node, edit searcher)
      ranges[at] = estimates[at].range(links.size)
    }

    if not is_chosen[at] { continue }

    // Most nodes lose, so it's cheapest to start with the neighbor that's likeliest to win.
    start = likeliest_winner(first, ranges, links)
    for turn in start..start + links.size {
      rival = links[if turn < links.size { turn } else { turn - links.size }].to - first
      if not 0 <= rival < estimates.size { continue }

      // The wider of the two ranges is narrowed until they don't overlap.
      tie = Int(wins_tie(overlay.junctions, node, u32(first + rival)))
      while ranges[at].may_go_before(ranges[rival], tie) {
        if ranges[at].must_go_before(ranges[rival], tie) { break }
        wider = if ranges[at].width() >= ranges[rival].width() { at } else { rival }
        estimates[wider].narrow(overlay, u32(first + wider), edit searcher)
        ranges[wider] = estimates[wider].range(overlay.link_count(u32(first + wider)))
      }

      if not ranges[at].may_go_before(ranges[rival], tie) {
        is_chosen[at] = false
        break
      }

      is_chosen[rival] = false
    }

    if is_on_border and is_chosen[at] { on_border.push(node) }
  }

  Choice { is_chosen, on_border }
}

// Returns which link leads to the node in this batch whose range has the lowest middle.
inline fn likeliest_winner<W: Width>(first: Size, ranges: [Range], links: [Link<W>]) -> Int {
  var best = 0, lowest = Int.max_value()
  for index, link in links {
    range = ranges.get(link.to - first) else continue
    middle = range.least + range.most
    best = if middle < lowest { index } else { best }
    lowest = min(middle, lowest)
  }

  best
}
