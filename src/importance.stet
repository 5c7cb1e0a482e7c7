// Decides which nodes a round contracts. This sets how good the hierarchy is, but any choice in
// which no two nodes are neighbors gives the right routes.
//
// A node is important if contracting it would add many shortcuts for the links that it removes, or
// if many levels of contracted nodes already lie below it, which is its depth. Counting those
// shortcuts takes a search from each link, but the count is only needed to compare neighbors. So
// each search narrows a range, and no more are run once the ranges settle who goes first.
import parallel
import splitmix
import ./batches
import ./overlay { Overlay }
import ./page { Width }
import ./witness { Searcher }

// The importance of one level of depth, and of one shortcut for each link that's removed.
const unit = 1000

// Trying every pair of a hub's links would take too long, and it will be contracted late anyway.
const max_tried_links = 256

// `unit` over each number of links, with 32 bits after the point, which saves a division.
const shares: List<Int> =
  List.filled_by(max_tried_links + 1, links => { (unit << 32).ceil_div(max(links, 1)) })

// What's been learned about a node since its links last changed.
pub data Estimate {
  depth: u32 = 0,
  searched: u8 = 0,    // the last source that has been searched from
  shortcuts: u16 = 0,  // how many those searches called for
  hopeless: u8 = 0,    // a bit for each of the first sources, if it's sure to have no witnesses
}

// Forgets the searches, since a neighbor has been contracted at the depth `above`.
pub inline fn Estimate.start_again(edit self, above: u32) {
  self = Estimate { depth: max(@depth, above + 1) }
}

pub inline fn Estimate.is_hopeless(self, source: Int) -> Bool {
  source <= 8 and (@hopeless >> (source - 1)) & 1 == 1
}

pub inline fn Estimate.is_exact(self, link_count: Int) -> Bool {
  (@searched >= link_count - 1) | (link_count > max_tried_links)
}

// The importance if every search that's left finds all its witnesses.
inline fn Estimate.least(self, link_count: Int) -> Int {
  importance(@depth, @shortcuts, link_count)
}

// The importance if they find none.
inline fn Estimate.most(self, link_count: Int) -> Int {
  untried = pairs(link_count) - pairs(Int(@searched) + 1)
  importance(@depth, @shortcuts + untried, link_count)
}

inline fn pairs(count: Int) -> Int { (count * (count - 1)) >> 1 }

inline fn importance(depth: Int, shortcuts: Int, link_count: Int) -> Int {
  if link_count > max_tried_links { return unit * depth + unit / 2 * (link_count - 1) }
  unit * depth + ((shortcuts * shares[link_count]) >> 32)
}

// Runs the node's next search.
inline fn Estimate.narrow<W: Width>(
  edit self,
  overlay: Overlay<W>,
  node: u32,
  edit searcher: Searcher,
) {
  @searched += 1
  source = Int(@searched)
  found = searcher.search(overlay, node, source, _ => false)
  @shortcuts += u16(found.unwitnessed)
  if source <= 8 and found.is_complete {
    @hopeless |= u8(Int(found.unwitnessed == source) << (source - 1))
  }
}

pub inline fn Estimate.make_exact<W: Width>(
  edit self,
  overlay: Overlay<W>,
  node: u32,
  edit searcher: Searcher,
) {
  while not @is_exact(overlay.link_count(node)) { @narrow(overlay, node, edit searcher) }
}

// Returns whether each node is chosen, which it is if it goes before all of its neighbors.
pub fn choose<W: Width>(
  overlay: Overlay<W>,
  edit estimates: [Estimate],
  witness_limit: Size,
) -> List<Bool> {
  tested claim result.size == overlay.node_count

  // No two neighbors are both chosen, whatever their importances are.
  tested claim every a in 0..result.size {
    every b in 0..result.size {
      not (result[a] and result[b] and has_link(overlay, a, b) and has_link(overlay, b, a))
    }
  }

  bounds = batches.bounds(overlay.node_count)
  is_candidate = parallel
    .map_parts(edit estimates, bounds, (batch, edit part) => {
      find_candidates(overlay, bounds[batch], edit part, witness_limit)
    })
    .flatten()

  parallel.filled_by(overlay.node_count, node => {
    is_candidate[node]
      and overlay.links_of(u32(node))
        .all(link => goes_before(overlay, estimates, u32(node), link.to))
  })
}

// Ties go by a scrambled junction number. By the plain number, a road of equal junctions would lose
// only the one at its end in each round. No two numbers scramble alike, so a round always has a
// node that goes before all the others.
inline fn goes_before<W: Width>(
  overlay: Overlay<W>,
  estimates: [Estimate],
  a: u32,
  b: u32,
) -> Bool {
  first = estimates[a].least(overlay.link_count(a))
  second = estimates[b].least(overlay.link_count(b))
  first < second + Int(splitmix.mix(overlay.junctions[a]) < splitmix.mix(overlay.junctions[b]))
}

spec fn has_link<W: Width>(overlay: Overlay<W>, from: Int, to: Int) -> Bool {
  any link in overlay.links_of(u32(from)) { link.to == to }
}

// Bounds on a node's place in the order. Each is an importance, followed by the top bits of the
// number that breaks its ties.
data Range { low: Int, high: Int }

const tie_bits = 20

inline fn range_of<W: Width>(overlay: Overlay<W>, node: u32, estimate: Estimate) -> Range {
  tie = Int(splitmix.mix(overlay.junctions[node]) >> (64 - tie_bits))
  link_count = overlay.link_count(node)
  Range {
    low: (estimate.least(link_count) << tie_bits) | tie,
    high: (estimate.most(link_count) << tie_bits) | tie,
  }
}

// Returns whether each node of a batch may go before all of its neighbors. It narrows the estimates
// until, for each such node and each of its neighbors, `goes_before` has its final answer.
fn find_candidates<W: Width>(
  overlay: Overlay<W>,
  first: Int,
  edit estimates: [Estimate],
  witness_limit: Size,
) -> List<Bool> {
  var searcher = Searcher.new(witness_limit)
  var ranges =
    List.filled_by(estimates.size, at => range_of(overlay, u32(first + at), estimates[at]))
  var is_candidate = List.filled(estimates.size, false)
  for at in 0..estimates.size {
    links = overlay.links_of(u32(first + at))
    loop {
      own = ranges[at]

      // The rival is the likeliest to go first, of the neighbors that may go before this node.
      var rival = at, rival_middle = Int.max_value(), lowest_high = Int.max_value()
      var is_on_border = false
      for link in links {
        other = link.to - first
        if not 0 <= other < ranges.size {
          is_on_border = true
          continue
        }

        Range { low, high } = ranges[other]
        middle = (low + high) | (Int.max_value() * Int(low > own.high))
        rival = if middle < rival_middle { other } else { rival }
        rival_middle = min(middle, rival_middle)
        lowest_high = min(high, lowest_high)
      }

      // Another batch can't ask for more about this node, so it has to be exact.
      var next = at
      if not (is_on_border and own.low < own.high) {
        is_beaten = lowest_high < own.low
        is_candidate[at] = not is_beaten
        if is_beaten | (rival == at) { break }
        next = if own.high - own.low >= ranges[rival].high - ranges[rival].low { at } else { rival }
        if ranges[next].low == ranges[next].high {
          // They tie in every bit that a range has, which is too rare to be worth saving searches.
          for link in links {
            if edit estimates.get(link.to - first) is some(estimate) {
              estimate.make_exact(overlay, link.to, edit searcher)
              ranges[link.to - first] = range_of(overlay, link.to, estimate)
            }
          }

          break
        }
      }

      estimates[next].narrow(overlay, u32(first + next), edit searcher)
      ranges[next] = range_of(overlay, u32(first + next), estimates[next])
    }
  }

  is_candidate
}
