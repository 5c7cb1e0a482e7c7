// Decides which nodes a round contracts. This sets how good the hierarchy is, but any choice in
// which no two nodes are neighbors gives the right routes.
import parallel
import splitmix
import ./overlay { Overlay }
import ./page { Width }
import ./witness { Searcher }

// The importance of one level of depth, and of one shortcut for each link that's removed.
const unit = 1000

// Trying every pair of a hub's links would take too long, and it will be contracted late anyway.
const max_tried_links = 256

// A node is important if contracting it would add many shortcuts for the links that it removes, or
// if many levels of contracted nodes already lie below it, which is its depth.
pub fn estimate<W: Width>(
  overlay: Overlay<W>,
  node: u32,
  depth: Int,
  edit searcher: Searcher,
) -> Int {
  removed = overlay.links_of(node).size
  var added = 0
  if removed > max_tried_links {
    added = removed * (removed - 1) / 2
  } else {
    searcher.each_shortcut(overlay, node, _ => false, (_, _) => { added += 1 })
  }

  unit * depth + unit * added / max(removed, 1)
}

// Returns whether each node is chosen, which it is if it goes before all of its neighbors.
pub fn choose<W: Width>(overlay: Overlay<W>, importances: [Int]) -> List<Bool> {
  claim result.size == overlay.node_count

  // No two neighbors are both chosen, whatever their importances are.
  claim every a in 0..result.size {
    every b in 0..result.size {
      not (result[a] and result[b] and has_link(overlay, a, b) and has_link(overlay, b, a))
    }
  }

  parallel.filled_by(overlay.node_count, node => {
    overlay.links_of(u32(node))
      .all(link => goes_before(overlay.junctions, importances, node, link.to))
  })
}

// Ties go by a scrambled junction number. By the plain number, a road of equal junctions would lose
// only the one at its end in each round. No two numbers scramble alike, so a round always has a
// node that goes before all the others.
inline fn goes_before(junctions: [u32], importances: [Int], a: Int, b: Int) -> Bool {
  if importances[a] != importances[b] { return importances[a] < importances[b] }
  splitmix.mix(junctions[a]) < splitmix.mix(junctions[b])
}

spec fn has_link<W: Width>(overlay: Overlay<W>, from: Int, to: Int) -> Bool {
  any link in overlay.links_of(u32(from)) { link.to == to }
}
