// Builds a hierarchy in synchronous rounds.
//
// Nothing here knows how many threads there are. Each parallel step only reads the round's overlay,
// and its batches' results are joined in the order of the nodes, so timing can't show in the
// result.
import ./batches
import ./importance
import ./overlay { Overlay, Proposal, Proposals }
import ./page { AnyPage, Link, Page, Width }
import ./road_map { RoadMap }
import ./witness { Searcher }

pub const default_witness_limit = 4000

// The pages have a row for each junction, in the order of contraction, with the links that it had
// then. Those lead to junctions, and not to nodes or ranks.
pub data Outcome { pages: List<AnyPage>, rounds: Int }

pub fn Outcome.shortcut_count(self) -> Int { @pages.sum(page => page.shortcut_count()) }

// The lists are indexed by the overlay's nodes. A node is stale if its links have changed since its
// importance was estimated.
type Builder<W> {
  overlay: Overlay<W>,
  witness_limit: Size,
  depths: List<Int>,
  importances: List<Int>,
  is_stale: List<Bool>,
  contracted: List<AnyPage>,
  rounds: Int = 0,
}

// Each witness search looks at no more than `witness_limit` links.
pub fn build(take map: RoadMap, witness_limit: Size) -> Outcome {
  var narrow = Builder<u32>.new(map, witness_limit)
  while narrow.overlay.node_count > 0 and narrow.overlay.will_stay_narrow() { narrow.run_round() }

  var wide = narrow.widened()
  while wide.overlay.node_count > 0 { wide.run_round() }
  Outcome { rounds: wide.rounds, pages: take wide.contracted }
}

fn Builder.widened<W: Width>(take self) -> Builder<Int> {
  Builder { overlay, witness_limit, depths, importances, is_stale, contracted, rounds } = take self
  Builder {
    overlay: overlay.widened(),
    witness_limit,
    depths,
    importances,
    is_stale,
    contracted,
    rounds,
  }
}

fn Builder.new<W: Width>(take map: RoadMap, witness_limit: Size) -> Builder<W> {
  count = map.junction_count
  Builder {
    overlay: Overlay.of(map),
    witness_limit,
    depths: List.filled(count, 0),
    importances: List.filled(count, 0),
    is_stale: List.filled(count, true),
    contracted: [],
  }
}

fn Builder.run_round<W: Width>(edit self) {
  @rounds += 1
  @update_importances()
  is_chosen = importance.choose(@overlay, @importances)
  chosen = nodes_where(is_chosen)
  proposals = propose(@overlay, chosen, is_chosen, @witness_limit)

  for node in chosen { @deepen_neighbors(node) }
  @overlay.merge(is_chosen, proposals, edit @contracted)
  remove_chosen(edit @depths, is_chosen)
  remove_chosen(edit @importances, is_chosen)
  remove_chosen(edit @is_stale, is_chosen)
}

fn Builder.update_importances<W: Width>(edit self) {
  stale = nodes_where(@is_stale)
  estimates = batches
    .map(stale.size, (first, end) => {
      var searcher = Searcher.new(@witness_limit)
      stale[first..end].map(
        node => importance.estimate(@overlay, node, @depths[node], edit searcher)
      )
    })
    .flatten()

  for i, node in stale { @importances[node] = estimates[i] }
  @is_stale.fill(false)
}

// Witnesses avoid every chosen node. Otherwise two of them could each rely on a detour through the
// other, and the route would be lost when both were gone.
fn propose<W: Width>(
  overlay: Overlay<W>,
  chosen: [u32],
  is_chosen: [Bool],
  witness_limit: Size,
) -> List<Proposals<W>> {
  batches.map(chosen.size, (first, end) => {
    var searcher = Searcher.new(witness_limit)
    var proposals = Proposals<W>.new(overlay.node_count)
    for node in chosen[first..end] {
      via = overlay.junctions[node]
      searcher.each_shortcut(
        overlay,
        node,
        other => is_chosen[other],
        (a, b) => {
          link = Link { to: b.to, seconds: W.from(a.time() + b.time()) }
          proposals.add(Proposal { from: a.to, via, link })
        },
      )
    }

    proposals
  })
}

fn Builder.deepen_neighbors<W: Width>(edit self, node: u32) {
  for link in @overlay.links_of(node) {
    @depths[link.to] = max(@depths[link.to], @depths[node] + 1)
    @is_stale[link.to] = true
  }
}

fn nodes_where(flags: [Bool]) -> List<u32> {
  batches.nodes_where(0, flags.size, node => flags[node])
}

fn remove_chosen<T: Plain>(edit items: List<T>, is_chosen: [Bool]) {
  var size = 0
  for node in 0..items.size {
    items[size] = items[node]
    size += Int(not is_chosen[node])
  }

  items.truncate(size)
}
