// Builds a hierarchy in synchronous rounds.
//
// Nothing here knows how many threads there are. Each parallel step only reads the round's overlay,
// and its batches' results are joined in the order of the nodes, so timing can't show in the
// result.
import ./batches
import ./importance
import ./overlay { Link, Overlay, Proposal }
import ./page { Page }
import ./road_map { RoadMap }
import ./witness { Searcher }

pub const default_witness_limit = 4000

// The pages have a row for each junction, in the order of contraction, with the links that it had
// then. Those lead to junctions, and not to nodes or ranks.
pub data Outcome { pages: List<Page>, rounds: Int }

pub fn Outcome.shortcut_count(self) -> Int { @pages.sum(page => page.shortcut_count()) }

// The lists are indexed by the overlay's nodes. A node is stale if its links have changed since its
// importance was estimated.
type Builder {
  overlay: Overlay,
  witness_limit: Size,
  depths: List<Int>,
  importances: List<Int>,
  is_stale: List<Bool>,
  contracted: List<Page>,
}

// Each witness search looks at no more than `witness_limit` links.
pub fn build(map: RoadMap, witness_limit: Size) -> Outcome {
  var builder = Builder.new(map, witness_limit), rounds = 0
  while builder.overlay.node_count() > 0 {
    builder.run_round()
    rounds += 1
  }

  Outcome { pages: take builder.contracted, rounds }
}

fn Builder.new(map: RoadMap, witness_limit: Size) -> Builder {
  Builder {
    overlay: Overlay.of(map),
    witness_limit,
    depths: List.filled(map.junction_count, 0),
    importances: List.filled(map.junction_count, 0),
    is_stale: List.filled(map.junction_count, true),
    contracted: [],
  }
}

fn Builder.run_round(edit self) {
  @update_importances()
  is_chosen = importance.choose(@overlay, @importances)
  chosen = nodes_where(is_chosen)
  proposals = propose(@overlay, chosen, is_chosen, @witness_limit)

  for nodes in chosen.chunks(2048) { @retire(nodes) }
  @overlay = @overlay.merge(is_chosen, proposals)
  remove_chosen(edit @depths, is_chosen)
  remove_chosen(edit @importances, is_chosen)
  remove_chosen(edit @is_stale, is_chosen)
}

fn Builder.update_importances(edit self) {
  stale = nodes_where(@is_stale)
  estimates = batches.flat_map(stale, batch => {
    var searcher = Searcher.new(@overlay, @witness_limit)
    batch.map(node => importance.estimate(@overlay, node, @depths[node], edit searcher))
  })

  for i, node in stale { @importances[node] = estimates[i] }
  @is_stale.fill(false)
}

// Witnesses avoid every chosen node. Otherwise two of them could each rely on a detour through the
// other, and the route would be lost when both were gone.
fn propose(
  overlay: Overlay,
  chosen: [u32],
  is_chosen: [Bool],
  witness_limit: Size,
) -> List<Proposal> {
  batches.flat_map(chosen, batch => {
    var searcher = Searcher.new(overlay, witness_limit), proposals = List<Proposal>()
    for node in batch {
      via = overlay.junctions[node]
      searcher.each_shortcut(
        overlay,
        node,
        other => is_chosen[other],
        (a, b) => {
          link = Link { to: b.to, via, seconds: a.seconds + b.seconds }
          proposals.push(Proposal { from: a.to, link })
        },
      )
    }

    proposals
  })
}

// Gives some chosen nodes the next ranks.
fn Builder.retire(edit self, nodes: [u32]) {
  var retired = Page { junctions: [], starts: [0], links: [], vias: [] }
  for node in nodes {
    for link in @overlay.links_of(node) {
      retired.links.push(page.Link { to: @overlay.junctions[link.to], seconds: link.seconds })
      retired.vias.push(link.via)
      @depths[link.to] = max(@depths[link.to], @depths[node] + 1)
      @is_stale[link.to] = true
    }

    retired.junctions.push(@overlay.junctions[node])
    retired.starts.push(retired.links.size)
  }

  @contracted.push(retired)
}

fn nodes_where(flags: [Bool]) -> List<u32> {
  var nodes = List<u32>()
  for node, flag in flags {
    if flag { nodes.push(u32(node)) }
  }

  nodes
}

fn remove_chosen<T: Plain>(edit items: List<T>, is_chosen: [Bool]) {
  var size = 0
  for node in 0..items.size {
    items[size] = items[node]
    size += Int(not is_chosen[node])
  }

  items.truncate(size)
}
