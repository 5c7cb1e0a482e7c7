// Builds a hierarchy in synchronous rounds.
//
// Nothing here knows how many threads there are. Each parallel step only reads the round's overlay,
// and its batches' results are joined in the order of the nodes, so timing can't show in the
// result.
import parallel
import ./batches
import ./hierarchy { Section }
import ./importance { Estimate }
import ./overlay { Overlay, Proposal, Proposals }
import ./page { Link, Width, no_junction }
import ./road_map { RoadMap }
import ./window { Window }
import ./witness { Searcher }

pub const default_witness_limit = 4000

// The sections have a row for each junction, in the order of contraction, with the links that it
// had then. Those lead to junctions, and not to nodes or ranks.
pub data Outcome { sections: List<Section>, rounds: Int }

pub fn Outcome.shortcut_count(self) -> Int {
  @sections.sum(section => section.vias.count(via => via != no_junction))
}

// `estimates` is indexed by the overlay's nodes.
type Builder<W> {
  overlay: Overlay<W>,
  witness_limit: Size,
  estimates: List<Estimate>,
  contracted: List<Section>,
  rounds: Int = 0,
}

spec fn Builder.is_in_order<W: Width>(self) -> Bool {
  @overlay.is_laid_out() and @overlay.graph().is_tidy()
}

// Each witness search looks at no more than `witness_limit` links.
pub fn build(take map: RoadMap, witness_limit: Size) -> Outcome {
  var narrow = Builder<u32>.new(map, witness_limit)
  while narrow.overlay.node_count > 0 and narrow.overlay.will_stay_narrow() {
    invariant narrow.is_in_order()

    narrow.run_round()
  }

  var wide = narrow.widened()
  while wide.overlay.node_count > 0 {
    invariant wide.is_in_order()

    wide.run_round()
  }

  Outcome { rounds: wide.rounds, sections: take wide.contracted }
}

fn Builder.widened<W: Width>(take self) -> Builder<Int> {
  proved require @is_in_order()
  claim result.is_in_order()

  Builder { overlay, witness_limit, estimates, contracted, rounds } = take self
  Builder { overlay: overlay.widened(), witness_limit, estimates, contracted, rounds }
}

fn Builder.new<W: Width>(take map: RoadMap, witness_limit: Size) -> Builder<W> {
  claim result.is_in_order()

  overlay = Overlay<W>.of(map)
  estimates = List.filled(overlay.node_count, Estimate {})
  Builder { overlay, witness_limit, estimates, contracted: [] }
}

fn Builder.run_round<W: Width>(edit self) {
  proved require @is_in_order()
  claim @is_in_order()

  (is_chosen, proposals) = @plan_round()
  remove_chosen(edit @estimates, is_chosen)
  @overlay.merge(is_chosen, proposals, edit @contracted)
  @rounds += 1
}

// Returns whether each node is chosen, and the shortcuts that those call for.
fn Builder.plan_round<W: Width>(edit self) -> (List<Bool>, List<Proposals<W>>) {
  proved require @overlay.is_laid_out()

  var window = Window.new()
  is_chosen = importance.choose(@overlay, edit window, edit @estimates, @witness_limit)

  // Going back the way that `choose` came saves making the last stage again.
  var results = List<(Proposals<W>, List<Outsider>)>()
  stages = window.stages(@overlay.node_count)
  for stage in reverse 1..stages.size {
    window.serve(@overlay, stages[stage - 1], stages[stage])
    starts = batches.bounds(stages[stage - 1], stages[stage])
    var earlier = parallel.map_parts(edit @estimates, starts, (batch, edit part) => {
      contract_batch(@overlay, window, is_chosen, starts[batch], edit part, @witness_limit)
    })

    earlier.append(results)
    results = earlier
  }

  var proposals = List<Proposals<W>>()
  for (batch_proposals, outsiders) in take results {
    proposals.push(batch_proposals)
    for Outsider { node, above } in outsiders { @estimates[node].start_again(above) }
  }

  (is_chosen, proposals)
}

// A node in another batch, whose neighbor was contracted at the depth `above`.
data Outsider { node: u32, above: u32 }

// Proposes the shortcuts for one batch's chosen nodes, and readies the others' estimates for the
// next round.
simd fn contract_batch<W: Width>(
  overlay: Overlay<W>,
  window: Window,
  is_chosen: [Bool],
  first: Int,
  edit estimates: [Estimate],
  witness_limit: Size,
) -> (Proposals<W>, List<Outsider>) {
  end = first + estimates.size
  var will_change = List.filled(estimates.size, false), outsiders = List<Outsider>()
  for node in batches.nodes_where(first, end, node => is_chosen[node]) {
    overlay.links_of(node).prefetch(192)
    overlay.prefetch_node(node + 128)
    estimates.prefetch(node - first + 4096)
    above = estimates[node - first].depth
    for link in overlay.links_of(node) {
      if first <= link.to < end {
        estimates[link.to - first].start_again(above)
        will_change[link.to - first] = true
      } else {
        outsiders.push(Outsider { node: link.to, above })
      }
    }
  }

  // A node whose links don't change keeps its importance, which only this round's graph can give.
  to_search = batches.nodes_where(first, end, node => {
    is_exact = estimates[node - first].is_exact(overlay.link_count(u32(node)))
    is_chosen[node] | (not (will_change[node - first] | is_exact))
  })

  var searcher = Searcher.new(window, witness_limit)
  var proposals = Proposals<W>.new(overlay.node_count)
  for index, node in to_search {
    if to_search.get(index + 2) is some(soon) {
      overlay.links_of(soon).prefetch(0)
      estimates.prefetch(soon - first + 64)
      overlay.junctions.prefetch(soon + 64)
    }

    if is_chosen[node] {
      propose(overlay, node, estimates[node - first], is_chosen, edit searcher, edit proposals)
    } else {
      estimates[node - first].make_exact(overlay, node, edit searcher)
    }
  }

  (proposals, outsiders)
}

// Witnesses avoid every chosen node. Otherwise two of them could each rely on a detour through the
// other, and the route would be lost when both were gone.
inline fn propose<W: Width>(
  overlay: Overlay<W>,
  node: u32,
  estimate: Estimate,
  is_chosen: [Bool],
  edit searcher: Searcher,
  edit proposals: Proposals<W>,
) {
  searcher.each_shortcut(
    overlay,
    node,
    other => is_chosen[other],
    source => estimate.is_hopeless(source),
    (a, b) => {
      link = Link { to: b.to, seconds: W.from(a.time() + b.time()) }
      proposals.add(Proposal { from: a.to, via: overlay.junctions[node], link })
    },
  )
}

fn remove_chosen(edit estimates: List<Estimate>, is_chosen: [Bool]) {
  var size = 0
  for node in 0..estimates.size {
    estimates[size] = estimates[node]
    size += Int(not is_chosen[node])
  }

  estimates.truncate(size)
  estimates.shrink_to_fit()
}
