// Builds a hierarchy in synchronous rounds.
//
// Nothing here knows how many threads there are. Each parallel step only reads the round's overlay,
// and its batches' results are joined in the order of the nodes, so timing can't show in the
// result.
import parallel
import ./batches
import ./first_overlay { overlay_of }
import ./first_steps
import ./graphs { Graph, all_retired }
import ./hierarchy { Section }
import ./importance { Estimate }
import ./kept_roads
import ./merging
import ./overlay { Overlay }
import ./page { Width, no_junction }
import ./proposed_links { Proposals, proposed_at, proposed_graph }
import ./road_map { RoadMap }
import ./rounds { Round }
import ./window { Window }
import ./witness { Searcher, are_paired, can_be_searched, has_bypassed }

part proofs/contraction

// On a street grid, a lower limit adds spare shortcuts, which then slow every later round. A higher
// one costs more around a hub, whose links a search may look at up to the limit.
pub const default_witness_limit = 100_000

// The sections have a row for each junction, in the order of contraction, with the links that it
// had then. Those lead to junctions, and not to nodes or ranks.
pub data Built { sections: List<Section>, rounds: Int }

pub fn Built.shortcut_count(self) -> Int {
  @sections.sum(section => section.vias.count(via => via != no_junction))
}

// `estimates` is indexed by the overlay's nodes.
type Builder<W> {
  overlay: Overlay<W>,
  witness_limit: Size,
  estimates: List<Estimate>,
  contracted: List<Section>,
  rounds: Int = 0,
  map: ProofOnly<RoadMap>,
}

// Each witness search looks at no more than `witness_limit` links. With no port, a build can't ask
// how many cores there are, or what time it is.
pub fn build(take map: RoadMap, witness_limit: Size) -> Built uses nothing {
  claim rounds.is_sound(all_retired(result.sections), (old map).roads, (old map).junction_count)

  // Whatever the witness limit is, no quickest ride is lost.
  claim first_steps.are_exact_rows(
    all_retired(result.sections),
    (old map).roads,
    (old map).junction_count,
  )

  // Nor is any road, unless to a link that's as quick. `check` relies on that.
  claim kept_roads.are_kept(all_retired(result.sections), (old map).roads)

  var narrow = Builder<u32>.new(map, witness_limit)
  while narrow.overlay.node_count > 0 and narrow.overlay.will_stay_narrow() {
    invariant narrow.is_in_order()  // This is what every round keeps, and all the claims rest on.
    decreases narrow.overlay.node_count

    narrow.run_round()
  }

  var wide = narrow.widened()
  while wide.overlay.node_count > 0 {
    decreases wide.overlay.node_count

    wide.run_round()
  }

  // With no node left, every junction has its row.
  proof rounds.ends_sound(
    wide.overlay.graph(),
    all_retired(wide.contracted),
    wide.map.roads,
    wide.map.junction_count,
  )
  Built { rounds: wide.rounds, sections: take wide.contracted }
}

fn Builder.widened<W: Width>(take self) -> Builder<Int> {
  proved require @is_in_order()
  claim result.is_in_order() and result.map == old @map

  Builder { overlay, witness_limit, estimates, contracted, rounds, map } = take self
  Builder { overlay: overlay.widened(), witness_limit, estimates, contracted, rounds, map }
}

fn Builder.new<W: Width>(take map: RoadMap, witness_limit: Size) -> Builder<W> {
  claim result.is_in_order() and result.map == old map

  spec given = map
  overlay = overlay_of<W>(map)
  proof rounds.starts_under_way(overlay.graph(), given.roads, given.junction_count)
  proof first_steps.starts_with_distances(overlay.graph(), given.roads, given.junction_count)
  proof kept_roads.starts_with_every_road(overlay.graph(), given.roads, given.junction_count)
  estimates = List.filled(overlay.node_count, Estimate {})
  Builder { overlay, witness_limit, estimates, contracted: [], map: proof_only(given) }
}

fn Builder.run_round<W: Width>(edit self) {
  proved require @is_in_order(), @overlay.node_count > 0
  claim @is_in_order() and @map == old @map

  // Every round contracts something.
  claim @overlay.node_count < old @overlay.node_count

  var window = Window.new()
  is_chosen = importance.choose(@overlay, edit window, edit @estimates, @witness_limit)
  proposals = contract(@overlay, window, is_chosen, edit @estimates, @witness_limit)
  spec proposed = proposed_graph(proposals, is_chosen.size)
  spec before = @overlay.graph()
  spec retired = all_retired(@contracted)
  proof are_all_paired(proposals, before, is_chosen)
  prove every node, is_gone in is_chosen {
    not is_gone or first_steps.is_bypassed(before, is_chosen, proposed, node)
  } by {
    if is_gone { is_bypassed(proposals, before, is_chosen, node) }
  }

  remove_chosen(edit @estimates, is_chosen)
  merging.merge(edit @overlay, is_chosen, proposals, edit @contracted)
  @rounds += 1

  spec round = Round { before, is_chosen, proposed, after: @overlay.graph() }
  proof first_steps.round_keeps_distances(round, @map.roads)
  proof first_steps.retires_exact_rows(round, retired, @map.roads, @map.junction_count)
  proof kept_roads.round_loses_no_road(round, retired, @map.roads)
  proof round.stays_under_way(retired, @map.roads, @map.junction_count)
}

// Returns the shortcuts that the chosen nodes call for.
fn contract<W: Width>(
  overlay: Overlay<W>,
  take window: Window,
  is_chosen: [Bool],
  edit estimates: [Estimate],
  witness_limit: Size,
) -> List<Proposals<W>> {
  proved require can_be_searched(overlay), is_chosen.size == overlay.node_count
  proved require window.is_onto(overlay.graph())
  claim every batch in result { are_paired(batch, overlay.graph(), is_chosen) }
  claim every node in 0..is_chosen.size { is_in_a_batch(result, overlay.graph(), is_chosen, node) }

  // Going back the way that `choose` came saves making the last stage again.
  var results = List<(Proposals<W>, List<Outsider>)>()
  stages = window.stages(overlay.node_count)
  for stage in reverse 1..stages.size {
    invariant every each in results { are_paired(each.0, overlay.graph(), is_chosen) }
    invariant every node in stages[stage - 1]..is_chosen.size {
      not is_chosen[node]
        or any each in results { has_bypassed(each.0, overlay.graph(), is_chosen, node) }
    }

    window.serve(overlay, stages[stage - 1], stages[stage])
    starts = batches.bounds(stages[stage - 1], stages[stage])
    var earlier = parallel.map_parts(edit estimates, starts, (batch, edit part) => {
      contract_batch(overlay, window, is_chosen, starts[batch], edit part, witness_limit)
    })

    prove every node in stages[stage - 1]..stages[stage] {
      not is_chosen[node]
        or has_bypassed(earlier[batches.batch_of(starts, node)].0, overlay.graph(), is_chosen, node)
    }

    earlier.append(results)
    results = earlier
  }

  spec made = results
  var proposals = List<Proposals<W>>()
  for batch, (batch_proposals, outsiders) in take results {
    invariant proposals.size == batch and every at, each in proposals { each == made[at].0 }

    proposals.push(batch_proposals)
    for Outsider { node, above } in outsiders { estimates[node].start_again(above) }
  }

  proposals
}

// A node in another batch, whose neighbor was contracted at the depth `above`.
data Outsider { node: u32, above: u32 }

// Proposes the shortcuts for one batch's chosen nodes, and readies the others' estimates for the
// next round.
simd fn contract_batch<W: Width>(
  overlay: Overlay<W>,
  window: Window,
  is_chosen: [Bool],
  first: Int,
  edit estimates: [Estimate],
  witness_limit: Size,
) -> (Proposals<W>, List<Outsider>) {
  proved require can_be_searched(overlay), is_chosen.size == overlay.node_count
  proved require 0 <= first, first + estimates.size <= overlay.node_count
  proved require window.serves(overlay.graph(), first, first + estimates.size)
  claim are_paired(result.0, overlay.graph(), is_chosen)
  claim has_bypassed_all(result.0, overlay.graph(), is_chosen, first, first + estimates.size)

  end = first + estimates.size
  var will_change = List.filled(estimates.size, false), outsiders = List<Outsider>()
  for node in batches.nodes_where(first, end, node => is_chosen[node]) {
    overlay.links_of(node).prefetch(192)
    overlay.prefetch_node(node + 128)
    estimates.prefetch(node - first + 4096)
    above = estimates[node - first].depth
    for link in overlay.links_of(node) {
      if first <= link.to < end {
        estimates[link.to - first].start_again(above)
        will_change[link.to - first] = true
      } else {
        outsiders.push(Outsider { node: link.to, above })
      }
    }
  }

  // A node whose links don't change keeps its importance, which only this round's graph can give.
  to_search = batches.nodes_where(first, end, node => {
    is_pinned_down = estimates[node - first].is_pinned_down(overlay.link_count(u32(node)))
    is_chosen[node] | (not (will_change[node - first] | is_pinned_down))
  })

  var searcher = Searcher.new(window, witness_limit)
  var proposals = Proposals<W>.new(overlay.node_count)
  for index, node in to_search {
    invariant searcher.serves(overlay, first, end)
    invariant are_paired(proposals, overlay.graph(), is_chosen)
    invariant every done in to_search[..index] {
      not is_chosen[done] or has_bypassed(proposals, overlay.graph(), is_chosen, done)
    }

    if to_search.get(index + 2) is some(soon) {
      overlay.links_of(soon).prefetch(0)
      estimates.prefetch(soon - first + 64)
      overlay.junctions.prefetch(soon + 64)
    }

    if is_chosen[node] {
      propose(overlay, node, estimates[node - first], is_chosen, edit searcher, edit proposals)
    } else {
      estimates[node - first].pin_down(overlay, node, edit searcher)
    }
  }

  (proposals, outsiders)
}

// Witnesses avoid every chosen node. Otherwise two of them could each rely on a detour through the
// other, and the route would be lost when both were gone.
inline fn propose<W: Width>(
  overlay: Overlay<W>,
  node: u32,
  estimate: Estimate,
  is_chosen: [Bool],
  edit searcher: Searcher,
  edit proposals: Proposals<W>,
) {
  proved require can_be_searched(overlay), is_chosen.size == overlay.node_count
  proved require is_chosen.get(node) == true, are_paired(proposals, overlay.graph(), is_chosen)
  proved require searcher.serves(overlay, node, node + 1)
  claim searcher.is_as_ready_as(old searcher)
  claim are_paired(proposals, overlay.graph(), is_chosen)
    and has_bypassed(proposals, overlay.graph(), is_chosen, node)
  claim every other in 0..is_chosen.size {
    not has_bypassed(old proposals, overlay.graph(), is_chosen, other)
      or has_bypassed(proposals, overlay.graph(), is_chosen, other)
  } by {
    if has_bypassed(old proposals, overlay.graph(), is_chosen, other) {
      witness.stays_bypassed(proposals, old proposals, overlay.graph(), is_chosen, other)
    }
  }

  searcher.propose(
    overlay,
    node,
    other => is_chosen[other],
    source => estimate.is_hopeless(source),
    edit proposals,
    proof_only(is_chosen),
  )
}

fn remove_chosen(edit estimates: List<Estimate>, is_chosen: [Bool]) {
  var size = 0
  for node in 0..estimates.size {
    estimates[size] = estimates[node]
    size += Int(not is_chosen[node])
  }

  estimates.truncate(size)
  estimates.shrink_to_fit()
}
