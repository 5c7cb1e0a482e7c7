// Finds the shortcuts that contracting a node calls for.
//
// Two of its neighbors need a shortcut unless they have a witness, which is a detour that's at
// least as quick as the way through the node. Every time that a search records is that of a real
// detour, so a search that stops early can miss a witness, but can't invent one.
//
// Each pair of links is searched from the slower one, its source, which keeps the searches' reach
// short. So a source's targets are the links that come before it.
import ./detours { are_avoided, none_avoided, is_witnessed }
import ./full_search { FullSearch }
import ./graphs { Graph }
import ./hierarchy { too_long }
import ./overlay { Overlay }
import ./page { Link, Width }
import ./proposed_links { Proposal, Proposals }
import ./quick_search { QuickSearch }
import ./rounds
import ./rows { Entry }
import ./window { Window }

// How many targets a search left without a witness, and whether it's sure that they have none.
pub data Findings { unwitnessed: Int, is_complete: Bool }

// Scratch space for searches around the nodes that a window serves. No search's answer depends on
// the ones before it. `unwitnessed` is the last one's answer, if that was a quick search.
pub type Searcher {
  window: read Window,
  quick: QuickSearch,
  full: FullSearch,
  unwitnessed: u64?,
  witness_limit: Size,
}

// Whether it can search around the nodes from `first` up to `end`.
pub spec fn Searcher.serves<W: Width>(self, overlay: Overlay<W>, first: Int, end: Int) -> Bool {
  can_be_searched(overlay)
    and 0 <= first
    and end <= overlay.node_count
    and @is_on(@window)
    and @window.serves(overlay.graph(), first, end)
}

pub spec fn can_be_searched<W: Width>(overlay: Overlay<W>) -> Bool {
  overlay.is_laid_out() and overlay.graph().is_tidy() and overlay.graph().is_two_way()
}

// Whether it serves all the nodes that it did.
pub spec fn Searcher.is_as_ready_as(self, earlier: Searcher) -> Bool { @is_on(earlier.window) }

pub spec fn Searcher.is_on(self, window: Window) -> Bool {
  @quick.is_ready() and @full.is_ready() and @window == window
}

// Each search will look at no more than `witness_limit` links.
pub fn Searcher.new(window: Window, witness_limit: Size) -> Searcher {
  claim result.is_on(window)

  Searcher {
    window,
    quick: QuickSearch.new(),
    full: FullSearch.new(),
    unwitnessed: none,
    witness_limit,
  }
}

// Proposes a shortcut for each pair of the node's links whose far ends have no witness that it
// could find. It doesn't search from a source that's already known to have none.
pub inline fn Searcher.propose<W: Width>(
  edit self,
  overlay: Overlay<W>,
  node: u32,
  avoids: fn(u32) -> Bool,
  is_hopeless: fn(Int) -> Bool,
  edit proposals: Proposals<W>,
  is_chosen: ProofOnly<List<Bool>> = none_avoided(),
) {
  spec graph = overlay.graph()
  proved require are_avoided(is_chosen, avoids), is_chosen.get(node) == true
  proved require @serves(overlay, node, node + 1)
  claim @is_as_ready_as(old self)
  proved require are_paired(proposals, graph, is_chosen)
  claim are_paired(proposals, graph, is_chosen) and has_kept(proposals, old proposals, graph)

  // However early a search gives up, each pair of links gets a shortcut, has a real witness or is
  // too long to be on a quickest route.
  claim has_bypassed(proposals, graph, is_chosen, node)

  links = overlay.links_of(node)
  for source in 1..links.size {
    has_none =
      is_hopeless(source) or @search(overlay, node, source, avoids, is_chosen).unwitnessed == source
    for target in 0..source {
      invariant are_paired(proposals, graph, is_chosen)
        and has_kept(proposals, old proposals, graph)
      invariant has_bypassed_up_to(proposals, graph, is_chosen, node, source, target)

      if has_none or not @has_witness(links, source, target) {
        (a, b) = (links[source], links[target])

        // Spare shortcuts can double in each round, but no quickest route takes this long.
        if a.time() + b.time() >= too_long { continue }
        link = Link { to: b.to, seconds: W.from(a.time() + b.time()) }
        proposal = Proposal { from: a.to, via: overlay.junctions[node], link }
        proposals.add(proposal)
      }
    }
  }
}

pub spec fn has_kept<W: Width>(
  proposals: Proposals<W>,
  earlier: Proposals<W>,
  graph: Graph,
) -> Bool {
  every node in 0..graph.rows.size {
    every entry in earlier.at(node) { proposals.at(node).has(entry) }
  }
}

pub spec fn has_bypassed<W: Width>(
  proposals: Proposals<W>,
  graph: Graph,
  is_chosen: [Bool],
  node: Int,
) -> Bool {
  opaque
  has_bypassed_up_to(proposals, graph, is_chosen, node, graph.row(node).size, 0)
}

// Whether the pairs before this one have all been seen to.
pub spec fn has_bypassed_up_to<W: Width>(
  proposals: Proposals<W>,
  graph: Graph,
  is_chosen: [Bool],
  node: Int,
  last_source: Int,
  last_target: Int,
) -> Bool {
  row = graph.row(node)
  every source in 0..min(last_source + 1, row.size) {
    every target in 0..source {
      (source == last_source and target >= last_target)
        or is_witnessed(graph, is_chosen, node, source, target)
        or row[source].seconds + row[target].seconds >= too_long
        or rows.leads_to(
          proposals.at(row[source].to),
          row[target].to,
          row[source].seconds + row[target].seconds,
        )
    }
  }
}

pub proof fn stays_bypassed<W: Width>(
  proposals: Proposals<W>,
  earlier: Proposals<W>,
  graph: Graph,
  is_chosen: [Bool],
  node: Int,
) {
  require graph.is_two_way(),
    has_kept(proposals, earlier, graph),
    has_bypassed(earlier, graph, is_chosen, node)
  claim has_bypassed(proposals, graph, is_chosen, node)
}

// Whether each proposal stands for two links of a chosen node, and is listed at both of its ends.
pub spec fn are_paired<W: Width>(proposals: Proposals<W>, graph: Graph, is_chosen: [Bool]) -> Bool {
  opaque
  every node in 0..is_chosen.size {
    every entry in proposals.at(node) {
      rounds.is_shortcut(graph, is_chosen, node, entry)
        and (not 0 <= entry.to < is_chosen.size
          or proposals.at(entry.to).has(Entry { ..entry, to: node }))
    }
  }
}

// Looks for witnesses from the node's link number `source`. They keep off the node, and off those
// that `avoids` accepts, which can't be its neighbors.
pub simd fn Searcher.search<W: Width>(
  edit self,
  overlay: Overlay<W>,
  node: u32,
  source: Int,
  avoids: fn(u32) -> Bool,
  is_avoided: ProofOnly<List<Bool>> = none_avoided(),
) -> Findings {
  proved require are_avoided(is_avoided, avoids)
  proved require @serves(overlay, node, node + 1), 0 < source < overlay.row(node).size
  claim @is_as_ready_as(old self) and 0 <= result.unwitnessed <= source

  // Every witness is a real detour, which keeps off the avoided nodes.
  claim every target in 0..source {
    not @found(overlay.row(node), source, target)
      or is_witnessed(overlay.graph(), is_avoided, node, source, target)
  }

  @unwitnessed = @quick.run(
    @window,
    node,
    source,
    @witness_limit,
    avoids,
    proof_only(overlay.graph()),
    is_avoided,
  )
  bits = @unwitnessed else return @search_in_full(overlay, node, source, avoids, is_avoided)
  Findings { unwitnessed: bits.count_ones(), is_complete: true }
}

fn Searcher.search_in_full<W: Width>(
  edit self,
  overlay: Overlay<W>,
  node: u32,
  source: Int,
  avoids: fn(u32) -> Bool,
  is_avoided: ProofOnly<List<Bool>> = none_avoided(),
) -> Findings {
  proved require are_avoided(is_avoided, avoids)
  spec row = overlay.row(node)
  proved require @serves(overlay, node, node + 1)
  claim @is_as_ready_as(old self)
    and @unwitnessed == old @unwitnessed
    and 0 <= result.unwitnessed <= source < row.size
  claim every target in 0..source {
    not @full.found(row[target].to, row[source].seconds + row[target].seconds)
      or is_witnessed(overlay.graph(), is_avoided, node, source, target)
  }

  (link, targets) = (overlay.links_of(node)[source], overlay.links_of(node)[..source])
  is_complete = @full.run(overlay, node, link, targets, @witness_limit, avoids, is_avoided)
  Findings {
    unwitnessed: targets.count(target => not @full.has_witness(link, target)),
    is_complete,
  }
}

// Whether the last search found a witness for one of its targets.
inline fn Searcher.has_witness<W: Width>(self, links: [Link<W>], source: Int, target: Int) -> Bool {
  bits = @unwitnessed else return @full.has_witness(links[source], links[target])
  (bits >> target) & 1 == 0
}

spec fn Searcher.found(self, row: [Entry], source: Int, target: Int) -> Bool {
  if not 0 <= target < source < row.size { return false }
  bits =
    @unwitnessed else return @full.found(row[target].to, row[source].seconds + row[target].seconds)
  not quick_search.has_bit(bits, target)
}
