// Finds the shortcuts that contracting a node calls for.
//
// Two of its neighbors need a shortcut unless they have a witness, which is a detour that's at
// least as quick as the way through the node. Every time that a search records is that of a real
// detour, so a search that stops early can miss a witness, but can't invent one.
//
// Each pair of links is searched from the slower one, its source, which keeps the searches' reach
// short. So a source's targets are the links that come before it.
import hint
import ./full_search { FullSearch }
import ./overlay { Overlay }
import ./page { Link, Width }
import ./quick_search { QuickSearch }
import ./window { Slot, Window }

// How many targets a search left without a witness, and whether it's sure that they have none.
pub data Findings { unwitnessed: Int, is_complete: Bool }

// Scratch space for searches on one overlay. No search's answer depends on the ones before it.
pub type Searcher {
  window: Window,
  quick: Box<QuickSearch>,
  full: FullSearch,
  was_quick: Bool,
  link_limit: Size,
}

// Each search will look at no more than `link_limit` links.
pub fn Searcher.new(link_limit: Size) -> Searcher {
  Searcher {
    window: Window.new(),
    quick: QuickSearch.new(),
    full: FullSearch.new(),
    was_quick: false,
    link_limit,
  }
}

// Makes searches around this node quick, in a loop that takes the nodes in order.
pub inline fn Searcher.slide_to<W: Width>(edit self, overlay: Overlay<W>, node: Int) {
  @window.slide_to(overlay, node)
}

// Starts to fetch what a search that passes this node will need.
pub inline fn Searcher.prefetch(self, node: u32) { @window.prefetch(Slot.wrap(node)) }

// Calls `propose` with each pair of the node's links whose far ends have no witness that it could
// find. It doesn't search from a source that's already known to have none.
pub inline fn Searcher.each_shortcut<W: Width>(
  edit self,
  overlay: Overlay<W>,
  node: u32,
  avoids: fn(u32) -> Bool,
  is_hopeless: fn(Int) -> Bool,
  propose: fn(Link<W>, Link<W>),
) {
  links = overlay.links_of(node)
  for source in 1..links.size {
    has_none = is_hopeless(source) or @search(overlay, node, source, avoids).unwitnessed == source
    for target in links[..source] {
      if has_none or not @has_witness(links[source], target) { propose(links[source], target) }
    }
  }
}

// Looks for witnesses from the node's link number `source`. They keep off the node, and off those
// that `avoids` accepts, which can't be its neighbors.
pub fn Searcher.search<W: Width>(
  edit self,
  overlay: Overlay<W>,
  node: u32,
  source: Int,
  avoids: fn(u32) -> Bool,
) -> Findings {
  hint.no_inline()
  links = overlay.links_of(node)
  (link, targets) = (links[source], links[..source])
  edit quick = @quick.value
  @was_quick = quick.run(@window, node, link, targets, @link_limit, avoids)
  if not @was_quick { return @search_in_full(overlay, node, link, targets, avoids) }
  Findings {
    unwitnessed: targets.count(target => not quick.has_witness(link, target)),
    is_complete: true,
  }
}

// This is kept out of line, so that the quick search has the registers to itself.
fn Searcher.search_in_full<W: Width>(
  edit self,
  overlay: Overlay<W>,
  node: u32,
  source: Link<W>,
  targets: [Link<W>],
  avoids: fn(u32) -> Bool,
) -> Findings {
  hint.no_inline()
  is_complete = @full.run(overlay, node, source, targets, @link_limit, avoids)
  Findings {
    unwitnessed: targets.count(target => not @full.has_witness(source, target)),
    is_complete,
  }
}

// Whether the last search found a witness for one of its targets.
inline fn Searcher.has_witness<W: Width>(self, source: Link<W>, target: Link<W>) -> Bool {
  if @was_quick {
    @quick.value.has_witness(source, target)
  } else {
    @full.has_witness(source, target)
  }
}
