// Finds the shortcuts that contracting a node calls for.
//
// Two of its neighbors need a shortcut unless they have a witness, which is a detour that's at
// least as quick as the way through the node. Every time that a search records is that of a real
// detour, so a search that stops early can miss a witness, but can't invent one.
//
// Each pair of links is searched from the slower one, its source, which keeps the searches' reach
// short. So a source's targets are the links that come before it.
import ./full_search { FullSearch }
import ./overlay { Overlay }
import ./page { Link, Width }
import ./quick_search { QuickSearch }
import ./window { Window }

// How many targets a search left without a witness, and whether it's sure that they have none.
pub data Findings { unwitnessed: Int, is_complete: Bool }

// Scratch space for searches around the nodes that a window serves. No search's answer depends on
// the ones before it. `unwitnessed` is the last one's answer, if that was a quick search.
pub type Searcher {
  window: read Window,
  quick: QuickSearch,
  full: FullSearch,
  unwitnessed: u64?,
  link_limit: Size,
}

// Each search will look at no more than `link_limit` links.
pub fn Searcher.new(window: Window, link_limit: Size) -> Searcher {
  Searcher {
    window,
    quick: QuickSearch.new(),
    full: FullSearch.new(),
    unwitnessed: none,
    link_limit,
  }
}

// Calls `propose` with each pair of the node's links whose far ends have no witness that it could
// find. It doesn't search from a source that's already known to have none.
pub inline fn Searcher.each_shortcut<W: Width>(
  edit self,
  overlay: Overlay<W>,
  node: u32,
  avoids: fn(u32) -> Bool,
  is_hopeless: fn(Int) -> Bool,
  propose: fn(Link<W>, Link<W>),
) {
  links = overlay.links_of(node)
  for source in 1..links.size {
    has_none = is_hopeless(source) or @search(overlay, node, source, avoids).unwitnessed == source
    for target in 0..source {
      if has_none or not @has_witness(links, source, target) {
        propose(links[source], links[target])
      }
    }
  }
}

// Looks for witnesses from the node's link number `source`. They keep off the node, and off those
// that `avoids` accepts, which can't be its neighbors.
pub simd fn Searcher.search<W: Width>(
  edit self,
  overlay: Overlay<W>,
  node: u32,
  source: Int,
  avoids: fn(u32) -> Bool,
) -> Findings {
  claim 0 <= result.unwitnessed <= source

  @unwitnessed = @quick.run(@window, node, source, @link_limit, avoids)
  bits = @unwitnessed else return @search_in_full(overlay, node, source, avoids)
  Findings { unwitnessed: bits.count_ones(), is_complete: true }
}

fn Searcher.search_in_full<W: Width>(
  edit self,
  overlay: Overlay<W>,
  node: u32,
  source: Int,
  avoids: fn(u32) -> Bool,
) -> Findings {
  (link, targets) = (overlay.links_of(node)[source], overlay.links_of(node)[..source])
  is_complete = @full.run(overlay, node, link, targets, @link_limit, avoids)
  Findings {
    unwitnessed: targets.count(target => not @full.has_witness(link, target)),
    is_complete,
  }
}

// Whether the last search found a witness for one of its targets.
inline fn Searcher.has_witness<W: Width>(self, links: [Link<W>], source: Int, target: Int) -> Bool {
  bits = @unwitnessed else return @full.has_witness(links[source], links[target])
  (bits >> target) & 1 == 0
}
