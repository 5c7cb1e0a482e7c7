// The links of a few thousand junctions. The builder keeps its graphs in pages, so that each thread
// can make its own, and so that old ones can be freed while new ones are being made.
import ./rows { Entry }

pub const page_bits = 12
pub const page_size = 1 << page_bits

// How many new pages are made before what they were made from is freed.
pub const pages_at_once = 32

// The `via` of a link that's a real road.
pub const no_junction: u32 = 0xffff_ffff

// The type in which times and counts of links are stored. A build uses u32 for as long as they're
// sure to fit, which on most maps is to the end, and then Int.
pub trait Width: Plain {
  from(number: Int) -> Self
  int(self) -> Int
}

pub u32 is Width {
  inline fn from(number: Int) -> u32 { u32(number) }
  inline fn int(self) -> Int { self }
}

pub Int is Width {
  inline fn from(number: Int) -> Int { number }
  inline fn int(self) -> Int { self }
}

// A road or a shortcut, as seen from one end.
pub data Link<W> { to: u32, seconds: W }

pub inline fn Link.time<W: Width>(self) -> Int { @seconds.int() }

pub fn widened_links<W: Width>(links: [Link<W>]) -> List<Link<Int>> {
  links.map(link => Link { to: link.to, seconds: link.time() })
}

// Each junction has a row of links. `starts` says where each row begins, and then where the last
// one ends. A shortcut stands for two links that meet at a junction, which is its item in `vias`.
// Those are kept apart since searches don't need them, and a page of roads alone may omit them.
pub data Page<W> { junctions: List<u32>, starts: List<W>, links: List<Link<W>>, vias: List<u32> }

pub inline fn Page.row_count(self) -> Size { @junctions.size }

// Returns where a row's links start and end.
pub inline fn Page.span<W: Width>(self, row: Int) -> (Int, Int) {
  (@starts[row].int(), @starts[row + 1].int())
}

pub spec fn Page.is_laid_out<W: Width>(self) -> Bool {
  @starts.size == @junctions.size + 1
    and @starts[0].int() == 0
    and rows.are_ends(rows.ends_of(@starts), @links.size)
}

pub spec fn Page.rows<W: Width>(self) -> [[Entry]] {
  rows.rows_of(rows.entries_of(@links, @vias), rows.ends_of(@starts))
}

// Whether some pages are the first of those for this many nodes.
pub spec fn are_pages<W: Width>(pages: [Page<W>], node_count: Int) -> Bool {
  every index, page in pages {
    page.is_laid_out() and page.junctions.size == min(page_size, node_count - index * page_size)
  }
}

pub spec fn row_on<W: Width>(pages: [Page<W>], node: Int) -> [Entry] {
  page = pages.get(node / page_size) else return []
  page.rows().get(node % page_size) else []
}

pub spec fn junction_on<W: Width>(pages: [Page<W>], node: Int) -> Int {
  page = pages.get(node / page_size) else return -1
  page.junctions.get(node % page_size) else no_junction
}
