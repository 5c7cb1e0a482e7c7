// The links of a few thousand junctions. The builder keeps its graphs in pages, so that each thread
// can make its own, and so that old ones can be freed while new ones are being made.

// The `via` of a link that's a real road.
pub const no_junction: u32 = 0xffff_ffff

// A road or a shortcut, as seen from one end.
pub data Link { to: u32, seconds: Int }

// Each junction has a row of links. `starts` says where each row begins, and then where the last
// one ends. A shortcut stands for two links that meet at a junction, which is its item in `vias`.
// Those are kept apart since searches don't need them, and a page that has only roads may omit
// them.
pub data Page { junctions: List<u32>, starts: List<Int>, links: List<Link>, vias: List<u32> }

pub inline fn Page.row_count(self) -> Size { @junctions.size }

pub inline fn Page.links_of(self, row: Int) -> [Link] { @links[@starts[row]..@starts[row + 1]] }

pub inline fn Page.via_at(self, index: Int) -> u32 {
  if @vias.is_empty() { no_junction } else { @vias[index] }
}

// Calls `visit` with each link in a row, and its `via`.
pub inline fn Page.each_link(self, row: Int, visit: fn(Link, u32)) {
  for index in @starts[row]..@starts[row + 1] { visit(@links[index], @via_at(index)) }
}

pub fn Page.free_links(edit self) { (@starts, @links, @vias) = ([], [], []) }

pub fn Page.shortcut_count(self) -> Int { @vias.count(via => via != no_junction) }
