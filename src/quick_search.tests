import ./small_maps { map_of }

test "labels start again when they run out of room" {
  overlay = Overlay<u32>.of(map_of(4, [(0, 1, 5), (1, 2, 5), (2, 3, 5), (3, 0, 5)]))
  links = overlay.links_of(1)
  var boxed = QuickSearch.new()
  edit search = boxed.value
  search.origin = u32(max_reach + each(0..30))
  for avoided in [1, 3, 1, 3] {
    expect search.run(overlay, 1, links[1], links[..1], 100, node => node == avoided)
    expect search.has_witness(links[1], links[0]) == (avoided != 3)
  }
}

// Runs the search around junction 1.
fn finishes(roads: [(Int, Int, Int)], link_limit: Size = 1_000_000) -> Bool {
  overlay = Overlay<u32>.of(map_of(1 + (roads.map(road => road.1).max() else 0), roads))
  links = overlay.links_of(1)
  var search = QuickSearch.new()
  search.value.run(overlay, 1, links[1], links[..1], link_limit, _ => false)
}

test "it gives up near the limit, on long times, and when its queue is full" {
  bend: List<(Int, Int, Int)> = [(0, 1, 5), (1, 2, 6)]
  expect finishes(bend, 1) and not finishes(bend, 0)
  expect finishes([(0, 1, 5), (1, 2, max_reach / 2)])
  expect not finishes([(0, 1, 5), (1, 2, max_reach / 2 + 1)])
  fan = List.filled_by(1100, i => (2, i + 3, 1)) + List.filled_by(1100, i => (i + 3, i + 4, 1))
  expect not finishes(bend + fan)
}

test "it gives up before two nodes can share a label" {
  expect not finishes([(0, 1, 5), (1, 2, 6), (2, window, 1)])
  expect not finishes([(0, 1, 5), (1, window, each(4, 6))])
}
