import ./overlay { Overlay }
import ./small_maps { map_of }

fn window_at(overlay: Overlay<u32>, node: Int) -> Window {
  var window = Window.new()
  window.slide_to(overlay, node)
  window
}

test "labels start again when they run out of room" {
  overlay = Overlay<u32>.of(map_of(4, [(0, 1, 5), (1, 2, 5), (2, 3, 5), (3, 0, 5)]))
  links = overlay.links_of(1)
  var boxed = QuickSearch.new()
  edit search = boxed.value
  search.labels.fill(unreached)
  search.origin = u32(too_far + each(0..30))
  for avoided in [1, 3, 1, 3] {
    expect search.run(window_at(overlay, 1), 1, links[1], links[..1], 100, node => node == avoided)
    expect search.has_witness(links[1], links[0]) == (avoided != 3)
  }
}

// Runs the search around junction 1.
fn finishes(roads: [(Int, Int, Int)], link_limit: Size = 1_000_000) -> Bool {
  overlay = Overlay<u32>.of(map_of(1 + (roads.map(road => road.1).max() else 0), roads))
  links = overlay.links_of(1)
  var search = QuickSearch.new()
  search.value.run(window_at(overlay, 1), 1, links[1], links[..1], link_limit, _ => false)
}

const bend: List<(Int, Int, Int)> = [(0, 1, 5000), (1, 2, 6000)]

fn lane(length: Int) -> List<(Int, Int, Int)> { List.filled_by(length, i => (i + 2, i + 3, 1)) }

test "it gives up near the limit, on long times, at a hub, and when its queue is full" {
  expect finishes(bend, max_links) and not finishes(bend, 0)
  expect finishes([(0, 1, 5), (1, 2, too_far / 2)])
  expect not finishes([(0, 1, 5), (1, 2, too_far / 2 + 1)])
  hub = each(2, 3)
  expect not finishes(bend + lane(1) + List.filled_by(max_links, i => (hub, i + 4, 1)))
  expect finishes(bend + lane(queue_size / 2)) and not finishes(bend + lane(queue_size))
}

test "it gives up at the window's edge, and before two nodes can share a label" {
  expect not finishes(bend + [(2, 9000, 1), (9000, 9001, 1)])
  expect not finishes(bend + [(2, 1 << 16, 1)])
  expect not finishes([(0, 1, 5), (1, 1 << 16, each(4, 6))])
}
