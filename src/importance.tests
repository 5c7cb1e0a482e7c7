import ./continent
import ./first_overlay { overlay_of }
import ./plain_contraction
import ./road_map { RoadMap }
import ./small_maps { Sketch, map_of, window_onto }

fn estimate_at(map: RoadMap, node: u32, depth: u32) -> Int {
  overlay = overlay_of<Int>(map)
  window = window_onto(overlay)
  var searcher = Searcher.new(window, 100), estimate = Estimate { depth }
  estimate.pin_down(overlay, node, edit searcher)
  expect estimate.least(overlay.link_count(node)) == estimate.most(overlay.link_count(node))
  estimate.least(overlay.link_count(node))
}

fn choice<W: Width>(overlay: Overlay<W>, edit estimates: [Estimate]) -> List<Bool> {
  var window = Window.new(1)
  choose(overlay, edit window, edit estimates, 100)
}

fn star(spokes: Int) -> RoadMap {
  map_of(spokes + 1, List.filled_by(spokes, i => (0, i + 1, 1)))
}

test "importance is depth plus shortcuts for each link" {
  expect estimate_at(star(0), 0, 0) == 0
  expect estimate_at(star(4), 1, 2) == 2000
  expect estimate_at(star(4), 0, 0) == 1500
  expect estimate_at(star(301), 0, 1) == 151_000
  expect estimate_at(map_of(3, [(0, 1, 1), (1, 2, 1), (2, 0, 1)]), 0, 0) == 0
}

test "no road joins two chosen junctions, and a least important one is chosen" (
  sketch: Sketch,
  bits: u32,
) {
  map = sketch.road_map()
  var estimates =
    List.filled_by(map.junction_count, node => Estimate { depth: (bits >> (2 * node)) & 3 })
  importances =
    List.filled_by(estimates.size, node => estimate_at(map, u32(node), estimates[node].depth))
  is_chosen = choice(overlay_of<Int>(map), edit estimates)
  for road in map.roads {
    expect road.from == road.to or not (is_chosen[road.from] and is_chosen[road.to])
  }

  expect any node in 0..map.junction_count {
    is_chosen[node] and importances[node] == importances.min()
  }
}

test "a long road of equal junctions loses many in one round" {
  road = overlay_of<Int>(map_of(1000, List.filled_by(999, i => (i, i + 1, 1))))
  var estimates = List.filled(1000, Estimate {})
  expect choice(road, edit estimates).count(is_chosen => is_chosen) > 250
}

test "multiplying by a share is the same as dividing" {
  for links in 1..=max_tried_links {
    expect every shortcuts in 0..=pairs(links) {
      importance(0, shortcuts, links) == unit * shortcuts / links
    }
  }
}

test "ranges choose the nodes that exact importances would, with fewer searches" {
  map = continent.generate(5000, 5)
  (overlay, graph) = (overlay_of<u32>(map), plain_contraction.graph_of(map))
  var estimates = List.filled_by(graph.size, node => Estimate { depth: u32(node % 5 / 3) })
  keys = List.filled_by(graph.size, node => {
    (
      plain_contraction.estimate(graph, u32(node), estimates[node].depth, 100),
      splitmix.mix(u64(node)),
    )
  })

  expect choice(overlay, edit estimates)
    == List.filled_by(graph.size, node => graph[node].all(link => keys[node] < keys[link.to]))
  expect any node in 0..graph.size { not estimates[node].is_pinned_down(graph[node].size) }
}
