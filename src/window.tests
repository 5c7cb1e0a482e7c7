import ./first_overlay { overlay_of }
import ./small_maps { map_of, window_onto }

test "a node's blocks, worked by hand" {
  spokes = List.filled_by(5, i => (0, i + 1, 10 + i))
  window = window_onto(overlay_of<u32>(map_of(6, spokes + [(1, 2, 3), (5, 4, 70_000)])))
  expect window.block_of(0) == 0 and window.block_of(1) == 2
  expect window.blocks[0] == Block {
    tos: [2, 3, 4, 5],
    times: [10, 11, 12, 13],
    reaches: [13, 14, too_far, too_far],
    link_counts: [2, 2, 1, 2],
    next_time: 14,
    node_bits: 0,
  }

  last = window.blocks[1]
  expect last.tos == [6, 0, 0, 0] and last.times == [14, too_far, too_far, too_far]
  expect last.next_time == too_far and window.blocks[6].node_near(1) == 5
}

test "every node is in one batch, and is served, whichever way the stages are taken" {
  count = each(0, 5, 2 * page_size + 5)
  overlay = overlay_of<u32>(map_of(count + 1, []))
  var window = Window.new(1), visits = List.filled(count + 1, 0)
  for turn in 1..=2 {
    var nodes = List<List<u16>>(), stages = window.stages(count + 1)
    var order = List.filled_by(stages.size - 1, stage => stage)
    if turn == 2 { order.reverse() }
    nodes.grow_to(order.size, [])
    for stage in order {
      window.serve(overlay, stages[stage], stages[stage + 1])
      starts = batches.bounds(stages[stage], stages[stage + 1])
      nodes[stage] = parallel
        .map_parts(edit visits, starts, (batch, edit part) => {
          for edit visit in part { visit += 1 }
          List.filled_by(
            part.size,
            at => window.blocks[window.block_of(u32(starts[batch] + at))].node_bits,
          )
        })
        .flatten()
    }

    expect nodes.flatten() == List.filled_by(count + 1, node => u16(node))
    expect visits.all(visit => visit == turn)
  }
}
