// Divides work into batches for threads to share. The division depends only on the amount of work,
// and never on the number of threads.
import ./graphs

const max_batches = 16

// Returns where each batch starts, and then where the last one ends.
pub fn bounds(item_count: Size) -> List<Int> {
  claim result.size >= 2 and result[0] == 0 and result[result.size - 1] == item_count
  claim every batch in 1..result.size { 0 <= result[batch - 1] <= result[batch] <= item_count }

  batch_count = item_count.clamp(1, max_batches)
  List.filled_by(batch_count + 1, batch => batch * item_count / batch_count)
}

expect bounds(0) == [0, 0]
expect bounds(3) == [0, 1, 2, 3]
expect bounds(1000).size == max_batches + 1 and bounds(1000).last() == 1000

// Returns those of a range of nodes that pass a test. It doesn't branch on the test.
pub inline fn nodes_where(first: Int, end: Int, passes: fn(Int) -> Bool) -> List<u32> {
  claim graphs.is_rising(result) and every node in result { first <= node < end and passes(node) }
  claim every node in first..end {
    not passes(node) or any listed in result { listed == node }
  }

  var nodes = List.filled(end - first, u32(0)), count = 0
  for node in first..end {
    invariant 0 <= count <= node - first and graphs.is_rising(nodes[..count])
    invariant every at in 0..count { first <= nodes[at] < node and passes(nodes[at]) }
    invariant every each in first..node {
      not passes(each) or any at in 0..count { nodes[at] == each }
    }

    nodes[count] = u32(node)
    count += Int(passes(node))
  }

  nodes.truncate(count)
  nodes
}

expect nodes_where(3, 9, node => node % 2 == 0) == [4, 6, 8]

test "each item is in one batch, in order" (items: List<u8>) {
  many = items.repeat(9)
  starts = bounds(many.size)
  expect List.filled_by(starts.size - 1, at => many[starts[at]..starts[at + 1]].list()).flatten()
    == many
}
