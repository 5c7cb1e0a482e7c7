// Divides work into batches for threads to share. The division depends only on the amount of work,
// and never on the number of threads.
import ./graphs

const max_batches = 16

// Returns where each batch starts, and then where the last one ends.
pub fn bounds(first: Int, end: Int) -> List<Int> {
  require first <= end
  claim are_bounds(result, first, end)

  batch_count = (end - first).clamp(1, max_batches)
  List.filled_by(batch_count + 1, batch => first + batch * (end - first) / batch_count)
}

pub spec fn are_bounds(starts: [Int], first: Int, end: Int) -> Bool {
  starts.size >= 2
    and starts[0] == first
    and starts[starts.size - 1] == end
    and every batch in 1..starts.size { first <= starts[batch - 1] <= starts[batch] <= end }
}

// Which batch an item is in.
pub spec fn batch_of(starts: [Int], item: Int) -> Int {
  require starts.size > 0, starts[0] <= item < starts[starts.size - 1]
  decreases starts.size
  claim 0 <= result < starts.size - 1 and starts[result] <= item < starts[result + 1]

  if starts[starts.size - 2] <= item {
    starts.size - 2
  } else {
    batch_of(starts[..starts.size - 1], item)
  }
}

expect bounds(0, 0) == [0, 0]
expect bounds(5, 8) == [5, 6, 7, 8]
expect bounds(0, 1000).size == max_batches + 1 and bounds(0, 1000).last() == 1000

// Returns those of a range of nodes that pass a test. It doesn't branch on the test.
pub inline fn nodes_where(first: Int, end: Int, passes: fn(Int) -> Bool) -> List<u32> {
  claim graphs.is_rising(result) and every node in result { first <= node < end and passes(node) }
  claim every node in first..end {
    not passes(node) or any listed in result { listed == node }
  }

  var nodes = List.filled(end - first, u32(0)), count = 0
  for node in first..end {
    invariant 0 <= count <= node - first and graphs.is_rising(nodes[..count])
    invariant every at in 0..count { first <= nodes[at] < node and passes(nodes[at]) }
    invariant every each in first..node {
      not passes(each) or any at in 0..count { nodes[at] == each }
    }

    nodes[count] = u32(node)
    count += Int(passes(node))
  }

  nodes.truncate(count)
  nodes
}

expect nodes_where(3, 9, node => node % 2 == 0) == [4, 6, 8]

test "each item is in one batch, in order" (items: List<u8>) {
  many = items.repeat(9)
  starts = bounds(0, many.size)
  expect List.filled_by(starts.size - 1, at => many[starts[at]..starts[at + 1]].list()).flatten()
    == many
}
