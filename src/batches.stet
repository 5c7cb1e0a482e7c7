// Divides work into batches for threads to share. The division depends only on the amount of work,
// and never on the number of threads.
import parallel

const max_batches = 16

// Returns where each batch starts, and then where the last one ends.
pub fn bounds(item_count: Size) -> List<Int> {
  batch_count = item_count.clamp(1, max_batches)
  List.filled_by(batch_count + 1, batch => batch * item_count / batch_count)
}

expect bounds(0) == [0, 0]
expect bounds(3) == [0, 1, 2, 3]
expect bounds(1000).size == max_batches + 1 and bounds(1000).last() == 1000

// Calls `work` with the start and the end of each batch, in parallel, and returns the results in
// order.
pub inline fn map<U>(item_count: Size, work: pure fn(Int, Int) -> U) -> List<U> {
  starts = bounds(item_count)
  parallel.filled_by(starts.size - 1, batch => work(starts[batch], starts[batch + 1]))
}

// Returns those of a range of nodes that pass a test. It doesn't branch on the test.
pub inline fn nodes_where(first: Int, end: Int, passes: fn(Int) -> Bool) -> List<u32> {
  var nodes = List.filled(end - first, u32(0)), count = 0
  for node in first..end {
    nodes[count] = u32(node)
    count += Int(passes(node))
  }

  nodes.truncate(count)
  nodes
}

expect nodes_where(3, 9, node => node % 2 == 0) == [4, 6, 8]

test "each item is worked on once, in order" (items: List<u8>) {
  many = items.repeat(9)
  expect map(many.size, (first, end) => many[first..end].list()).flatten() == many
}
