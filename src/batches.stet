// Divides work into batches for threads to share. The division depends only on the amount of work,
// and never on the number of threads.
import parallel

const max_batches = 64

// Returns where each batch starts, and then where the last one ends.
pub fn bounds(item_count: Size) -> List<Int> {
  batch_count = item_count.clamp(1, max_batches)
  List.filled_by(batch_count + 1, batch => batch * item_count / batch_count)
}

expect bounds(0) == [0, 0]
expect bounds(3) == [0, 1, 2, 3]
expect bounds(1000).size == max_batches + 1 and bounds(1000).last() == 1000

// Calls `work` on each batch of the items, in parallel, and joins the results in the items' order.
pub inline fn flat_map<T: Plain, U: Plain>(items: [T], work: pure fn([T]) -> List<U>) -> List<U> {
  starts = bounds(items.size)
  parallel
    .filled_by(starts.size - 1, batch => work(items[starts[batch]..starts[batch + 1]]))
    .flatten()
}

test "each item is worked on once, in order" (items: List<u8>) {
  many = items.repeat(9)
  expect flat_map(many, batch => batch.list()) == many
}
