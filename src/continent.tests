import graph { Network }

fn expect_sparse_and_connected(count: JunctionCount, seed: u64) {
  map = generate(count, seed)
  expect map.junction_count == count
  expect map.roads.size < 2 * count

  ends = map.roads.map(road => (Int(road.from), Int(road.to)))
  expect Set.of(ends).size == ends.size and map.roads.all(road => road.from < road.to)
  network = Network.undirected(count, ends) else panic("the roads' ends are on the map")
  expect network.graph.reached([0]).all(is_reached => is_reached)
}

test "a continent has the junctions asked for, and is sparse and in one piece" (
  size: u8,
  seed: u64,
) {
  expect_sparse_and_connected(Int(size) + 1, seed)
}

test "so is one that's wide enough for several greenways" { expect_sparse_and_connected(6000, 7) }

test "the seed chooses the continent" {
  expect generate(200, 1) == generate(200, 1)
  expect generate(200, 1) != generate(200, 2)
}
