import ./plain_hierarchy

test "links are found by their ends" {
  bend = plain_hierarchy.bend().in_sections()
  expect bend.link_between(0, 2)?.seconds == 5
  expect bend.link_between(1, 1) is none and bend.link_between(2, 3) is none
  expect [0, 1, 2].map(junction => bend.rank_of(junction)) == [1, 0, 2]
}

test "ranks are found on both sides of a section's end" {
  plain = plain_hierarchy.ring(section_size + each(0, 2), 1)
  ring = plain.in_sections()
  expect ring.junction_count() == plain.rows.size
  for rank in section_size - 2..plain.rows.size {
    expect ring.links_of(rank) == plain.rows[rank]
    expect ring.junction_at(rank) == plain.junctions[rank]
    expect ring.rank_of(plain.junctions[rank]) == rank
  }
}
