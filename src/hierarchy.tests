// A road from rank 1 to rank 2 by way of rank 0, and the shortcut that stands for it.
fn bend() -> Hierarchy {
  Hierarchy {
    junctions: [1, 0, 2],
    starts: [0, 2, 3, 3],
    links: [
      Link { to: 1, via: no_junction, seconds: 4 },
      Link { to: 2, via: no_junction, seconds: 5 },
      Link { to: 2, via: 0, seconds: 9 },
    ],
  }
}

fn is_sound_after(change: fn(edit Hierarchy)) -> Bool {
  var changed = bend()
  change(edit changed)
  changed.is_sound()
}

test "links are found by their ends" {
  expect bend().link_between(0, 2)?.seconds == 5
  expect bend().link_between(1, 1) is none and bend().link_between(2, 3) is none
  expect [0, 1, 2].map(junction => bend().rank_of(junction)) == [1, 0, 2]
}

test "each kind of flaw makes a hierarchy unsound" {
  expect bend().is_sound()
  expect not is_sound_after((edit it) => { it.junctions[0] = each(0, 3) })
  expect not is_sound_after((edit it) => { it.starts[1] = each(-1, 4) })
  expect not is_sound_after((edit it) => { it.starts[3] = 4 })
  expect not is_sound_after((edit it) => it.starts.push(3))
  expect not is_sound_after((edit it) => it.links.swap(0, 1))
  expect not is_sound_after((edit it) => { it.links[2].to = each(1, 3) })
  expect not is_sound_after((edit it) => { it.links[2].via = each(1, 2, 3) })
  expect not is_sound_after((edit it) => { it.links[2].seconds = 8 })
  expect not is_sound_after((edit it) => {
    it.links[2] = Link { to: 2, via: no_junction, seconds: each(0, 1 << 32) }
  })

  expect not is_sound_after((edit it) => {
    it.links.remove(each(0, 1))
    it.starts = [0, 1, 2, 2]
  })
}
