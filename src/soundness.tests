import random
import ./numbers { Numbers }
import ./plain_contraction
import ./plain_hierarchy { PlainHierarchy, bend, ring }
import ./small_maps { tangle }

fn is_sound_after(change: fn(edit Section)) -> Bool {
  var changed = bend().in_sections()
  change(edit changed.sections[0])
  is_sound(changed)
}

test "each kind of flaw makes a hierarchy unsound" {
  expect is_sound_after((edit _it) => {})
  expect not is_sound_after((edit it) => { it.junctions[0] = each(0, 3) })
  expect not is_sound_after((edit it) => { it.starts = Numbers.of([0, each(-1, 4), 3, 3]) })
  expect not is_sound_after((edit it) => { it.starts = Numbers.of([0, 2, 3, 4]) })
  expect not is_sound_after((edit it) => { it.starts = Numbers.of([0, 2, 3, 3, 3]) })
  expect not is_sound_after((edit it) => it.tos.swap(0, 1))
  expect not is_sound_after((edit it) => { it.tos[2] = each(1, 3) })
  expect not is_sound_after((edit it) => { it.vias[2] = each(1, 2, 3) })
  expect not is_sound_after((edit it) => it.vias.truncate(2))
  expect not is_sound_after((edit it) => { it.times = Numbers.of([4, 5, 8]) })
  expect not is_sound_after((edit it) => { it.times = Numbers.of([4, 5]) })
  expect not is_sound_after((edit it) => {
    it.vias = if each(true, false) { [] } else { [no_junction, no_junction, no_junction] }
    it.times = Numbers.of([4, 5, each(0, 1 << 32)])
  })

  var halved = bend()
  halved.rows[0].remove(each(0, 1))
  expect not is_sound(halved.in_sections())
}

test "a shortcut is checked against halves in an earlier section" {
  var plain = ring(section_size + 3, each(1, 1 << 31))
  expect is_sound(plain.in_sections())
  for rank in section_size..section_size + 2 {
    edit row = plain.rows[rank]
    row[row.size - 1].seconds += 1
  }

  expect not is_sound(plain.in_sections())
}

test "a section that isn't the last has to be full" {
  var hierarchy = bend().in_sections()
  hierarchy.sections.push(PlainHierarchy { junctions: [3], rows: [[]] }.in_sections().sections[0])
  expect not is_sound(hierarchy)
}

// With no witness searches, a tangle has rows that are too long for one vector.
test "it agrees with the plain version, whichever link is changed" (seed: u64) {
  var rng = random.new(seed)
  (built, _) = plain_contraction.build(tangle(edit rng, 16, 60), 0)
  expect is_sound(built.in_sections())
  for _ in 0..20 {
    var changed = copy built
    edit row = changed.rows[rng.below(16)]
    if row.is_empty() { continue }
    at = rng.below(row.size)
    match rng.below(5) {
      0 => row[at].to = u32(rng.below(17))
      1 => row[at].via = u32(rng.below(17))
      2 => row[at].via = no_junction
      3 => row[at].seconds += rng.below(3) - 1
      else => _ = row.remove(at)
    }

    expect is_sound(changed.in_sections()) == changed.is_sound()
  }
}
