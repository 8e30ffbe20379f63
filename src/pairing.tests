import random

test "few slots or many, the pairs are the very ones that Matching makes" (seed: u32) {
  var rng = random.new(seed)
  for _ in 0..100 {
    slot_count = rng.below(mask_size + 8)
    item_count = max(slot_count - 1 + rng.below(3), 0)
    (density, spare) = (rng.float(), rng.below(3))
    edges = List.filled_by(slot_count * item_count, _ => rng.chance(density))
    paired = pair_up(
      slot_count,
      item_count,
      spare,
      (slot, item) => edges[slot * item_count + item],
      is_listed: true,
    )

    matching = Matching.new(slot_count, item_count, (slot, item) => edges[slot * item_count + item])
    count = matching.count()
    if slot_count - count > spare {
      expect paired is none
      continue
    }

    unmet = matching.item_of.find_where(item => item is none)
    unused = matching.slot_of.find_where(slot => slot is none)
    expect paired.map(made => (made.count, made.unmet, made.unused)) == (count, unmet, unused)
    expect paired?.listed == matching.item_of
  }
}

test "a chain may run through every slot of a mask" {
  last = mask_size - 1
  paired = pair_up(
    mask_size,
    mask_size,
    0,
    (slot, item) => if slot == last { item == 0 } else { slot <= item <= slot + 1 },
    is_listed: true,
  )
  expect paired?.count == mask_size and paired is some(made) and made.listed[last] == 0
}
