import random

test "few slots or many, the pairs are the very ones that Matching makes" (seed: u32) {
  var rng = random.new(seed), matching = Matching.new()
  for _ in 0..100 {
    slot_count = rng.below(mask_size + 8)
    item_count = max(slot_count - 1 + rng.below(3), 0)
    (density, spare) = (rng.float(), rng.below(3))
    edges = List.filled_by(slot_count * item_count, _ => rng.chance(density))
    var pairs = List<(Int, Int)>()
    paired = pair_up(
      slot_count,
      item_count,
      spare,
      (slot, item) => edges[slot * item_count + item],
      (slot, item) => pairs.push((slot, item)),
    )

    count = matching.solve(slot_count, item_count, (slot, item) => edges[slot * item_count + item])
    if slot_count - count > spare {
      expect paired is none and pairs.is_empty()
      continue
    }

    unmet = matching.item_of.find_where(item => item is none)
    unused = matching.slot_of.find_where(slot => slot is none)
    expect paired == Pairing { count, unmet, unused }
    expect pairs.size == count and pairs.all(((slot, item)) => matching.item_of[slot] == item)
    expect pairs.map(pair => pair.1).is_sorted() and Set.of(pairs).size == count
  }
}

test "a chain may run through every slot of a mask" {
  last = mask_size - 1
  var slot_of = List<Int>()
  paired = pair_up(
    mask_size,
    mask_size,
    0,
    (slot, item) => if slot == last { item == 0 } else { slot <= item <= slot + 1 },
    (slot, _) => slot_of.push(slot),
  )
  expect paired?.count == mask_size and slot_of[0] == last
}
