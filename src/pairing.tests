import random

test "masks give the very pairs that Matching does" (seed: u32) {
  var rng = random.new(seed)
  for _ in 0..100 {
    slot_count = rng.below(mask_size + 2)
    item_count = max(slot_count - 1 + rng.below(3), 0)
    (density, spare) = (rng.float(), rng.below(3))
    edges = List.filled_by(slot_count * item_count, _ => rng.chance(density))
    var fast = List<(Int, Int)>(), plain = List<(Int, Int)>()
    paired = pair_up(
      slot_count,
      item_count,
      spare,
      (slot, item) => edges[slot * item_count + item],
      (slot, item) => fast.push((slot, item)),
    )
    expected = pair_many(
      slot_count,
      item_count,
      spare,
      (slot, item) => edges[slot * item_count + item],
      (slot, item) => plain.push((slot, item)),
    )
    expect paired == expected and fast == plain
  }
}

test "a chain may run through every slot of a mask" {
  last = mask_size - 1
  var slot_of = List<Int>()
  paired = pair_up(
    mask_size,
    mask_size,
    0,
    (slot, item) => if slot == last { item == 0 } else { slot <= item <= slot + 1 },
    (slot, _) => slot_of.push(slot),
  )
  expect paired?.count == mask_size and slot_of[0] == last
}
