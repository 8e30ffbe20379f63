// A graph is a mask with a bit for each slot and item that fit.
fn has_edge(graph: Int, item_count: Int, slot: Int, item: Int) -> Bool {
  ((graph >> (slot * item_count + item)) & 1) == 1
}

// Tries every way to pair the first slot_count slots with the items that aren't in `taken`.
fn most_pairs(graph: Int, slot_count: Int, item_count: Int, taken: Int = 0) -> Int {
  if slot_count == 0 { return 0 }
  slot = slot_count - 1
  var best = most_pairs(graph, slot, item_count, taken)
  for item in 0..item_count {
    if ((taken >> item) & 1) == 0 and has_edge(graph, item_count, slot, item) {
      best = max(best, 1 + most_pairs(graph, slot, item_count, taken | (1 << item)))
    }
  }

  best
}

test "every graph of up to 4 slots and 4 items gets a largest matching" {
  set_time_limit(120s)
  slot_count = each(0..5)
  item_count = each(0..5)
  for graph in 0..(1 << (slot_count * item_count)) {
    matching =
      Matching.new(slot_count, item_count, (slot, item) => has_edge(graph, item_count, slot, item))
    paired = matching.count()
    expect paired == most_pairs(graph, slot_count, item_count)
    expect paired == matching.item_of.count(item => item is not none)
    expect paired == matching.slot_of.count(slot => slot is not none)
    for slot, held in matching.item_of {
      item = held else continue
      expect has_edge(graph, item_count, slot, item) and matching.slot_of[item] == slot
    }
  }
}

test "a chain may run through hundreds of slots" {
  matching = Matching.new(300, 300, (slot, item) => if slot == 299 {
    item == 0
  } else {
    slot <= item <= slot + 1
  })

  expect matching.count() == 300 and matching.item_of[0] == 1
}
