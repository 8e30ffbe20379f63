import random
import ./grid { Item }
import ./ingredients { Class, Classes }
import ./numbering { nothing }

test "kinds tell if an item fits an ingredient, whenever either of them is common" (seed: u32) {
  set_time_limit(120s)
  var rng = random.new(seed), classes = Classes.new()
  for class in 0..40 {
    classes.add(
      Class(u32(class)),
      List.filled_by(1 + rng.below(30), _ => Item(u32(rng.below(200)))),
    )
  }

  var numbering = Numbering.new(classes, 100)
  numbering.finish(classes, _ => true)
  popular_share = rng.float()
  uses = List.filled_by(numbering.count(), id => {
    u32(if id == nothing { 0 } else if rng.chance(popular_share) { 10_000 } else { 1 })
  })

  kinds = Kinds.new(numbering, uses, numbering.accepted_as())
  expect kinds.of_item[nothing] == 0 and not kinds.taken_by.items.has(0)
  for id in 0..numbering.count() {
    for item in numbering.first_item..numbering.count() {
      is_known = kinds.is_common[id] or kinds.is_common[item]
      expect kinds.taken_by.at(id).has(kinds.of_item[item])
        == (is_known and numbering.members.at(id).has(u32(item)))
    }
  }
}

test "an ingredient that's everywhere is common, and one that's used once is rare" {
  var numbering = Numbering.new(Classes.new(), 100)
  for item in [Item(7), Item(8)] { _ = numbering.add(:item(item)) }
  numbering.finish(Classes.new(), _ => true)
  expect Kinds.new(numbering, [0, 1000, 1], numbering.accepted_as()).is_common
    == [false, true, false]
}
