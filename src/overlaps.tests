import random { Rng }
import ./ingredients { Class, Classes }

test "ingredients share a row exactly when they have an item in common" {
  var rng = random.new(1), classes = Classes.new()

  // Item 0 is just short of being a hub, and item 1 is one.
  for class in 0..3 * max_classes {
    classes.add(Class(u32(class)), List.filled_by(3, _ => Item(u32(2 + rng.below(60)))))
    if class < max_classes { classes.add(Class(u32(class)), [0]) }
    if 10 <= class <= 10 + max_classes { classes.add(Class(u32(class)), [1]) }
  }

  var numbering = Numbering.new(classes, 100)
  numbering.finish(classes, _ => true)
  overlaps = Overlaps.new(numbering)
  for a in 1..numbering.count() {
    for b in 1..numbering.count() {
      common = classes.common_item(numbering.originals[a], numbering.originals[b])
      expect overlaps.common_item(u32(a), u32(b)) == common.map(item => numbering.id_of(item))
      expect overlaps.meet(u32(a), u32(b)) == (common is not none)
      expect overlaps.reads.at(a).any(row => overlaps.writes.at(b).has(row)) == (common is not none)
    }
  }
}

// Some classes are tiny and some have nearly every item, and an item may be in few or in most.
fn any_classes(edit rng: Rng) -> Classes {
  items = List.filled_by(1 + rng.below(400), n => Item(u32(n)))
  var classes = Classes.new()
  for _ in 0..=rng.below(3) {
    most = 1 + rng.below(1 + rng.below(items.size))
    for _ in 0..=rng.below(2 * max_classes) {
      classes.add(Class(u32(rng.below(1000))), rng.sample(items, 1 + rng.below(most)))
    }
  }

  classes
}

// The search reads an ingredient's rows for every block of every slot that has it, so that's where
// its time goes. It shouldn't take more than comparing with each class in turn, however large the
// classes are, nor grow as fast as they do, however many there are.
test "an ingredient reads few rows, and they find all that overlaps it" (seed: u32) {
  set_time_limit(120s)
  var rng = random.new(seed)
  classes = any_classes(edit rng)
  var numbering = Numbering.new(classes, 100)
  numbering.finish(classes, _ => true)
  overlaps = Overlaps.new(numbering)
  class_count = Int(numbering.first_item) - 1
  most_rows = 1 + min(class_count, max(max_classes, numbering.members.items.size.isqrt()))
  for a in 1..numbering.count() {
    expect overlaps.reads.at(a).size <= most_rows
    for _ in 0..10 {
      b = 1 + rng.below(numbering.count() - 1)
      common = classes.common_item(numbering.originals[a], numbering.originals[b])
      expect overlaps.meet(u32(a), u32(b)) == (common is not none)
      expect overlaps.reads.at(a).any(row => overlaps.writes.at(b).has(row)) == (common is not none)
    }
  }
}
