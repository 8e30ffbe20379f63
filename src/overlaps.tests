import random
import ./ingredients { Class, Classes }

test "ingredients share a row exactly when they have an item in common" {
  var rng = random.new(1), classes = Classes.new()

  // Item 0 is just short of being a hub, and item 1 is one.
  for class in 0..3 * max_classes {
    classes.add(Class(u32(class)), List.filled_by(3, _ => Item(u32(2 + rng.below(60)))))
    if class < max_classes { classes.add(Class(u32(class)), [0]) }
    if 10 <= class <= 10 + max_classes { classes.add(Class(u32(class)), [1]) }
  }

  var numbering = Numbering.new(classes, 100)
  numbering.finish(classes, _ => true)
  overlaps = Overlaps.new(numbering)
  for a in 1..numbering.count() {
    for b in 1..numbering.count() {
      common = classes.common_item(numbering.originals[a], numbering.originals[b])
      expect overlaps.common_item(u32(a), u32(b)) == common.map(item => numbering.id_of(item))
      expect overlaps.meet(u32(a), u32(b)) == (common is not none)
      expect overlaps.reads.at(a).any(row => overlaps.writes.at(b).has(row)) == (common is not none)
    }
  }
}
