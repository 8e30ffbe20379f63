import ./grid { Item }
import ./ingredients { Class, Classes }

test "a profile knows what accepts its item, however many classes that's in" {
  var classes = Classes.new()
  for class in 0..2 * class_lanes {
    classes.add(Class(u32(class)), List.filled_by(class + 1, n => Item(u32(n))))
  }

  var numbering = Numbering.new(classes, 100)
  numbering.finish(classes, _ => true)
  uses = List.filled_by(numbering.count(), id => u32(if id % 7 == 3 { 1000 } else { 0 }))
  accepted_as = numbering.accepted_as()
  kinds = Kinds.new(numbering, uses, accepted_as)
  profiles = Profiles.new(numbering, kinds, accepted_as)
  for number in 0..=2 * class_lanes {
    item = Item(u32(number))
    profile = profiles.of(numbering.id_of(item))
    for id in 1..numbering.count() {
      is_accepted = classes.accepts(numbering.originals[id], item)
      expect profiles.accepts(u32(id), profile) == is_accepted
      expect not is_accepted or ((profiles.summary(profile).1 >> kinds.marks[id]) & 1) == 1
    }
  }
}
