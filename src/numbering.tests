test "an item keeps its id, on either side of the direct limit" {
  var numbering = Numbering.new(Classes.new(), 10)
  items: [Item; 5] = [5, 0, 10, 9, 4_294_967_295]
  for item in items[..] + items { _ = numbering.add(:item(item)) }
  expect items.map(item => numbering.id_of(item)) == [6, 1, 7, 8, 9]
  expect numbering.id_of(each(6, 11)) == nothing
}

test "only a class that's used gives its members ids" {
  var classes = Classes.new()
  classes.add(7, [20, 21])
  classes.add(8, [])
  classes.add(9, [22])
  var numbering = Numbering.new(classes, 0)
  expect numbering.add(:class(7)) == 1 and numbering.add(:item(21)) == 3
  expect numbering.add(:class(8)) == nothing and numbering.add(:class(6)) is none
  numbering.finish(classes, id => id == 1)
  expect numbering.members.at(1) == [4, 3] and numbering.members.at(4) == [4]
  expect numbering.members.at(2).is_empty() and numbering.id_of(22) == nothing
}
