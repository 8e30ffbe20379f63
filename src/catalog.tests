fn items_from(first: Int, count: Int) -> List<Item> {
  List.filled_by(count, n => Item(u32(first + n)))
}

const in_use: [Ingredient; 6] = [:item(0), :item(3), :item(18), :class(0), :class(1), :class(2)]

// Class 0 is just small enough to be written into its members' rows, and class 1 just too large.
fn sample() -> (Catalog, Classes) {
  var classes = Classes.new()
  classes.add(0, items_from(1, max_small_class))
  classes.add(1, items_from(2, max_small_class + 1))
  classes.add(2, items_from(18, 80))
  uses = Map.of(in_use, ingredient => (ingredient, if ingredient == :item(18) { 50 } else { 1 }))
  (Catalog.new(uses, classes), classes)
}

test "a lookup reads a row that an ingredient writes exactly when the two have an item in common" {
  (catalog, classes) = sample()
  for asked in items_from(0, 100).map(item => Ingredient.item(item)) + in_use {
    for used in in_use {
      is_found = catalog.lookup(asked).rows.any(row => catalog.rows_to_write(used).has(row))
      expect is_found == (classes.common_item(asked, used) is not none)
    }
  }
}

test "a large class is written once for its popular member, and once for all the rest" {
  (catalog, _) = sample()
  expect catalog.rows_to_write(:class(2)).size == 2
  expect catalog.lookup(:item(18)).rows.size == 1 and catalog.lookup(:item(18)).popularity == 52
}
