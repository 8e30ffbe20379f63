// Small helpers for writing books, in benchmarks and in tests.

import crafting { Class, Ingredient, Item, Pattern }

pub type Sort = shaped | turnable | shapeless

// Returns the pattern that has these ingredients in reading order, three to a row.
pub fn Sort.pattern(self, cells: [Ingredient]) -> Pattern {
  rows = cells.chunks(3).map(row => row.map(cell => some(cell)))
  match self {
    :shaped => :shaped(rows)
    :turnable => :turnable(rows)
    :shapeless => :shapeless(cells)
  }
}

pub fn item(number: Int) -> Ingredient { :item(Item(u32(number))) }

pub fn class(number: Int) -> Ingredient { :class(Class(u32(number))) }

// Returns the items from `first` up to `end`.
pub fn items(first: Int, end: Int) -> List<Item> {
  List.filled_by(end - first, n => Item(u32(first + n)))
}
