// Small helpers for writing books, in benchmarks and in tests.

import crafting { Class, Ingredient, Item, Pattern, Recipe }

pub type Sort = shaped | turnable | shapeless

// Returns the pattern that has these ingredients in reading order, three to a row.
pub fn Sort.pattern(self, cells: [Ingredient]) -> Pattern {
  rows = rows_of(cells, 3)
  match self {
    :shaped => :shaped(rows)
    :turnable => :turnable(rows)
    :shapeless => :shapeless(cells)
  }
}

// Cuts ingredients into rows that have no empty cells.
pub fn rows_of(cells: [Ingredient], width: Int) -> List<List<Ingredient?>> {
  cells.chunks(width).map(row => row.map(cell => some(cell)))
}

// Asks about each shaped or unmirrored pattern, and makes those that are chosen turnable.
pub fn make_turnable(edit recipes: [Recipe], is_chosen: fn(Pattern) -> Bool) {
  for edit recipe in recipes {
    if recipe.pattern is :shaped(rows) | :unmirrored(rows) and is_chosen(recipe.pattern) {
      recipe.pattern = :turnable(rows)
    }
  }
}

pub fn item(number: Int) -> Ingredient { :item(Item(u32(number))) }

pub fn class(number: Int) -> Ingredient { :class(Class(u32(number))) }

// Returns the items from `first` up to `end`.
pub fn items(first: Int, end: Int) -> List<Item> {
  List.filled_by(end - first, n => Item(u32(first + n)))
}
