// Patterns and grids as short texts, for the tests that are written out by hand.

import crafting { Book, Classes, Grid, Ingredient, Item, Pattern, Recipe, Takers, Verdict }

// In these pictures, / starts a row, a dot is an empty cell, and a small letter is an item. A
// digit is the item with that number. Capitals are classes: in `classes`, W is any wood (o or b,
// for oak and birch), F is any fuel (b or c), and E is empty.
pub fn rows(picture: Str) -> List<List<Ingredient?>> {
  picture.split('/').map(row => row.bytes.map(letter => ingredient(letter)))
}

pub fn shaped(picture: Str) -> Pattern { :shaped(rows(picture)) }
pub fn turnable(picture: Str) -> Pattern { :turnable(rows(picture)) }

pub fn shapeless(letters: Str) -> Pattern {
  :shapeless(letters.bytes.filter_map(letter => ingredient(letter)))
}

pub fn ingredient(letter: u8) -> Ingredient? {
  match letter {
    'A'..='Z' => :class(crafting.Class(u32(letter)))
    else => :item(try item(letter))
  }
}

pub fn grid(picture: Str) -> Grid {
  Grid.of_rows(picture.split('/').map(row => row.bytes.map(letter => item(letter))))
}

fn item(letter: u8) -> Item? {
  match letter {
    '.' => none
    '0'..='9' => Item(u32(letter - '0'))
    else => Item(u32(letter))
  }
}

pub fn classes() -> Classes {
  var all = Classes.new()
  for (name, members) in [("W", "ob"), ("F", "bc"), ("E", "")] {
    all.add(crafting.Class(u32(name[0])), members.bytes.filter_map(letter => item(letter)))
  }

  all
}

pub fn book_of(patterns: [Pattern]) -> Book {
  Book.new(patterns.map(pattern => Recipe { product: 0, pattern }), classes())
}

// Recipe n makes item 10 + n.
pub fn numbered(patterns: [Pattern], last_priority: Int) -> List<Recipe> {
  List.filled_by(patterns.size, n => Recipe {
    product: Item(u32(10 + n)),
    pattern: patterns[n],
    priority: if n == patterns.size - 1 { last_priority } else { 0 },
  })
}

pub fn taken(take recipes: List<Size>, is_harmless: Bool = false) -> Verdict {
  :taken(Takers { recipes, is_harmless })
}
