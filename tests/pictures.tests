// Patterns and grids as short texts, for the tests that are written out by hand.

import crafting { Book, Classes, Grid, Ingredient, Item, Pattern, Recipe }

// In these pictures, / starts a row, a dot is an empty cell, and a small letter is an item.
// W is any wood (o or b, for oak and birch), F is any fuel (b or c), and E is an empty class.
pub fn rows(picture: Str) -> List<List<Ingredient?>> {
  picture.split('/').map(row => row.bytes.map(letter => ingredient(letter)))
}

pub fn shapeless(letters: Str) -> Pattern {
  :shapeless(letters.bytes.filter_map(letter => ingredient(letter)))
}

pub fn ingredient(letter: u8) -> Ingredient? {
  match letter {
    '.' => none
    'A'..='Z' => :class(crafting.Class(u32(letter)))
    else => :item(Item(u32(letter)))
  }
}

pub fn grid(picture: Str) -> Grid {
  Grid.of_rows(picture.split('/').map(row => row.bytes.map(letter => item(letter))))
}

fn item(letter: u8) -> Item? {
  if letter == '.' { none } else { Item(u32(letter)) }
}

pub fn classes() -> Classes {
  var all = Classes.new()
  for (name, members) in [("W", "ob"), ("F", "bc"), ("E", "")] {
    all.add(crafting.Class(u32(name[0])), members.bytes.filter_map(letter => item(letter)))
  }

  all
}

pub fn book_of(patterns: [Pattern]) -> Book {
  Book.new(patterns.map(pattern => Recipe { product: 0, pattern }), classes())
}
