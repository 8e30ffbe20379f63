// Audits books over one large class of blocks and its two halves.

import crafting { Book, Classes, Ingredient, Pattern, Recipe, Takers, Verdict }
import ../bench/books/parts { items }

pub const block = Ingredient.class(0)
pub const low = Ingredient.class(1)
pub const high = Ingredient.class(2)

// Low and high each have half of the blocks.
pub fn blocks(count: Int) -> Classes {
  var classes = Classes.new()
  classes.add(0, items(0, count))
  classes.add(1, items(0, count / 2))
  classes.add(2, items(count / 2, count))
  classes
}

// Every recipe has the same product, and none may be undecided.
pub fn verdicts(patterns: [Pattern], classes: Classes, side: Size = 3) -> List<Verdict> {
  book = Book.new(patterns.map(pattern => Recipe { product: 0, pattern }), classes)
  all = book.audit(side, side).verdicts
  expect all.all(verdict => verdict is not :undecided)
  all
}

pub fn taken_by_first(count: Int) -> Verdict {
  :taken(Takers { recipes: List.filled_by(count, n => Size(n)), is_harmless: true })
}
