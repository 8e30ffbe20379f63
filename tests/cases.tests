// Small books whose exact answers the owner gave. Unless a test says otherwise, recipe n makes item
// 10 + n.

import crafting { Book, Cell, Change, Class, Classes, Conflict, Grid, Hint, Item, Pattern, Recipe }
import ./pictures { grid, numbered, rows, shapeless, taken }

// Class W has items 1 and 2, and class 0 has only the highest item.
fn book_with(patterns: [Pattern], last_priority: Int = 0) -> Book {
  var classes = Classes.new()
  classes.add(Class('W'), [1, 2])
  classes.add(0, [4_294_967_295])
  Book.new(numbered(patterns, last_priority), classes)
}

fn hint(recipe: Size, x: Int, y: Int, change: Change) -> Hint {
  Hint { recipe, product: Item(u32(10 + recipe)), cell: Cell { x, y }, change }
}

test "item 0 is neither an empty cell nor class 0" {
  book = book_with([:unmirrored([[:item(0), :class(0)]])])
  highest = Item(4_294_967_295)
  (full, half) = (Grid.of_rows([[Item(0), highest]]), Grid.of_rows([[none, highest]]))
  expect book.craft(full)?.product == 10 and book.hints(full).is_empty()
  expect book.craft(half) is none and book.hints(half) == [hint(0, 0, 0, :add(:item(0)))]
  expect book.craft(grid("00")) is none
  expect book.hints(grid("00")) == [hint(0, 1, 0, :replace(:class(0)))]
}

test "a hint may lead to a better recipe's product" {
  book = book_with([:shaped(rows("1/3")), shapeless("W3")], last_priority: 1)
  expect book.hints(grid("1./..")) == [hint(1, 1, 0, :add(:item(3))), hint(0, 0, 1, :add(:item(3)))]
  expect book.craft(grid("1./3."))?.product == 11 and book.hints(grid("1./3.")).is_empty()
}

test "three recipes with one product all conflict" {
  book = Book.new([
    Recipe { product: 10, pattern: :shaped(rows("1")) },
    Recipe { product: 10, pattern: shapeless("1"), priority: 2 },
    Recipe { product: 10, pattern: :turnable(rows("1")), priority: 1 },
  ])

  expect book.conflicts() == [(1, 0), (1, 2), (2, 0)].map(((winner, loser)) => Conflict {
    winner,
    loser,
    grid: grid("1"),
  })

  (found, harmless) = (book.audit(1, 1), taken([1], is_harmless: true))
  expect found.verdicts == [harmless, :craftable(grid("1")), harmless]
  expect found.lost_products.is_empty()
}

test "a large shapeless conflict fits a square" {
  expect book_with([shapeless("W".repeat(10)), shapeless("1".repeat(10))]).conflicts()
    == [Conflict { winner: 0, loser: 1, grid: grid("1111/1111/11..") }]
}

test "a shapeless hint names the first empty cell of a larger grid" {
  book = book_with([shapeless("111113")])
  expect book.hints(grid("1111/1.../..../....")) == [hint(0, 1, 1, :add(:item(3)))]
  expect book.hints(grid("11111")).is_empty()
}

test "one book is audited on three sizes" {
  one_way = ["12", "21", "1/2", "2/1"].map(picture => Pattern.unmirrored(rows(picture)))
  book = book_with(one_way + [Pattern.turnable(rows("12")), shapeless("12")])

  wide = book.audit(2, 1)
  expect wide.verdicts[..4] is [:craftable(_), :craftable(_), :too_large, :too_large]
  expect wide.verdicts[4..] == [taken([0, 1]), taken([0, 1])]
  expect wide.lost_products == [12, 13, 14, 15]

  tall = book.audit(1, 2)
  expect tall.verdicts[..4] is [:too_large, :too_large, :craftable(_), :craftable(_)]
  expect tall.verdicts[4..] == [taken([2, 3]), taken([2, 3])]
  expect tall.lost_products == [10, 11, 14, 15]

  square = book.audit(2, 2)
  expect square.verdicts[..4].all(verdict => verdict is :craftable(_))
  expect square.verdicts[4] == taken([0, 1, 2, 3]) and square.lost_products == [14]
  expect square.verdicts[5] is :craftable(example)
    and ["1./.2", "2./.1", ".1/2.", ".2/1."].any(picture => grid(picture) == example)
}
