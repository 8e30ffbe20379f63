// Turnable patterns, in cases that are written out by hand.

import crafting { Book, Cell, Change, Item, Pattern }
import ./exhaustive { all_grids }
import ./pictures { classes, grid, numbered, rows, turnable }
import ./plain { placements }

fn book_with(patterns: [Pattern], last_priority: Int = 0) -> Book {
  Book.new(numbered(patterns, last_priority), classes())
}

// The arrangement has this product wherever it lies on a 3 by 3 grid.
fn makes(book: Book, picture: Str, product: Item?) -> Bool {
  places = placements(grid(picture), 3, 3)
  places.size > 0 and places.all(placed => book.craft(placed)?.product == product)
}

test "a pair works across the grid and down it, but not diagonally or apart" {
  book = book_with([turnable("os")])
  expect makes(book, each("os", "so", "o/s", "s/o"), 10)
  expect makes(book, each("o./.s", "o.s"), none)
}

test "a short row ends in empty cells, and a pattern with no symmetry has eight arrangements" {
  set_time_limit(120s)
  book = book_with([turnable("oos/b")])
  expect ["bo/.o/.s", "..b/soo", "ob/o./s."].all(picture => makes(book, picture, 10))
  expect makes(book, "oos/..b", none)

  made = all_grids(3, 3, "obs".bytes.map(letter => Item(u32(letter))))
    .filter(placed => book.craft(placed) is not none)
  var different = List<crafting.Grid>()
  for placed in made { different.push_unique(placements(placed, 3, 3)[0]) }
  expect different.size == 8
}

test "margins mean nothing, and a gap turns with the pattern" {
  book = book_with([turnable("..../.W.s")])
  expect makes(book, each("b/./s", "s/./o"), 10)
  expect makes(book, each("b/s", "b/o/s"), none)
}

test "a pattern that's larger than 3 by 3 turns too" {
  book = book_with([turnable("oo.s/b")])
  expect book.craft(grid(each("oo.s/b", "bo/.o//.s", "...b/s.oo", "..s//..o/.bo"))) is not none
  expect book.craft(grid(each("oo.s/...b", "bo/.o/.s"))) is none
}

test "rank decides, and not which recipe lies as it was written" {
  patterns = [turnable("o/s"), Pattern.shaped(rows("so"))]
  expect makes(book_with(patterns), each("so", "s/o"), 10)
  raised = book_with(patterns, last_priority: 1)
  expect makes(raised, "so", 11) and makes(raised, "s/o", 10)
}

test "the other patterns don't turn, even beside one that does" {
  book = book_with([:shaped(rows("o/s")), :unmirrored(rows("bs")), turnable("ob")])
  expect makes(book, "b/o", 12)
  expect makes(book, each("s/o", "os", "sb", "b/s"), none)
}

test "a turnable recipe gets one hint, however many ways there are to finish it" {
  book = book_with([turnable("ooo"), turnable("os")])
  (oak, stick) = (Item('o'), Item('s'))
  expect book.hints(grid("o../o../...")) is [first, second]
    and (first.recipe, first.cell, first.change) == (0, Cell { x: 0, y: 2 }, Change.add(:item(oak)))
    and (second.recipe, second.change) == (1, Change.replace(:item(stick)))
    and [(0, 0), (0, 1)].has((second.cell.x, second.cell.y))
  expect book.hints(grid(".../.o./...")) is [only]
    and (only.recipe, only.change) == (1, Change.add(:item(stick)))
    and [(1, 0), (0, 1), (2, 1), (1, 2)].has((only.cell.x, only.cell.y))
}

test "a recipe that matches one way round isn't also one item away in another" {
  book = book_with([turnable("Wo/oo")])
  expect book.hints(grid(each("bo/oo", "ob/oo", "oo/bo", "oo/ob")), each(none, 1)).is_empty()
}
