// Large books whose classes overlap or nest. bench/lookups.stet times them.

import crafting { Cell, Grid, Hint, Item }
import ../bench/books/many_classes { tags, tiers }
import ../bench/books/parts { Sort, class, item }

// A number below 0 is an empty cell.
fn grid_of(numbers: [Int], width: Int = 3) -> Grid {
  Grid.of_rows(
    numbers.chunks(width).map(row => row.map(number => u32.of(number).map(n => Item(n))))
  )
}

const center = Cell { x: 1, y: 1 }

test "a recipe is found among 50,000 that ask for tags" {
  set_time_limit(120s)
  sort = each(Sort.shaped, :turnable)
  pack = tags(sort)
  expect pack.recipes[0].pattern
    == sort.pattern([46, 1, 77, 27, 21, 77, 6, 24, 38].map(n => class(n)))
  book = pack.book()
  full = grid_of([1, 18, 0, 5, 13, 6, 0, 18, 11])
  expect book.craft(full)?.product == 49_999 and book.hints(full).is_empty()
  if sort is :shaped {
    ring = grid_of([1, 18, 0, 5, -1, 6, 0, 18, 11])
    expect book.craft(ring) is none
    expect book.hints(ring)
      == [Hint { recipe: 49_999, product: 49_999, cell: center, change: :add(class(0)) }]
  }
}

test "a recipe that asks for tags is found mirrored and moved, on a larger grid" {
  set_time_limit(120s)
  pack = tags(:shaped)
  book = pack.book()
  var grid = grid_of([-1, -1, -1, -1, -1, 0, 18, 1, -1, 6, 13, 5, -1, 11, 18, 0], width: 4)
  expect book.craft(grid)?.product == 49_999 and book.hints(grid).is_empty()
  corner = Cell { x: 0, y: 0 }
  grid.set(corner, Item(7))
  expect book.craft(grid) is none
  expect book.hints(grid)
    == [Hint { recipe: 49_999, product: 49_999, cell: corner, change: :remove }]
}

test "the first ten hints are found among 50,000 recipes that ask for tiers" {
  set_time_limit(120s)
  pack = tiers(:shaped)
  book = pack.book()
  grid = grid_of([1000, 1000, 1000, 1000, 2000, 1000, 1000, 1000, 1000])
  expect book.craft(grid) is none
  expect book.hints(grid, limit: 10)
    == [241, 435, 557, 713, 814, 1242, 1432, 1595, 1770, 2060].map(recipe => Hint {
      recipe,
      product: Item(u32(recipe)),
      cell: center,
      change: :replace(item(2000 + recipe)),
    })
}
