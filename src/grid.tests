test "short rows end in empty cells" {
  grid = Grid.of_rows([[Item(7)], [], [none, Item(8)]])
  expect grid.width == 2 and grid.height == 3
  expect occupied(grid) == ([Cell { x: 0, y: 0 }, Cell { x: 1, y: 2 }], [Item(7), Item(8)])
}

test "a cell can be filled and emptied" {
  var grid = Grid.of_rows([[Item(1), Item(2)], [none, Item(3)]])
  cell = Cell { x: 0, y: 1 }
  grid.set(cell, Item(4))
  expect grid.get(cell) == Item(4) and first_empty_cell(grid) is none
  grid.set(cell, none)
  expect grid.get(cell) is none and first_empty_cell(grid) == cell
}

test "a cell past the end of a row isn't taken for one in the next row" {
  grid = Grid.new(2, 3)
  expect grid.contains(Cell { x: 1, y: 2 })
  expect not grid.contains(Cell { x: each(-1, 2), y: 1 })
  expect not grid.contains(Cell { x: 0, y: each(-1, 3) })
}

expect Grid.of_rows([]) == Grid.new(0, 0)

test "a grid of any size holds what was last put in each cell" (moves: List<(u8, Item?)>) {
  (width, height) = each((1, 1), (2, 3), (3, 3), (4, 1), (1, 4), (5, 4))
  cells = List.filled_by(width * height, at => Cell { x: at % width, y: at / width })
  var grid = Grid.new(width, height), expected = List<Item?>.filled(cells.size, none)
  for (at, item) in moves {
    grid.set(cells[Int(at) % cells.size], item)
    expected[Int(at) % cells.size] = item
  }

  expect cells.map(cell => grid.get(cell)) == expected
  expect grid == Grid.of_rows(expected.chunks(width).map(row => row.list()))
  expect first_empty_cell(grid) == expected.find_where(item => item is none).map(at => cells[at])
  expect occupied(grid)
    == (cells.filter(cell => grid.get(cell) is not none), expected.filter_map(item => item))
}
