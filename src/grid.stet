// The crafting grid, and the items on it.

// The game's own number for a kind of item. The numbers needn't be small or consecutive.
pub type Item = distinct u32

// A position, counted from 0 at the top left.
pub data Cell { x: Int, y: Int }

pub type Grid { pub readonly width: Size, pub readonly height: Size, contents: List<Item?> }
  where contents.size == width * height

pub Grid is Equal

// Returns an empty grid.
pub fn Grid.new(width: Size, height: Size) -> Grid {
  Grid { width, height, contents: List<Item?>.filled(width * height, none) }
}

// Returns a grid that's as wide as the longest row. Shorter rows end in empty cells.
pub fn Grid.of_rows(rows: [List<Item?>]) -> Grid {
  var grid = Grid.new(rows.map(row => row.size).max() else 0, rows.size)
  for y, row in rows {
    for x, item in row { grid.set(Cell { x, y }, item) }
  }

  grid
}

pub fn Grid.contains(self, cell: Cell) -> Bool { 0 <= cell.x < @width and 0 <= cell.y < @height }

// Returns the item in a cell, or none if the cell is empty.
pub fn Grid.get(self, cell: Cell) -> Item? {
  require @contains(cell)

  @contents[cell.y * @width + cell.x]
}

// Puts an item in a cell, or empties the cell if given none.
pub fn Grid.set(edit self, cell: Cell, item: Item?) {
  require @contains(cell)

  @contents[cell.y * @width + cell.x] = item
}

pub fn first_empty_cell(grid: Grid) -> Cell? {
  at = try grid.contents.find_where(item => item is none)
  Cell { x: at % grid.width, y: at / grid.width }
}

// Returns the cells that hold an item, in reading order, and the item in each.
pub fn occupied(grid: Grid) -> (List<Cell>, List<Item>) {
  var cells = List<Cell>(), items = List<Item>()
  count = grid.contents.count(item => item is not none)
  cells.reserve(count)
  items.reserve(count)
  for y in 0..grid.height {
    for x in 0..grid.width {
      item = grid.get(Cell { x, y }) else continue
      cells.push(Cell { x, y })
      items.push(item)
    }
  }

  (cells, items)
}

// Returns the smallest grid that has each item in its cell.
pub fn smallest_grid(cells: [Cell], items: [Item]) -> Grid {
  var width = 0, height = 0
  for cell in cells {
    (width, height) = (max(width, cell.x + 1), max(height, cell.y + 1))
  }

  var grid = Grid.new(width, height)
  for at, cell in cells { grid.set(cell, items[at]) }
  grid
}
