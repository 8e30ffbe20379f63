// The crafting grid, and the items on it.

// The game's own number for a kind of item. The numbers needn't be small or consecutive.
pub type Item = distinct u32

// A position, counted from 0 at the top left.
pub data Cell { x: Int, y: Int }

// A small grid lies in the top left of a frame of 3 by 3 cells, which are numbered in reading
// order.
pub const frame_side = 3
pub const frame_size = frame_side * frame_side

// A set of the frame's cells, with a bit for each.
pub type Mask = u16 where it < 1 << frame_size

pub const frame_cells: List<Cell> =
  List.filled_by(frame_size, at => Cell { x: at % frame_side, y: at / frame_side })

// An empty cell holds item 0, so that equal grids have equal frames.
pub data Frame { items: [Item; frame_size] = [Item(0); frame_size], filled: Mask = 0 }

// Only a grid that's too large for the frame allocates memory.
pub type Grid {
  pub readonly width: Size,
  pub readonly height: Size,
  frame: Frame = Frame {},
  large: Box<List<Item?>>? = none,
}

pub Grid is Equal

// Returns an empty grid.
pub fn Grid.new(width: Size, height: Size) -> Grid {
  if width <= frame_side and height <= frame_side { return Grid { width, height } }
  Grid { width, height, large: Box.of(List<Item?>.filled(width * height, none)) }
}

// Returns a grid that's as wide as the longest row. Shorter rows end in empty cells.
pub fn Grid.of_rows(rows: [List<Item?>]) -> Grid {
  var grid = Grid.new(rows.map(row => row.size).max() else 0, rows.size)
  for y, row in rows {
    for x, item in row { grid.set(Cell { x, y }, item) }
  }

  grid
}

pub fn Grid.contains(self, cell: Cell) -> Bool { 0 <= cell.x < @width and 0 <= cell.y < @height }

// Returns the item in a cell, or none if the cell is empty.
pub fn Grid.get(self, cell: Cell) -> Item? {
  require @contains(cell)

  if @large is some(contents) { return contents.value[cell.y * @width + cell.x] }
  at = cell.y * frame_side + cell.x
  if ((@frame.filled >> at) & 1) == 1 { @frame.items[at] } else { none }
}

// Puts an item in a cell, or empties the cell if given none.
pub fn Grid.set(edit self, cell: Cell, item: Item?) {
  require @contains(cell)

  if edit @large is some(contents) {
    contents.value[cell.y * @width + cell.x] = item
    return
  }

  at = cell.y * frame_side + cell.x
  @frame.items[at] = item else Item(0)
  @frame.filled = (@frame.filled & ~(u16(1) << at)) | (u16(Int(item is not none)) << at)
}

// Returns what a small grid holds, or none for a large one.
pub fn frame_of(grid: Grid) -> read Frame? {
  if grid.large is none { grid.frame } else { none }
}

// Returns the cells of the frame that a small grid has.
pub fn extent(grid: Grid) -> Mask {
  row = (1 << grid.width) - 1
  u16((row * 0b001_001_001) & ((1 << (frame_side * grid.height)) - 1))
}

pub fn first_empty_cell(grid: Grid) -> Cell? {
  contents =
    grid.large else return frame_cells.get((extent(grid) & ~grid.frame.filled).trailing_zeros())

  at = try contents.value.find_where(item => item is none)
  Cell { x: at % grid.width, y: at / grid.width }
}

// Returns the cells that hold an item, in reading order, and the item in each.
pub fn occupied(grid: Grid) -> (List<Cell>, List<Item>) {
  contents = grid.large else {
    filled = frame_cells.filter(cell => grid.contains(cell) and grid.get(cell) is not none)
    return (filled, filled.filter_map(cell => grid.get(cell)))
  }

  // An empty cell is written too, and then overwritten, which saves an unpredictable branch.
  room = contents.value.count(item => item is not none) + 1
  var cells = List.filled(room, Cell { x: 0, y: 0 }), items = List.filled(room, Item(0))
  var count = 0
  for y in 0..grid.height {
    if count == room - 1 { break }
    row = contents.value.chunk(y, grid.width)
    if row.all(item => item is none) { continue }
    for x, item in row {
      cells[count] = Cell { x, y }
      items[count] = item else Item(0)
      count += Int(item is not none)
    }
  }

  cells.truncate(count)
  items.truncate(count)
  (cells, items)
}

// Returns the smallest grid that has each item in its cell.
pub fn smallest_grid(cells: [Cell], items: [Item]) -> Grid {
  var width = 0, height = 0
  for cell in cells {
    (width, height) = (max(width, cell.x + 1), max(height, cell.y + 1))
  }

  var grid = Grid.new(width, height)
  for at, cell in cells { grid.set(cell, items[at]) }
  grid
}
