// The crafting grid, and the items on it.

import ./ones { bits_of, ones }

// The game's own number for a kind of item. The numbers needn't be small or consecutive.
pub type Item = distinct u32

// A position, counted from 0 at the top left.
pub data Cell { x: Int, y: Int }

// A small grid lies in the top left of a frame of 3 by 3 cells, which are numbered in reading
// order.
pub const frame_side = 3
pub const frame_size = frame_side * frame_side

// A set of the frame's cells, with a bit for each.
pub type Mask = u16 where it < 1 << frame_size

pub inline fn frame_cell(at: Int) -> Cell { Cell { x: at % frame_side, y: at / frame_side } }

pub spec fn mask_cells(mask: Mask) -> [Cell] {
  opaque

  claim result.size == bits_of(mask).size and in_reading_order(result)
  claim every slot, cell in result {
    0 <= cell.x < frame_side
      and 0 <= cell.y < frame_side
      and cell.y * frame_side + cell.x == bits_of(mask)[slot]
  }

  bits_of(mask).map(at => Cell { x: at % frame_side, y: at / frame_side })
}

// Returns the cells of the frame that a mask has, in reading order.
pub fn cells_in(mask: Mask) -> List<Cell> {
  claim result == mask_cells(mask)

  var cells = List<Cell>()
  cells.reserve_exact(frame_size)
  for slot, at in ones(mask) {
    invariant slot <= bits_of(mask).size and _rest.remaining() == bits_of(mask)[slot..]
    invariant cells == mask_cells(mask)[..slot]

    cells.push(frame_cell(at))
  }

  cells
}

// An empty cell holds item 0, so that equal grids have equal frames.
pub data Frame { items: [Item; frame_size] = [Item(0); frame_size], filled: Mask = 0 }

// A frame's items, in reading order.
pub spec fn Frame.item_list(self) -> [Item] {
  opaque

  claim result.size == bits_of(@filled).size and result.size <= frame_size
  claim every slot, at in bits_of(@filled) { at < frame_size and result[slot] == @items[at] }

  bits_of(@filled).map(at => @items.get(at) else Item(0))
}

// Only a grid that's too large for the frame allocates memory.
pub type Grid {
  pub readonly width: Size,
  pub readonly height: Size,
  frame: Frame = Frame {},
  large: Box<List<Item?>>? = none,
}
  // A large grid has exactly width times height cells.
  claim if @large is some(contents) { contents.value.size == @width * @height }
  claim (@large is none) == (@width <= frame_side and @height <= frame_side)
  // The frame has no item beyond a small grid's edge, and no trace of one that was taken out.
  claim every at in 0..frame_size {
    if has_bit(@frame.filled, at) {
      @large is none and at % frame_side < @width and at / frame_side < @height
    } else {
      @frame.items[at] == Item(0)
    }
  }

pub Grid is Equal

// What a cell holds. There's nothing beyond the grid's edges.
pub spec fn Grid.at(self, x: Int, y: Int) -> Item? {
  if not (0 <= x < @width and 0 <= y < @height) { return none }
  if @large is some(contents) { return contents.value[y * @width + x] }
  if has_bit(@frame.filled, y * frame_side + x) { @frame.items[y * frame_side + x] } else { none }
}

// Returns an empty grid.
pub fn Grid.new(width: Size, height: Size) -> Grid {
  claim result.width == width and result.height == height
  claim every y in 0..height {
    every x in 0..width { result.at(x, y) is none }
  }

  if width <= frame_side and height <= frame_side { return Grid { width, height } }
  Grid { width, height, large: Box.of(List<Item?>.filled(width * height, none)) }
}

// Returns a grid that's as wide as the longest row. Shorter rows end in empty cells.
pub fn Grid.of_rows(rows: [List<Item?>]) -> Grid {
  claim result.height == rows.size and every row in rows { row.size <= result.width }
  claim result.width == 0 or any row in rows { row.size == result.width }
  claim result.shows_before(0, rows.size, rows)

  width = rows.map(row => row.size).max() else 0
  var grid = Grid.new(width, rows.size)
  for y, row in rows {
    for x, item in row {
      invariant grid.width == width and grid.height == rows.size and grid.shows_before(x, y, rows)

      grid.set(Cell { x, y }, item)
    }
  }

  grid
}

// The cells before this one, in reading order, have what the rows say. The rest are empty.
pub spec fn Grid.shows_before(self, end_x: Int, end_y: Int, rows: [List<Item?>]) -> Bool {
  every y in 0..min(@height, rows.size) {
    every x in 0..@width {
      is_done = y < end_y or (y == end_y and x < end_x)
      @at(x, y) == if is_done and x < rows[y].size { rows[y][x] } else { none }
    }
  }
}

pub fn Grid.contains(self, cell: Cell) -> Bool { 0 <= cell.x < @width and 0 <= cell.y < @height }

// Returns the item in a cell, or none if the cell is empty.
pub fn Grid.get(self, cell: Cell) -> Item? {
  require @contains(cell)

  claim result == @at(cell.x, cell.y)

  if @large is some(contents) { return contents.value[cell.y * @width + cell.x] }
  at = cell.y * frame_side + cell.x
  if ((@frame.filled >> at) & 1) == 1 { @frame.items[at] } else { none }
}

// Puts an item in a cell, or empties the cell if given none.
pub fn Grid.set(edit self, cell: Cell, item: Item?) {
  require @contains(cell)

  claim @width == old @width and @height == old @height
  claim every y in 0..@height {
    every x in 0..@width {
      @at(x, y) == if x == cell.x and y == cell.y { item } else { (old self).at(x, y) }
    }
  }

  if edit @large is some(contents) {
    contents.value[cell.y * @width + cell.x] = item
    return
  }

  at = cell.y * frame_side + cell.x
  @frame.items[at] = item else Item(0)
  @frame.filled = (@frame.filled & ~(u16(1) << at)) | (u16(Int(item is not none)) << at)
}

pub spec fn Grid.is_small(self) -> Bool { @width <= frame_side and @height <= frame_side }

// Returns what a small grid holds, or none for a large one.
pub fn frame_of(grid: Grid) -> read Frame? {
  claim if result is some(frame) {
    grid.is_small() and grid.holds(mask_cells(frame.filled), frame.item_list())
  }

  prove grid.large is not none or every y in 0..grid.height {
    every x in 0..grid.width {
      grid.at(x, y) is none or bits_of(grid.frame.filled).has(y * frame_side + x)
    }
  }

  if grid.large is none { grid.frame } else { none }
}

// Returns the cells of the frame that a small grid has.
pub fn extent(grid: Grid) -> Mask {
  claim every at in 0..frame_size {
    if grid.is_small() and has_bit(result, at) { grid.contains(frame_cell(at)) }
  }

  row = (1 << grid.width) - 1
  u16((row * 0b001_001_001) & ((1 << (frame_side * grid.height)) - 1))
}

pub fn first_empty_cell(grid: Grid) -> Cell? {
  claim if result is some(cell) { grid.contains(cell) and grid.at(cell.x, cell.y) is none }

  contents = grid.large else {
    empty = extent(grid) & ~grid.frame.filled
    return if empty == 0 { none } else { frame_cell(empty.trailing_zeros()) }
  }

  at = try contents.value.find_where(item => item is none)
  Cell { x: at % grid.width, y: at / grid.width }
}

// The grid has each of these items in its cell, and nothing else.
pub spec fn Grid.holds(self, cells: [Cell], items: [Item]) -> Bool {
  cells.size == items.size
    and (every at, cell in cells { @at(cell.x, cell.y) == items[at] })
    and every y in 0..@height {
      every x in 0..@width {
        @at(x, y) is none or any cell in cells { cell.x == x and cell.y == y }
      }
    }
}

pub spec fn comes_before(a: Cell, b: Cell) -> Bool { a.y < b.y or (a.y == b.y and a.x < b.x) }

pub spec fn in_reading_order(cells: [Cell]) -> Bool {
  every later in 0..cells.size {
    every earlier in 0..later { comes_before(cells[earlier], cells[later]) }
  }
}

// The second list is the first one, moved.
pub spec fn same_shape(a: [Cell], b: [Cell]) -> Bool {
  a.size == b.size and every at in 0..a.size {
    a[at].x - a[0].x == b[at].x - b[0].x and a[at].y - a[0].y == b[at].y - b[0].y
  }
}

// Returns the cells that hold an item, in reading order, and the item in each.
pub fn occupied(grid: Grid) -> (List<Cell>, List<Item>) {
  claim grid.holds(result.0, result.1) and in_reading_order(result.0)

  contents = grid.large else return occupied_in_frame(grid)

  // An empty cell is written too, and then overwritten, which saves an unpredictable branch.
  room = contents.value.count(item => item is not none) + 1
  var cells = List.filled(room, Cell { x: 0, y: 0 }), items = List.filled(room, Item(0))
  var count = 0
  for y in 0..grid.height {
    invariant cells.size == room and items.size == room and 0 <= count < room
    invariant count == contents.value[..y * grid.width].count(item => item is not none)
    invariant grid.is_listed_before(0, y, cells, items, count)

    if count == room - 1 {
      prove contents.value[y * grid.width..].count(item => item is not none) == 0
      prove every later in y..grid.height {
        every x in 0..grid.width { grid.at(x, later) is none }
      }

      break
    }

    row = contents.value.chunk(y, grid.width)
    prove every x in 0..grid.width { row[x] == grid.at(x, y) }
    if row.all(item => item is none) { continue }
    for x, item in row {
      invariant cells.size == room and items.size == room and 0 <= count < room
      invariant count == contents.value[..y * grid.width + x].count(item => item is not none)
      invariant grid.is_listed_before(x, y, cells, items, count)

      cells[count] = Cell { x, y }
      items[count] = item else Item(0)
      count += Int(item is not none)
    }
  }

  cells.truncate(count)
  items.truncate(count)
  (cells, items)
}

fn occupied_in_frame(grid: Grid) -> (List<Cell>, List<Item>) {
  claim grid.holds(result.0, result.1) and in_reading_order(result.0)

  var cells = List<Cell>(), items = List<Item>()
  for y in 0..grid.height {
    for x in 0..grid.width {
      invariant cells.size == items.size and grid.is_listed_before(x, y, cells, items, cells.size)

      items.push(grid.get(Cell { x, y }) else continue)
      cells.push(Cell { x, y })
    }
  }

  (cells, items)
}

// The first `count` of these are the items that come before a cell, in reading order.
spec fn Grid.is_listed_before(
  self,
  end_x: Int,
  end_y: Int,
  cells: [Cell],
  items: [Item],
  count: Int,
) -> Bool {
  0 <= count <= min(cells.size, items.size)
    and (every at in 0..count {
      cell = cells[at]
      @at(cell.x, cell.y) == items[at] and (cell.y < end_y or (cell.y == end_y and cell.x < end_x))
    })
    and (every later in 0..count {
      every earlier in 0..later { comes_before(cells[earlier], cells[later]) }
    })
    and every y in 0..@height {
      every x in 0..@width {
        if @at(x, y) is not none and (y < end_y or (y == end_y and x < end_x)) {
          any at in 0..count { cells[at].x == x and cells[at].y == y }
        }
      }
    }
}

// Returns the smallest grid that has each item in its cell.
pub fn smallest_grid(cells: [Cell], items: [Item]) -> Grid {
  claim if in_reading_order(cells) and cells.size == items.size { result.holds(cells, items) }

  var width = 0, height = 0
  for cell in cells {
    (width, height) = (max(width, cell.x + 1), max(height, cell.y + 1))
  }

  var grid = Grid.new(width, height)
  for at, cell in cells { grid.set(cell, items[at]) }
  grid
}
