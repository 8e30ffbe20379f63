// The size of the game's grid, and the shapes that fit on it.

import ./grid { Cell, Grid }
import ./recipes { pushed_to_corner }
import ./shapes { Shape, Shapes }

pub data Board { width: Size, height: Size }

pub fn Board.holds(self, grid: Grid) -> Bool { grid.width <= @width and grid.height <= @height }

// There are more items than cells, or two of a shape's cells are too far apart.
pub spec fn Board.is_too_small(self, shapes: Shapes, shape: Shape) -> Bool {
  cells = shapes.cells_of(shape)
  if shapes.has_shapeless(shape) { return cells.size > @width * @height }
  any a in cells {
    any b in cells { a.x - b.x >= @width or a.y - b.y >= @height }
  }
}

// Returns whether a pattern of this shape can be laid out.
pub fn Board.has_room(self, shapes: Shapes, shape: Shape) -> Bool {
  claim result or @is_too_small(shapes, shape)

  cells = shapes.cells(shape)
  if shapes.is_shapeless(shape) { cells.size <= @area() } else { @spans(cells) }
}

fn Board.area(self) -> i128 { i128(@width) * i128(@height) }

// No two of the cells are too far apart to be on the board together.
fn Board.spans(self, cells: [Cell]) -> Bool {
  left = cells.min_by(cell => cell.x) else return true
  cells.all(cell => cell.x - left.x < @width and cell.y - cells[0].y < @height)
}

// Returns a way to place this many items that's wanted, with no margin, or none if no shape on the
// board is. It starts in the top left, so a huge board costs nothing.
pub fn Board.find_shape(self, count: Size, is_wanted: fn([Cell]) -> Bool) -> List<Cell>? {
  require 1 <= count <= @area()

  // These number the filled cells in reading order. Any shape can be moved up to the top row, and a
  // lone item has only one shape.
  var filled = List.filled_by(count, n => n)
  while filled[0] < (if count == 1 { 1 } else { @width }) {
    cells = pushed_to_corner(filled.map(at => Cell { x: at % @width, y: at / @width }))
    if is_wanted(cells) { return cells }

    // The last item that can move on does, and those after it line up behind it.
    var moving = count - 1
    while filled[moving] + count - moving == @area() {
      if moving == 0 { return none }
      moving -= 1
    }

    filled[moving] += 1
    for later in moving + 1..count { filled[later] = filled[later - 1] + 1 }
  }

  none
}
