// The size of the game's grid, and the shapes that fit on it.

import ./grid { Cell }
import ./shapes { Shape, Shapes }

pub data Board { width: Size, height: Size }

// Returns whether a pattern of this shape can be laid out.
pub fn Board.has_room(self, shapes: Shapes, shape: Shape) -> Bool {
  cells = shapes.cells(shape)
  if shapes.is_shapeless(shape) { cells.size <= @area() } else { @spans(cells) }
}

fn Board.area(self) -> i128 { i128(@width) * i128(@height) }

// No two of the cells are too far apart to be on the board together.
fn Board.spans(self, cells: [Cell]) -> Bool {
  left = cells.min_by(cell => cell.x) else return true
  cells.all(cell => cell.x - left.x < @width and cell.y - cells[0].y < @height)
}
