// Numbers the shapes that patterns have, and finds a shape wherever it has been moved to.
//
// A shape is a set of cells, and is always listed in reading order. Moving it keeps that order, so
// two shapes are compared by where each cell lies from the first.

import splitmix
import ./grid { Cell }

pub type Shapes { all: List<List<Cell>>, by_hash: Map<u64, List<Size>> }

pub fn Shapes.new() -> Shapes { Shapes { all: [], by_hash: Map() } }

// Returns the shape's number. A new shape gets the next one, counting from 0.
pub fn Shapes.add(edit self, cells: [Cell]) -> Size {
  if @find(cells) is some(known) { return known }

  shape = @all.size
  @all.push(copy cells)
  @by_hash.get_or_insert(hash(cells), []).push(shape)
  shape
}

// Returns the number of the shape that these cells form.
pub fn Shapes.find(self, cells: [Cell]) -> Size? {
  for shape in try @by_hash.get(hash(cells)) {
    if is_same_shape(@all[shape], cells) { return shape }
  }

  none
}

fn offset(from: Cell, to: Cell) -> (Int, Int) { (to.x - from.x, to.y - from.y) }

fn is_same_shape(a: [Cell], b: [Cell]) -> Bool {
  if a.size != b.size { return false }
  for at in 1..a.size {
    if offset(a[0], a[at]) != offset(b[0], b[at]) { return false }
  }

  true
}

fn hash(cells: [Cell]) -> u64 {
  var sum: u64 = 0
  for cell in cells { sum = sum +% hash_term(cells[0], cell) }
  sum
}

fn hash_term(first: Cell, cell: Cell) -> u64 {
  (across, down) = offset(first, cell)
  splitmix.mix((u64.wrap(down) <<% 32) +% u64.wrap(across) +% splitmix.increment)
}
