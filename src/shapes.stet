// Numbers the shapes that patterns have, and finds a shape wherever it has been moved to.
//
// A shape is a set of cells, and is always listed in reading order. Moving it keeps that order, so
// two shapes are compared by where each cell lies from the first.

import splitmix
import ./grid { Cell }

pub type Shapes {
  all: List<List<Cell>> = [],
  by_hash: Map<u64, List<Size>> = Map(),
  // Each shape and slot, under the hash of what's left without that slot's cell.
  by_partial_hash: Map<u64, List<(Size, Size)>> = Map(),
}

pub fn Shapes.new() -> Shapes { Shapes {} }

// Returns the shape's number. A new shape gets the next one, counting from 0.
pub fn Shapes.add(edit self, cells: [Cell]) -> Size {
  if @find(cells) is some(known) { return known }

  shape = @all.size
  @all.push(copy cells)
  @by_hash.get_or_insert(hash(cells), []).push(shape)
  each_partial_hash(
    cells,
    (slot, partial) => @by_partial_hash.get_or_insert(partial, []).push((shape, slot)),
  )
  shape
}

// Returns a shape's cells, where they lay when it was first added.
pub fn Shapes.cells(self, shape: Size) -> [Cell] { @all[shape] }

// Returns the number of the shape that these cells form.
pub fn Shapes.find(self, cells: [Cell]) -> Size? {
  for shape in try @by_hash.get(hash(cells)) {
    if is_same_shape(@all[shape], cells) { return shape }
  }

  none
}

// Visits each shape that one more cell would make, with that cell's slot in the shape and its
// position. The position may be off the grid.
pub fn Shapes.each_larger(self, cells: [Cell], visit: fn(Size, Size, Cell)) {
  candidates = @by_partial_hash.get(hash(cells)) else return
  for (shape, slot) in candidates {
    if missing_cell(@all[shape], slot, cells) is some(cell) { visit(shape, slot, cell) }
  }
}

// Visits each shape that one cell fewer would make, with that cell's position in the list.
pub fn Shapes.each_smaller(self, cells: [Cell], visit: fn(Size, Size)) {
  each_partial_hash(cells, (extra, partial) => {
    candidates = @by_hash.get(partial) else return
    for shape in candidates {
      if missing_cell(cells, extra, @all[shape]) is not none { visit(shape, extra) }
    }
  })
}

// If `rest` has the shape of `whole` without the cell in `slot`, returns where that cell would go.
fn missing_cell(whole: [Cell], slot: Size, rest: [Cell]) -> Cell? {
  if whole.size != rest.size + 1 { return none }
  if rest.is_empty() { return Cell { x: 0, y: 0 } }

  first = whole[skipping(slot, 0)]
  for at in 1..rest.size {
    if offset(first, whole[skipping(slot, at)]) != offset(rest[0], rest[at]) { return none }
  }

  (across, down) = offset(first, whole[slot])
  Cell { x: rest[0].x + across, y: rest[0].y + down }
}

// Turns a position in a list that has had one entry taken out into a position in the whole list.
fn skipping(taken_out: Int, position: Int) -> Int {
  if position < taken_out { position } else { position + 1 }
}

fn offset(from: Cell, to: Cell) -> (Int, Int) { (to.x - from.x, to.y - from.y) }

fn is_same_shape(a: [Cell], b: [Cell]) -> Bool {
  if a.size != b.size { return false }
  for at in 1..a.size {
    if offset(a[0], a[at]) != offset(b[0], b[at]) { return false }
  }

  true
}

fn hash(cells: [Cell]) -> u64 {
  var sum: u64 = 0
  for cell in cells { sum = sum +% hash_term(cells[0], cell) }
  sum
}

// Visits each position with the hash of the other cells. Since a hash is a sum, that only takes a
// subtraction, except for the first cell, from which the others are measured.
fn each_partial_hash(cells: [Cell], visit: fn(Size, u64)) {
  whole = hash(cells)
  for at, cell in cells {
    visit(at, if at == 0 { hash(cells[1..]) } else { whole -% hash_term(cells[0], cell) })
  }
}

fn hash_term(first: Cell, cell: Cell) -> u64 {
  (across, down) = offset(first, cell)
  splitmix.mix((u64.wrap(down) <<% 32) +% u64.wrap(across) +% splitmix.increment)
}
