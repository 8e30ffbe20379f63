// Numbers the shapes that patterns have, and finds a shape wherever it has been moved to.
//
// A shape is a set of cells, and is always listed in reading order. Moving it keeps that order, so
// two shapes are compared by where each cell lies from the first.

import splitmix
import ./grid { Cell, Mask, frame_side, frame_size }
import ./lists { Lists }

// Shapes are numbered from 1, in the order that they were added.
pub type Shape = u32

// Stands for every shape that no pattern has.
pub const no_shape: Shape = 0

pub type Shapes {
  all: Lists<Cell>,
  shapeless_flags: List<Bool> = [false],
  // The shape of each set of the frame's cells, wherever in the frame they are.
  by_mask: List<Shape> = List.filled(1 << frame_size, no_shape),
  by_hash: Map<u64, List<Shape>> = Map(),
  // Each shape and slot, in a list that's picked by the hash of the other slots' cells.
  by_partial_hash: Lists<(Shape, u32)> = Lists<(Shape, u32)>.new(),
  shapeless_by_size: List<Shape> = [],
}

pub fn Shapes.new() -> Shapes { Shapes { all: Lists<Cell>.grouped(1, []) } }

// Returns the shape's number.
pub fn Shapes.add(edit self, cells: [Cell]) -> Shape {
  known = @find(cells)
  if known != no_shape { return known }

  shape = @push(cells, is_shapeless: false)
  @by_hash.get_or_insert(hash(cells), []).push(shape)
  each_place_in_frame(cells, mask => { @by_mask[mask] = shape })
  shape
}

// Shapeless patterns of the same size share a number too. Their cells are those of an example,
// which is laid out in a square so that it fits any square grid that has room for it.
pub fn Shapes.add_shapeless(edit self, size: Size) -> Shape {
  if @shapeless(size) == no_shape {
    side = (size - 1).isqrt() + 1
    cells = List.filled_by(size, at => Cell { x: at % side, y: at / side })
    @shapeless_by_size.grow_to(size + 1, no_shape)
    @shapeless_by_size[size] = @push(cells, is_shapeless: true)
  }

  @shapeless(size)
}

fn Shapes.push(edit self, cells: [Cell], is_shapeless: Bool) -> Shape {
  @all.push(cells)
  @shapeless_flags.push(is_shapeless)
  u32(@count() - 1)
}

// Prepares `each_larger`, once all of the shapes have been added.
pub fn Shapes.finish(edit self) {
  list_count = @all.items.size + 1
  var entries = List<(u32, (Shape, u32))>()
  for shape in 0..@count() {
    if @shapeless_flags[shape] { continue }
    each_partial_hash(@all.at(shape), (slot, partial) => {
      entries.push((list_for(partial, list_count), (u32(shape), u32(slot))))
    })
  }

  @by_partial_hash = Lists<(Shape, u32)>.grouped(list_count, entries)
}

fn list_for(partial: u64, list_count: Int) -> u32 { u32(partial.mul_high(u64(list_count))) }

// Returns one more than the highest shape's number.
pub fn Shapes.count(self) -> Int { @all.count() }

// Returns a shape's cells, where they lay when it was first added.
pub fn Shapes.cells(self, shape: Shape) -> [Cell] { @all.at(shape) }

pub inline fn Shapes.size(self, shape: Shape) -> Size {
  @all.starts[Int(shape) + 1] - @all.starts[shape]
}

pub fn Shapes.is_shapeless(self, shape: Shape) -> Bool { @shapeless_flags[shape] }

pub fn Shapes.shapeless(self, size: Int) -> Shape { @shapeless_by_size.get(size) else no_shape }

pub fn Shapes.of_mask(self, mask: Mask) -> Shape { @by_mask[mask] }

// Returns the number of the shape that these cells form.
pub fn Shapes.find(self, cells: [Cell]) -> Shape {
  candidates = @by_hash.get(hash(cells)) else return no_shape
  candidates.first_where(shape => is_same_shape(@cells(shape), cells)) else no_shape
}

// Visits each shape that one more cell would make, with that cell's slot in the shape and its
// position. The position may be off the grid.
pub fn Shapes.each_larger(self, cells: [Cell], visit: fn(Shape, Size, Cell)) {
  for (shape, slot) in @by_partial_hash.at(list_for(hash(cells), @by_partial_hash.count())) {
    if missing_cell(@cells(shape), slot, cells) is some(cell) { visit(shape, slot, cell) }
  }
}

// Visits each shape that one cell fewer would make, with that cell's position in the list.
pub fn Shapes.each_smaller(self, cells: [Cell], visit: fn(Shape, Size)) {
  each_partial_hash(cells, (extra, partial) => {
    candidates = @by_hash.get(partial) else return
    for shape in candidates {
      if missing_cell(cells, extra, @cells(shape)) is not none { visit(shape, extra) }
    }
  })
}

// Visits the mask of each position that the cells can be moved to within the frame.
fn each_place_in_frame(cells: [Cell], visit: fn(Mask)) {
  left = cells.min_by(cell => cell.x)?.x else return
  var mask = 0, width = 0, height = 0
  for cell in cells {
    (x, y) = (cell.x - left, cell.y - cells[0].y)
    if x >= frame_side or y >= frame_side { return }
    mask |= 1 << (y * frame_side + x)
    (width, height) = (max(width, x + 1), max(height, y + 1))
  }

  for down in 0..=frame_side - height {
    for across in 0..=frame_side - width { visit(u16(mask << (down * frame_side + across))) }
  }
}

// If `rest` has the shape of `whole` without the cell in `slot`, returns where that cell would go.
fn missing_cell(whole: [Cell], slot: Size, rest: [Cell]) -> Cell? {
  if whole.size != rest.size + 1 { return none }
  if rest.is_empty() { return Cell { x: 0, y: 0 } }

  first = whole[skipping(slot, 0)]
  for at in 1..rest.size {
    if offset(first, whole[skipping(slot, at)]) != offset(rest[0], rest[at]) { return none }
  }

  (across, down) = offset(first, whole[slot])
  Cell { x: rest[0].x + across, y: rest[0].y + down }
}

// Turns a position in a list that has had one entry taken out into a position in the whole list.
fn skipping(taken_out: Int, position: Int) -> Int {
  if position < taken_out { position } else { position + 1 }
}

fn offset(from: Cell, to: Cell) -> (Int, Int) { (to.x - from.x, to.y - from.y) }

fn is_same_shape(a: [Cell], b: [Cell]) -> Bool {
  if a.size != b.size { return false }
  for at in 1..a.size {
    if offset(a[0], a[at]) != offset(b[0], b[at]) { return false }
  }

  true
}

fn hash(cells: [Cell]) -> u64 {
  var sum: u64 = 0
  for cell in cells { sum = sum +% hash_term(cells[0], cell) }
  sum
}

// Visits each position with the hash of the other cells. Since a hash is a sum, that only takes a
// subtraction, except for the first cell, from which the others are measured.
fn each_partial_hash(cells: [Cell], visit: fn(Size, u64)) {
  whole = hash(cells)
  for at, cell in cells {
    visit(at, if at == 0 { hash(cells[1..]) } else { whole -% hash_term(cells[0], cell) })
  }
}

fn hash_term(first: Cell, cell: Cell) -> u64 {
  (across, down) = offset(first, cell)
  splitmix.mix((u64.wrap(down) <<% 32) +% u64.wrap(across) +% splitmix.increment)
}
