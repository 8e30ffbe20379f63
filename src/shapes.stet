// Numbers the shapes that patterns have, and finds a shape wherever it has been moved to.
//
// A shape is a set of cells, and is always listed in reading order. Moving it keeps that order, so
// two shapes are compared by where each cell lies from the first.

import splitmix
import ./grid { Cell, Mask, cells_in, frame_size, in_reading_order, mask_cells, same_shape }
import ./lists { Lists }
import ./recipes { pushed_to_corner }

// Shapes are numbered from 1, in the order that they were added.
pub type Shape = u32

// Stands for every shape that no pattern has.
pub const no_shape: Shape = 0

pub type Shapes {
  all: Lists<Cell>,
  shapeless_flags: List<Bool> = [false],
  // The shape of each set of the frame's cells, wherever in the frame they are. Until `finish`, it
  // has only those that were added by their masks.
  by_mask: List<Shape> = List.filled(1 << frame_size, no_shape),
  by_hash: Map<u64, List<Shape>> = Map(),
  // Each shape and slot, in a list that's picked by the hash of the other slots' cells.
  by_partial_hash: Lists<(Shape, u32)> = Lists<(Shape, u32)>.new(),
  shapeless_by_size: List<Shape> = [],
}
  claim @all.count() == @shapeless_flags.size
    and @shapeless_flags.get(0) == false
    and @by_mask.size == 1 << frame_size
  claim every shape in 1..@all.count() {
    @all.list(shape).size > 0 and in_reading_order(@all.list(shape))
  }
  // A size has one number, and so does a shape.
  claim every size, shape in @shapeless_by_size {
    shape == no_shape or (@shapeless_flags.get(shape) == true and @all.list(shape).size == size)
  }
  claim every shape, is_shapeless in @shapeless_flags {
    not is_shapeless
      or (@shapeless_by_size.get(@all.list(shape).size) is some(same) and same == shape)
  }
  claim every a: Shape {
    every b: Shape {
      if @is_shaped(a) and @is_shaped(b) and same_shape(@cells_of(a), @cells_of(b)) { a == b }
    }
  }
  // A shape is found by its hash or its mask, and nothing else is.
  claim every _, shapes in @by_hash {
    every shape in shapes { @is_shaped(shape) }
  }
  claim every shape: Shape {
    if @is_shaped(shape) {
      @by_hash.get(hash_of(@cells_of(shape))) is some(shapes) and shapes.has(shape)
    }
  }
  claim every mask: Mask {
    @by_mask[mask] == no_shape or @is_shape_of(@by_mask[mask], mask_cells(mask))
  }

pub spec fn Shapes.cells_of(self, shape: Int) -> [Cell] { @all.list(shape) }

pub spec fn Shapes.is_shaped(self, shape: Int) -> Bool {
  shape != no_shape and @shapeless_flags.get(shape) == false
}

// This is `is_shapeless` for claims, where the number may not be a shape's at all.
pub spec fn Shapes.has_shapeless(self, shape: Int) -> Bool { @shapeless_flags.get(shape) == true }

pub spec fn Shapes.is_shape_of(self, shape: Int, cells: [Cell]) -> Bool {
  @is_shaped(shape) and same_shape(@cells_of(shape), cells)
}

// This is the one number that the cells' shape has, or `no_shape` if it has none.
pub spec fn Shapes.is_found_as(self, cells: [Cell], found: Shape) -> Bool {
  (found == no_shape or @is_shape_of(found, cells)) and every shape: Shape {
    if @is_shape_of(shape, cells) { shape == found }
  }
}

pub spec fn Shapes.is_finished(self) -> Bool {
  every mask: Mask { @is_found_as(mask_cells(mask), @by_mask[mask]) }
}

// Shapes may have been added, but those that were there are the same.
pub spec fn Shapes.extends(self, before: Shapes) -> Bool {
  @count() >= before.count() and every shape in 0..before.count() {
    @cells_of(shape) == before.cells_of(shape)
      and @has_shapeless(shape) == before.has_shapeless(shape)
  }
}

pub fn Shapes.new() -> Shapes { Shapes { all: Lists<Cell>.grouped(1, []) } }

// Returns the shape's number.
pub fn Shapes.add(edit self, cells: [Cell]) -> Shape {
  require cells.size > 0
  proved require in_reading_order(cells)

  claim @extends(old self) and @is_shape_of(result, cells)

  known = @find(cells)
  if known != no_shape { return known }

  (shape, key) = (u32(@count()), hash(cells))
  @all.push(cells)
  @shapeless_flags.push(false)
  @by_hash.get_or_insert(key, []).push(shape)
  shape
}

// Does the same for some of the frame's cells.
pub inline fn Shapes.add_mask(edit self, mask: Mask) -> Shape {
  claim @extends(old self) and @is_shape_of(result, mask_cells(mask))

  if @by_mask[mask] == no_shape {
    shape = @add(pushed_to_corner(cells_in(mask)))
    @by_mask[mask] = shape
  }

  @by_mask[mask]
}

// Shapeless patterns of the same size share a number too. Their cells are those of an example,
// which is laid out in a square so that it fits any square grid that has room for it.
pub fn Shapes.add_shapeless(edit self, size: Size) -> Shape {
  proved require size > 0

  claim @extends(old self) and @has_shapeless(result) and @cells_of(result).size == size

  if @shapeless(size) == no_shape {
    (shape, cells) = (u32(@count()), square(size))
    @all.push(cells)
    @shapeless_flags.push(true)
    @shapeless_by_size.grow_to(size + 1, no_shape)
    @shapeless_by_size[size] = shape
  }

  @shapeless(size)
}

fn square(size: Size) -> List<Cell> {
  claim result.size == size and in_reading_order(result)

  side = (size - 1).isqrt() + 1
  List.filled_by(size, at => Cell { x: at % side, y: at / side })
}

// Prepares `of_mask` and `each_larger`, once all of the shapes have been added.
pub fn Shapes.finish(edit self) {
  claim @extends(old self) and @count() == (old self).count() and @is_finished()

  var by_mask = List<Shape>()
  for mask in 0..1 << frame_size {
    invariant by_mask.size == mask
    invariant every done: Mask {
      done >= mask or @is_found_as(mask_cells(done), by_mask[done])
    }

    by_mask.push(@find(cells_in(u16(mask))))
  }

  @by_mask = by_mask
  list_count = @all.items.size + 1
  var entries = List<(u32, (Shape, u32))>()
  for shape in 0..@count() {
    if @shapeless_flags[shape] { continue }
    each_partial_hash(@all.at(shape), (slot, partial) => {
      entries.push((list_for(partial, list_count), (u32(shape), u32(slot))))
    })
  }

  @by_partial_hash = Lists<(Shape, u32)>.grouped(list_count, entries)
}

fn list_for(partial: u64, list_count: Int) -> u32 { u32(partial.mul_high(u64(list_count))) }

// Returns one more than the highest shape's number.
pub fn Shapes.count(self) -> Int { @all.count() }

// Returns a shape's cells, where they lay when it was first added.
pub fn Shapes.cells(self, shape: Shape) -> [Cell] {
  claim result == @cells_of(shape)

  @all.at(shape)
}

pub inline fn Shapes.size(self, shape: Shape) -> Size {
  claim result == @cells_of(shape).size

  @all.starts[Int(shape) + 1] - @all.starts[shape]
}

pub fn Shapes.is_shapeless(self, shape: Shape) -> Bool { @shapeless_flags[shape] }

pub fn Shapes.shapeless(self, size: Int) -> Shape {
  claim result == no_shape or (@has_shapeless(result) and @cells_of(result).size == size)
  claim every shape: Shape {
    if @has_shapeless(shape) and @cells_of(shape).size == size { shape == result }
  }

  @shapeless_by_size.get(size) else no_shape
}

pub fn Shapes.of_mask(self, mask: Mask) -> Shape {
  claim if @is_finished() { @is_found_as(mask_cells(mask), result) }

  @by_mask[mask]
}

// Returns the number of the shape that these cells form.
pub fn Shapes.find(self, cells: [Cell]) -> Shape {
  claim @is_found_as(cells, result)

  prove every shape: Shape {
    if @is_shape_of(shape, cells) { hash_of(@cells_of(shape)) == hash_of(cells) }
  } by {
    moving_keeps_hash(@cells_of(shape), cells)
  }

  candidates = @by_hash.get(hash(cells)) else return no_shape
  candidates.first_where(shape => is_same_shape(@cells(shape), cells)) else no_shape
}

// Visits each shape that one more cell would make, with that cell's slot in the shape and its
// position. The position may be off the grid.
pub fn Shapes.each_larger(self, cells: [Cell], visit: fn(Shape, Size, Cell)) {
  for (shape, slot) in @by_partial_hash.at(list_for(hash(cells), @by_partial_hash.count())) {
    if missing_cell(@cells(shape), slot, cells) is some(cell) { visit(shape, slot, cell) }
  }
}

// Visits each shape that one cell fewer would make, with that cell's position in the list.
pub fn Shapes.each_smaller(self, cells: [Cell], visit: fn(Shape, Size)) {
  each_partial_hash(cells, (extra, partial) => {
    candidates = @by_hash.get(partial) else return
    for shape in candidates {
      if missing_cell(cells, extra, @cells(shape)) is not none { visit(shape, extra) }
    }
  })
}

// If `rest` has the shape of `whole` without the cell in `slot`, returns where that cell would go.
fn missing_cell(whole: [Cell], slot: Size, rest: [Cell]) -> Cell? {
  claim if result is some(cell) {
    slot < whole.size
      and same_shape(whole.without(slot), rest)
      and slot <= rest.size
      and same_shape(whole, rest[..slot] + [cell] + rest[slot..])
  }

  if whole.size != rest.size + 1 or slot >= whole.size { return none }
  if rest.is_empty() { return Cell { x: 0, y: 0 } }

  first = whole[skipping(slot, 0)]
  for at in 1..rest.size {
    if offset(first, whole[skipping(slot, at)]) != offset(rest[0], rest[at]) { return none }
  }

  (across, down) = offset(first, whole[slot])
  Cell { x: rest[0].x + across, y: rest[0].y + down }
}

// Turns a position in a list that has had one entry taken out into a position in the whole list.
fn skipping(taken_out: Int, position: Int) -> Int {
  if position < taken_out { position } else { position + 1 }
}

fn offset(from: Cell, to: Cell) -> (Int, Int) { (to.x - from.x, to.y - from.y) }

fn is_same_shape(a: [Cell], b: [Cell]) -> Bool {
  claim result == same_shape(a, b)

  if a.size != b.size { return false }
  for at in 1..a.size {
    if offset(a[0], a[at]) != offset(b[0], b[at]) { return false }
  }

  true
}

fn hash(cells: [Cell]) -> u64 {
  claim result == hash_of(cells)

  var sum: u64 = 0
  for cell in cells { sum = sum +% hash_term(cells[0], cell) }

  sum
}

spec fn hash_of(cells: [Cell]) -> u64 {
  opaque

  last = cells.last() else return 0
  hash_of(cells[..cells.size - 1]) +% hash_offset(
    u64.wrap(last.x) -% u64.wrap(cells[0].x),
    u64.wrap(last.y) -% u64.wrap(cells[0].y),
  )
}

proof fn moving_keeps_hash(a: [Cell], b: [Cell]) {
  claim if same_shape(a, b) { hash_of(a) == hash_of(b) }

  if a.size > 0 and same_shape(a, b) { moving_keeps_hash(a[..a.size - 1], b[..b.size - 1]) }
}

// Visits each position with the hash of the other cells. Since a hash is a sum, that only takes a
// subtraction, except for the first cell, from which the others are measured.
fn each_partial_hash(cells: [Cell], visit: fn(Size, u64)) {
  whole = hash(cells)
  for at, cell in cells {
    visit(at, if at == 0 { hash(cells[1..]) } else { whole -% hash_term(cells[0], cell) })
  }
}

fn hash_term(first: Cell, cell: Cell) -> u64 {
  hash_offset(u64.wrap(cell.x) -% u64.wrap(first.x), u64.wrap(cell.y) -% u64.wrap(first.y))
}

fn hash_offset(across: u64, down: u64) -> u64 {
  splitmix.mix((down <<% 32) +% across +% splitmix.increment)
}
