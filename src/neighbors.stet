// Lists a grid's *neighbors*, which are the shapes that it can have after one cell is changed.

part proofs/neighbors

import ./grid { Cell, Frame, Grid, Mask, extent, frame_cell, frame_size, mask_cells, same_shape }
import ./ones { bits_are_these, bits_of }
import ./shapes { Shape, Shapes, no_shape }

// A smaller shape has one cell fewer than the grid has items, and a larger one has one more.
pub type Relation = smaller | same | larger

pub inline fn Relation.growth(self) -> Int { Int(self is :larger) - Int(self is :smaller) }

// The cell that's to be filled or emptied, and how many of the grid's items come before it.
pub data Gap { cell: Cell = Cell { x: 0, y: 0 }, items_before: Size = 0 }

// A shape is a neighbor once for each gap that lines it up with the grid.
pub data Neighbor {
  shape: Shape,
  relation: Relation,
  is_shapeless: Bool = false,
  gap: Gap = Gap {},
}

// Returns whether `gap` means anything. If not, the cell to change depends on the pattern.
pub inline fn Neighbor.has_gap(self) -> Bool { not @is_shapeless and @relation is not :same }

pub const no_neighbor = Neighbor { shape: no_shape, relation: :same }

// A small grid has one for each cell, one for its own shape, and three shapeless ones.
pub const max_frame_neighbors = frame_size + 4

// The neighbor differs from the grid's filled cells just as it says.
pub spec fn Neighbor.is_true(self, shapes: Shapes, grid: Grid, cells: [Cell]) -> Bool {
  opaque

  (own, at) = (shapes.cells_of(@shape), @gap.items_before)
  if @is_shapeless {
    return shapes.has_shapeless(@shape) and own.size == cells.size + @relation.growth()
  }

  match @relation {
    :smaller => cells.get(at) == @gap.cell and same_shape(own, cells.without(at))
    :same => same_shape(own, cells)
    :larger => at <= cells.size
      and grid.contains(@gap.cell)
      and same_shape(own, cells[..at] + [@gap.cell] + cells[at..])
  }
}

pub spec fn are_neighbors(
  neighbors: [Neighbor],
  shapes: Shapes,
  grid: Grid,
  cells: [Cell],
) -> Bool {
  every neighbor in neighbors { neighbor.is_true(shapes, grid, cells) }
}

// Returns the neighbors of any grid, given its filled cells.
pub fn neighbors_of(shapes: Shapes, grid: Grid, cells: [Cell], is_full: Bool) -> List<Neighbor> {
  claim are_neighbors(result, shapes, grid, cells)

  var found = List<Neighbor>()
  each_without_gap(shapes, shapes.find(cells), cells.size, is_full, neighbor => {
    invariant are_neighbors(found, shapes, grid, cells)

    found.push(neighbor)
  })

  shapes.each_larger(cells, (shape, items_before, cell) => {
    invariant are_neighbors(found, shapes, grid, cells)

    gap = Gap { cell, items_before }
    if grid.contains(cell) { found.push(Neighbor { shape, relation: :larger, gap }) }
  })

  shapes.each_smaller(cells, (shape, items_before) => {
    invariant are_neighbors(found, shapes, grid, cells)

    gap = Gap { cell: cells[items_before], items_before }
    found.push(Neighbor { shape, relation: :smaller, gap })
  })

  found
}

// Does the same for a small grid without allocating, and lists its filled cells too. Returns how
// many neighbors there are.
pub inline fn list_frame_neighbors(
  shapes: Shapes,
  grid: Grid,
  frame: Frame,
  is_full: Bool,
  edit found: [Neighbor; max_frame_neighbors],
  edit cells: [Cell; frame_size],
) -> Int {
  proved require grid.is_small() and shapes.is_finished()

  spec filled = mask_cells(frame.filled)

  claim 0 <= result <= max_frame_neighbors and are_neighbors(found[..result], shapes, grid, filled)
  claim filled.size <= frame_size and cells[..filled.size] == filled

  var count = list_frame_gaps(shapes, grid, frame, edit found, edit cells)
  own = shapes.of_mask(frame.filled)
  each_without_gap(shapes, own, frame.filled.count_ones(), is_full, neighbor => {
    found[count] = neighbor
    count += 1
  })

  count
}

// Lists a small grid's filled cells, and the shapes that filling or emptying one would make.
// Returns how many of those there are.
inline fn list_frame_gaps(
  shapes: Shapes,
  grid: Grid,
  frame: Frame,
  edit found: [Neighbor; max_frame_neighbors],
  edit cells: [Cell; frame_size],
) -> Int {
  proved require grid.is_small() and shapes.is_finished()

  spec filled = mask_cells(frame.filled)
  spec bits = bits_of(frame.filled)

  claim 0 <= result <= frame_size and are_neighbors(found[..result], shapes, grid, filled)
  claim filled.size <= frame_size and cells[..filled.size] == filled

  // On an empty grid every cell is as good as the first.
  usable = if frame.filled == 0 { extent(grid) & 1 } else { extent(grid) }
  var count = 0, earlier = 0
  for at in 0..frame_size {
    // The neighbors so far are true.
    invariant 0 <= count <= at and are_neighbors(found[..count], shapes, grid, filled)

    // `earlier` counts the filled cells before this one.
    invariant 0 <= earlier <= min(at, bits.size)
      and every slot, bit in bits { (slot < earlier) == (bit < at) }
    invariant every slot in 0..earlier { cells[slot] == filled[slot] }

    bit = u16(1) << at
    shape = shapes.of_mask(frame.filled ^ bit)
    is_filled = (frame.filled & bit) != 0
    prove is_filled == has_bit(frame.filled, at)
      and ((usable & bit) == 0 or has_bit(extent(grid), at))
    proof toggling(frame.filled, at, earlier)
    gap = Gap { cell: frame_cell(at), items_before: earlier }
    neighbor = Neighbor { shape, relation: if is_filled { :smaller } else { :larger }, gap }
    is_wanted = (shape != no_shape) & ((usable & bit) != 0)
    prove not is_wanted or neighbor.is_true(shapes, grid, filled)
    found[count] = neighbor
    count += Int(is_wanted)
    cells[earlier] = frame_cell(at)
    earlier += Int(is_filled)
  }

  count
}

// Visits the grid's own shape, and the sizes of shapeless pattern that one change could reach.
inline fn each_without_gap(
  shapes: Shapes,
  own: Shape,
  item_count: Size,
  is_full: Bool,
  visit: fn(Neighbor),
) {
  if own != no_shape { visit(Neighbor { shape: own, relation: :same }) }
  for relation in Relation.all {
    if relation is :larger and is_full { continue }
    shape = shapes.shapeless(item_count + relation.growth())
    if shape != no_shape { visit(Neighbor { shape, relation, is_shapeless: true }) }
  }
}
