// Returns the cells of a 3 by 3 square that the mask's bits pick, with its corner at left and top.
fn cells_of(mask: Int, left: Int = 0, top: Int = 0) -> List<Cell> {
  var cells = List<Cell>()
  for at in 0..9 {
    if ((mask >> at) & 1) == 1 { cells.push(Cell { x: left + at % 3, y: top + at / 3 }) }
  }

  cells
}

test "a 3 by 3 grid has 400 shapes, and each is found wherever it's moved" {
  var shapes = Shapes.new()
  for mask in 1..512 {
    shape = shapes.add(cells_of(mask))
    expect shapes.find(cells_of(mask, left: 70, top: 5)) == shape
    expect shapes.add_mask(u16(mask)) == shape and shapes.of_mask(u16(mask)) == shape
  }

  expect shapes.count() - 1 == 400
  expect shapes.find([]) == no_shape
}

test "a shape isn't mistaken for another that has the same hash" {
  var shapes = Shapes.new()
  pair = shapes.add(cells_of(0b011))
  other = cells_of(each(0b001, 0b101, 0b111))
  shapes.by_hash[hash(other)] = [pair]
  expect shapes.find(other) == no_shape
}

test "neighboring shapes are those that adding or removing a cell would find" {
  var shapes = Shapes.new()
  for mask in 1..512 by 3 { _ = shapes.add(cells_of(mask)) }
  shapes.finish()
  for mask in 1..512 {
    cells = cells_of(mask)
    expect shapes.of_mask(u16(mask)) == shapes.find(cells)
    var larger = Set<(Int, Int, Cell)>(), smaller = Set<(Int, Int)>()
    shapes.each_larger(cells, (shape, slot, cell) => { larger.add((shape, slot, cell)) })
    shapes.each_smaller(cells, (shape, extra) => { smaller.add((shape, extra)) })
    for at in 0..49 {
      cell = Cell { x: at % 7 - 2, y: at / 7 - 2 }
      slot = cells.count(other => (other.y, other.x) < (cell.y, cell.x))
      shape = shapes.find(cells[..slot] + [cell] + cells[slot..])
      if shape == no_shape { continue }
      expect larger.swap_remove((shape, slot, cell))
    }

    for extra in 0..cells.size {
      shape = shapes.find(cells[..extra] + cells[extra + 1..])
      if shape == no_shape { continue }
      expect smaller.swap_remove((shape, extra))
    }

    expect larger.is_empty() and smaller.is_empty()
  }
}

test "shapeless patterns have a number for each size, which no cells lead to" {
  var shapes = Shapes.new()
  three = shapes.add_shapeless(3)
  expect shapes.add_shapeless(3) == three and shapes.shapeless(3) == three
  expect shapes.is_shapeless(three) and shapes.shapeless(each(-1, 2, 4)) == no_shape
  expect shapes.cells(three) == cells_of(0b001_011) and shapes.find(shapes.cells(three)) == no_shape
}

// Only a collision of hashes would bring these about.
expect missing_cell(cells_of(0b111), 1, cells_of(0b011)) is none
expect missing_cell(cells_of(0b111), 1, cells_of(0b001)) is none
