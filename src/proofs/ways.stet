// Proves that comparing two lists in reading order, as the package does, is all that rules.stet
// asks. A *way* to make a recipe is its pattern in one pose, as such a list.

import ../grid { Cell, Grid, Item, in_reading_order, same_shape }
import ../ingredients { Classes, Ingredient }
import ../recipes { Pattern, Pose, as_written }
import ../rules {
  Place, accepts, allows, gives_by, gives_each, held_at, lies_at, lies_on, wanted_at,
}

// A shapeless way's cells mean nothing.
pub data Way { is_shapeless: Bool, cells: List<Cell>, ingredients: List<Ingredient> }

pub spec fn Way.is_of(self, pattern: Pattern, pose: Pose) -> Bool {
  opaque

  allows(pattern, pose) and match pattern {
    :shapeless(ingredients) => @is_shapeless and is_permutation(@ingredients, ingredients)
    :shaped(rows) | :unmirrored(rows) | :turnable(rows) =>
      not @is_shapeless and lays_out(rows, pose, @cells, @ingredients)
  }
}

pub spec fn Way.is_for(self, pattern: Pattern) -> Bool {
  any pose: Pose { @is_of(pattern, pose) }
}

pub spec fn Way.takes(self, classes: Classes, cells: [Cell], items: [Item]) -> Bool {
  if @is_shapeless { return gives_each(classes, @ingredients, items) }
  same_shape(@cells, cells)
    and @ingredients.size == items.size
    and every at, item in items { classes.accepts(@ingredients[at], item) }
}

pub spec fn place_of(cell: Cell) -> Place { Place { x: cell.x, y: cell.y } }

pub spec fn lays_out(
  rows: [List<Ingredient?>],
  pose: Pose,
  cells: [Cell],
  ingredients: [Ingredient],
) -> Bool {
  opaque

  any corner: Place { lays_out_at(rows, pose, corner, cells, ingredients) }
}

// These are all of the pattern's cells, in reading order, with what it wants in each.
pub spec fn lays_out_at(
  rows: [List<Ingredient?>],
  pose: Pose,
  corner: Place,
  cells: [Cell],
  ingredients: [Ingredient],
) -> Bool {
  cells.size == ingredients.size
    and in_reading_order(cells)
    and (every at, cell in cells {
      wanted_at(rows, pose, corner, place_of(cell)) == ingredients[at]
    })
    and every place: Place {
      wanted_at(rows, pose, corner, place) is none
        or any cell in cells { cell.x == place.x and cell.y == place.y }
    }
}

pub spec fn shifted(place: Place, across: Int, down: Int) -> Place {
  Place { x: place.x + across, y: place.y + down }
}

// Where a pattern's cell lies in this pose, if its first row starts at `corner`.
pub spec fn posed(pose: Pose, corner: Place, x: Int, y: Int) -> Place {
  (across, down) = match pose.turn {
    :upright => (x, y)
    :quarter => (-y, x)
    :half => (-x, -y)
    :three_quarters => (y, -x)
  }

  shifted(corner, if pose.is_mirrored { -across } else { across }, down)
}

pub proof fn any_corner_will_do(
  rows: [List<Ingredient?>],
  pose: Pose,
  corner: Place,
  cells: [Cell],
  ingredients: [Ingredient],
) {
  claim if lays_out_at(rows, pose, corner, cells, ingredients) {
    lays_out(rows, pose, cells, ingredients)
  }
}

pub proof fn layout_can_move(
  rows: [List<Ingredient?>],
  pose: Pose,
  from: [Cell],
  to: [Cell],
  ingredients: [Ingredient],
) {
  require lays_out(rows, pose, from, ingredients), same_shape(from, to)

  claim lays_out(rows, pose, to, ingredients)

  across = if to.size > 0 { to[0].x - from[0].x } else { 0 }
  down = if to.size > 0 { to[0].y - from[0].y } else { 0 }
  prove every corner: Place {
    if lays_out_at(rows, pose, corner, from, ingredients) { lays_out(rows, pose, to, ingredients) }
  } by {
    moved = shifted(corner, across, down)
    prove every place: Place {
      wanted_at(rows, pose, moved, place)
        == wanted_at(rows, pose, corner, shifted(place, -across, -down))
    }
  }
}

// `to` has the cells of `from` in another pose, and `order` says which each one was.
pub proof fn layout_can_turn(
  rows: [List<Ingredient?>],
  pose: Pose,
  from: [Cell],
  ingredients: [Ingredient],
  order: [Int],
  to: [Cell],
  reordered: [Ingredient],
) {
  origin = Place { x: 0, y: 0 }

  require lays_out(rows, as_written, from, ingredients), in_reading_order(to)
  require to.size == order.size, reordered.size == order.size, ingredients.size == from.size
  require every was in 0..from.size { order.has(was) }
  require every at, was in order {
    0 <= was < from.size
      and place_of(to[at]) == posed(pose, origin, from[was].x, from[was].y)
      and reordered[at] == ingredients[was]
  }

  claim lays_out(rows, pose, to, reordered)

  prove every own: Place {
    if lays_out_at(rows, as_written, own, from, ingredients) { lays_out(rows, pose, to, reordered) }
  } by {
    corner = posed(pose, origin, own.x, own.y)
    prove every place: Place {
      wanted_at(rows, pose, corner, place) is none or any cell in to { place_of(cell) == place }
    } by {
      was = unposed(pose, place)
      prove wanted_at(rows, pose, corner, place) == wanted_at(rows, as_written, own, was)
    }
  }
}

// Undoes `posed`, for a corner at the origin.
spec fn unposed(pose: Pose, place: Place) -> Place {
  (x, y) = (if pose.is_mirrored { -place.x } else { place.x }, place.y)
  match pose.turn {
    :upright => Place { x, y }
    :quarter => Place { x: y, y: -x }
    :half => Place { x: -x, y: -y }
    :three_quarters => Place { x: -y, y: x }
  }
}

// Two lists in reading order that have the same cells, but for a move, have them in the same order.
pub proof fn same_places(a: [Cell], b: [Cell], across: Int, down: Int) {
  require in_reading_order(a), in_reading_order(b)
  require every from in a {
    any to in b { to.x == from.x + across and to.y == from.y + down }
  }

  require every to in b {
    any from in a { to.x == from.x + across and to.y == from.y + down }
  }

  decreases a.size

  claim a.size == b.size
    and every at, from in a { b[at].x == from.x + across and b[at].y == from.y + down }

  if a.size > 0 { same_places(a[..a.size - 1], b[..b.size - 1], across, down) }
}

// A grid's list, in terms of places.
pub proof fn holds_everywhere(grid: Grid, cells: [Cell], items: [Item]) {
  require grid.holds(cells, items)

  claim every at, cell in cells { held_at(grid, place_of(cell)) == items[at] }
  claim every place: Place {
    held_at(grid, place) is none or any cell in cells { cell.x == place.x and cell.y == place.y }
  }
}

proof fn layout_lies_on(
  classes: Classes,
  rows: [List<Ingredient?>],
  pose: Pose,
  way: Way,
  grid: Grid,
  cells: [Cell],
  items: [Item],
) {
  require lays_out(rows, pose, way.cells, way.ingredients), not way.is_shapeless
  require grid.holds(cells, items), way.takes(classes, cells, items)

  claim lies_on(classes, rows, pose, grid)

  layout_can_move(rows, pose, way.cells, cells, way.ingredients)
  holds_everywhere(grid, cells, items)
}

proof fn layout_takes(
  classes: Classes,
  rows: [List<Ingredient?>],
  pose: Pose,
  way: Way,
  grid: Grid,
  cells: [Cell],
  items: [Item],
) {
  require lays_out(rows, pose, way.cells, way.ingredients), not way.is_shapeless
  require grid.holds(cells, items), in_reading_order(cells), lies_on(classes, rows, pose, grid)

  claim way.takes(classes, cells, items)

  prove every own: Place {
    every corner: Place {
      if lays_out_at(rows, pose, own, way.cells, way.ingredients)
          and lies_at(classes, rows, pose, corner, grid) {
        way.takes(classes, cells, items)
      }
    }
  } by {
    layout_takes_at(classes, rows, pose, own, corner, way, grid, cells, items)
  }
}

proof fn layout_takes_at(
  classes: Classes,
  rows: [List<Ingredient?>],
  pose: Pose,
  own: Place,
  corner: Place,
  way: Way,
  grid: Grid,
  cells: [Cell],
  items: [Item],
) {
  require lays_out_at(rows, pose, own, way.cells, way.ingredients), not way.is_shapeless
  require grid.holds(cells, items),
    in_reading_order(cells),
    lies_at(classes, rows, pose, corner, grid)

  claim way.takes(classes, cells, items)

  (across, down) = (corner.x - own.x, corner.y - own.y)
  prove every at, cell in way.cells {
    wanted_at(rows, pose, corner, shifted(place_of(cell), across, down)) == way.ingredients[at]
  }

  prove every cell in cells {
    wanted_at(rows, pose, own, shifted(place_of(cell), -across, -down)) is not none
  }

  same_places(way.cells, cells, across, down)
}

// Where each of the first list's ingredients is in the second.
spec fn positions(a: [Ingredient], b: [Ingredient]) -> [Int] {
  opaque

  require is_permutation(a, b)
  decreases a.size

  claim a.size == b.size and result.size == a.size
  claim every slot, at in result {
    0 <= at < b.size and b[at] == a[slot] and every other in 0..slot { result[other] != at }
  }

  last = a.last() else return []
  at = b.find(last) else 0
  prove b.get(at) == last
  prove is_permutation(a[..a.size - 1], b.without(at))
  positions(a[..a.size - 1], b.without(at)).map(other => other + Int(other >= at)) + [at]
}

pub proof fn any_order_will_do(classes: Classes, a: [Ingredient], b: [Ingredient], items: [Item]) {
  require is_permutation(a, b), gives_each(classes, b, items)

  claim gives_each(classes, a, items)

  prove every item_of: List<Size> {
    if gives_by(classes, b, items, item_of) { gives_each(classes, a, items) }
  } by {
    is_paired_by(classes, a, items, positions(a, b).map(slot => item_of.get(slot) else 0))
  }
}

proof fn is_paired_by(classes: Classes, ingredients: [Ingredient], items: [Item], item_of: [Size]) {
  require gives_by(classes, ingredients, items, item_of), items.size <= 1 << 48

  claim gives_each(classes, ingredients, items)
}

// If one of a recipe's ways takes the grid's items, the recipe accepts the grid.
pub proof fn way_is_enough(
  classes: Classes,
  pattern: Pattern,
  way: Way,
  grid: Grid,
  cells: List<Cell>,
  items: List<Item>,
) {
  require way.is_for(pattern),
    grid.holds(cells, items),
    in_reading_order(cells),
    cells.size <= 1 << 48
  require way.takes(classes, cells, items)

  claim accepts(classes, pattern, grid)

  if pattern is :shapeless(ingredients) {
    any_order_will_do(classes, ingredients, way.ingredients, items)
  }

  if pattern is :shaped(rows) | :unmirrored(rows) | :turnable(rows) {
    prove every pose: Pose {
      if way.is_of(pattern, pose) { allows(pattern, pose) and lies_on(classes, rows, pose, grid) }
    } by {
      layout_lies_on(classes, rows, pose, way, grid, cells, items)
    }
  }
}

// The recipe accepts the grid, and does so in this pose.
pub spec fn accepts_in(classes: Classes, pattern: Pattern, pose: Pose, grid: Grid) -> Bool {
  allows(pattern, pose) and match pattern {
    :shapeless(_) => accepts(classes, pattern, grid)
    :shaped(rows) | :unmirrored(rows) | :turnable(rows) => lies_on(classes, rows, pose, grid)
  }
}

// If a recipe accepts a grid in some pose, its way for that pose takes the items.
pub proof fn its_way_takes(
  classes: Classes,
  pattern: Pattern,
  pose: Pose,
  way: Way,
  grid: Grid,
  cells: [Cell],
  items: [Item],
) {
  require way.is_of(pattern, pose), accepts_in(classes, pattern, pose, grid)
  require grid.holds(cells, items), in_reading_order(cells)

  claim way.takes(classes, cells, items)

  if pattern is :shapeless(ingredients) {
    prove every other_cells: List<Cell> {
      every other_items: List<Item> {
        if grid.holds(other_cells, other_items) and in_reading_order(other_cells) {
          other_items == items
        }
      }
    } by {
      same_places(cells, other_cells, 0, 0)
    }

    any_order_will_do(classes, way.ingredients, ingredients, items)
  }

  if pattern is :shaped(rows) | :unmirrored(rows) | :turnable(rows) {
    layout_takes(classes, rows, pose, way, grid, cells, items)
  }
}

// The pattern has this ingredient somewhere.
pub spec fn needs(pattern: Pattern, ingredient: Ingredient) -> Bool {
  match pattern {
    :shapeless(ingredients) => ingredients.has(ingredient)
    :shaped(rows) | :unmirrored(rows) | :turnable(rows) => any row in rows {
      row.has(some(ingredient))
    }
  }
}

// No item will do for one of the pattern's ingredients.
pub spec fn is_hopeless(classes: Classes, pattern: Pattern) -> Bool {
  opaque

  any ingredient: Ingredient {
    needs(pattern, ingredient) and not classes.can_supply(ingredient)
  }
}

pub proof fn hopeless_accepts_nothing(classes: Classes, pattern: Pattern, grid: Grid) {
  require is_hopeless(classes, pattern)

  claim not accepts(classes, pattern, grid)

  if pattern is :shaped(rows) | :unmirrored(rows) | :turnable(rows) {
    prove every y, row in rows {
      every x, cell in row {
        cell is not some(ingredient) or classes.can_supply(ingredient) or every corner: Place {
          every pose: Pose {
            wanted_at(rows, pose, corner, posed(pose, corner, x, y)) == cell
          }
        }
      }
    }
  }
}
