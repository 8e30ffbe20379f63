// Rules that take more than one call to state.

import ./src/book { Book }
import ./src/grid { Cell, Grid, Item, in_reading_order }
import ./src/ingredients { Classes, Ingredient }
import ./src/recipes { Pattern, Pose, Turn }
import ./src/rules { Place, accepts, held_at, lies_at, lies_on, wanted_at }
import ./src/proofs/ways { holds_everywhere, place_of, shifted }

// The second grid has just what the first one has, moved by this much. Their sizes may differ.
pub spec fn is_moved(from: Grid, to: Grid, across: Int, down: Int) -> Bool {
  every place: Place {
    held_at(to, shifted(place, across, down)) == held_at(from, place)
  }
}

// Moving an arrangement never changes its product.
pub proof fn moving_keeps_the_product(book: Book, from: Grid, to: Grid, across: Int, down: Int) {
  require is_moved(from, to, across, down)

  claim if book.craft(from) returns before and book.craft(to) returns after { before == after }

  prove every recipe in 0..book.recipes().size {
    book.accepts(recipe, from) == book.accepts(recipe, to)
  } by {
    moved_is_accepted(book.classes(), book.recipes()[recipe].pattern, from, to, across, down)
    moved_is_accepted(book.classes(), book.recipes()[recipe].pattern, to, from, -across, -down)
  }
}

// The second grid has just what the first one has, turned clockwise by a quarter. It may have been
// moved too, by this much.
pub spec fn is_turned(from: Grid, to: Grid, across: Int, down: Int) -> Bool {
  every place: Place {
    held_at(to, Place { x: across - place.y, y: down + place.x }) == held_at(from, place)
  }
}

// The same, but mirrored from left to right.
pub spec fn is_mirrored(from: Grid, to: Grid, across: Int, down: Int) -> Bool {
  every place: Place {
    held_at(to, Place { x: across - place.x, y: down + place.y }) == held_at(from, place)
  }
}

// If a turnable recipe accepts an arrangement, it also accepts that arrangement turned or mirrored.
pub proof fn turnable_accepts_any_way_round(
  book: Book,
  recipe: Int,
  from: Grid,
  to: Grid,
  across: Int,
  down: Int,
) {
  require is_turned(from, to, across, down) or is_mirrored(from, to, across, down)
  require book.recipes().get(recipe)?.pattern is some(:turnable(_))

  claim if book.accepts(recipe, from) { book.accepts(recipe, to) }

  if book.recipes()[recipe].pattern is :turnable(rows) {
    prove every pose: Pose {
      every corner: Place {
        if lies_at(book.classes(), rows, pose, corner, from) { book.accepts(recipe, to) }
      }
    } by {
      if is_turned(from, to, across, down) {
        turned_lies_on(book.classes(), rows, pose, corner, from, to, across, down)
      } else {
        mirrored_lies_on(book.classes(), rows, pose, corner, from, to, across, down)
      }
    }
  }
}

// If the audit calls a recipe craftable, laying out its example anywhere crafts that very recipe.
pub proof fn examples_craft_their_recipes(
  book: Book,
  width: Size,
  height: Size,
  recipe: Int,
  example: Grid,
  laid_out: Grid,
  across: Int,
  down: Int,
) {
  require is_moved(example, laid_out, across, down)

  claim if book.audit(width, height) returns audit and book.craft(laid_out) returns made {
    if audit.verdicts.get(recipe) is some(:craftable(given)) and identical(given, example) {
      made is some(found) and found.recipe == recipe
    }
  }

  prove every other in 0..book.recipes().size {
    book.accepts(other, example) == book.accepts(other, laid_out)
  } by {
    pattern = book.recipes()[other].pattern
    moved_is_accepted(book.classes(), pattern, example, laid_out, across, down)
    moved_is_accepted(book.classes(), pattern, laid_out, example, -across, -down)
  }
}

proof fn moved_is_accepted(
  classes: Classes,
  pattern: Pattern,
  from: Grid,
  to: Grid,
  across: Int,
  down: Int,
) {
  require is_moved(from, to, across, down)

  claim if accepts(classes, pattern, from) { accepts(classes, pattern, to) }

  if pattern is :shaped(rows) | :unmirrored(rows) | :turnable(rows) {
    prove every pose: Pose {
      if lies_on(classes, rows, pose, from) { lies_on(classes, rows, pose, to) }
    } by {
      moved_lies_on(classes, rows, pose, from, to, across, down)
    }
  }

  prove every cells: List<Cell> {
    every items: List<Item> {
      if from.holds(cells, items) and in_reading_order(cells) {
        any moved: List<Cell> { to.holds(moved, items) and in_reading_order(moved) }
      }
    }
  } by {
    moved_holds(from, to, across, down, cells, items)
  }
}

proof fn moved_lies_on(
  classes: Classes,
  rows: [List<Ingredient?>],
  pose: Pose,
  from: Grid,
  to: Grid,
  across: Int,
  down: Int,
) {
  require is_moved(from, to, across, down)

  claim if lies_on(classes, rows, pose, from) { lies_on(classes, rows, pose, to) }

  prove every corner: Place {
    if lies_at(classes, rows, pose, corner, from) {
      lies_at(classes, rows, pose, shifted(corner, across, down), to)
    }
  } by {
    prove every place: Place {
      back = shifted(place, -across, -down)
      shifted(back, across, down) == place
        and held_at(to, place) == held_at(from, back)
        and wanted_at(rows, pose, shifted(corner, across, down), place)
          == wanted_at(rows, pose, corner, back)
    }
  }
}

proof fn turned_lies_on(
  classes: Classes,
  rows: [List<Ingredient?>],
  pose: Pose,
  corner: Place,
  from: Grid,
  to: Grid,
  across: Int,
  down: Int,
) {
  require is_turned(from, to, across, down), lies_at(classes, rows, pose, corner, from)

  claim any other: Pose { lies_on(classes, rows, other, to) }

  // Turning a mirror image one way is like turning its original the other way.
  turn: Turn = match pose.turn {
    :upright => if pose.is_mirrored { :three_quarters } else { :quarter }
    :quarter => if pose.is_mirrored { :upright } else { :half }
    :half => if pose.is_mirrored { :quarter } else { :three_quarters }
    :three_quarters => if pose.is_mirrored { :half } else { :upright }
  }

  turned = Pose { ..pose, turn }
  moved = Place { x: across - corner.y, y: down + corner.x }
  prove every place: Place {
    back = Place { x: place.y - down, y: across - place.x }
    held_at(to, place) == held_at(from, back)
      and wanted_at(rows, turned, moved, place) == wanted_at(rows, pose, corner, back)
  }
}

proof fn mirrored_lies_on(
  classes: Classes,
  rows: [List<Ingredient?>],
  pose: Pose,
  corner: Place,
  from: Grid,
  to: Grid,
  across: Int,
  down: Int,
) {
  require is_mirrored(from, to, across, down), lies_at(classes, rows, pose, corner, from)

  mirrored = Pose { ..pose, is_mirrored: not pose.is_mirrored }

  claim lies_on(classes, rows, mirrored, to)

  moved = Place { x: across - corner.x, y: down + corner.y }
  prove every place: Place {
    back = Place { x: across - place.x, y: place.y - down }
    held_at(to, place) == held_at(from, back)
      and wanted_at(rows, mirrored, moved, place) == wanted_at(rows, pose, corner, back)
  }
}

proof fn moved_holds(
  from: Grid,
  to: Grid,
  across: Int,
  down: Int,
  cells: List<Cell>,
  items: [Item],
) {
  require is_moved(from, to, across, down),
    from.holds(cells, items),
    in_reading_order(cells),
    cells.size <= 1 << 48

  claim any moved: List<Cell> { to.holds(moved, items) and in_reading_order(moved) }

  holds_everywhere(from, cells, items)
  prove every at, cell in cells {
    held_at(to, shifted(place_of(cell), across, down)) == items[at]
  }

  prove every at, cell in cells { to.at(cell.x + across, cell.y + down) == items[at] }
  moved = cells.map(cell => Cell {
    x: min(max(cell.x + across, 0), to.width),
    y: min(max(cell.y + down, 0), to.height),
  })

  prove every y in 0..to.height {
    every x in 0..to.width {
      to.at(x, y) == held_at(from, Place { x: x - across, y: y - down })
    }
  }

  prove to.holds(moved, items) and in_reading_order(moved)
}
