// What it means for a recipe to accept a grid, and to outrank another. This is only for claims, and
// knows nothing of how a book is compiled.

import ./grid { Cell, Grid, Item, in_reading_order }
import ./hints { Change }
import ./ingredients { Class, Classes, Ingredient }
import ./recipes { Pattern, Pose, Recipe }

pub spec fn accepts(classes: Classes, pattern: Pattern, grid: Grid) -> Bool {
  opaque

  match pattern {
    :shaped(rows) | :unmirrored(rows) | :turnable(rows) => any pose: Pose {
      allows(pattern, pose) and lies_on(classes, rows, pose, grid)
    }
    :shapeless(ingredients) => any cells: List<Cell> {
      any items: List<Item> {
        grid.holds(cells, items)
          and in_reading_order(cells)
          and gives_each(classes, ingredients, items)
      }
    }
  }
}

// The pattern may lie in this pose. A shapeless one counts as having just one.
pub spec fn allows(pattern: Pattern, pose: Pose) -> Bool {
  match pattern {
    :turnable(_) => true
    :shaped(_) => pose.turn is :upright
    :unmirrored(_) | :shapeless(_) => pose.turn is :upright and not pose.is_mirrored
  }
}

// Each ingredient can have an item of its own that will do for it, and no item is left over.
pub spec fn gives_each(classes: Classes, ingredients: [Ingredient], items: [Item]) -> Bool {
  opaque

  any item_of: List<Size> { gives_by(classes, ingredients, items, item_of) }
}

// `item_of` has the position of each ingredient's item.
pub spec fn gives_by(
  classes: Classes,
  ingredients: [Ingredient],
  items: [Item],
  item_of: [Size],
) -> Bool {
  ingredients.size == items.size and item_of.size == items.size and every slot, at in item_of {
    // One item never satisfies two ingredients.
    (every other in 0..slot { item_of[other] != at })
      and at < items.size
      and classes.accepts(ingredients[slot], items[at])
  }
}

pub spec fn will_do(classes: Classes, ingredient: Ingredient?, item: Item?) -> Bool {
  ingredient is some(wanted) and item is some(held) and classes.accepts(wanted, held)
}

// A position on the grid, or any distance beyond its edges.
pub spec data Place { x: Int, y: Int }

pub spec fn lies_on(classes: Classes, rows: [List<Ingredient?>], pose: Pose, grid: Grid) -> Bool {
  any corner: Place { lies_at(classes, rows, pose, corner, grid) }
}

// Wherever the pattern wants an item, there's one that will do, and there's none anywhere else.
pub spec fn lies_at(
  classes: Classes,
  rows: [List<Ingredient?>],
  pose: Pose,
  corner: Place,
  grid: Grid,
) -> Bool {
  every place: Place {
    (wanted, held) = (wanted_at(rows, pose, corner, place), held_at(grid, place))
    (wanted is none and held is none) or will_do(classes, wanted, held)
  }
}

// What a pattern wants in a place, if its first row starts at `corner`. It's turned and
// mirrored about that corner, so this undoes both.
pub spec fn wanted_at(
  rows: [List<Ingredient?>],
  pose: Pose,
  corner: Place,
  place: Place,
) -> Ingredient? {
  opaque

  across = if pose.is_mirrored { corner.x - place.x } else { place.x - corner.x }
  down = place.y - corner.y
  (x, y) = match pose.turn {
    :upright => (across, down)
    :quarter => (down, -across)
    :half => (-across, -down)
    :three_quarters => (-down, across)
  }

  if 0 <= y < rows.size and 0 <= x < rows[y].size { rows[y][x] } else { none }
}

pub spec fn held_at(grid: Grid, place: Place) -> Item? {
  opaque

  grid.at(place.x, place.y)
}

// The cell is on the grid, and is empty just if the change adds an item. If the change needs an
// item, there's one that will do.
pub spec fn can_follow(classes: Classes, cell: Cell, change: Change, grid: Grid) -> Bool {
  grid.contains(cell)
    and (grid.at(cell.x, cell.y) is none) == (change is :add(_))
    and (change is not :add(wanted) | :replace(wanted) or classes.can_supply(wanted))
}

// The second grid is the first one after this change, with any item that will do.
pub spec fn follows(classes: Classes, cell: Cell, change: Change, grid: Grid, after: Grid) -> Bool {
  changed = Place { x: cell.x, y: cell.y }
  (every place: Place {
    place == changed or held_at(after, place) == held_at(grid, place)
  })
    and match change {
      :add(wanted) | :replace(wanted) => will_do(classes, wanted, held_at(after, changed))
      :remove => held_at(after, changed) is none
    }
}

// The first of these positions has the higher priority, or else was declared first.
pub spec fn outranks(recipes: [Recipe], a: Int, b: Int) -> Bool {
  0 <= a < recipes.size
    and 0 <= b < recipes.size
    and (recipes[a].priority > recipes[b].priority
      or (recipes[a].priority == recipes[b].priority and a < b))
}

pub spec fn asks_for(pattern: Pattern, ingredient: Ingredient) -> Bool {
  match pattern {
    :shaped(rows) | :unmirrored(rows) | :turnable(rows) => any row in rows { row.has(ingredient) }
    :shapeless(ingredients) => ingredients.has(ingredient)
  }
}

pub spec fn asks_for_nothing(pattern: Pattern) -> Bool {
  every ingredient: Ingredient { not asks_for(pattern, ingredient) }
}

// The pattern needs this class, and it's empty.
pub spec fn lacks(classes: Classes, pattern: Pattern, class: Class) -> Bool {
  asks_for(pattern, :class(class)) and not classes.can_supply(:class(class))
}

// The pattern has no ingredients, or uses a class that wasn't declared.
pub spec fn is_faulty(classes: Classes, pattern: Pattern) -> Bool {
  opaque

  asks_for_nothing(pattern) or any ingredient: Ingredient {
    asks_for(pattern, ingredient) and not is_known(classes, ingredient)
  }
}

pub spec fn is_known(classes: Classes, ingredient: Ingredient) -> Bool {
  ingredient is not :class(class) or classes.is_declared(class)
}
