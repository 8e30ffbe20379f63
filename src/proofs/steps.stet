// Proves that a change to one cell finishes a recipe, from what it does to the grid's lists.

import ../grid { Cell, Grid, Item, comes_before, in_reading_order, same_shape }
import ../hints { Change, Hint }
import ../matching { inverse, is_shuffle }
import ../numbering { Id, member_is_taken, one_order_is_enough }
import ../patterns { Patterns, has_its_product, match_is_accepted, slots_are_listed }
import ../records { PatternId }
import ../rules { Place, can_follow, follows, held_at }
import ./ways { holds_everywhere, place_of }

// The hint can be followed, and its recipe then accepts the grid.
pub spec fn works(hint: Hint, patterns: Patterns, grid: Grid) -> Bool {
  opaque

  patterns.recipes.get(hint.recipe) is some(recipe)
    and recipe.product == hint.product
    and can_follow(patterns.numbering.declared, hint.cell, hint.change, grid)
    and every after: Grid {
      if follows(patterns.numbering.declared, hint.cell, hint.change, grid, after) {
        patterns.accepts(hint.recipe, after)
      }
    }
}

// A change, and the position in the grid's lists where it happens.
pub spec data Step { at: Int, cell: Cell, change: Change }

pub spec fn Step.applied<T: Exact>(self, list: [T], new: T) -> [T] {
  opaque

  claim if @is_within(list.size) {
    result.size == list.size + @growth() and every at in 0..result.size {
      identical(result[at], if @puts_at(at) { new } else { list[@source_of(at)] })
    }
  }

  if not @is_within(list.size) { return [] }
  match @change {
    :add(_) => list[..@at] + [new] + list[@at..]
    :replace(_) => list.with_item_at(@at, new)
    :remove => list.without(@at)
  }
}

pub spec fn Step.is_within(self, size: Int) -> Bool { 0 <= @at < size + Int(@change is :add(_)) }

pub spec fn Step.growth(self) -> Int { Int(@change is :add(_)) - Int(@change is :remove) }

pub spec fn Step.puts_at(self, at: Int) -> Bool { at == @at and @change is not :remove }

// Where an item was before the step.
pub spec fn Step.source_of(self, at: Int) -> Int {
  if at < @at { at } else { at - @growth() }
}

// The step keeps the cells in reading order, and on the grid.
pub spec fn Step.is_on(self, grid: Grid, cells: [Cell]) -> Bool {
  @is_within(cells.size)
    and if @change is :add(_) {
      grid.contains(@cell) and in_reading_order(@applied(cells, @cell))
    } else {
      cells[@at] == @cell
    }
}

// After the step, each slot takes the item at the position that `item_of` gives.
pub spec fn Step.completes(
  self,
  patterns: Patterns,
  slots: [Id],
  ids: [Id],
  item_of: [Size],
) -> Bool {
  @is_within(ids.size)
    and slots.size == ids.size + @growth()
    and item_of.size == slots.size
    and is_shuffle(item_of)
    and every slot, at in item_of {
      if @puts_at(at) {
        @change is :add(wanted) | :replace(wanted)
          and patterns.numbering.original(slots[slot]) == wanted
      } else {
        patterns.numbering.has_member(slots[slot], ids[@source_of(at)])
      }
    }
}

proof fn step_keeps_lists(step: Step, grid: Grid, after: Grid, cells: [Cell], items: [Item]) {
  require grid.holds(cells, items), in_reading_order(cells), step.is_on(grid, cells)
  require (held_at(after, place_of(step.cell)) is none) == (step.change is :remove)
  require every place: Place {
    place == place_of(step.cell) or held_at(after, place) == held_at(grid, place)
  }

  new_cells = step.applied(cells, step.cell)
  new_items = step.applied(items, held_at(after, place_of(step.cell)) else Item(0))

  claim after.holds(new_cells, new_items) and in_reading_order(new_cells)

  holds_everywhere(grid, cells, items)

  prove every y in 0..after.height {
    every x in 0..after.width {
      after.at(x, y) is none or any cell in new_cells { cell.x == x and cell.y == y }
    }
  } by {
    prove held_at(after, Place { x, y }) == after.at(x, y)
  }
}

// What a step asks for is one of the slots' ingredients, and none of those is an empty class.
proof fn step_is_supplied(step: Step, patterns: Patterns, slots: [Id], ids: [Id], item_of: [Size]) {
  require step.completes(patterns, slots, ids, item_of), slots.size <= 1 << 48

  claim if step.change is :add(wanted) | :replace(wanted) {
    patterns.numbering.declared.can_supply(wanted)
  }

  if step.change is :add(wanted) | :replace(wanted) {
    prove patterns.numbering.original(slots[inverse(item_of)[step.at]]) == wanted
  }
}

pub proof fn step_works(
  step: Step,
  hint: Hint,
  patterns: Patterns,
  pattern: PatternId,
  grid: Grid,
  cells: [Cell],
  items: [Item],
  ids: [Id],
  item_of: [Size],
) {
  (shape, slots) = (patterns.shape_of(pattern), patterns.slots_of(pattern))

  require grid.holds(cells, items),
    in_reading_order(cells),
    patterns.numbering.are_ids_of(ids, items)
  require patterns.records.all.get(pattern) is some(record)
    and hint.recipe == record.made.recipe
    and hint.product == record.made.product
  require hint.cell == step.cell, hint.change == step.change, step.is_on(grid, cells)
  require step.completes(patterns, slots, ids, item_of)
  require patterns.shapes.has_shapeless(shape)
    or (same_shape(patterns.shapes.cells_of(shape), step.applied(cells, step.cell))
      and every slot, at in item_of { at == slot })

  claim works(hint, patterns, grid)

  numbering = patterns.numbering
  new_cells = step.applied(cells, step.cell)
  unfold works(hint, patterns, grid)
  slots_are_listed(patterns, pattern)
  has_its_product(patterns, pattern)
  prove step.change is not :add(_) or every at, cell in cells {
    new_cells[if at < step.at { at } else { at + 1 }] == cell and new_cells[step.at] == step.cell
  }

  step_is_supplied(step, patterns, slots, ids, item_of)
  prove can_follow(numbering.declared, hint.cell, hint.change, grid)
  prove every after: Grid {
    if follows(numbering.declared, hint.cell, hint.change, grid, after) {
      patterns.accepts(hint.recipe, after)
    }
  } by {
    item = held_at(after, place_of(step.cell)) else Item(0)
    (new_items, new_ids) = (step.applied(items, item), step.applied(ids, numbering.id_of(item)))
    step_keeps_lists(step, grid, after, cells, items)
    prove numbering.are_ids_of(new_ids, new_items)
    prove every slot, at in item_of { numbering.has_member(slots[slot], new_ids[at]) } by {
      member_is_taken(numbering, slots[slot], item)
    }

    one_order_is_enough(numbering, slots, new_ids, item_of)
    prove patterns.matches(pattern, shape, new_ids)
    match_is_accepted(patterns, pattern, shape, after, new_cells, new_items, new_ids)
  }
}

// Where a cell that isn't in the list would go.
pub spec fn position_for(cells: [Cell], cell: Cell) -> Int {
  cells.find_where(other => comes_before(cell, other)) else cells.size
}

// The step gives the one slot with no item a new one, or takes away the one item with no slot.
pub spec fn Step.mends(self, patterns: Patterns, slots: [Id], ids: [Id], item_of: [Size?]) -> Bool {
  @is_within(ids.size)
    and slots.size == ids.size + @growth()
    and item_of.size == slots.size
    and every slot, held in item_of {
      (every other in 0..slot { item_of[other] != held })
        and if held is some(at) {
          at < ids.size
            and patterns.numbering.has_member(slots[slot], ids[at])
            and (at != @at or @change is :add(_))
        } else {
          @change is :add(wanted) | :replace(wanted)
            and patterns.numbering.original(slots[slot]) == wanted
        }
    }
}

pub proof fn mended_pairing_works(
  step: Step,
  hint: Hint,
  patterns: Patterns,
  pattern: PatternId,
  grid: Grid,
  cells: [Cell],
  items: [Item],
  ids: [Id],
  item_of: [Size?],
) {
  require grid.holds(cells, items),
    in_reading_order(cells),
    patterns.numbering.are_ids_of(ids, items),
    cells.size <= 1 << 48
  require patterns.records.all.get(pattern) is some(record)
    and hint.recipe == record.made.recipe
    and hint.product == record.made.product
  require hint.cell == step.cell, hint.change == step.change, step.is_on(grid, cells)
  require patterns.shapes.has_shapeless(patterns.shape_of(pattern)),
    step.mends(patterns, patterns.slots_of(pattern), ids, item_of)

  claim works(hint, patterns, grid)

  moved = item_of.map(
    held => min(
      max(if held is some(at) { at + Int(at >= step.at) * step.growth() } else { step.at }, 0),
      ids.size,
    )
  )

  step_works(step, hint, patterns, pattern, grid, cells, items, ids, moved)
}
