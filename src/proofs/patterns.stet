// The lemmas of patterns.stet, and the terms that only its proofs use.

part of patterns

pub proof fn slots_are_listed(patterns: Patterns, pattern: PatternId) {
  claim if patterns.has(pattern) {
    every id in patterns.slots_of(pattern) {
      nothing < id < patterns.numbering.count() and patterns.numbering.is_listed(id)
    }
  }

  if patterns.records.all.get(pattern) is some(record) {
    permutation_has_same_items(patterns.slots_of(pattern), record.slots)
  }
}

// Ids give the same answer as the ingredients and items that they stand for.
proof fn way_takes_if_matched(
  patterns: Patterns,
  pattern: PatternId,
  record: Record,
  shape: Shape,
  cells: [Cell],
  items: [Item],
  ids: [Id],
) {
  require patterns.records.all.get(pattern) == record, patterns.numbering.are_ids_of(ids, items)
  require record.way.is_shapeless or patterns.shapes.is_found_as(cells, shape)

  claim patterns.matches(pattern, shape, ids)
    == record.way.takes(patterns.numbering.declared, cells, items)

  (numbering, slots) = (patterns.numbering, patterns.slots_of(pattern))
  slots_are_listed(patterns, pattern)
  prove every id in slots {
    every at, item in items {
      numbering.has_member(id, ids[at]) == numbering.takes(id, item)
    }
  }

  if record.way.is_shapeless {
    classes = numbering.declared
    wanted = slots.map(id => numbering.original(id) else Ingredient.item(0))
    permutation_map(slots, record.slots, id => numbering.original(id) else Ingredient.item(0))
    prove record.slots.map(id => numbering.original(id) else Ingredient.item(0))
      == record.way.ingredients
    prove every item_of: List<Size> {
      numbering.take_by(slots, ids, item_of) == gives_by(classes, wanted, items, item_of)
    }

    if gives_each(classes, wanted, items) {
      any_order_will_do(classes, record.way.ingredients, wanted, items)
    }
  } else {
    prove same_shape(record.way.cells, cells) == patterns.shapes.is_shape_of(record.shape, cells)
  }
}

// If a pattern takes the grid's items, its recipe accepts the grid.
pub proof fn match_is_accepted(
  patterns: Patterns,
  pattern: PatternId,
  shape: Shape,
  grid: Grid,
  cells: List<Cell>,
  items: List<Item>,
  ids: [Id],
) {
  require grid.holds(cells, items),
    in_reading_order(cells),
    patterns.numbering.are_ids_of(ids, items),
    cells.size <= 1 << 48
  require patterns.matches(pattern, shape, ids)
  require patterns.shapes.has_shapeless(patterns.shape_of(pattern))
    or patterns.shapes.is_shape_of(shape, cells)

  claim patterns.accepts(patterns.recipe_of(pattern), grid)
  claim patterns.records.all.get(pattern)?.made.product
    == patterns.recipes[patterns.recipe_of(pattern)].product

  unfold are_compiled(patterns.records.all, patterns.recipes, patterns.numbering.declared)
  if patterns.records.all.get(pattern) is some(record) {
    way_takes_if_matched(patterns, pattern, record, shape, cells, items, ids)
    declared = patterns.recipes[record.made.recipe].pattern
    way_is_enough(patterns.numbering.declared, declared, record.way, grid, cells, items)
  }
}

// If a recipe accepts the grid, one of its patterns takes the items.
proof fn accepted_has_match(
  patterns: Patterns,
  recipe: Int,
  shape: Shape,
  grid: Grid,
  cells: [Cell],
  items: [Item],
  ids: [Id],
) {
  require grid.holds(cells, items),
    in_reading_order(cells),
    patterns.numbering.are_ids_of(ids, items)
  require patterns.shapes.is_found_as(cells, shape), patterns.accepts(recipe, grid)

  claim any pattern: PatternId {
    patterns.matches(pattern, shape, ids) and patterns.recipe_of(pattern) == recipe
  }

  (all, classes, declared) =
    (patterns.records.all, patterns.numbering.declared, patterns.recipes[recipe].pattern)
  has_the_pose(patterns, recipe, grid)
  prove every pose: Pose {
    every pattern: PatternId {
      if accepts_in(classes, declared, pose, grid)
          and all.get(pattern) is some(record)
          and record.way.is_of(declared, pose) {
        patterns.matches(pattern, shape, ids)
      }
    }
  } by {
    if all.get(pattern) is some(record) {
      its_way_takes(classes, declared, pose, record.way, grid, cells, items)
      way_takes_if_matched(patterns, pattern, record, shape, cells, items, ids)
    }
  }
}

pub proof fn first_match_wins(
  patterns: Patterns,
  first: PatternId,
  shape: Shape,
  grid: Grid,
  cells: List<Cell>,
  items: List<Item>,
  ids: [Id],
) {
  require grid.holds(cells, items),
    in_reading_order(cells),
    patterns.numbering.are_ids_of(ids, items),
    cells.size <= 1 << 48
  require patterns.shapes.is_found_as(cells, shape), patterns.is_first_match(first, shape, ids)

  claim patterns.wins(first, grid)

  winner = patterns.recipe_of(first)
  if first != no_pattern {
    match_is_accepted(patterns, first, shape, grid, cells, items, ids)
  }

  prove every other in 0..patterns.recipes.size {
    if patterns.accepts(other, grid) {
      first != no_pattern and (other == winner or outranks(patterns.recipes, winner, other))
    }
  } by {
    accepted_has_match(patterns, other, shape, grid, cells, items, ids)

    // That match comes no earlier than the first one, and the patterns are in order of rank.
    prove every pattern: PatternId {
      if patterns.matches(pattern, shape, ids) {
        first != no_pattern
          and (patterns.recipe_of(pattern) == winner
            or outranks(patterns.recipes, winner, patterns.recipe_of(pattern)))
      }
    } by {
      // The patterns are stored best first.
      lower_is_no_worse(patterns, first, pattern)
    }
  }
}

// If a recipe accepts a grid, it has a pattern for the pose that it does so in.
pub proof fn has_the_pose(patterns: Patterns, recipe: Int, grid: Grid) {
  require patterns.accepts(recipe, grid)

  (classes, declared) = (patterns.numbering.declared, patterns.recipes[recipe].pattern)

  claim any pose: Pose {
    accepts_in(classes, declared, pose, grid)
      and has_way(patterns.records.all, recipe, declared, pose)
  }

  if is_hopeless(classes, declared) { hopeless_accepts_nothing(classes, declared, grid) }
  if declared is :shapeless(_) { prove accepts_in(classes, declared, as_written, grid) }
}

pub proof fn has_its_product(patterns: Patterns, pattern: PatternId) {
  claim if patterns.records.all.get(pattern) is some(record) {
    patterns.recipes.get(record.made.recipe) is some(recipe)
      and recipe.product == record.made.product
  }
}

pub proof fn lower_is_no_worse(patterns: Patterns, low: PatternId, high: PatternId) {
  require patterns.has(low), patterns.has(high), low <= high

  (better, worse) = (patterns.recipe_of(low), patterns.recipe_of(high))

  claim better == worse or outranks(patterns.recipes, better, worse)
}

// This is a recipe's first pattern, or the end, so no recipe has patterns on both sides of it.
spec fn starts_a_recipe(patterns: Patterns, start: PatternId) -> Bool {
  patterns.is_start(start) and every before: PatternId {
    every after: PatternId {
      if before < start <= after and patterns.has(before) and patterns.has(after) {
        patterns.recipe_of(before) != patterns.recipe_of(after)
      }
    }
  }
}

// These are the patterns from `first` up to `next`, which has the same recipe as any that there
// are.
spec fn is_run(ways: [PatternId], patterns: Patterns, first: PatternId, next: PatternId) -> Bool {
  first <= next
    and (every way: PatternId { ways.has(way) == (patterns.has(way) and first <= way < next) })
    and every way in ways { patterns.recipe_of(way) == patterns.recipe_of(next) }
}

proof fn ways_come_together(patterns: Patterns) {
  claim every a: PatternId {
    every b: PatternId {
      every c: PatternId {
        if a <= b <= c and patterns.has(a) and patterns.has(b) and patterns.has(c) {
          patterns.recipe_of(a) != patterns.recipe_of(c)
            or patterns.recipe_of(a) == patterns.recipe_of(b)
        }
      }
    }
  } by {
    lower_is_no_worse(patterns, a, b)
  }
}
