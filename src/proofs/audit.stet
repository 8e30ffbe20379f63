// The lemmas of audit.stet, and the terms that only its proofs use.

part of audit

pub spec fn is_won_by(patterns: Patterns, recipe: Int, grid: Grid) -> Bool {
  patterns.accepts(recipe, grid) and every other in 0..patterns.recipes.size {
    other == recipe
      or not patterns.accepts(other, grid)
      or outranks(patterns.recipes, recipe, other)
  }
}

pub spec fn takes_from(patterns: Patterns, taker: Int, recipe: Int, board: Board) -> Bool {
  taker != recipe and any grid: Grid {
    board.holds(grid) and patterns.accepts(recipe, grid) and is_won_by(patterns, taker, grid)
  }
}

pub spec fn accepts_nothing(patterns: Patterns, recipe: Int, board: Board) -> Bool {
  every grid: Grid { not (board.holds(grid) and patterns.accepts(recipe, grid)) }
}

// The part of a verdict that's proved. That a taken recipe wins nothing isn't.
pub spec fn is_borne_out(verdict: Verdict, patterns: Patterns, recipe: Int, board: Board) -> Bool {
  declared = patterns.recipes.get(recipe) else return false
  match verdict {
    :missing_class(class) => lacks(patterns.numbering.declared, declared.pattern, class)
      and accepts_nothing(patterns, recipe, board)
    :too_large => accepts_nothing(patterns, recipe, board)
    :craftable(example) => board.holds(example) and is_won_by(patterns, recipe, example)
    :taken(takers) => (every taker in takers.recipes { takes_from(patterns, taker, recipe, board) })
      and takers.is_harmless == every taker in takers.recipes {
        patterns.recipes.get(taker)?.product == declared.product
      }
    :undecided => true
  }
}

pub spec fn are_borne_out(verdicts: [Verdict], patterns: Patterns, board: Board) -> Bool {
  every recipe, verdict in verdicts { is_borne_out(verdict, patterns, recipe, board) }
}

pub spec fn is_kept(item: Item, products: [Item], verdicts: [Verdict]) -> Bool {
  any recipe, verdict in verdicts {
    products.get(recipe) == item and verdict is :craftable(_) | :undecided
  }
}

pub spec fn are_lost(lost: [Item], products: [Item], verdicts: [Verdict]) -> Bool {
  every item: Item {
    lost.has(item) == (products.has(item) and not is_kept(item, products, verdicts))
  }
}

proof fn lacking_accepts_nothing(patterns: Patterns, recipe: Int, class: Class, board: Board) {
  require patterns.recipes.get(recipe) is some(declared)
    and lacks(patterns.numbering.declared, declared.pattern, class)

  claim accepts_nothing(patterns, recipe, board)

  (classes, pattern) = (patterns.numbering.declared, patterns.recipes[recipe].pattern)
  prove every grid: Grid { not patterns.accepts(recipe, grid) } by {
    hopeless_accepts_nothing(classes, pattern, grid)
  }
}

proof fn too_large_accepts_nothing(patterns: Patterns, ways: [PatternId], board: Board) {
  require are_all_ways(ways, patterns)
  require every way in ways { board.is_too_small(patterns.shapes, patterns.shape_of(way)) }

  recipe = patterns.recipe_of(ways[0])

  claim accepts_nothing(patterns, recipe, board)

  prove every grid: Grid {
    if patterns.accepts(recipe, grid) { not board.holds(grid) }
  } by {
    (classes, declared) = (patterns.numbering.declared, patterns.recipes[recipe].pattern)
    has_the_pose(patterns, recipe, grid)
    prove every pose: Pose {
      every way in ways {
        if accepts_in(classes, declared, pose, grid)
            and patterns.records.all.get(way) is some(record)
            and record.way.is_of(declared, pose) {
          not board.holds(grid)
        }
      }
    } by {
      if patterns.records.all.get(way) is some(record) {
        way_fits(classes, declared, pose, record.way, grid)
        prove if board.holds(grid) { grid.width * grid.height <= board.width * board.height }
      }
    }
  }
}

// A grid that a recipe accepts in some pose has room for its way in that pose.
proof fn way_fits(classes: Classes, pattern: Pattern, pose: Pose, way: Way, grid: Grid) {
  require way.is_of(pattern, pose), accepts_in(classes, pattern, pose, grid)

  claim if way.is_shapeless {
    way.ingredients.size <= grid.width * grid.height
  } else {
    lie_within(way.cells, grid)
  }

  match pattern {
    :shapeless(ingredients) => prove every cells: List<Cell> {
      every items: List<Item> {
        if grid.holds(cells, items)
            and in_reading_order(cells)
            and gives_each(classes, ingredients, items) {
          ingredients.size <= grid.width * grid.height
        }
      }
    } by {
      cells_fit(grid, cells, items)
    }
    :shaped(rows) | :unmirrored(rows) | :turnable(rows) =>
      layout_fits(classes, rows, pose, way, grid)
  }
}

spec fn lie_within(cells: [Cell], grid: Grid) -> Bool {
  every a in cells {
    every b in cells { a.x - b.x < grid.width and a.y - b.y < grid.height }
  }
}

proof fn cells_fit(grid: Grid, cells: [Cell], items: [Item]) {
  require grid.holds(cells, items), in_reading_order(cells)

  claim cells.size <= grid.width * grid.height

  pigeonhole_in_range(cells, cell => cell.y * grid.width + cell.x, 0, grid.width * grid.height)
}

proof fn layout_fits(
  classes: Classes,
  rows: [List<Ingredient?>],
  pose: Pose,
  way: Way,
  grid: Grid,
) {
  require lays_out(rows, pose, way.cells, way.ingredients)
  require lies_on(classes, rows, pose, grid)

  claim lie_within(way.cells, grid)

  prove every own: Place {
    every corner: Place {
      if lays_out_at(rows, pose, own, way.cells, way.ingredients)
          and lies_at(classes, rows, pose, corner, grid) {
        lie_within(way.cells, grid)
      }
    }
  } by {
    prove every at, cell in way.cells {
      place = shifted(corner, cell.x - own.x, cell.y - own.y)
      wanted_at(rows, pose, corner, place) == way.ingredients[at]
        and held_at(grid, place) is not none
        and 0 <= place.x < grid.width
        and 0 <= place.y < grid.height
    }
  }
}
