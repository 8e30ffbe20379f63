// Audits small books by trying every grid with the plain matcher, by README.md's table of verdicts.

import crafting { Audit, Class, Grid, Ingredient, Item, Pattern, Recipe, Takers, Verdict }
import random { Rng }
import ./plain { Model, all_cells }
import ./worlds { any_model, compiled, few_items, let_some_turn }

// Returns every grid of this size that has only these items.
pub fn all_grids(width: Size, height: Size, items: [Item]) -> List<Grid> {
  var grids: List<Grid> = [Grid.new(width, height)]
  for cell in all_cells(grids[0]) {
    grids += grids.flat_map(grid => items.map(item => plain.changed(grid, cell, item)))
  }

  grids
}

fn first_empty_class(model: Model, pattern: Pattern) -> Class? {
  cells: List<Ingredient?> = match pattern {
    :shaped(rows) | :unmirrored(rows) | :turnable(rows) => rows.flatten()
    :shapeless(ingredients) => ingredients.map(ingredient => some(ingredient))
  }

  for cell in cells {
    if cell is some(:class(class)) and model.classes[class].is_empty() { return class }
  }

  none
}

// Returns each recipe's verdict, with any example.
pub fn true_verdicts(model: Model, width: Size, height: Size, items: [Item]) -> List<Verdict> {
  ranked = List
    .filled_by(model.recipes.size, recipe => Size(recipe))
    .sorted_by(recipe => -model.recipes[recipe].priority)
  sizes = model.recipes.map(recipe => recipe.pattern.ingredients().size)
  var winners = List.filled(ranked.size, Set<Size>())
  for grid in all_grids(width, height, items) {
    count = all_cells(grid).count(cell => grid.get(cell) is not none)
    accepting = ranked.filter(recipe => sizes[recipe] == count and model.accepts(recipe, grid))
    for recipe in accepting { winners[recipe].add(accepting[0]) }
  }

  List.filled_by(ranked.size, recipe => {
    Recipe { product, pattern, .. } = model.recipes[recipe]
    if first_empty_class(model, pattern) is some(class) { return Verdict.missing_class(class) }
    if winners[recipe].is_empty() { return :too_large }
    if winners[recipe].has(recipe) { return :craftable(Grid.new(0, 0)) }
    takers = ranked.filter(other => winners[recipe].has(other))
    is_harmless = takers.all(taker => model.recipes[taker].product == product)
    :taken(Takers { recipes: takers, is_harmless })
  })
}

// The example fits, has no margin, and is won by this recipe.
pub fn check_example(model: Model, recipe: Int, example: Grid, width: Size, height: Size) {
  expect example.width <= width and example.height <= height
  expect model.craft(example)?.recipe == recipe
  filled = all_cells(example).filter(cell => example.get(cell) is not none)
  (xs, ys) = (filled.map(cell => cell.x), filled.map(cell => cell.y))
  expect xs.min() == 0 and xs.max() == example.width - 1
  expect ys.min() == 0 and ys.max() == example.height - 1
}

// Checks all but the undecided verdicts, and the lost products.
pub fn check_audit(model: Model, found: Audit, expected: [Verdict], width: Size, height: Size) {
  expect found.verdicts.size == expected.size
  var lost = Set.of(model.recipes.map(recipe => u32(recipe.product)))
  for recipe, verdict in found.verdicts {
    match verdict {
      :craftable(example) => {
        expect expected[recipe] is :craftable(_)
        check_example(model, recipe, example, width, height)
      }
      :undecided => expect expected[recipe] is :craftable(_) | :taken(_)
      else => expect verdict == expected[recipe]
    }

    if verdict is :craftable(_) | :undecided {
      _ = lost.swap_remove(u32(model.recipes[recipe].product))
    }
  }

  expect found.lost_products.map(product => u32(product)) == lost.keys().sorted()
}

fn check_book(model: Model, width: Size, height: Size, items: [Item]) {
  found = compiled(model).audit(width, height)
  expect found.verdicts.all(verdict => verdict is not :undecided)
  check_audit(model, found, true_verdicts(model, width, height, items), width, height)
}

// Nearly all the recipes have this many ingredients, which are mostly classes of the same few
// items. So they often swallow each other, and shaped ones may have every shape on the grid.
pub fn crowded_model(edit rng: Rng, width: Size, height: Size, items: [Item]) -> Model {
  var model = Model { recipes: [], classes: Map() }
  for class in 0..6 {
    model.classes[Class(u32(class))] = rng.sample(items, rng.between(1, items.size))
  }

  area = width * height
  count = max(area - rng.below(3), 1)
  (shapeless_share, item_share) = (rng.float(), rng.float() / 2.0)
  for _ in 0..rng.between(2, 40) {
    var cells = List<Ingredient?>.filled(area, none)
    for at in 0..count {
      cells[at] = if rng.chance(item_share) {
        :item(items[rng.below(items.size)])
      } else {
        :class(Class(u32(rng.below(6))))
      }
    }

    rng.shuffle(edit cells)
    rows = cells.chunks(width).map(row => row.list())
    pattern: Pattern = if rng.chance(shapeless_share * shapeless_share) {
      :shapeless(cells.filter_map(cell => cell))
    } else if rng.chance(0.5) {
      :shaped(rows)
    } else {
      :unmirrored(rows)
    }

    model.recipes.push(Recipe { product: Item(u32(rng.below(4))), pattern, priority: rng.below(2) })
  }

  let_some_turn(edit rng, edit model)

  // This one comes last, and has to find a gap among all the others.
  last = List.filled_by(count, _ => Ingredient.class(Class(u32(rng.below(6)))))
  model.recipes.push(Recipe { product: 0, pattern: :shapeless(last) })
  model
}

// Returns a width, a height, and as many items as leave about a thousand grids.
pub fn any_board(edit rng: Rng) -> (Size, Size, List<Item>) {
  boards: List<(Size, Size, Size)> = [
    (1, 1, 5),
    (2, 1, 8),
    (3, 1, 6),
    (1, 3, 6),
    (2, 2, 4),
    (4, 1, 4),
    (3, 2, 2),
    (2, 3, 2),
  ]
  (width, height, item_count) = boards[rng.below(boards.size)]
  (width, height, List.filled_by(item_count, n => Item(u32(n))))
}

test "a crowded book's audit agrees with trying every grid" (seed: u32) {
  set_time_limit(120s)
  var rng = random.new(seed)
  (width, height, items) = any_board(edit rng)
  check_book(crowded_model(edit rng, width, height, items), width, height, items)
}

// These have margins, empty classes, and patterns that don't fit.
test "a mixed book's audit agrees with trying every grid" (seed: u32) {
  set_time_limit(120s)
  var rng = random.new(seed)
  (width, height) = (Size(rng.below(3)), Size(rng.below(3)))
  var model = any_model(edit rng, 40, max_side: 2 + rng.below(2))

  // No recipe names the items that pad a class, so one does for them all.
  for _, edit members in model.classes {
    members.retain(item => u32(item) % 1000 == 0 or few_items.has(item))
  }

  items = Set.of(model.classes.values().flatten() + few_items[..4]).keys()
  check_book(model, width, height, items)
}
