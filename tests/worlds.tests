// Random recipes and grids, with so few items that matches, near misses and ties are common.

import crafting { Book, Cell, Class, Classes, Grid, Ingredient, Item, Pattern, Recipe }
import random { Rng }
import ../bench/books/pack { Pack }
import ../bench/books/parts { make_turnable }
import ./plain { Model, all_cells, all_turns }

// No recipe accepts the last of these.
pub const few_items: [Item; 5] = [0, 1, 2, 4_294_967_295, 77]

const class_count = 4

pub fn classes_of(model: Model) -> Classes { Pack { members: model.classes }.classes() }

pub fn compiled(model: Model) -> Book { Book.new(model.recipes, classes_of(model)) }

pub fn any_model(edit rng: Rng, recipe_count: Int, max_side: Int = 3) -> Model {
  var model = Model { recipes: [], classes: Map() }
  for class in 0..class_count {
    model.classes[Class(u32(class))] = any_members(edit rng, class)
  }

  while model.recipes.size < recipe_count {
    pattern = any_pattern(edit rng, max_side)
    if pattern.ingredients().is_empty() { continue }
    model.recipes.push(Recipe {
      product: Item(u32(rng.below(50))),
      pattern,
      priority: rng.below(3) - 1,
    })
  }

  let_some_turn(edit rng, edit model)
  model
}

// Makes none, some or most of the patterns that have rows turnable.
pub fn let_some_turn(edit rng: Rng, edit model: Model) {
  share = [0.0, 0.2, 0.7][rng.below(3)]
  make_turnable(edit model.recipes, _ => rng.chance(share))
}

// Large classes are indexed another way, so some are padded with items that nothing else uses.
fn any_members(edit rng: Rng, class: Int) -> List<Item> {
  members = rng.sample(few_items[..4], rng.below(4))
  if members.is_empty() or rng.chance(0.5) { return members }
  members + List.filled_by(20, n => Item(u32(1000 * (class + 1) + n)))
}

fn any_ingredient(edit rng: Rng) -> Ingredient {
  if rng.chance(0.5) {
    :item(few_items[rng.below(4)])
  } else {
    :class(Class(u32(rng.below(class_count))))
  }
}

fn any_pattern(edit rng: Rng, max_side: Int) -> Pattern {
  if rng.chance(0.35) {
    return :shapeless(List.filled_by(1 + rng.below(2 * max_side), _ => any_ingredient(edit rng)))
  }

  var rows = List<List<Ingredient?>>()
  for _ in 0..=rng.below(max_side) {
    var row = List<Ingredient?>()
    for _ in 0..=rng.below(max_side) {
      row.push(if rng.chance(0.7) { any_ingredient(edit rng) } else { none })
    }

    rows.push(row)
  }

  if rng.chance(0.7) { :shaped(rows) } else { :unmirrored(rows) }
}

// A class's first members are those that other recipes name too.
pub fn any_grid(edit rng: Rng, model: Model) -> Grid {
  any_attempt(edit rng, model, side: 3, max_members: 3, any_stray: (edit own) => {
    if own.chance(0.5) { own.choice(few_items) } else { none }
  })
}

// Lays out one of the recipes on a grid of about this side, which may cut it off. It draws from the
// first members of each class, and then changes up to two cells to what `any_stray` gives.
pub fn any_attempt(
  edit rng: Rng,
  model: Model,
  side: Int,
  max_members: Size,
  any_stray: fn(edit Rng) -> Item?,
) -> Grid {
  var grid = Grid.new(side - 1 + rng.below(3), side - 1 + rng.below(3))
  pattern = model.recipes[rng.below(model.recipes.size)].pattern
  for (cell, wanted) in any_placement(edit rng, pattern, grid) {
    if grid.contains(cell) {
      grid.set(cell, rng.choice(model.items_for(wanted).first_items(max_members)))
    }
  }

  for cell in rng.sample(all_cells(grid), min(rng.below(3), grid.width)) {
    grid.set(cell, any_stray(edit rng))
  }

  grid
}

fn any_placement(edit rng: Rng, pattern: Pattern, grid: Grid) -> List<(Cell, Ingredient)> {
  var placement = List<(Cell, Ingredient)>()
  match pattern {
    :shapeless(ingredients) => for at, cell in rng.sample(
      all_cells(grid),
      min(ingredients.size, grid.width * grid.height),
    ) {
      placement.push((cell, ingredients[at]))
    }
    :shaped(rows) | :unmirrored(rows) | :turnable(rows) => {
      (left, top, is_mirrored) = (rng.below(2), rng.below(2), rng.chance(0.5))
      turns = if pattern is :turnable(_) { rng.below(4) } else { 0 }
      for y, row in all_turns(rows)[turns] {
        for x, wanted in row {
          column = if is_mirrored { grid.width - 1 - left - x } else { left + x }
          if wanted is some(ingredient) {
            placement.push((Cell { x: column, y: top + y }, ingredient))
          }
        }
      }
    }
  }

  placement
}
