// Random books in which some ingredients are everywhere and others are rare, since the package may
// index those in different ways.

import crafting { Class, Grid, Ingredient, Item, Pattern, Recipe }
import random { Rng }
import ../bench/books/parts { rows_of }
import ./plain { Model }
import ./worlds { any_attempt }

pub data World {
  model: Model = Model { recipes: [], classes: Map() },
  items: List<Item>,
  min_side: Int = 1,
  max_side: Int,
  skew: Int,
  // The most different ingredients that a new pattern has.
  max_palette: Int = 4,
  item_share: F64 = 0.6,
}

pub fn any_world(edit rng: Rng, recipe_count: Int) -> World {
  spacing = one_of(edit rng, [1, 1, 1 << 16, 9_999_991])
  var world = World {
    items: List.filled_by(one_of(edit rng, [4, 12, 60, 400]), n => Item(u32(n * spacing))),
    max_side: one_of(edit rng, [2, 3, 3, 4]),
    skew: one_of(edit rng, [1, 2, 4]),
  }

  for class in 0..one_of(edit rng, [2, 8, 50, 150]) {
    size = one_of(edit rng, [1, 2, 3, 5, 20])
    members = List.filled_by(size, _ => world.any_item(edit rng))
    world.model.classes[Class(u32(class))] = if class == 1 { world.items } else { members }
  }

  world.add_recipes(edit rng, recipe_count)
  world
}

// Adds recipes until there are this many.
pub fn World.add_recipes(edit self, edit rng: Rng, count: Int) {
  while @model.recipes.size < count {
    pattern = @any_pattern(edit rng)
    if pattern.ingredients().is_empty() { continue }
    product = @any_item(edit rng)
    @model.recipes.push(Recipe { product, pattern, priority: rng.below(2) })
  }
}

fn one_of(edit rng: Rng, choices: [Int]) -> Int { choices[rng.below(choices.size)] }

fn World.mostly_low(self, edit rng: Rng, count: Int) -> Int {
  var number = count - 1
  for _ in 0..@skew { number = rng.below(number + 1) }
  number
}

fn World.any_item(self, edit rng: Rng) -> Item { @items[@mostly_low(edit rng, @items.size)] }

fn World.any_ingredient(self, edit rng: Rng) -> Ingredient {
  if rng.chance(@item_share) { return :item(@any_item(edit rng)) }
  :class(Class(u32(@mostly_low(edit rng, @model.classes.size))))
}

fn World.any_side(self, edit rng: Rng) -> Int { @min_side + rng.below(@max_side - @min_side + 1) }

// Many patterns are variations on an earlier one, so that even rare ingredients have rivals.
fn World.any_pattern(self, edit rng: Rng) -> Pattern {
  var rows = List<List<Ingredient?>>()
  if rng.chance(0.4) and rng.choice(@model.recipes) is some(earlier) {
    rows = match earlier.pattern {
      :shaped(same) | :unmirrored(same) | :turnable(same) => same
      :shapeless(wanted) => rows_of(wanted, @max_side)
    }

    edit row = rows[rng.below(rows.size)]
    if rng.chance(0.7) { row[rng.below(row.size)] = @any_ingredient(edit rng) }
  } else {
    palette = List.filled_by(1 + rng.below(@max_palette), _ => @any_ingredient(edit rng))
    width = @any_side(edit rng)
    for _ in 0..@any_side(edit rng) {
      rows.push(List.filled_by(width, _ => if rng.chance(0.8) {
        rng.choice(palette)
      } else {
        none
      }))
    }
  }

  if rng.chance(0.35) { return :shapeless(rows.flatten().filter_map(cell => cell)) }
  if rng.chance(0.8) { :shaped(rows) } else { :unmirrored(rows) }
}

pub fn World.any_grid(self, edit rng: Rng) -> Grid {
  any_attempt(edit rng, @model, @max_side, max_members: Size.largest(), any_stray: (edit own) => {
    [none, none, some(@any_item(edit own)), some(Item(777))][own.below(4)]
  })
}

// Returns a grid that the recipe accepts.
pub fn World.grid_for(self, edit rng: Rng, recipe: Int) -> Grid {
  rows: List<List<Ingredient?>> = match @model.recipes[recipe].pattern {
    :shaped(same) | :unmirrored(same) | :turnable(same) => same
    :shapeless(wanted) => rows_of(rng.sample(wanted, wanted.size), @max_side)
  }

  Grid.of_rows(rows.map(row => row.map(cell => rng.choice(@model.items_for(try cell)))))
}
