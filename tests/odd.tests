// Random books that each reach some code that an ordinary small book never does. src/book.tests
// checks that they still reach it, and compares their answers with the judge's.

import crafting { Class, Ingredient, Recipe }
import random { Rng }
import ../bench/books/parts { items }
import ./skewed { World }
import ./worlds { let_some_turn }

// Thousands of patterns have the same few shapes.
pub fn crowded_world(edit rng: Rng) -> World {
  var world = World { items: items(0, 300), min_side: 2, max_side: 2, skew: 1 + rng.below(2) }
  add_classes(edit world, edit rng, count: 40, size: 4)
  world.add_recipes(edit rng, 4000)
  world
}

// Thousands of shapes share a few lists of ingredients, so only the shape tells them apart.
pub fn many_shapes_world(edit rng: Rng) -> World {
  var world = World { items: items(0, 100), min_side: 4, max_side: 4, skew: 1 }
  add_classes(edit world, edit rng, count: 10, size: 3)
  world.add_recipes(edit rng, 200)
  for _ in 0..1500 {
    ingredients = world.model.recipes[rng.below(200)].pattern.ingredients()
    var cells = List<Ingredient?>.filled(16, none)
    for at, place in rng.sample(List.filled_by(16, n => n), ingredients.size).sorted() {
      cells[place] = ingredients[at]
    }

    rows = cells.chunks(4).map(row => row.list())
    world.model.recipes.push(Recipe { product: 0, pattern: :shaped(rows), priority: rng.below(2) })
  }

  world
}

// Each item is in this many classes, and none is popular.
pub fn many_classes_world(edit rng: Rng, side: Int, classes_per_item: Int) -> World {
  var world = World {
    items: items(0, 1500),
    min_side: side,
    max_side: side,
    skew: 1,
    max_palette: 50,
  }

  for _ in 0..classes_per_item {
    for members in rng.sample(world.items, world.items.size).chunks(3) {
      world.model.classes[Class(u32(world.model.classes.size))] = members
    }
  }

  // Only the classes that some recipe uses count, so here each has a recipe.
  world.add_recipes(edit rng, 200)
  for class, _ in world.model.classes {
    world.model.recipes.push(Recipe {
      product: 0,
      pattern: :unmirrored([[:class(class), none, :item(9999)]]),
    })
  }

  world
}

// Popular classes cut the items into more parts than can each be a kind.
pub fn many_kinds_world(edit rng: Rng) -> World {
  var world = World { items: items(0, 512), min_side: 3, max_side: 3, skew: 1, max_palette: 9 }
  for bit in 0..9 {
    world.model.classes[Class(u32(bit))] = world.items.filter(item => ((u32(item) >> bit) & 1) == 1)
  }

  world.add_recipes(edit rng, 2000)
  world
}

// Far more classes are popular than the kinds can tell apart, and most ingredients are classes.
pub fn many_tags_world(edit rng: Rng) -> World {
  var world = World { items: items(0, 300), max_side: 3 + rng.below(2), skew: 1, max_palette: 9 }
  world.item_share = 0.1
  add_classes(edit world, edit rng, count: [60, 400][rng.below(2)], size: 100)
  world.add_recipes(edit rng, 1000)
  let_some_turn(edit rng, edit world.model)
  world
}

// Most shapeless recipes have too many ingredients to be paired in masks.
pub fn large_recipes_world(edit rng: Rng) -> World {
  var world = World { items: items(0, 8 + rng.below(40)), min_side: 4, max_side: 5, skew: 2 }
  add_classes(edit world, edit rng, count: 8, size: 4)
  world.add_recipes(edit rng, 400)
  world
}

fn add_classes(edit world: World, edit rng: Rng, count: Int, size: Int) {
  for class in 0..count {
    world.model.classes[Class(u32(class))] = rng.sample(world.items, size)
  }
}
