// Holds a made-up book before it's compiled. The generators in this folder fill one in, and
// give the same book for the same seed.

import crafting { Book, Cell, Class, Classes, Grid, Ingredient, Item, Pattern, Recipe }
import random { Rng }

pub data Pack {
  // Its recipes are meant for a square grid with this many cells on a side.
  side: Size = 3,
  recipes: List<Recipe> = [],
  // An item that's listed twice in a class is drawn twice as often.
  members: Map<Class, List<Item>> = Map(),
}

pub fn Pack.of(patterns: [Pattern]) -> Pack { Pack {}.with_patterns(patterns) }

// Declares a class, or gives it more members.
pub fn Pack.add_class(edit self, number: Int, items: [Item]) {
  @members.get_or_insert(Class(u32(number)), []).extend(items)
}

// Each recipe's product is its position.
pub fn Pack.with_patterns(take self, patterns: [Pattern]) -> Pack {
  recipes =
    List.filled_by(patterns.size, at => Recipe { product: Item(u32(at)), pattern: patterns[at] })

  Pack { ..self, recipes }
}

pub fn Pack.classes(self) -> Classes {
  var classes = Classes.new()
  for class, items in @members { classes.add(class, items) }
  classes
}

pub fn Pack.book(self) -> Book { Book.new(@recipes, @classes()) }

// Returns a grid that the recipe accepts.
pub fn Pack.grid_for(self, edit rng: Rng, recipe: Int) -> Grid {
  wanted: List<Ingredient?> = match @recipes[recipe].pattern {
    :shaped(rows) | :unmirrored(rows) | :turnable(rows) => rows.flatten()
    :shapeless(ingredients) => ingredients.reversed().map(ingredient => some(ingredient))
  }

  var grid = Grid.new(@side, @side)
  for at, cell in wanted {
    ingredient = cell else continue
    choices: List<Item> = match ingredient {
      :item(item) => [item]
      :class(class) => @members[class]
    }

    grid.set(Cell { x: at % @side, y: at / @side }, rng.choice(choices))
  }

  grid
}
