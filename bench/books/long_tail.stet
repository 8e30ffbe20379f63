// Makes up a book whose ingredients have a long tail: a few turn up everywhere, and hundreds more
// are each fairly popular. Many of its recipes fill the whole grid.

import crafting { Class, Ingredient, Item, Pattern, Recipe }
import random { Rng }
import ./pack { Pack }

const item_count = 20_000
const class_count = 500

// Returns recipes for a square grid with this many cells on a side.
pub fn long_tail_book(edit rng: Rng, recipe_count: Size, side: Size) -> Pack {
  var pack = Pack { side }
  for class in 0..class_count {
    size = if class % 50 == 7 { 1000 } else if class % 5 == 0 { 60 } else { 2 + rng.below(10) }
    pack.add_class(class, Set.of(List.filled_by(size, _ => any_item(edit rng))).keys())
  }

  pack.recipes = List.filled_by(recipe_count, _ => Recipe {
    product: any_item(edit rng),
    pattern: any_pattern(edit rng, side),
    priority: rng.below(5),
  })

  pack
}

// Returns a number below `count`, where n is about as likely as 1 / (n + 4).
fn popular(edit rng: Rng, count: Int) -> u32 {
  u32((4.0 * (F64(count) / 4.0 + 1.0).pow(rng.float()) - 4.0).to_int_clamped(0, count - 1))
}

pub fn any_item(edit rng: Rng) -> Item { Item(popular(edit rng, item_count)) }

fn any_ingredient(edit rng: Rng) -> Ingredient {
  if rng.chance(0.3) {
    :class(Class(popular(edit rng, class_count)))
  } else {
    :item(any_item(edit rng))
  }
}

// A recipe repeats a few common ingredients, and has one item that sets it apart.
fn any_pattern(edit rng: Rng, side: Size) -> Pattern {
  area = side * side
  is_shapeless = rng.chance(0.25)
  count = if not is_shapeless and rng.chance(0.4) { area } else { 1 + rng.below(area) }
  palette = List.filled_by(1 + rng.below(4), _ => any_ingredient(edit rng))
  var cells = List<Ingredient?>.filled(area, none)
  cells[0] = :item(Item(u32(rng.below(item_count))))
  for at in 1..count { cells[at] = rng.choice(palette) }
  rng.shuffle(edit cells)
  if is_shapeless {
    :shapeless(cells.filter_map(cell => cell))
  } else {
    :shaped(cells.chunks(side).map(row => row.list()))
  }
}
