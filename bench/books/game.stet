// Makes up a game with a few hundred add-ons. A few staple ingredients are in most of its recipes,
// and the others are rare. Nearly all of the recipes fit a 3 by 3 grid.

import crafting { Class, Ingredient, Item, Pattern, Recipe }
import random { Rng }
import ./pack { Pack }

// Class 0 has every item, the next ten are large, and the staple classes come after those.
const large_classes = 10
const staple_classes = 8
const staple_items = 24

// M is the material that sets a recipe apart, and a and b are staples.
const stock_shapes: List<Text> = [
  "MMM/.a./.a.", "MM/Ma/.a", "M/a/a", "M/M/a", "MM/.a/.a", "MMM/MaM",
  "MaM/MMM/MMM", "MaM/M.M/M.M", "M.M/a.b", "aaa/aMa/aaa", "aba/bMb/aba", "M../MM./MMa",
]

// There are two items for every five recipes, and a class for every hundred. Items are numbered
// from 0, unless they're to be scattered over all numbers.
pub fn made_up_game(edit rng: Rng, recipe_count: Size, is_scattered: Bool = false) -> Pack {
  items = List.filled_by(max(recipe_count * 2 / 5, 100), n => {
    Item(u32(if is_scattered { rng.below(1 << 32) } else { n }))
  })

  var pack = Pack {}
  pack.add_class(0, items)
  for class in 1..max(recipe_count / 100, 25) {
    size = if class <= large_classes { items.size / 20 } else { 2 + rng.below(59) }
    var members = List.filled_by(size, _ => any_item(edit rng, pack))
    if rng.chance(0.1) { members[0] = items[rng.below(staple_items)] }
    pack.add_class(class, members)
  }

  pack.recipes = List.filled_by(recipe_count, _ => Recipe {
    product: any_item(edit rng, pack),
    pattern: any_pattern(edit rng, pack),
    priority: if rng.chance(0.9) { 0 } else { rng.below(5) - 2 },
  })

  pack
}

// Returns any item that will do for the ingredient.
pub fn item_for(edit rng: Rng, pack: Pack, ingredient: Ingredient) -> Item {
  match ingredient {
    :item(item) => item
    :class(class) => rng.choice(pack.members[class]) else panic("no class is empty")
  }
}

pub fn any_item(edit rng: Rng, pack: Pack) -> Item { item_for(edit rng, pack, :class(0)) }

fn any_staple(edit rng: Rng, pack: Pack) -> Ingredient {
  if rng.chance(0.75) { return :item(pack.members[0][rng.below(staple_items)]) }
  :class(Class(u32(1 + large_classes + rng.below(staple_classes))))
}

fn any_material(edit rng: Rng, pack: Pack) -> Ingredient {
  if rng.chance(0.75) { return :item(any_item(edit rng, pack)) }
  :class(Class(u32(1 + rng.below(pack.members.size - 1))))
}

fn any_pattern(edit rng: Rng, pack: Pack) -> Pattern {
  is_all_staples = rng.chance(0.2)
  palette = List.filled_by(4, at => {
    is_staple = is_all_staples or (at > 0 and rng.chance(0.75))
    if is_staple { any_staple(edit rng, pack) } else { any_material(edit rng, pack) }
  })

  side = if rng.chance(0.006) { 4 + rng.below(6) } else { 3 }
  is_shapeless = rng.chance(0.25)
  var rows = if not is_shapeless
      and side == 3
      and rng.chance(if is_all_staples { 0.2 } else { 0.6 }) {
    stock_rows(edit rng, palette[0], any_staple(edit rng, pack), any_staple(edit rng, pack))
  } else {
    fewest = if is_all_staples or not is_shapeless { 3 } else { 1 }
    most = if is_shapeless and side == 3 and rng.chance(0.6) { 5 } else { side * side }
    scattered_rows(edit rng, palette, fewest + rng.below(most - fewest + 1), side)
  }

  if rng.chance(0.01) { accept_anything_once(edit rows) }
  if is_shapeless { return :shapeless(rows.flatten().filter_map(cell => cell)) }
  if rng.chance(0.9) { :shaped(rows) } else { :unmirrored(rows) }
}

type Rows = List<List<Ingredient?>>

fn stock_rows(edit rng: Rng, material: Ingredient, a: Ingredient, b: Ingredient) -> Rows {
  stock_shapes[rng.below(stock_shapes.size)].split('/').map(row => {
    row.bytes.map(letter => "Mab".find(letter).map(at => [material, a, b][at]))
  })
}

fn scattered_rows(edit rng: Rng, palette: [Ingredient], count: Int, side: Int) -> Rows {
  var cells = List<Ingredient?>.filled(side * side, none)
  for at in 0..count {
    cells[at] = palette[if at < 3 { at } else { rng.below(palette.size) }]
  }

  rng.shuffle(edit cells)
  cells.chunks(side).map(row => row.list())
}

fn accept_anything_once(edit rows: Rows) {
  for edit row in rows {
    at = row.find_where(cell => cell is not none) else continue
    row[at] = :class(0)
    return
  }
}
