// Makes up a game with a few hundred add-ons, and the moves of players who lay out its recipes.

import crafting { Cell, Class, Classes, Grid, Ingredient, Item, Pattern, Recipe }
import random { Rng }

// Class 0 has every item, the next ten are large, and the staple classes come after those.
const large_classes = 10
const staple_classes = 8
const staple_items = 24

// M is the material that sets a recipe apart, and a and b are staples.
const stock_shapes: List<Text> = [
  "MMM/.a./.a.", "MM/Ma/.a", "M/a/a", "M/M/a", "MM/.a/.a", "MMM/MaM",
  "MaM/MMM/MMM", "MaM/M.M/M.M", "M.M/a.b", "aaa/aMa/aaa", "aba/bMb/aba", "M../MM./MMa",
]

pub data Game {
  recipes: List<Recipe> = [],
  classes: Classes = Classes.new(),
  // The members of each class.
  members: List<List<Item>>,
}

// There are two items for every five recipes, and a class for every hundred. Items are numbered
// from 0, unless they're to be scattered over all numbers.
pub fn Game.new(edit rng: Rng, recipe_count: Size, is_scattered: Bool = false) -> Game {
  items = List.filled_by(max(recipe_count * 2 / 5, 100), n => {
    Item(u32(if is_scattered { rng.below(1 << 32) } else { n }))
  })

  var game = Game { members: [items] }
  for class in 1..max(recipe_count / 100, 25) {
    size = if class <= large_classes { items.size / 20 } else { 2 + rng.below(59) }
    var members = List.filled_by(size, _ => game.any_item(edit rng))
    if rng.chance(0.1) { members[0] = items[rng.below(staple_items)] }
    game.members.push(members)
  }

  for class, members in game.members { game.classes.add(Class(u32(class)), members) }
  game.recipes = List.filled_by(recipe_count, _ => Recipe {
    product: game.any_item(edit rng),
    pattern: game.any_pattern(edit rng),
    priority: if rng.chance(0.9) { 0 } else { rng.below(5) - 2 },
  })

  game
}

// Makes every shaped recipe turnable.
pub fn Game.let_shapes_turn(edit self) {
  for edit recipe in @recipes {
    if recipe.pattern is :shaped(rows) { recipe.pattern = :turnable(rows) }
  }
}

fn Game.any_item(self, edit rng: Rng) -> Item { @item_for(edit rng, :class(0)) }

fn Game.item_for(self, edit rng: Rng, ingredient: Ingredient) -> Item {
  match ingredient {
    :item(item) => item
    :class(class) => rng.choice(@members[Int(class)]) else panic("no class is empty")
  }
}

fn Game.any_staple(self, edit rng: Rng) -> Ingredient {
  if rng.chance(0.75) { return :item(@members[0][rng.below(staple_items)]) }
  :class(Class(u32(1 + large_classes + rng.below(staple_classes))))
}

fn Game.any_material(self, edit rng: Rng) -> Ingredient {
  if rng.chance(0.75) { return :item(@any_item(edit rng)) }
  :class(Class(u32(1 + rng.below(@members.size - 1))))
}

fn Game.any_pattern(self, edit rng: Rng) -> Pattern {
  is_all_staples = rng.chance(0.2)
  palette = List.filled_by(4, at => {
    is_staple = is_all_staples or (at > 0 and rng.chance(0.75))
    if is_staple { @any_staple(edit rng) } else { @any_material(edit rng) }
  })

  side = if rng.chance(0.006) { 4 + rng.below(6) } else { 3 }
  is_shapeless = rng.chance(0.25)
  var rows = if not is_shapeless
      and side == 3
      and rng.chance(if is_all_staples { 0.2 } else { 0.6 }) {
    stock_rows(edit rng, palette[0], @any_staple(edit rng), @any_staple(edit rng))
  } else {
    fewest = if is_all_staples or not is_shapeless { 3 } else { 1 }
    most = if is_shapeless and side == 3 and rng.chance(0.6) { 5 } else { side * side }
    scattered_rows(edit rng, palette, fewest + rng.below(most - fewest + 1), side)
  }

  if rng.chance(0.01) { accept_anything_once(edit rows) }
  if is_shapeless { return :shapeless(rows.flatten().filter_map(cell => cell)) }
  if rng.chance(0.9) { :shaped(rows) } else { :unmirrored(rows) }
}

type Rows = List<List<Ingredient?>>

fn stock_rows(edit rng: Rng, material: Ingredient, a: Ingredient, b: Ingredient) -> Rows {
  stock_shapes[rng.below(stock_shapes.size)].split('/').map(row => {
    row.bytes.map(letter => "Mab".find(letter).map(at => [material, a, b][at]))
  })
}

fn scattered_rows(edit rng: Rng, palette: [Ingredient], count: Int, side: Int) -> Rows {
  var cells = List<Ingredient?>.filled(side * side, none)
  for at in 0..count {
    cells[at] = palette[if at < 3 { at } else { rng.below(palette.size) }]
  }

  rng.shuffle(edit cells)
  cells.chunks(side).map(row => row.list())
}

fn accept_anything_once(edit rows: Rows) {
  for edit row in rows {
    at = row.find_where(cell => cell is not none) else continue
    row[at] = :class(0)
    return
  }
}

// Puts an item in a cell. If `new_side` isn't 0, that's on a new, empty grid of that size.
pub data Move { item: Item, x: u8, y: u8, new_side: u8 }

// Returns moves that lay out one recipe after another. About one in 25 places a wrong item.
pub fn Game.any_moves(self, edit rng: Rng, count: Size) -> List<Move> {
  var moves = List<Move>()
  moves.reserve_exact(count)
  while moves.size < count {
    (side, places) = any_placement(edit rng, @recipes[rng.below(@recipes.size)].pattern)
    for step, (cell, wanted) in places.first_items(count - moves.size) {
      moves.push(Move {
        item: if rng.chance(0.04) { @any_item(edit rng) } else { @item_for(edit rng, wanted) },
        x: u8(cell.x),
        y: u8(cell.y),
        new_side: if step == 0 { u8(side) } else { 0 },
      })
    }
  }

  moves
}

// Returns the side of a grid, and where the ingredients go on it. A machine places them in reading
// order, and a player in any.
fn any_placement(edit rng: Rng, pattern: Pattern) -> (Int, List<(Cell, Ingredient)>) {
  var side = 3, places = List<(Cell, Ingredient)>()
  is_player = rng.chance(0.5)
  match pattern {
    :shapeless(ingredients) => {
      side = max(side, (ingredients.size - 1).isqrt() + 1)
      var cells = List.filled_by(side * side, at => Cell { x: at % side, y: at / side })
      if is_player { rng.shuffle(edit cells) }
      for at, ingredient in ingredients { places.push((cells[at], ingredient)) }
    }
    :shaped(rows) | :unmirrored(rows) | :turnable(rows) => {
      side = max(side, rows.size)
      is_mirrored = pattern is :shaped(_) and rng.chance(0.5)
      for y, row in rows {
        for x, wanted in row {
          ingredient = wanted else continue
          places.push((Cell { x: if is_mirrored { side - 1 - x } else { x }, y }, ingredient))
        }
      }

      across = any_shift(edit rng, places.map(place => place.0.x), side)
      down = any_shift(edit rng, places.map(place => place.0.y), side)
      for edit place in places {
        place.0 = Cell { x: place.0.x + across, y: place.0.y + down }
      }
    }
  }

  if is_player { rng.shuffle(edit places) }
  (side, places)
}

fn any_shift(edit rng: Rng, used: [Int], side: Int) -> Int {
  (low, high) = (used.min() else 0, used.max() else 0)
  rng.below(side - (high - low)) - low
}

// Visits the grid after each move.
pub fn replay(moves: [Move], visit: fn(Grid)) {
  var grid = Grid.new(0, 0)
  for move in moves {
    if move.new_side > 0 { grid = Grid.new(move.new_side, move.new_side) }
    grid.set(Cell { x: move.x, y: move.y }, move.item)
    visit(grid)
  }
}
