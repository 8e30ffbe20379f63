// Makes up the moves of players who lay out the made-up game's recipes, one item at a time.

import crafting { Cell, Grid, Ingredient, Item, Pattern }
import random { Rng }
import ./books/game { any_item, item_for }
import ./books/pack { Pack }

// Puts an item in a cell. If `new_side` isn't 0, that's on a new, empty grid of that size.
pub data Move { item: Item, x: u8, y: u8, new_side: u8 }

// Returns moves that lay out one recipe after another. About one in 25 places a wrong item.
pub fn any_moves(edit rng: Rng, pack: Pack, count: Size) -> List<Move> {
  var moves = List<Move>()
  moves.reserve_exact(count)
  while moves.size < count {
    (side, places) = any_placement(edit rng, pack.recipes[rng.below(pack.recipes.size)].pattern)
    for step, (cell, wanted) in places.first_items(count - moves.size) {
      moves.push(Move {
        item: if rng.chance(0.04) {
          any_item(edit rng, pack)
        } else {
          item_for(edit rng, pack, wanted)
        },
        x: u8(cell.x),
        y: u8(cell.y),
        new_side: if step == 0 { u8(side) } else { 0 },
      })
    }
  }

  moves
}

// Returns the side of a grid, and where the ingredients go on it. A machine places them in reading
// order, and a player in any.
fn any_placement(edit rng: Rng, pattern: Pattern) -> (Int, List<(Cell, Ingredient)>) {
  var side = 3, places = List<(Cell, Ingredient)>()
  is_player = rng.chance(0.5)
  match pattern {
    :shapeless(ingredients) => {
      side = max(side, (ingredients.size - 1).isqrt() + 1)
      var cells = List.filled_by(side * side, at => Cell { x: at % side, y: at / side })
      if is_player { rng.shuffle(edit cells) }
      for at, ingredient in ingredients { places.push((cells[at], ingredient)) }
    }
    :shaped(rows) | :unmirrored(rows) | :turnable(rows) => {
      side = max(side, rows.size)
      is_mirrored = pattern is :shaped(_) and rng.chance(0.5)
      for y, row in rows {
        for x, wanted in row {
          ingredient = wanted else continue
          places.push((Cell { x: if is_mirrored { side - 1 - x } else { x }, y }, ingredient))
        }
      }

      across = any_shift(edit rng, places.map(place => place.0.x), side)
      down = any_shift(edit rng, places.map(place => place.0.y), side)
      for edit place in places {
        place.0 = Cell { x: place.0.x + across, y: place.0.y + down }
      }
    }
  }

  if is_player { rng.shuffle(edit places) }
  (side, places)
}

fn any_shift(edit rng: Rng, used: [Int], side: Int) -> Int {
  (low, high) = (used.min() else 0, used.max() else 0)
  rng.below(side - (high - low)) - low
}

// Visits the grid after each move.
pub fn replay(moves: [Move], visit: fn(Grid)) {
  var grid = Grid.new(0, 0)
  for move in moves {
    if move.new_side > 0 { grid = Grid.new(move.new_side, move.new_side) }
    grid.set(Cell { x: move.x, y: move.y }, move.item)
    visit(grid)
  }
}
