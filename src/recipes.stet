// Recipes as a game declares them, and the normal form of their patterns.

import ./grid { Cell, Item }
import ./ingredients { Ingredient }

pub type Pattern =
  // Rows from top to bottom, in which none is a cell that has to stay empty. The pattern's
  // left-to-right mirror image matches too.
  | shaped(List<List<Ingredient?>>)
  // The same, but without the mirror image.
  | unmirrored(List<List<Ingredient?>>)
  // Ingredients that may be anywhere on the grid. List one twice to ask for two items.
  | shapeless(List<Ingredient>)

// If several recipes match, the one with the highest priority wins, and then the earliest.
pub data Recipe { product: Item, pattern: Pattern, priority: Int = 0 }

// A recipe, by its position in the list that the Book was made from, and what it makes.
pub data Match { recipe: Size, product: Item }

// One way to lay out a shaped pattern. The cells are in reading order, and have been pushed
// against the top and left edges.
pub data Layout { cells: List<Cell>, ingredients: List<Ingredient> }

// Returns an ingredient for each item that the pattern uses up, in reading order.
pub fn Pattern.ingredients(self) -> List<Ingredient> {
  match self {
    :shaped(rows) | :unmirrored(rows) => rows.flatten().filter_map(cell => cell)
    :shapeless(ingredients) => ingredients
  }
}

// Returns a pattern's different layouts. A symmetric pattern has one, and a shapeless one has none.
pub fn layouts(pattern: Pattern) -> List<Layout> {
  match pattern {
    :shapeless(_) => []
    :unmirrored(rows) => [layout(rows, is_mirrored: false)]
    :shaped(rows) => {
      straight = layout(rows, is_mirrored: false)
      mirrored = layout(rows, is_mirrored: true)
      if straight == mirrored { [straight] } else { [straight, mirrored] }
    }
  }
}

fn layout(rows: [List<Ingredient?>], is_mirrored: Bool) -> Layout {
  var cells = List<Cell>(), ingredients = List<Ingredient>()
  for y, row in rows {
    for step in 0..row.size {
      x = if is_mirrored { row.size - 1 - step } else { step }
      ingredient = row[x] else continue
      cells.push(Cell { x: if is_mirrored { -x } else { x }, y })
      ingredients.push(ingredient)
    }
  }

  Layout { cells: pushed_to_corner(cells), ingredients }
}

pub fn pushed_to_corner(cells: [Cell]) -> List<Cell> {
  leftmost = cells.min_by(cell => cell.x) else return []
  cells.map(cell => Cell { x: cell.x - leftmost.x, y: cell.y - cells[0].y })
}
