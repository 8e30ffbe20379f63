// Recipes as a game declares them, and the normal form of their patterns.

import ./grid { Cell, Item, in_reading_order, same_shape }
import ./ingredients { Ingredient }
import ./rules { Place, allows, asks_for, wanted_at }
import ./proofs/ways { layout_can_move, layout_can_turn, lays_out, place_of, posed }

pub type Pattern =
  // Rows from top to bottom, in which none is a cell that has to stay empty. The pattern's
  // left-to-right mirror image matches too.
  | shaped(List<List<Ingredient?>>)
  // The same, but without the mirror image.
  | unmirrored(List<List<Ingredient?>>)
  // Ingredients that may be anywhere on the grid. List one twice to ask for two items.
  | shapeless(List<Ingredient>)
  // Rows, as in a shaped pattern, that match after any number of quarter turns, mirrored or not.
  | turnable(List<List<Ingredient?>>)

// If several recipes match, the one with the highest priority wins, and then the earliest.
pub data Recipe { product: Item, pattern: Pattern, priority: Int = 0 }

// A recipe, by its position in the list that the Book was made from, and what it makes.
pub data Match { recipe: Size, product: Item }

// How a pattern lies: turned clockwise, and then perhaps mirrored from left to right.
pub data Pose { turn: Turn, is_mirrored: Bool }
pub type Turn = upright | quarter | half | three_quarters

pub const as_written = Pose { turn: :upright, is_mirrored: false }
pub const mirror_image = Pose { turn: :upright, is_mirrored: true }

const all_poses: [Pose; 8] = [
  as_written,
  mirror_image,
  Pose { turn: :quarter, is_mirrored: false },
  Pose { turn: :quarter, is_mirrored: true },
  Pose { turn: :half, is_mirrored: false },
  Pose { turn: :half, is_mirrored: true },
  Pose { turn: :three_quarters, is_mirrored: false },
  Pose { turn: :three_quarters, is_mirrored: true },
]

// One way to lay out a shaped pattern. The cells are in reading order, and have been pushed
// against the top and left edges.
pub data Layout { cells: List<Cell>, ingredients: List<Ingredient> }

// Returns an ingredient for each item that the pattern uses up, in reading order.
pub fn Pattern.ingredients(self) -> List<Ingredient> {
  claim every ingredient: Ingredient { result.has(ingredient) == asks_for(self, ingredient) }

  match self {
    :shaped(rows) | :unmirrored(rows) | :turnable(rows) => rows.flatten().filter_map(cell => cell)
    :shapeless(ingredients) => ingredients
  }
}

// Returns a pattern's different layouts. A symmetric pattern has fewer, and a shapeless one none.
pub fn layouts(pattern: Pattern) -> List<Layout> {
  claim if pattern is :shaped(rows) | :unmirrored(rows) | :turnable(rows) {
    (every one in result {
      any pose: Pose { allows(pattern, pose) and one.is_of(rows, pose) }
    })
      and every pose: Pose {
        if allows(pattern, pose) {
          any one in result { one.is_of(rows, pose) }
        }
      }
  }

  match pattern {
    :shapeless(_) => []
    :unmirrored(rows) => [layout(rows, as_written)]
    :shaped(rows) => {
      straight = layout(rows, as_written)
      mirrored = layout(rows, mirror_image)
      if straight == mirrored { [straight] } else { [straight, mirrored] }
    }
    :turnable(rows) => {
      straight = layout(rows, as_written)
      var all = List<Layout>()
      for done, pose in all_poses {
        invariant every one in all {
          any some_pose: Pose { one.is_of(rows, some_pose) }
        }

        invariant every earlier in all_poses[..done] {
          any one in all { one.is_of(rows, earlier) }
        }

        all.push_unique(straight.in_pose(pose, proof_only(rows)))
      }

      all
    }
  }
}

// Turns and mirrors a layout that lies as it was written.
fn Layout.in_pose(self, pose: Pose, rows: ProofOnly<List<List<Ingredient?>>>) -> Layout {
  proved require @is_of(rows, as_written)

  claim result.is_of(rows, pose)

  moved = @cells.map(cell => pose.move(cell))
  order = moved.sorted_indexes((a, b) => a.y < b.y or (a.y == b.y and a.x < b.x))
  (cells, ingredients) = (order.map(at => moved[at]), order.map(at => @ingredients[at]))
  proof layout_can_turn(rows, pose, @cells, @ingredients, order, cells, ingredients)
  pushed = pushed_to_corner(cells)
  proof layout_can_move(rows, pose, cells, pushed, ingredients)
  Layout { cells: pushed, ingredients }
}

fn Pose.move(self, cell: Cell) -> Cell {
  claim place_of(result) == posed(self, Place { x: 0, y: 0 }, cell.x, cell.y)

  (x, y) = match @turn {
    :upright => (cell.x, cell.y)
    :quarter => (-cell.y, cell.x)
    :half => (-cell.x, -cell.y)
    :three_quarters => (cell.y, -cell.x)
  }

  Cell { x: if @is_mirrored { -x } else { x }, y }
}

pub spec fn Layout.is_of(self, rows: [List<Ingredient?>], pose: Pose) -> Bool {
  lays_out(rows, pose, @cells, @ingredients)
    and in_reading_order(@cells)
    and @cells.size == @ingredients.size
}

// A pose that isn't turned keeps the rows in order, so this needs no sort, unlike `in_pose`.
fn layout(rows: [List<Ingredient?>], pose: Pose) -> Layout {
  proved require pose.turn is :upright

  claim result.is_of(rows, pose)

  var cells = List<Cell>(), ingredients = List<Ingredient>()
  for y, row in rows {
    for step in 0..row.size {
      invariant are_listed(
        rows,
        pose,
        Place { x: if pose.is_mirrored { step + 1 - row.size } else { step }, y },
        cells,
        ingredients,
      )

      x = if pose.is_mirrored { row.size - 1 - step } else { step }
      ingredient = row[x] else continue
      cells.push(Cell { x: if pose.is_mirrored { -x } else { x }, y })
      ingredients.push(ingredient)
    }
  }

  pushed = pushed_to_corner(cells)
  proof layout_can_move(rows, pose, cells, pushed, ingredients)
  Layout { cells: pushed, ingredients }
}

// These are the pattern's cells that come before `end`, in reading order.
spec fn are_listed(
  rows: [List<Ingredient?>],
  pose: Pose,
  end: Place,
  cells: [Cell],
  ingredients: [Ingredient],
) -> Bool {
  corner = Place { x: 0, y: 0 }
  cells.size == ingredients.size
    and in_reading_order(cells)
    and (every at, cell in cells {
      wanted_at(rows, pose, corner, place_of(cell)) == ingredients[at]
        and (cell.y < end.y or (cell.y == end.y and cell.x < end.x))
    })
    and every place: Place {
      if wanted_at(rows, pose, corner, place) is not none
          and (place.y < end.y or (place.y == end.y and place.x < end.x)) {
        any cell in cells { cell.x == place.x and cell.y == place.y }
      }
    }
}

pub fn pushed_to_corner(cells: [Cell]) -> List<Cell> {
  claim same_shape(result, cells) and in_reading_order(result) == in_reading_order(cells)

  leftmost = cells.min_by(cell => cell.x) else return []
  cells.map(cell => Cell { x: cell.x - leftmost.x, y: cell.y - cells[0].y })
}
