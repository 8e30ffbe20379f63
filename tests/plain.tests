// A slow and obvious matcher, written from the spec. It shares only the package's data types.

import crafting { Cell, Class, Grid, Hint, Ingredient, Item, Match, Recipe }

pub data Model { recipes: List<Recipe>, classes: Map<Class, List<Item>> }

pub fn all_cells(grid: Grid) -> List<Cell> {
  List.filled_by(grid.width * grid.height, at => Cell { x: at % grid.width, y: at / grid.width })
}

pub fn Model.items_for(self, ingredient: Ingredient) -> List<Item> {
  match ingredient {
    :item(item) => [item]
    :class(class) => @classes[class]
  }
}

fn Model.allows(self, ingredient: Ingredient, item: Item) -> Bool {
  match ingredient {
    :item(wanted) => item == wanted
    :class(class) => @classes[class].has(item)
  }
}

pub fn Model.craft(self, grid: Grid) -> Match? {
  var best: Match? = none
  for position, recipe in @recipes {
    if best is some(found) and @recipes[found.recipe].priority >= recipe.priority { continue }
    if @accepts(position, grid) { best = Match { recipe: position, product: recipe.product } }
  }

  best
}

pub fn Model.accepts(self, recipe: Int, grid: Grid) -> Bool {
  match @recipes[recipe].pattern {
    :shaped(rows) => @fits_somewhere(rows, grid, 1) or @fits_somewhere(rows, grid, -1)
    :unmirrored(rows) => @fits_somewhere(rows, grid, 1)
    :shapeless(ingredients) =>
      @uses_up(ingredients, all_cells(grid).filter_map(cell => grid.get(cell)))
    :turnable(rows) => all_turns(rows).any(turned => {
      @fits_somewhere(turned, grid, 1) or @fits_somewhere(turned, grid, -1)
    })
  }
}

// Returns the rows as written, and after one, two and three quarter turns.
pub fn all_turns(rows: [List<Ingredient?>]) -> List<List<List<Ingredient?>>> {
  var all: List<List<List<Ingredient?>>> = [rows]
  for at in 0..3 {
    // Each column, read from the bottom up, becomes a row.
    (last, width) = (all[at].reversed(), all[at].map(row => row.size).max() else 0)
    all.push(List.filled_by(width, x => last.map(row => if x < row.size { row[x] } else { none })))
  }

  all
}

// Tries each item for the first ingredient, and takes it away before going on to the rest.
fn Model.uses_up(self, ingredients: [Ingredient], items: [Item]) -> Bool {
  if ingredients.size != items.size { return false }
  first = ingredients.first() else return true

  // Without this, a hopeless recipe for a large grid would be tried in millions of orders.
  if not ingredients.all(wanted => items.any(item => @allows(wanted, item))) { return false }
  for at, item in items {
    if items[..at].has(item) or not @allows(first, item) { continue }
    if @uses_up(ingredients[1..], items[..at] + items[at + 1..]) { return true }
  }

  false
}

// Tries the pattern's first corner everywhere, even off the grid, where only its margin would be.
// Its rows run to the right if direction is 1, and to the left if it's -1.
fn Model.fits_somewhere(self, rows: [List<Ingredient?>], grid: Grid, direction: Int) -> Bool {
  item_count = all_cells(grid).count(cell => grid.get(cell) is not none)
  if item_count != rows.sum(row => row.count(cell => cell is not none)) { return false }

  width = rows.map(row => row.size).max() else 0
  for top in -rows.size..=grid.height {
    for side in -width..=grid.width + width {
      if @fits_at(rows, grid, Cell { x: side, y: top }, direction) { return true }
    }
  }

  false
}

fn Model.fits_at(
  self,
  rows: [List<Ingredient?>],
  grid: Grid,
  corner: Cell,
  direction: Int,
) -> Bool {
  for y, row in rows {
    for x, wanted in row {
      ingredient = wanted else continue
      cell = Cell { x: corner.x + direction * x, y: corner.y + y }
      if not grid.contains(cell) { return false }
      item = grid.get(cell) else return false
      if not @allows(ingredient, item) { return false }
    }
  }

  true
}

// Returns every grid of this size that has the original's arrangement somewhere on it.
pub fn placements(original: Grid, width: Size, height: Size) -> List<Grid> {
  filled = all_cells(original).filter(cell => original.get(cell) is not none)
  first = filled.first() else return [Grid.new(width, height)]
  all_cells(Grid.new(width, height)).filter_map(target => {
    var moved = Grid.new(width, height)
    for cell in filled {
      place = Cell { x: cell.x - first.x + target.x, y: cell.y - first.y + target.y }
      if not moved.contains(place) { return none }
      moved.set(place, original.get(cell))
    }

    some(moved)
  })
}

pub fn changed(take original: Grid, cell: Cell, item: Item?) -> Grid {
  original.set(cell, item)
  original
}

// Returns whether following the hint makes its recipe accept the grid.
pub fn works(model: Model, original: Grid, hint: Hint) -> Bool {
  if (hint.change is :add(_)) != (original.get(hint.cell) is none) { return false }
  match hint.change {
    :remove => model.accepts(hint.recipe, changed(original, hint.cell, none))
    :add(wanted) | :replace(wanted) => model.items_for(wanted).all(item => {
      model.accepts(hint.recipe, changed(original, hint.cell, item))
    })
  }
}
