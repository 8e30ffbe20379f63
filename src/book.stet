// A compiled set of recipes.

part conflicts, hints

import ./catalog { Catalog, RowId }
import ./grid { Cell, Grid, Item, first_empty_cell, occupied, smallest_grid }
import ./index { Group, Index, Overlaps, Rank, Tolerance }
import ./ingredients { Class, Classes, Ingredient }
import ./matching { Matching }
import ./recipes { Pattern, Recipe, layouts }
import ./shapes { Shapes, skipping }

// Why recipes were refused. The Size is the faulty recipe's position in the list.
pub type Problem = no_ingredients(Size) | unknown_class(Size, Class)

Problem is Shown {
  fn text(self) -> Text {
    match self {
      :no_ingredients(recipe) => "recipe {recipe} has no ingredients"
      :unknown_class(recipe, class) => "recipe {recipe} uses class {class}, which wasn't declared"
    }
  }
}

// A recipe, by its position in the list that the Book was made from, and what it makes.
pub data Match { recipe: Size, product: Item }

pub type Book {
  classes: Classes,
  by_rank: List<Match>,
  index: Index,
  shapes: Shapes = Shapes.new(),
  // A group for each of the shapes. A recipe's two layouts are neighbors if they share a group.
  shaped: List<Group> = [],
  // A group for each number of ingredients.
  shapeless: Map<Int, Group> = Map(),
}

// Compiles recipes. One Book serves grids of every size, and never changes.
pub fn Book.new(recipes: [Recipe], take classes: Classes = Classes.new()) -> Book fails Problem {
  for position, recipe in recipes { check_recipe(recipe, position, classes) }

  by_rank = ranked(recipes)
  catalog = Catalog.new(count_uses(recipes), classes)
  var book = Book { classes, by_rank, index: Index.new(catalog) }
  for rank, entry in by_rank { book.add(u32(rank), recipes[entry.recipe].pattern) }
  for edit group in book.shaped { book.index.add(edit group) }
  for _, edit group in book.shapeless { book.index.add(edit group) }
  book
}

// A recipe with no ingredients would make something from nothing, and one with a mistyped class
// would silently never match.
fn check_recipe(recipe: Recipe, position: Size, classes: Classes) fails Problem {
  ingredients = recipe.pattern.ingredients()
  if ingredients.is_empty() { fail :no_ingredients(position) }
  for ingredient in ingredients {
    if ingredient is :class(class) and not classes.is_declared(class) {
      fail :unknown_class(position, class)
    }
  }
}

// Puts the highest priority first. The sort is stable, so a tie goes to the earlier recipe.
fn ranked(recipes: [Recipe]) -> List<Match> {
  recipes
    .sorted_indexes((a, b) => a.priority > b.priority)
    .map(recipe => Match { recipe, product: recipes[recipe].product })
}

fn count_uses(recipes: [Recipe]) -> Map<Ingredient, Int> {
  var uses = Map<Ingredient, Int>()
  for recipe in recipes {
    for ingredient in recipe.pattern.ingredients() { uses.increment(ingredient) }
  }

  uses
}

fn Book.add(edit self, rank: Rank, pattern: Pattern) {
  // A recipe that needs an empty class is left out, since nobody can make it.
  if not pattern.ingredients().all(ingredient => @classes.can_supply(ingredient)) { return }

  if pattern is :shapeless(ingredients) {
    @shapeless.get_or_insert(ingredients.size, Group.new(ingredients.size)).push(rank, ingredients)
  }

  for layout in layouts(pattern) {
    shape = @shapes.add(layout.cells)
    if shape == @shaped.size { @shaped.push(Group.new(layout.cells.size)) }
    @shaped[shape].push(rank, layout.ingredients)
  }
}

// What a grid holds, in reading order: each item, its cell, and its rows in the index.
type Arrangement { cells: List<Cell>, items: List<Item>, rows: List<[RowId]> }

fn Book.arrangement(self, grid: Grid) -> Arrangement {
  (cells, items) = occupied(grid)
  rows = items.map(item => @index.catalog.lookup(:item(item)).rows[..])
  Arrangement { cells, items, rows }
}

// Returns what the grid makes, or none if no recipe accepts it.
pub fn Book.craft(self, grid: Grid) -> Match? {
  placed = @arrangement(grid)
  shaped = @best_shaped(placed)
  rank = @best_shapeless(placed, to_beat: shaped) else shaped
  @by_rank[try rank]
}

fn Book.best_shaped(self, placed: Arrangement) -> Rank? {
  group = @shaped[try @shapes.find(placed.cells)]
  var best: Rank? = none
  @search_shaped(
    group,
    placed,
    :exact,
    slot => slot,
    position => {
      best = group.ranks[position]
      false
    },
  )

  best
}

fn Book.best_shapeless(self, placed: Arrangement, to_beat: Rank?) -> Rank? {
  group = try @shapeless.get(placed.items.size)
  var best: Rank? = none, matching = Matching.new()
  @search_shapeless(group, placed, :exact, position => {
    rank = group.ranks[position]
    if to_beat is some(rival) and rival < rank { return false }
    paired = @pair_up(edit matching, group.pattern(position), placed.items)
    if paired == placed.items.size { best = rank }
    best is none
  })

  best
}

// Visits the patterns whose slots accept their items. `item_in` says which of the placed items is
// in a slot.
fn Book.search_shaped(
  self,
  group: Group,
  placed: Arrangement,
  tolerance: Tolerance,
  item_in: fn(Int) -> Int?,
  visit: fn(Int) -> Bool,
) {
  group.search(
    tolerance,
    (probe, edit found) => if item_in(probe.slot) is some(at) {
      @index.look_up(placed.rows[at], probe, edit found)
    },
    visit,
  )
}

// Visits the patterns whose slots each accept one of the placed items. That may be the same item
// for two slots, so these are only candidates for `pair_up`.
fn Book.search_shapeless(
  self,
  group: Group,
  placed: Arrangement,
  tolerance: Tolerance,
  visit: fn(Int) -> Bool,
) {
  var rows = List<RowId>()
  for item_rows in placed.rows { rows.extend(item_rows) }
  rows.sort()
  rows.dedup()
  group.search(tolerance, (probe, edit found) => @index.look_up(rows, probe, edit found), visit)
}

// Gives as many ingredients as possible an item of their own, and returns how many got one.
fn Book.pair_up(self, edit matching: Matching, ingredients: [Ingredient], items: [Item]) -> Int {
  matching.solve(
    ingredients.size,
    items.size,
    (slot, at) => @classes.accepts(ingredients[slot], items[at]),
  )
}
