// A compiled set of recipes.

import ./grid { Cell, Grid, Item, occupied }
import ./index { Group, Index, Rank, RowId }
import ./ingredients { Class, Classes }
import ./recipes { Pattern, Recipe, layouts }
import ./shapes { Shapes }

// Why recipes were refused. The Size is the faulty recipe's position in the list.
pub type Problem = no_ingredients(Size) | unknown_class(Size, Class)

Problem is Shown {
  fn text(self) -> Text {
    match self {
      :no_ingredients(recipe) => "recipe {recipe} has no ingredients"
      :unknown_class(recipe, class) => "recipe {recipe} uses class {class}, which wasn't declared"
    }
  }
}

// A recipe, by its position in the list that the Book was made from, and what it makes.
pub data Match { recipe: Size, product: Item }

pub type Book {
  classes: Classes,
  by_rank: List<Match>,
  index: Index = Index.new(),
  shapes: Shapes = Shapes.new(),
  // A group for each of the shapes. A recipe's two layouts are neighbors if they share a group.
  shaped: List<Group> = [],
}

// Compiles recipes. One Book serves grids of every size, and never changes.
pub fn Book.new(recipes: [Recipe], take classes: Classes = Classes.new()) -> Book fails Problem {
  for position, recipe in recipes { check_recipe(recipe, position, classes) }

  by_rank = ranked(recipes)
  var book = Book { classes, by_rank }
  for rank, entry in by_rank { book.add(u32(rank), recipes[entry.recipe].pattern) }
  for edit group in book.shaped { book.index.add(edit group, book.classes) }
  book
}

// A recipe with no ingredients would make something from nothing, and one with a mistyped class
// would silently never match.
fn check_recipe(recipe: Recipe, position: Size, classes: Classes) fails Problem {
  ingredients = recipe.pattern.ingredients()
  if ingredients.is_empty() { fail :no_ingredients(position) }
  for ingredient in ingredients {
    if ingredient is :class(class) and not classes.is_declared(class) {
      fail :unknown_class(position, class)
    }
  }
}

// Puts the highest priority first. The sort is stable, so a tie goes to the earlier recipe.
fn ranked(recipes: [Recipe]) -> List<Match> {
  recipes
    .sorted_indexes((a, b) => a.priority > b.priority)
    .map(recipe => Match { recipe, product: recipes[recipe].product })
}

fn Book.add(edit self, rank: Rank, pattern: Pattern) {
  // A recipe that needs an empty class is left out, since nobody can make it.
  if not pattern.ingredients().all(ingredient => @classes.can_supply(ingredient)) { return }

  for layout in layouts(pattern) {
    shape = @shapes.add(layout.cells)
    if shape == @shaped.size { @shaped.push(Group.new(layout.cells.size)) }
    @shaped[shape].push(rank, layout.ingredients)
  }
}

// What a grid holds, in reading order: each item, its cell, and its rows in the index.
type Arrangement { cells: List<Cell>, items: List<Item>, rows: List<[RowId]> }

fn Book.arrangement(self, grid: Grid) -> Arrangement {
  (cells, items) = occupied(grid)
  rows = items.map(item => @index.rows_of(item))
  Arrangement { cells, items, rows }
}

// Returns what the grid makes, or none if no recipe accepts it.
pub fn Book.craft(self, grid: Grid) -> Match? { @by_rank[try @best_shaped(@arrangement(grid))] }

fn Book.best_shaped(self, placed: Arrangement) -> Rank? {
  group = @shaped[try @shapes.find(placed.cells)]
  var best: Rank? = none
  group.search(
    :exact,
    (probe, edit found) => @index.look_up(placed.rows[probe.slot], probe, edit found),
    position => {
      best = group.ranks[position]
      false
    },
  )

  best
}
