// A compiled set of recipes.

part hints, searches

import ./catalog { Catalog, RowId }
import ./conflicts { Conflict }
import ./compiled
import ./craft { best_pattern }
import ./grid { Cell, Grid, Item, first_empty_cell, occupied }
import ./index { Group, Index, Misses, Rank, Screen }
import ./ingredients { Class, Classes, Ingredient }
import ./matching { Matching }
import ./patterns { Patterns, no_pattern }
import ./recipes { Match, Pattern, Recipe, layouts }
import ./shapes { Shapes }

// Why recipes were refused. The Size is the faulty recipe's position in the list.
pub type Problem = no_ingredients(Size) | unknown_class(Size, Class)

Problem is Shown {
  fn text(self) -> Text {
    match self {
      :no_ingredients(recipe) => "recipe {recipe} has no ingredients"
      :unknown_class(recipe, class) => "recipe {recipe} uses class {class}, which wasn't declared"
    }
  }
}

pub type Book {
  compiled: compiled.Index,
  classes: Classes,
  by_rank: List<Match>,
  index: Index,
  shapes: Shapes = Shapes.new(),
  // A group for each of the shapes. A recipe's two layouts are neighbors if they share a group.
  shaped: List<Group> = [Group.new(0)],
  // A group for each number of ingredients.
  shapeless: Map<Int, Group> = Map(),
}

// Compiles recipes. One Book serves grids of every size, and never changes.
pub fn Book.new(recipes: [Recipe], take classes: Classes = Classes.new()) -> Book fails Problem {
  by_rank = ranked(recipes)
  patterns = Patterns.new(recipes, by_rank, classes) else {
    // The first faulty recipe by rank may not be the first in the list.
    for position, recipe in recipes { check_recipe(recipe, position, classes) }
    panic("a recipe is faulty")
  }

  catalog = Catalog.new(count_uses(recipes), classes)
  var book = Book {
    compiled: compiled.Index.new(patterns),
    classes,
    by_rank,
    index: Index.new(catalog),
  }

  for rank, entry in by_rank { book.add(u32(rank), recipes[entry.recipe].pattern) }
  book.shapes.finish()
  for edit group in book.shaped { book.index.add(edit group) }
  for _, edit group in book.shapeless { book.index.add(edit group) }
  book
}

// Returns what the grid makes, or none if no recipe accepts it.
pub fn Book.craft(self, grid: Grid) -> Match? {
  best = best_pattern(@compiled, grid)
  if best == no_pattern { none } else { @compiled.patterns.made_by(best) }
}

// Returns every conflict once, in order of the winner's position, and then the loser's.
pub fn Book.conflicts(self) -> List<Conflict> {
  var all = List<Conflict>()
  conflicts.each_conflict(@compiled.patterns, (take conflict) => all.push(conflict))
  all.sorted_by(conflict => (conflict.winner, conflict.loser))
}

// Visits every conflict once, in no particular order, and stops if `visit` fails. This suits
// recipes that nobody has vetted, since a thousand that are alike have half a million conflicts.
pub fn Book.each_conflict<E>(self, visit: fn(Conflict) fails E) fails E {
  conflicts.each_conflict(@compiled.patterns, (take conflict) => visit(conflict))
}

// A recipe with no ingredients would make something from nothing, and one with a mistyped class
// would silently never match.
fn check_recipe(recipe: Recipe, position: Size, classes: Classes) fails Problem {
  ingredients = recipe.pattern.ingredients()
  if ingredients.is_empty() { fail :no_ingredients(position) }
  for ingredient in ingredients {
    if ingredient is :class(class) and not classes.is_declared(class) {
      fail :unknown_class(position, class)
    }
  }
}

// Puts the highest priority first. The sort is stable, so a tie goes to the earlier recipe.
fn ranked(recipes: [Recipe]) -> List<Match> {
  claim result.size == recipes.size
  claim every entry in result {
    entry.recipe < recipes.size and entry.product == recipes[entry.recipe].product
  }

  claim every rank in 1..result.size {
    (better, worse) = (result[rank - 1].recipe, result[rank].recipe)
    recipes[better].priority > recipes[worse].priority
      or (recipes[better].priority == recipes[worse].priority and better < worse)
  }

  recipes
    .sorted_indexes((a, b) => a.priority > b.priority)
    .map(recipe => Match { recipe, product: recipes[recipe].product })
}

fn count_uses(recipes: [Recipe]) -> Map<Ingredient, Int> {
  var uses = Map<Ingredient, Int>()
  for recipe in recipes {
    for ingredient in recipe.pattern.ingredients() { uses.increment(ingredient) }
  }

  uses
}

fn Book.add(edit self, rank: Rank, pattern: Pattern) {
  // A recipe that needs an empty class is left out, since nobody can make it.
  if not pattern.ingredients().all(ingredient => @classes.can_supply(ingredient)) { return }

  if pattern is :shapeless(ingredients) {
    // With the rarest ingredient in the first slot, one lookup rules out most of the group.
    sorted = @rarest_first(ingredients).map(slot => ingredients[slot])
    @shapeless.get_or_insert(sorted.size, Group.new(sorted.size, is_shapeless: true))
      .push(rank, sorted)
  }

  for layout in layouts(pattern) {
    shape = @shapes.add(layout.cells)
    if shape == @shaped.size { @shaped.push(Group.new(layout.cells.size)) }
    @shaped[shape].push(rank, layout.ingredients)
  }
}

// Returns a pattern's slots, from that of its least used ingredient to that of its most used.
fn Book.rarest_first(self, pattern: [Ingredient]) -> List<Size> {
  by_popularity(pattern.map(ingredient => @index.catalog.lookup(ingredient).popularity))
}

fn by_popularity(popularities: [Int]) -> List<Size> {
  positions(popularities.size).sorted_by(at => popularities[at])
}

fn positions(count: Size) -> List<Size> { List<Size>.filled_by(count, at => at) }
