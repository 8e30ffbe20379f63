// A compiled set of recipes.

import ./audit as audits { Audit }
import ./board { Board }
import ./conflicts { Conflict }
import ./craft { best_pattern }
import ./grid { Grid, Item }
import ./hints { Hint, find_hints }
import ./index { Index }
import ./ingredients { Class, Classes }
import ./patterns { Patterns }
import ./records { no_pattern }
import ./recipes { Match, Recipe }
import ./roster { Roster }
import ./rules {
  accepts, asks_for, asks_for_nothing, can_follow, follows, is_faulty, lacks, outranks,
}

// Why recipes were refused. The Size is the faulty recipe's position in the list.
pub type Problem = no_ingredients(Size) | unknown_class(Size, Class)

Problem is Shown {
  fn text(self) -> Text {
    match self {
      :no_ingredients(recipe) => "recipe {recipe} has no ingredients"
      :unknown_class(recipe, class) => "recipe {recipe} uses class {class}, which wasn't declared"
    }
  }
}

pub type Book { index: Index, roster: Roster }
  claim @roster.is_of(@index.patterns.recipes, @index.patterns.numbering.declared)

// The recipes and the classes that a book was made from.
pub spec fn Book.recipes(self) -> [Recipe] { @index.patterns.recipes }
pub spec fn Book.classes(self) -> Classes { @index.patterns.numbering.declared }

// The recipe at this position accepts the grid, as rules.stet defines that.
pub spec fn Book.accepts(self, recipe: Int, grid: Grid) -> Bool {
  @recipes().get(recipe) is some(declared) and accepts(@classes(), declared.pattern, grid)
}

// The recipe accepts the grid, and outranks all the others that do.
pub spec fn Book.wins(self, recipe: Int, grid: Grid) -> Bool {
  @accepts(recipe, grid) and every other in 0..@recipes().size {
    other == recipe or not @accepts(other, grid) or outranks(@recipes(), recipe, other)
  }
}

// Compiles recipes. One Book serves grids of every size, and never changes.
pub fn Book.new(recipes: [Recipe], classes: Classes = Classes.new()) -> Book fails Problem {
  claim if succeeds {
    result.recipes() == recipes and identical(result.classes(), classes)
  }

  // Recipes are only refused for a fault that's really there.
  claim if fails :no_ingredients(at) { at < recipes.size and asks_for_nothing(recipes[at].pattern) }
  claim if fails :unknown_class(at, class) {
    at < recipes.size
      and asks_for(recipes[at].pattern, :class(class))
      and not classes.is_declared(class)
  }

  // No faulty recipe gets into a book, and the first one is named.
  claim fails == any recipe in recipes { is_faulty(classes, recipe.pattern) }
  claim if fails :no_ingredients(at) | :unknown_class(at, _) {
    every earlier in 0..at { not is_faulty(classes, recipes[earlier].pattern) }
  }

  patterns = Patterns.new(recipes, classes) else {
    // The first faulty recipe by rank may not be the first in the list.
    for position, recipe in recipes { check_recipe(recipe, position, classes) }
    panic("a recipe is faulty")
  }

  Book { roster: Roster.new(recipes, classes, patterns), index: Index.new(patterns) }
}

// Returns what the grid makes, or none if no recipe accepts it.
pub fn Book.craft(self, grid: Grid) -> Match? {
  // There's a product exactly when some recipe accepts the grid.
  claim (result is none) == every recipe in 0..@recipes().size { not @accepts(recipe, grid) }
  claim if result is some(made) {
    @accepts(made.recipe, grid) and made.product == @recipes()[made.recipe].product
  }

  // When several recipes match, the declared priority decides.
  claim if result is some(made) {
    every other in 0..@recipes().size {
      if other != made.recipe and @accepts(other, grid) { outranks(@recipes(), made.recipe, other) }
    }
  }

  best = best_pattern(@index, grid)
  if best == no_pattern { none } else { @index.patterns.made_by(best) }
}

// Returns a hint for each recipe that doesn't accept the grid, but would if one cell were changed.
// They're in order of priority. A nearly empty grid can have thousands, so it's quicker to ask for
// only the first few, with `limit`.
pub fn Book.hints(self, grid: Grid, limit: Size? = none) -> List<Hint> {
  claim limit is not some(most) or result.size <= most

  // If I follow a hint, its recipe accepts my grid.
  claim every hint in result {
    can_follow(@classes(), hint.cell, hint.change, grid) and every after: Grid {
      if follows(@classes(), hint.cell, hint.change, grid, after) { @accepts(hint.recipe, after) }
    }
  }

  claim every hint in result { @recipes().get(hint.recipe)?.product == hint.product }

  find_hints(@index, grid, limit else Size.largest())
}

// Returns every conflict once, in order of the winner's position, and then the loser's.
pub fn Book.conflicts(self) -> List<Conflict> {
  // Every reported conflict comes with a grid that both recipes really accept.
  claim every conflict in result {
    @accepts(conflict.winner, conflict.grid) and @accepts(conflict.loser, conflict.grid)
  }

  claim every conflict in result { outranks(@recipes(), conflict.winner, conflict.loser) }

  conflicts.all_conflicts(@index.patterns)
}

// Visits every conflict once, in no particular order, and stops if `visit` fails. This suits
// recipes that nobody has vetted, since a thousand that are alike have half a million conflicts.
pub fn Book.each_conflict<E>(self, visit: fn(Conflict) fails E) fails E {
  conflicts.each_conflict(@index.patterns, visit)
}

// Tells which recipes can be crafted on a grid of this size, and why the others can't.
pub fn Book.audit(self, width: Size, height: Size) -> Audit {
  spec board = Board { width, height }

  claim result.verdicts.size == @recipes().size

  // A craftable recipe wins its example, which fits the grid.
  claim every recipe, verdict in result.verdicts {
    if verdict is :craftable(example) { board.holds(example) and @wins(recipe, example) }
  }

  // A recipe that misses a class, or is too large, accepts no grid of that size.
  claim every recipe, verdict in result.verdicts {
    if verdict is :missing_class(_) | :too_large {
      every grid: Grid { not (board.holds(grid) and @accepts(recipe, grid)) }
    }
  }

  claim every recipe, verdict in result.verdicts {
    if verdict is :missing_class(class) { lacks(@classes(), @recipes()[recipe].pattern, class) }
  }

  // Each taker wins a grid that the taken recipe accepts.
  claim every recipe, verdict in result.verdicts {
    if verdict is :taken(takers) {
      every taker in takers.recipes {
        taker != recipe and any grid: Grid {
          board.holds(grid) and @accepts(recipe, grid) and @wins(taker, grid)
        }
      }
    }
  }

  claim every recipe, verdict in result.verdicts {
    if verdict is :taken(takers) {
      takers.is_harmless == every taker in takers.recipes {
        @recipes().get(taker)?.product == @recipes()[recipe].product
      }
    }
  }

  // A product of the book is lost just if none of its recipes is craftable or undecided.
  claim every item: Item {
    result.lost_products.has(item)
      == ((any recipe in @recipes() { recipe.product == item })
        and every recipe, verdict in result.verdicts {
          @recipes()[recipe].product != item or verdict is not :craftable(_) | :undecided
        })
  }

  audits.audit(@index, @roster, Board { width, height })
}

// A recipe with no ingredients would make something from nothing, and one with a mistyped class
// would silently never match.
fn check_recipe(recipe: Recipe, position: Size, classes: Classes) fails Problem {
  claim fails == is_faulty(classes, recipe.pattern)
  claim if fails :no_ingredients(at) { at == position and asks_for_nothing(recipe.pattern) }
  claim if fails :unknown_class(at, class) {
    at == position and asks_for(recipe.pattern, :class(class)) and not classes.is_declared(class)
  }

  ingredients = recipe.pattern.ingredients()
  if ingredients.is_empty() { fail :no_ingredients(position) }
  for ingredient in ingredients {
    if ingredient is :class(class) and not classes.is_declared(class) {
      fail :unknown_class(position, class)
    }
  }
}
