// Recognizes recipes on a crafting grid, and finds recipes that accept the same arrangement.
//
// Compile a list of Recipes once, with `Book.new`. Then `book.craft(grid)` returns the product,
// `book.hints(grid)` the recipes that are one item away, `book.conflicts()` the pairs of recipes
// that share a grid, and `book.audit(width, height)` the recipes that nobody can craft.

pub module

import ./src/audit
import ./src/book
import ./src/conflicts
import ./src/grid as grids
import ./src/hints
import ./src/ingredients
import ./src/recipes

// The game's own number for a kind of item.
pub type Item = grids.Item

// A position, counted from 0 at the top left.
pub type Cell = grids.Cell

// A rectangle of cells, each of which holds one item or none.
pub type Grid = grids.Grid

// The game's own number for a class of items, such as "any wood".
pub type Class = ingredients.Class

// The members of each class.
pub type Classes = ingredients.Classes

// One kind of item, or any member of a class.
pub type Ingredient = ingredients.Ingredient

// A recipe's ingredients, and how they have to be laid out.
pub type Pattern = recipes.Pattern

// A pattern, with its product and its priority.
pub type Recipe = recipes.Recipe

// A compiled list of recipes.
pub type Book = book.Book

// Why `Book.new` refused a recipe.
pub type Problem = book.Problem

// The recipe that won a grid, and its product.
pub type Match = recipes.Match

// A recipe that's one item away, and how to get there.
pub type Hint = hints.Hint

// What a hint says to do to its cell.
pub type Change = hints.Change

// Two recipes, and a grid that both accept.
pub type Conflict = conflicts.Conflict

// A verdict for each recipe, and the products that nobody can craft.
pub type Audit = audit.Audit

// Whether a recipe can be crafted on a grid of some size, and if not, why.
pub type Verdict = audit.Verdict

// The recipes that win all the grids of another.
pub type Takers = audit.Takers
