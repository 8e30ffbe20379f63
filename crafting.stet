// Recognizes recipes on a crafting grid.

pub module

import ./src/book
import ./src/grid as grids
import ./src/ingredients
import ./src/recipes

pub type Item = grids.Item
pub type Cell = grids.Cell
pub type Grid = grids.Grid
pub type Class = ingredients.Class
pub type Classes = ingredients.Classes
pub type Ingredient = ingredients.Ingredient
pub type Pattern = recipes.Pattern
pub type Recipe = recipes.Recipe
pub type Book = book.Book
pub type Problem = book.Problem
pub type Match = book.Match
pub type Hint = book.Hint
pub type Change = book.Change
pub type Conflict = book.Conflict
