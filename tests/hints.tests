import crafting { Change, Grid, Pattern }
import random
import ./judge { Judge }
import ./pictures { book_of, grid, ingredient, rows, shapeless }
import ./plain { Model, all_cells, changed, works }
import ./worlds { any_grid, any_model, compiled, few_items }

fn hints(pattern: Pattern, picture: Str) -> List<(Int, Int, Change)> {
  book_of([pattern]).hints(grid(picture)).map(hint => (hint.cell.x, hint.cell.y, hint.change))
}

fn add(letter: u8) -> Change { :add(ingredient(letter) else panic("not a letter")) }
fn put(letter: u8) -> Change { :replace(ingredient(letter) else panic("not a letter")) }

test "a shaped recipe may need an item added, replaced or removed" {
  axe = Pattern.shaped(rows("WW/Ws/.s"))
  expect hints(axe, ".oo/.os/...") == [(2, 2, add('s'))]
  expect hints(axe, ".o./so./s..") == [(0, 0, add('W'))]
  expect hints(axe, "oo./is./.s.") == [(0, 1, put('W'))]
  expect hints(axe, "ioo/.os/..s") == [(0, 0, :remove)]
  expect hints(axe, each("oo/os/.s", "ii/os/.s", "oo/os/s.", "oo/o./..")).is_empty()
}

test "a shapeless recipe may need an item added, replaced or removed" {
  expect hints(shapeless("Wo"), "b.") == [(1, 0, add('o'))]
  expect hints(shapeless("Wo"), "ib") == [(0, 0, put('o'))]
  expect hints(shapeless("Wo"), "oib") == [(1, 0, :remove)]
  expect hints(shapeless("Wo"), each("ob.", "ii.", "...")).is_empty()
}

test "a hint never points off the grid" {
  expect hints(:shaped(rows("c/s")), "s/.").is_empty()
  expect hints(shapeless("cs"), "s").is_empty()
}

test "a recipe that matches in a mirror isn't also one item away" {
  expect hints(:shaped(rows("Wo")), each("ob", "bo")).is_empty()
}

test "a recipe that can be finished in two ways gets one hint" {
  expect hints(:shaped(rows(each("oo", "os"))), ".o.").size == 1
}

test "an empty grid is one item away from a recipe with one ingredient" {
  pattern = each(Pattern.shaped(rows("../.W")), shapeless("W"))
  expect hints(pattern, "../..") == [(0, 0, add('W'))]
  expect hints(pattern, "").is_empty()
}

test "nobody is told to fetch a member of an empty class" {
  expect hints(each(Pattern.shaped(rows("oE")), shapeless("oE")), each("o.", "oo")).is_empty()
}

// Tries every item in every cell.
fn one_item_away(model: Model, original: Grid) -> List<Int> {
  var neighbors = List<Grid>()
  for cell in all_cells(original) {
    neighbors.push(changed(original, cell, none))
    for item in few_items { neighbors.push(changed(original, cell, item)) }
  }

  List
    .filled_by(model.recipes.size, recipe => recipe)
    .filter(recipe => not model.accepts(recipe, original))
    .filter(recipe => neighbors.any(neighbor => model.accepts(recipe, neighbor)))
    .sorted_by(recipe => (-model.recipes[recipe].priority, recipe))
}

// The bitsets only come into play when several recipes have the same shape, as small ones often do.
test "every hint works, and none is left out" (seed: u32, is_small: Bool) {
  set_time_limit(120s)
  var rng = random.new(seed)
  model = if is_small { any_model(edit rng, 60, max_side: 2) } else { any_model(edit rng, 20) }
  (book, judge) = (compiled(model), Judge.new(model))
  for _ in 0..8 {
    arranged = any_grid(edit rng, model)

    // Large books have only the judge, so here it has to agree with the plain matcher.
    judge.check_grid(book, arranged)
    for recipe in 0..model.recipes.size {
      expect judge.accepts(recipe, arranged) == model.accepts(recipe, arranged)
    }

    found = book.hints(arranged)
    expect found.map(hint => Int(hint.recipe)) == one_item_away(model, arranged)
    for hint in found {
      expect works(model, arranged, hint) and hint.product == model.recipes[hint.recipe].product
    }
  }
}

test "a limit keeps the first hints" (seed: u32) {
  var rng = random.new(seed)
  model = any_model(edit rng, 200)
  book = compiled(model)
  for _ in 0..10 {
    arranged = any_grid(edit rng, model)
    for limit in [0, 1, 2, 5, 1 << 56] {
      expect book.hints(arranged, limit) == book.hints(arranged).first_items(limit)
    }
  }
}
