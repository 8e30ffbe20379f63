// Compares all three kinds of answer with the plain matcher's, and with those of earlier versions.

import crafting { Conflict, Grid, Item }
import random
import ../bench/digest { Digest }
import ../bench/books/game { made_up_game }
import ../bench/players { any_moves, replay }
import ./judge { Judge }
import ./plain { Model, all_cells, changed, works }
import ./skewed { any_world }
import ./worlds { compiled }

// If some item would finish a recipe, then so would the first member of the ingredient it's for.
fn is_one_item_away(model: Model, recipe: Int, grid: Grid) -> Bool {
  wanted = model.recipes[recipe].pattern.ingredients()
  item_count = all_cells(grid).count(cell => grid.get(cell) is not none)
  if (wanted.size - item_count).abs() > 1 or model.accepts(recipe, grid) { return false }

  choices: List<Item?> = Set.of(wanted).map(kind => some(model.items_for(kind)[0])) + [none]
  all_cells(grid).any(cell => choices.any(item => model.accepts(recipe, changed(grid, cell, item))))
}

test "a book of common and rare ingredients agrees with the plain matcher" (seed: u32) {
  set_time_limit(120s)
  var rng = random.new(seed)
  world = any_world(edit rng, 50)
  (model, book) = (world.model, compiled(world.model))
  ranked = List.filled_by(50, n => n).sorted_by(n => -model.recipes[n].priority)
  conflicts = book.conflicts()
  pairs = Set.of(conflicts.map(pair => (Int(pair.winner), Int(pair.loser))))
  expect pairs.size == conflicts.size
  for pair in conflicts {
    expect model.accepts(pair.winner, pair.grid) and model.accepts(pair.loser, pair.grid)
  }

  for _ in 0..10 {
    grid = world.any_grid(edit rng)
    rivals = ranked.filter(recipe => model.accepts(recipe, grid))
    expect book.craft(grid) == model.craft(grid)
    for at, winner in rivals {
      expect rivals[at + 1..].all(loser => pairs.has((winner, loser)))
    }

    hints = book.hints(grid)
    expect hints.all(hint => works(model, grid, hint))
    expect hints.map(hint => Int(hint.recipe))
      == ranked.filter(recipe => is_one_item_away(model, recipe, grid))
    for limit in 0..4 { expect book.hints(grid, limit) == hints.first_items(limit) }
  }
}

// Where several hints or examples would be right, the plain matcher takes any. These digests are
// from the package's first version, and show that it still chooses the same ones. That the
// answers are right is the judge's job, here and in large.tests, so it doesn't rest on a digest.
test "random books get the answers that they always have" {
  set_time_limit(120s)
  (recipe_count, book_count, expected) =
    each((8, 100, "bcde36aecb7e159f"), (60, 50, "5d738a47d3c1a552"), (700, 8, "10abaddd27735d00"))
  var rng = random.new(recipe_count), answers = Digest {}
  for _ in 0..book_count {
    world = any_world(edit rng, recipe_count)
    (book, judge) = (compiled(world.model), Judge.new(world.model))
    judge.check_conflicts(book.conflicts())
    answers.add_conflicts(book.conflicts())
    for _ in 0..100 {
      grid = world.any_grid(edit rng)
      judge.check_grid(book, grid)
      answers.add_match(book.craft(grid))
      answers.add_hints(book.hints(grid, limit: 3))
      answers.add_hints(book.hints(grid))
    }
  }

  expect answers.value.hex(16) == expected
}

test "a large game gets the answers that it always has" {
  set_time_limit(120s)
  (is_scattered, expected) = each((false, "1f2d169e311efdb2"), (true, "63339e4f40b04d8c"))
  var rng = random.new(3), answers = Digest {}
  pack = made_up_game(edit rng, 20_000, is_scattered)
  book = pack.book()
  answers.add_conflicts(book.conflicts())
  replay(any_moves(edit rng, pack, 3000), grid => {
    answers.add_match(book.craft(grid))
    answers.add_hints(book.hints(grid, limit: 10))
    answers.add_hints(book.hints(grid))
  })

  expect answers.value.hex(16) == expected
}

test "conflicts that are found on several cores are those that are visited on one" {
  set_time_limit(120s)
  var rng = random.new(4), visited = List<Conflict>()
  pack = made_up_game(edit rng, 20_000)
  book = pack.book()
  book.each_conflict(conflict => visited.push(conflict))
  expect visited.size > 2 * 4096  // So the examples are made in several batches.
  expect book.conflicts() == visited.sorted_by(conflict => (conflict.winner, conflict.loser))
}
