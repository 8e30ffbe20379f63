// Books of the size that the spec speaks of, whose groups span several blocks of the index.

import crafting { Book, Class, Classes, Grid, Ingredient, Item, Pattern, Recipe }
import random
import ../bench/books/game { made_up_game }
import ../bench/books/pack { Pack }
import ../bench/books/parts { make_turnable }
import ../bench/players { any_moves, replay }
import ../bench/books/long_tail { long_tail_book }
import ../bench/books/pack { Pack }
import ../bench/books/parts { make_turnable }
import ./judge { Judge }
import ./plain { Model, all_cells }

fn model_of(pack: Pack) -> Model { Model { recipes: pack.recipes, classes: pack.members } }

test "a long-tailed book's answers agree with the plain matcher" {
  set_time_limit(120s)
  (recipe_count, side) = each((30_000, 3), (1_000, 9))
  var rng = random.new(7)
  pack = long_tail_book(edit rng, recipe_count, side)
  (book, model) = (pack.book(), model_of(pack))
  judge = Judge.new(model)
  for recipe in 0..20 {
    var grid = pack.grid_for(edit rng, recipe)
    expect book.craft(grid) is not none and book.craft(grid) == model.craft(grid)
    judge.check_grid(book, grid)

    filled = all_cells(grid).filter(cell => grid.get(cell) is not none)
    grid.set(filled[rng.below(filled.size)], none)
    expect book.hints(grid).any(hint => hint.recipe == recipe)
    judge.check_grid(book, grid)
  }

  conflicts = book.conflicts()
  judge.check_conflicts(conflicts)
  for conflict in conflicts {
    expect model.accepts(conflict.winner, conflict.grid)
      and model.accepts(conflict.loser, conflict.grid)
  }
}

// These are the games that answers.tests takes digests of.
test "a large game's answers agree with the judge" {
  set_time_limit(120s)
  var rng = random.new(3)
  pack = made_up_game(edit rng, 20_000, is_scattered: each(false, true))
  book = pack.book()
  judge = Judge.new(model_of(pack))
  judge.check_conflicts(book.conflicts())
  replay(any_moves(edit rng, pack, 150), grid => judge.check_grid(book, grid))
}

test "a large game of turnable recipes agrees with the judge" {
  set_time_limit(120s)
  var rng = random.new(3)
  var pack = made_up_game(edit rng, 8000)
  make_turnable(edit pack.recipes, pattern => pattern is :shaped(_))
  book = pack.book()
  judge = Judge.new(model_of(pack))
  judge.check_conflicts(book.conflicts())
  replay(any_moves(edit rng, pack, 100), grid => judge.check_grid(book, grid))
}

test "the made-up game is audited in full, and its players agree" {
  set_time_limit(120s)
  var rng = random.new(1)
  (recipe_count, is_turnable) = each((50_000, false), (10_000, true))
  var pack = made_up_game(edit rng, Size(recipe_count))
  if is_turnable {
    make_turnable(edit pack.recipes, pattern => pattern is :shaped(_))
  }

  book = pack.book()
  found = book.audit(3, 3)
  expect found == book.audit(3, 3)
  for recipe, verdict in found.verdicts {
    expect verdict is not :undecided
    if verdict is :craftable(example) { expect book.craft(example)?.recipe == recipe }
  }

  // Whoever wins a grid that a taken recipe accepts is one of its takers.
  for conflict in book.conflicts() {
    if conflict.grid.width > 3 or conflict.grid.height > 3 { continue }
    winner = book.craft(conflict.grid)?.recipe else panic("two recipes accept it")
    for recipe in [conflict.winner, conflict.loser] {
      expect found.verdicts[recipe] is :craftable(_)
        or (found.verdicts[recipe] is :taken(takers) and takers.recipes.has(winner))
    }
  }

  replay(any_moves(edit rng, pack, 100_000), grid => {
    if grid.width == 3 and book.craft(grid) is some(made) {
      expect found.verdicts[made.recipe] is :craftable(_)
    }
  })
}

// Recipes n and n + 5,000 both take item n, and anything from a large class.
test "twins are found across blocks" {
  set_time_limit(120s)
  (first_is_shaped, second_is_shaped) = each((true, true), (true, false), (false, false))
  var classes = Classes.new()
  classes.add(0, List.filled_by(1000, n => Item(u32(10_000 + n))))
  recipes = List.filled_by(10_000, n => {
    own = Ingredient.item(Item(u32(n % 5000)))
    is_shaped = if n < 5000 { first_is_shaped } else { second_is_shaped }
    pattern: Pattern = if is_shaped {
      :shaped([[own, :class(0)]])
    } else {
      :shapeless([:class(0), own])
    }

    Recipe { product: 0, pattern, priority: n }
  })

  book = Book.new(recipes, classes)
  expect book.conflicts().map(conflict => (Int(conflict.winner), Int(conflict.loser)))
    == List.filled_by(5000, n => (n + 5000, n))
  for n in 0..5000 {
    expect book.craft(Grid.of_rows([[Item(u32(10_000 + n % 1000)), Item(u32(n))]]))?.recipe
      == n + 5000
    expect book.hints(Grid.of_rows([[none, Item(u32(n))]])).map(hint => Int(hint.recipe))
      == [n + 5000, n]
  }

  expect book.hints(Grid.of_rows([[Item(10_000), Item(10_999)]])).size == 10_000
}

// Each class has nearly every item, as when add-ons each declare their own "any block". Only
// recipes n and n + 25,000 have the same two items.
test "conflicts are found in seconds when many classes are broad" {
  set_time_limit(30s)
  (class_count, item_count, half) = (25, 20_000, 25_000)
  var classes = Classes.new()
  for class in 0..class_count {
    classes.add(Class(u32(class)), List.filled_by(item_count - class, n => Item(u32(n))))
  }

  recipes = List.filled_by(2 * half, n => Recipe {
    product: 0,
    pattern: :unmirrored([
      [:class(Class(u32(n / 7 % class_count)))],
      [:item(Item(u32(n % half / 200))), :item(Item(u32(n % 200)))],
    ]),
  })

  conflicts = Book.new(recipes, classes).conflicts()
  expect conflicts.map(conflict => (Int(conflict.winner), Int(conflict.loser)))
    == List.filled_by(half, n => (n, n + half))
}

// Class n has items n and n + 1, so each recipe conflicts with the next, and with no other.
test "neighbors are found at every place in a block, and across its ends" {
  set_time_limit(120s)
  (count, shaped_every) = (each(1024, 1025, 1026), each(1, 2, 2000))
  var classes = Classes.new()
  for n in 0..count { classes.add(Class(u32(n)), [Item(u32(n)), Item(u32(n + 1))]) }
  recipes = List.filled_by(count, n => {
    own = Ingredient.class(Class(u32(n)))
    is_shaped = (n + 1) % shaped_every == 0
    Recipe { product: 0, pattern: if is_shaped { :shaped([[own]]) } else { :shapeless([own]) } }
  })

  conflicts = Book.new(recipes, classes).conflicts()
  expect conflicts.map(conflict => (Int(conflict.winner), Int(conflict.loser)))
    == List.filled_by(count - 1, n => (n, n + 1))
}
