// Audits of books that are large, or have large classes, in which nothing may be undecided.

import crafting { Book, Classes, Ingredient, Item, Pattern, Recipe, Takers, Verdict }
import random
import ../bench/books/game { made_up_game }
import ../bench/books/parts { items, make_turnable, rows_of }
import ../bench/players { any_moves, replay }
import ./plain { all_turns }

const block = Ingredient.class(0)
const low = Ingredient.class(1)
const high = Ingredient.class(2)

// Low and high each have half of the blocks.
fn blocks(count: Int) -> Classes {
  var classes = Classes.new()
  classes.add(0, items(0, count))
  classes.add(1, items(0, count / 2))
  classes.add(2, items(count / 2, count))
  classes
}

fn square(cells: [Ingredient]) -> Pattern { :unmirrored(rows_of(cells, cells.size.isqrt())) }

// Returns the cells of a 3 by 3 square, in each way to fill it with low and high blocks.
fn every_layout() -> List<List<Ingredient>> {
  List.filled_by(512, n => List.filled_by(9, at => [low, high][(n >> at) & 1]))
}

fn verdicts(patterns: [Pattern], classes: Classes, side: Size = 3) -> List<Verdict> {
  book = Book.new(patterns.map(pattern => Recipe { product: 0, pattern }), classes)
  all = book.audit(side, side).verdicts
  expect all.all(verdict => verdict is not :undecided)
  all
}

fn without(patterns: [Pattern], at: Int) -> List<Pattern> { patterns[..at] + patterns[at + 1..] }

fn taken_by_first(count: Int) -> Verdict {
  :taken(Takers { recipes: List.filled_by(count, n => Size(n)), is_harmless: true })
}

test "the made-up game is audited in full, and its players agree" {
  set_time_limit(120s)
  var rng = random.new(1)
  (recipe_count, is_turnable) = each((50_000, false), (10_000, true))
  var pack = made_up_game(edit rng, Size(recipe_count))
  if is_turnable {
    make_turnable(edit pack.recipes, pattern => pattern is :shaped(_))
  }

  book = pack.book()
  found = book.audit(3, 3)
  expect found == book.audit(3, 3)
  for recipe, verdict in found.verdicts {
    expect verdict is not :undecided
    if verdict is :craftable(example) { expect book.craft(example)?.recipe == recipe }
  }

  // Whoever wins a grid that a taken recipe accepts is one of its takers.
  for conflict in book.conflicts() {
    if conflict.grid.width > 3 or conflict.grid.height > 3 { continue }
    winner = book.craft(conflict.grid)?.recipe else panic("two recipes accept it")
    for recipe in [conflict.winner, conflict.loser] {
      expect found.verdicts[recipe] is :craftable(_)
        or (found.verdicts[recipe] is :taken(takers) and takers.recipes.has(winner))
    }
  }

  replay(any_moves(edit rng, pack, 100_000), grid => {
    if grid.width == 3 and book.craft(grid) is some(made) {
      expect found.verdicts[made.recipe] is :craftable(_)
    }
  })
}

test "a class is taken by a recipe for each of its items, unless one is left" {
  set_time_limit(120s)
  (count, size, is_shapeless) = (2000, each(1, 4, 9), each(false, true))
  patterns = List.filled_by(count + 1, n => {
    cells =
      [if n < count { Ingredient.item(Item(u32(n))) } else { block }] + List.filled(size - 1, block)
    if is_shapeless { Pattern.shapeless(cells) } else { square(cells) }
  })

  expect verdicts(patterns, blocks(count))[count] == taken_by_first(count)
  expect verdicts(without(patterns, 700), blocks(count))[count - 1] is :craftable(_)
}

test "every layout of two halves is needed to take a shapeless recipe" {
  set_time_limit(120s)
  layouts = every_layout().map(cells => square(cells))
  all = layouts + [Pattern.shapeless(List.filled(9, block))]
  expect verdicts(all, blocks(100_000))[512] == taken_by_first(512)
  expect verdicts(without(all, 300), blocks(100_000))[511] is :craftable(_)
}

test "every alloy of two halves is needed to take a large recipe" {
  set_time_limit(120s)
  alloys =
    List.filled_by(26, n => Pattern.shapeless(List.filled(n, low) + List.filled(25 - n, high)))
  all = alloys + [Pattern.shapeless(List.filled(25, block))]
  expect verdicts(all, blocks(1000), side: 5)[26] == taken_by_first(26)
  expect verdicts(without(all, 2), blocks(1000), side: 5)[25] is :craftable(_)
}

test "a few broad takers are found among many narrow ones" {
  set_time_limit(120s)
  var rng = random.new(1)
  narrow = List.filled_by(300, n => {
    var cells = List.filled(9, block)
    for at in rng.sample([0, 1, 2, 3, 4, 5, 6, 7, 8], 2) { cells[at] = :item(Item(u32(3 * n))) }
    square(cells)
  })

  broad = List.filled_by(8, n => {
    square(List.filled_by(9, at => if at < 3 { [low, high][(n >> at) & 1] } else { block }))
  })

  last = each(square(List.filled(9, block)), Pattern.shapeless(List.filled(9, block)))
  expect verdicts(narrow + broad + [last], blocks(1000))[308] == taken_by_first(308)
}

test "a huge grid has room for a shapeless recipe to escape" {
  pair = Pattern.shaped([[block, block]])
  expect verdicts([pair, :shapeless([low, high])], blocks(2), side: Size.largest())[1]
      is :craftable(example)
    and example.width == 3
    and example.height == 1
}

test "many copies are taken by the first, in whatever order they list their ingredients" {
  set_time_limit(120s)
  var rng = random.new(1)
  (count, side) = each((50_000, 3), (500, 9))
  ingredients = List.filled_by(side * side, at => [block, low, high][at % 3])
  copies = List.filled_by(count, _ => Pattern.shapeless(rng.sample(ingredients, ingredients.size)))
  expect verdicts(copies, blocks(20_000), Size(side))[1..]
    == List.filled(count - 1, taken_by_first(1))
}

test "a very large recipe is taken by one with a low block, and one with none" {
  set_time_limit(120s)
  patterns: List<Pattern> = [
    :shapeless([low] + List.filled(399, block)),
    :shapeless(List.filled(400, high)),
    :shapeless(List.filled(400, block)),
  ]

  expect verdicts(patterns, blocks(1000), side: 20)[2] == taken_by_first(2)
}

test "a class is taken by a turnable recipe for each of its items, unless one is left" {
  set_time_limit(120s)
  (count, at) = (2000, each(0, 1))
  patterns = List.filled_by(count + 1, n => {
    var cells = List.filled(9, block)
    if n < count { cells[at] = :item(Item(u32(n))) }
    Pattern.turnable(rows_of(cells, 3))
  })

  expect verdicts(patterns, blocks(count))[count] == taken_by_first(count)
  expect verdicts(without(patterns, 700), blocks(count))[count - 1] is :craftable(_)
}

// There are 102 ways to color a 3 by 3 square in two colors, if turns and mirror images are alike.
test "of every layout of two halves, one turnable recipe wins for each that's really different" {
  set_time_limit(120s)
  layouts = every_layout().map(cells => Pattern.turnable(rows_of(cells, 3)))
  last =
    each(Pattern.shapeless(List.filled(9, block)), :turnable(rows_of(List.filled(9, block), 3)))
  all = verdicts(layouts + [last], blocks(100_000))
  expect all.count(verdict => verdict is :craftable(_)) == 102
  expect all[512] is :taken(takers) and takers.recipes.size == 102
}

test "many turnable copies are taken by the first, whichever way round they're written" {
  set_time_limit(120s)
  var rng = random.new(1)
  (count, side) = each((10_000, 3), (500, 9))
  cells = List.filled_by(
    side * side,
    at => some(if at == 1 { low } else if at == 0 { high } else { block }),
  )
  turns = all_turns(cells.chunks(side).map(row => row.list()))
  copies = List.filled_by(count, _ => Pattern.turnable(turns[rng.below(4)]))
  expect verdicts(copies, blocks(20_000), Size(side))[1..]
    == List.filled(count - 1, taken_by_first(1))
}
