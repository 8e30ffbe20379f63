// Compares the answers of odd books with the judge's. Each test first looks inside its book, to see
// that it really has what makes it odd.

import random { Rng }
import ../bench/books/parts { make_turnable }
import ../tests/judge { Judge }
import ../tests/odd
import ../tests/skewed { World, any_world }
import ../tests/worlds { compiled }
import ./grid { Item, frame_of, occupied }
import ./index { Tray }
import ./ingredients { Ingredient }
import ./kinds { max_kinds }

// How many books of each sort are tried.
const book_count = 4

fn any_grids(edit rng: Rng, world: World, count: Int) -> List<Grid> {
  List.filled_by(count, _ => world.any_grid(edit rng))
}

fn check_answers(world: World, book: Book, grids: [Grid]) {
  (judge, all) = (Judge.new(world.model), book.conflicts())
  judge.check_conflicts(all)
  for grid in grids { judge.check_grid(book, grid) }

  // Few random grids are accepted by several recipes, but every example is.
  for at in 0..all.size by all.size / 10 + 1 { judge.check_grid(book, all[at].grid) }
}

fn Book.largest_group(self, is_shapeless: Bool) -> Int {
  var counts = List.filled(@index.patterns.shapes.count(), 0)
  for (_, shape, _) in @index.patterns.walk() {
    counts[shape] += Int(@index.patterns.shapes.is_shapeless(shape) == is_shapeless)
  }

  counts.max() else 0
}

fn Book.anchor_count(self, grid: Grid) -> Int {
  var tray = Tray.new()
  if frame_of(grid) is some(frame) and @index.arrange_frame(frame, edit tray) {
    return tray.placed().anchors.size
  }

  @index.arrange(occupied(grid).1).placed().anchors.size
}

test "a book with several blocks of one shape" {
  set_time_limit(120s)
  var rng = random.new(each(0..book_count))
  world = odd.crowded_world(edit rng)
  book = compiled(world.model)
  expect book.largest_group(is_shapeless: false) > 1024
  expect book.largest_group(is_shapeless: true) > 512
  check_answers(world, book, any_grids(edit rng, world, 20))
}

test "a book with more shapes than there are stamps" {
  set_time_limit(120s)
  var rng = random.new(each(0..book_count))
  world = odd.many_shapes_world(edit rng)
  book = compiled(world.model)
  expect book.index.patterns.shapes.count() > 1024
  check_answers(world, book, any_grids(edit rng, world, 60))
}

// Recipes n and n + 1,024 have the same two rare items and the same stamp, in different shapes.
test "a shape isn't mistaken for another that has the same stamp" {
  set_time_limit(120s)
  pictures = List.filled_by(1100, n => {
    var rows = List.filled(2 + n / 40, List<Item?>())
    rows[0].push(Item(u32(n % 1024)))
    rows[1 + n / 40] = List<Item?>.filled(n % 40, none) + [some(Item(u32(2000 + n % 1024)))]
    rows
  })

  book = Book.new(pictures.map(rows => Recipe {
    product: 0,
    pattern: :unmirrored(rows.map(row => row.map(cell => cell.map(item => Ingredient.item(item))))),
  }))

  for n, rows in pictures { expect book.craft(Grid.of_rows(rows))?.recipe == n }
}

test "grids with more anchors than are screened at once" {
  set_time_limit(120s)
  var rng = random.new(each(0..book_count))
  (side, classes_per_item) = each((3, 8), (4, 8), (3, 30))
  world = odd.many_classes_world(edit rng, side, classes_per_item)
  book = compiled(world.model)
  grids =
    List.filled_by(100, recipe => world.grid_for(edit rng, recipe)) + any_grids(edit rng, world, 20)
  expect grids.any(grid => book.anchor_count(grid) > 64) and book.index.sieve is none
  check_answers(world, book, grids)
}

test "a book that runs out of kinds" {
  set_time_limit(120s)
  var rng = random.new(each(0..book_count))
  world = odd.many_kinds_world(edit rng)
  book = compiled(world.model)
  ids = List.filled_by(book.index.patterns.numbering.count(), id => u32(id))
  expect ids.any(id => book.index.profiles.summary(book.index.profiles.of(id)).0 == max_kinds - 1)
  check_answers(world, book, any_grids(edit rng, world, 40))
}

test "a book that needs a sieve" {
  set_time_limit(120s)
  var rng = random.new(each(0..book_count))
  world = odd.many_tags_world(edit rng)
  book = compiled(world.model)
  expect book.index.sieve is not none
  judge = Judge.new(world.model)
  for grid in any_grids(edit rng, world, 60) { judge.check_grid(book, grid) }
}

test "a book of shapeless recipes with over 16 ingredients" {
  set_time_limit(120s)
  var rng = random.new(each(0..book_count))
  world = odd.large_recipes_world(edit rng)
  (book, recipes) = (compiled(world.model), world.model.recipes)
  large = recipes.map(it => it.pattern is :shapeless(wanted) and wanted.size > 16)
  grids = any_grids(edit rng, world, 60)
  expect book.conflicts().any(conflict => large[conflict.winner] and large[conflict.loser])
  expect grids.any(grid => book.hints(grid).any(hint => large[hint.recipe]))
  check_answers(world, book, grids)
}

test "a book in which many recipes are turnable" {
  set_time_limit(120s)
  var rng = random.new(each(0..book_count))
  var world = if each(false, true) { odd.crowded_world(edit rng) } else { any_world(edit rng, 700) }
  world.model.recipes.truncate(1500)
  make_turnable(edit world.model.recipes, pattern => pattern is :shaped(_) and rng.chance(0.5))
  book = compiled(world.model)
  expect world.model.recipes.size < 1500 or book.largest_group(is_shapeless: false) > 512
  check_answers(world, book, any_grids(edit rng, world, 40))
}
