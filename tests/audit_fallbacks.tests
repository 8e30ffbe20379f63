// Audits of a broad recipe that comes after narrower ones, which take all of its grids or leave a
// gap. bench/audits.stet times larger books of that sort.

import crafting { Ingredient, Item, Pattern, Takers }
import random
import ../bench/books/fallbacks { dyed_blocks }
import ../bench/books/parts { rows_of }
import ./blocks { block, blocks, high, low, taken_by_first, verdicts }
import ./plain { all_cells }

fn square(cells: [Ingredient]) -> Pattern { :unmirrored(rows_of(cells, cells.size.isqrt())) }

// Returns the cells of a 3 by 3 square, in each way to fill it with low and high blocks.
fn every_layout() -> List<List<Ingredient>> {
  List.filled_by(512, n => List.filled_by(9, at => [low, high][(n >> at) & 1]))
}

fn without(patterns: [Pattern], at: Int) -> List<Pattern> { patterns[..at] + patterns[at + 1..] }

test "a fallback is taken by a recipe for each of its pairs" {
  set_time_limit(120s)
  block_count = each(800, 3000)
  (found, last) = (dyed_blocks(:shaped, block_count).book().audit(3, 3), 16 * block_count)
  expect found.verdicts[..last].all(verdict => verdict is :craftable(_))
  expect found.verdicts[last]
    == :taken(Takers { recipes: List.filled_by(last, n => Size(n)), is_harmless: false })
  expect found.lost_products.map(product => Int(product)) == [last]
}

test "a fallback wins the one pair that has no recipe" {
  set_time_limit(120s)
  found = dyed_blocks(:shapeless, 1000, has_first_pair: false).book().audit(3, 3)
  expect found.verdicts.size == 16_000 and found.verdicts.all(verdict => verdict is :craftable(_))
  expect found.verdicts[15_999] is :craftable(example)
    and all_cells(example).filter_map(cell => example.get(cell)).map(item => Int(item)).sorted()
      == [0, 16]
}

test "a class is taken by a recipe for each of its items, unless one is left" {
  set_time_limit(120s)
  (count, size, is_shapeless) = (2000, each(1, 4, 9), each(false, true))
  patterns = List.filled_by(count + 1, n => {
    cells =
      [if n < count { Ingredient.item(Item(u32(n))) } else { block }] + List.filled(size - 1, block)
    if is_shapeless { Pattern.shapeless(cells) } else { square(cells) }
  })

  expect verdicts(patterns, blocks(count))[count] == taken_by_first(count)
  expect verdicts(without(patterns, 700), blocks(count))[count - 1] is :craftable(_)
}

test "every layout of two halves is needed to take a shapeless recipe" {
  set_time_limit(120s)
  layouts = every_layout().map(cells => square(cells))
  all = layouts + [Pattern.shapeless(List.filled(9, block))]
  expect verdicts(all, blocks(100_000))[512] == taken_by_first(512)
  expect verdicts(without(all, 300), blocks(100_000))[511] is :craftable(_)
}

test "every alloy of two halves is needed to take a large recipe" {
  set_time_limit(120s)
  alloys =
    List.filled_by(26, n => Pattern.shapeless(List.filled(n, low) + List.filled(25 - n, high)))
  all = alloys + [Pattern.shapeless(List.filled(25, block))]
  expect verdicts(all, blocks(1000), side: 5)[26] == taken_by_first(26)
  expect verdicts(without(all, 2), blocks(1000), side: 5)[25] is :craftable(_)
}

test "a few broad takers are found among many narrow ones" {
  set_time_limit(120s)
  var rng = random.new(1)
  narrow = List.filled_by(300, n => {
    var cells = List.filled(9, block)
    for at in rng.sample([0, 1, 2, 3, 4, 5, 6, 7, 8], 2) { cells[at] = :item(Item(u32(3 * n))) }
    square(cells)
  })

  broad = List.filled_by(8, n => {
    square(List.filled_by(9, at => if at < 3 { [low, high][(n >> at) & 1] } else { block }))
  })

  last = each(square(List.filled(9, block)), Pattern.shapeless(List.filled(9, block)))
  expect verdicts(narrow + broad + [last], blocks(1000))[308] == taken_by_first(308)
}

test "a huge grid has room for a shapeless recipe to escape" {
  pair = Pattern.shaped([[block, block]])
  expect verdicts([pair, :shapeless([low, high])], blocks(2), side: Size.largest())[1]
      is :craftable(example)
    and example.width == 3
    and example.height == 1
}

test "a very large recipe is taken by one with a low block, and one with none" {
  set_time_limit(120s)
  patterns: List<Pattern> = [
    :shapeless([low] + List.filled(399, block)),
    :shapeless(List.filled(400, high)),
    :shapeless(List.filled(400, block)),
  ]

  expect verdicts(patterns, blocks(1000), side: 20)[2] == taken_by_first(2)
}

test "a class is taken by a turnable recipe for each of its items, unless one is left" {
  set_time_limit(120s)
  (count, at) = (2000, each(0, 1))
  patterns = List.filled_by(count + 1, n => {
    var cells = List.filled(9, block)
    if n < count { cells[at] = :item(Item(u32(n))) }
    Pattern.turnable(rows_of(cells, 3))
  })

  expect verdicts(patterns, blocks(count))[count] == taken_by_first(count)
  expect verdicts(without(patterns, 700), blocks(count))[count - 1] is :craftable(_)
}

// There are 102 ways to color a 3 by 3 square in two colors, if turns and mirror images are alike.
test "of every layout of two halves, one turnable recipe wins for each that's really different" {
  set_time_limit(120s)
  layouts = every_layout().map(cells => Pattern.turnable(rows_of(cells, 3)))
  last =
    each(Pattern.shapeless(List.filled(9, block)), :turnable(rows_of(List.filled(9, block), 3)))
  all = verdicts(layouts + [last], blocks(100_000))
  expect all.count(verdict => verdict is :craftable(_)) == 102
  expect all[512] is :taken(takers) and takers.recipes.size == 102
}
