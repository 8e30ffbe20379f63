// Audits of recipes that are declared more than once. bench/audits.stet times larger books of them.

import crafting { Ingredient, Pattern, Takers }
import random { Rng }
import ../bench/books/pack { Pack }
import ../bench/books/parts { class, item, items, rows_of }
import ./blocks { block, blocks, high, low, taken_by_first, verdicts }
import ./plain { all_turns }

test "many copies are taken by the first, in whatever order they list their ingredients" {
  set_time_limit(120s)
  var rng = random.new(1)
  (count, side) = each((50_000, 3), (500, 9))
  ingredients = List.filled_by(side * side, at => [block, low, high][at % 3])
  copies = List.filled_by(count, _ => Pattern.shapeless(rng.sample(ingredients, ingredients.size)))
  expect verdicts(copies, blocks(20_000), Size(side))[1..]
    == List.filled(count - 1, taken_by_first(1))
}

test "many turnable copies are taken by the first, whichever way round they're written" {
  set_time_limit(120s)
  var rng = random.new(1)
  (count, side) = each((10_000, 3), (500, 9))
  cells = List.filled_by(
    side * side,
    at => some(if at == 1 { low } else if at == 0 { high } else { block }),
  )
  turns = all_turns(cells.chunks(side).map(row => row.list()))
  copies = List.filled_by(count, _ => Pattern.turnable(turns[rng.below(4)]))
  expect verdicts(copies, blocks(20_000), Size(side))[1..]
    == List.filled(count - 1, taken_by_first(1))
}

test "a copy is taken among classes that nest" {
  set_time_limit(120s)
  var pack = Pack {}
  for at, (first, end) in [(0, 64), (0, 16), (32, 48), (8, 12), (40, 44), (52, 56)] {
    pack.add_class(at, items(first, end))
  }

  [a, b, c, d, e, f] = [0, 1, 2, 3, 4, 5].map(n => class(n)) else panic("there are six")
  patterns: List<Pattern> = [
    :shapeless([d, a, b, d, a, b, a, c, a]),
    :shapeless([c, item(56), item(56), a, c, a, a, a, c]),
    :shapeless([e, e, item(41), a, a, e, a, a, a]),
    :shapeless([a, a, a, f, f, f, a, a, a]),
    :turnable([[a, a, e], [e, a, e], [a, e, e]]),
    :shapeless([d, a, a, a, a, b, b, d, a]),
    :turnable([[a, a, a], [a, a, a], [e, a, a]]),
    :turnable([[a, a, a], [a, a, a], [e, a, a]]),
  ]

  found = pack.with_patterns(patterns).book().audit(3, 3)
  expect found.verdicts[..7].all(verdict => verdict is :craftable(_))
  expect found.verdicts[7] == :taken(Takers { recipes: [0, 1, 2, 3, 4, 6], is_harmless: false })
  expect found.lost_products == [7]
}

// Returns a book for a square grid, whose classes only nest, and whose last recipe is a copy of a
// turnable one. Some shapeless recipes share grids with those two, but win none of them, since an
// earlier one accepts all that they share. Other recipes are there to get in the way.
fn any_nested_copy(edit rng: Rng, side: Int) -> Pack {
  var pack = Pack {}, patterns = List<Pattern>()
  pack.add_class(0, items(0, 64))
  for n in 0..4 { pack.add_class(1 + n, items(16 * n, 16 * n + 16)) }
  for n in 0..16 { pack.add_class(5 + n, items(4 * n, 4 * n + 4)) }

  // The copy needs a part of class 1, and the shapeless recipes need parts of the others.
  copied = Pattern.turnable(rows_of(padded(edit rng, [class(5)], side), side))
  var shadowed = List<Pattern>()
  for _ in 0..2 {
    wanted = List.filled_by(rng.between(3, 6), _ => class(rng.between(9, 20)))
    patterns.push(:shapeless(padded(edit rng, wanted + [class(1)], side)))
    shadowed.push(:shapeless(padded(edit rng, wanted, side)))
  }

  for _ in 0..4 {
    wanted = List.filled_by(rng.between(2, 4), _ => class(rng.between(1, 20)))
    patterns.push(:shapeless(padded(edit rng, wanted, side)))
  }

  patterns.push(:turnable(rows_of(padded(edit rng, List.filled(5, class(5)), side), side)))
  pack.with_patterns(patterns + shadowed + [copied, copied])
}

// Fills a grid up with class 0, in any order.
fn padded(edit rng: Rng, wanted: [Ingredient], side: Int) -> List<Ingredient> {
  rng.sample(wanted + List.filled(side * side - wanted.size, class(0)), side * side)
}

test "a copy is taken, and not by shapeless recipes that others shadow" {
  set_time_limit(120s)
  var rng = random.new(each(0..20))
  side = each(3, 4, 5)
  pack = any_nested_copy(edit rng, side)
  found = pack.book().audit(Size(side), Size(side))
  expect found.verdicts.all(verdict => verdict is not :undecided)
  expect found.verdicts[10] is :taken(takers)
    and not takers.recipes.has(7)
    and not takers.recipes.has(8)
    and takers.recipes.has(9) == (found.verdicts[9] is :craftable(_))
}
