// Books whose audits once gave up. bench/audits.stet times larger ones.

import crafting { Audit, Book, Class, Classes, Pattern, Takers }
import ../bench/books { class, dyed_blocks, item, items, pack_of }
import ../bench/modpack { Modpack }
import ./plain { all_cells }

fn audit(pack: Modpack) -> Audit { Book.new(pack.recipes, pack.classes).audit(3, 3) }

test "a fallback is taken by a recipe for each of its pairs" {
  set_time_limit(120s)
  block_count = each(800, 3000)
  (found, last) = (audit(dyed_blocks(:shaped, block_count)), 16 * block_count)
  expect found.verdicts[..last].all(verdict => verdict is :craftable(_))
  expect found.verdicts[last]
    == :taken(Takers { recipes: List.filled_by(last, n => Size(n)), is_harmless: false })
  expect found.lost_products.map(product => Int(product)) == [last]
}

test "a fallback wins the one pair that has no recipe" {
  set_time_limit(120s)
  found = audit(dyed_blocks(:shapeless, 1000, has_first_pair: false))
  expect found.verdicts.size == 16_000 and found.verdicts.all(verdict => verdict is :craftable(_))
  expect found.verdicts[15_999] is :craftable(example)
    and all_cells(example).filter_map(cell => example.get(cell)).map(item => Int(item)).sorted()
      == [0, 16]
}

test "a copy is taken among classes that nest" {
  set_time_limit(120s)
  var classes = Classes.new()
  for at, (first, end) in [(0, 64), (0, 16), (32, 48), (8, 12), (40, 44), (52, 56)] {
    classes.add(Class(u32(at)), items(first, end))
  }

  [a, b, c, d, e, f] = [0, 1, 2, 3, 4, 5].map(n => class(n)) else panic("there are six")
  patterns: List<Pattern> = [
    :shapeless([d, a, b, d, a, b, a, c, a]),
    :shapeless([c, item(56), item(56), a, c, a, a, a, c]),
    :shapeless([e, e, item(41), a, a, e, a, a, a]),
    :shapeless([a, a, a, f, f, f, a, a, a]),
    :turnable([[a, a, e], [e, a, e], [a, e, e]]),
    :shapeless([d, a, a, a, a, b, b, d, a]),
    :turnable([[a, a, a], [a, a, a], [e, a, a]]),
    :turnable([[a, a, a], [a, a, a], [e, a, a]]),
  ]

  found = audit(pack_of(patterns, classes))
  expect found.verdicts[..7].all(verdict => verdict is :craftable(_))
  expect found.verdicts[7] == :taken(Takers { recipes: [0, 1, 2, 3, 4, 6], is_harmless: false })
  expect found.lost_products == [7]
}
