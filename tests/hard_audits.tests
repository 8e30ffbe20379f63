// Books whose audits once gave up. bench/audits.stet times larger ones.

import crafting { Audit, Book, Cell, Takers }
import ../bench/books { dyed_blocks }
import ../bench/modpack { Modpack }
import ./plain { all_cells }

fn audit(pack: Modpack) -> Audit { Book.new(pack.recipes, pack.classes).audit(3, 3) }

test "a fallback is taken by a recipe for each of its pairs" {
  set_time_limit(120s)
  block_count = each(800, 3000)
  (found, last) = (audit(dyed_blocks(:shaped, block_count)), 16 * block_count)
  expect found.verdicts[..last].all(verdict => verdict is :craftable(_))
  expect found.verdicts[last]
    == :taken(Takers { recipes: List.filled_by(last, n => Size(n)), is_harmless: false })
  expect found.lost_products.map(product => Int(product)) == [last]
}

test "a fallback wins the one pair that has no recipe" {
  set_time_limit(120s)
  found = audit(dyed_blocks(:shapeless, 1000, has_first_pair: false))
  expect found.verdicts.size == 16_000 and found.verdicts.all(verdict => verdict is :craftable(_))
  expect found.verdicts[15_999] is :craftable(example)
    and all_cells(example).filter_map(cell => example.get(cell)).map(item => Int(item)).sorted()
      == [0, 16]
}
