// Times books with many classes, and fails if one is too slow. test/lookups.sh runs this.

import crafting { Audit }
import random
import ./books/many_classes { any_classes, tags, tiers }
import ./stopwatch { Stopwatch }

const book_count = 24

fn main() -> u8 {
  var watch = Stopwatch.new()
  (shaped, turnable) = (tags(:shaped), tags(:turnable))
  _ = watch.lookups("tags", shaped, craft: 90us, hints: 600us)
  _ = watch.lookups("turnable tags", turnable, craft: 480us, hints: 2500us)
  _ = watch.lookups("tiers", tiers(:shaped), craft: 10us, hints: 50us)

  // However its classes overlap, a book of this size is quick. The slowest of these takes a fifth
  // of the limits, which leaves room for a slow machine.
  var total = 0s
  for seed in 0..book_count {
    var rng = random.new(seed)
    total += watch.lookups("book {seed}", any_classes(edit rng, 50_000), craft: 400us, hints: 3ms)
  }

  watch.check(total / book_count <= 400us, "their mean, ten hints: {total / book_count} of 0.4ms")
  watch.audit("tags", shaped, 8s, is_all_craftable)
  watch.audit("turnable tags", turnable, 31s, is_all_craftable)
  watch.exit_code()
}

fn is_all_craftable(found: Audit) -> Bool {
  found.verdicts.all(verdict => verdict is :craftable(_))
}
