// Times books with many classes, and fails if one is too slow. test/lookups.sh runs this.

import crafting { Audit }
import random
import ./books { any_classes, tags, tiers }
import ./stopwatch { Stopwatch }

fn main() -> u8 {
  var watch = Stopwatch.new()
  (shaped, turnable) = (tags(:shaped), tags(:turnable))
  watch.lookups("tags", shaped, craft: 90us, hints: 600us)
  watch.lookups("turnable tags", turnable, craft: 480us, hints: 2500us)
  watch.lookups("tiers", tiers(:shaped), craft: 10us, hints: 50us)

  // However its classes overlap, no book of this size may take milliseconds. Most take a twentieth
  // of these limits, and the slowest a third.
  for seed in 0..24 {
    var rng = random.new(seed)
    watch.lookups("book {seed}", any_classes(edit rng, 50_000), craft: 250us, hints: 1500us)
  }

  watch.audit("tags", shaped, 8s, is_all_craftable)
  watch.audit("turnable tags", turnable, 31s, is_all_craftable)
  watch.exit_code()
}

fn is_all_craftable(found: Audit) -> Bool {
  found.verdicts.all(verdict => verdict is :craftable(_))
}
