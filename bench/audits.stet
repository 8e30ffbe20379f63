// Times books that are hard to audit, and fails if one is too slow or wrong. test/audits.sh runs
// it.

import crafting { Audit }
import random
import ./books { any_fallback }
import ./stopwatch { Stopwatch }

fn main() -> u8 {
  var watch = Stopwatch.new()

  // A fallback is decided, whatever its sort and size, and wherever its gap is.
  for seed in 0..40 {
    var rng = random.new(seed)
    has_gap = seed % 2 == 1
    pack = any_fallback(edit rng, 50_000, has_gap)
    watch.audit("fallback {seed}", pack, 20s, found => is_decided(found, has_gap))
  }

  watch.exit_code()
}

// The last recipe wins its gap, or else is taken by all of the craftable ones.
fn is_decided(found: Audit, has_gap: Bool) -> Bool {
  verdicts = found.verdicts
  craftable = List.filled_by(verdicts.size, n => Size(n)).filter(n => verdicts[n] is :craftable(_))
  match verdicts[verdicts.size - 1] {
    :craftable(_) => has_gap
    :taken(takers) => not has_gap and takers.recipes == craftable
    else => false
  }
}
