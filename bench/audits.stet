// Times books that are hard to audit, and fails if one is too slow or wrong. test/audits.sh runs
// it.

import crafting { Audit, Takers }
import random
import ./books/copies { any_double, scrambled }
import ./books/fallbacks { any_fallback }
import ./books/pack { Pack }
import ./books/parts { items }
import ./stopwatch { Stopwatch }

fn main() -> u8 {
  var watch = Stopwatch.new()
  add_on = scrambled(:turnable, 25_000, 16)
  watch.audit("loaded twice", Pack.of(add_on + add_on), 10s, is_taken_by_its_first_half)
  watch.audit("four items", Pack.of(scrambled(:turnable, 50_000, 4)), 10s, found => {
    found.verdicts.count(verdict => verdict is :craftable(_)) == 26_823
      and found.verdicts.count(it => it is :taken(takers) and takers.recipes.size == 1) == 23_177
  })

  // Any add-on that's loaded twice takes seconds, however popular its ingredients are.
  for seed in 0..12 {
    var rng = random.new(seed)
    watch.audit("double {seed}", any_double(edit rng, 50_000), 10s, has_every_copy_taken)
  }

  // A fallback is decided, whatever its sort and size, and wherever its gap is.
  for seed in 0..40 {
    var rng = random.new(seed)
    has_gap = seed % 2 == 1
    pack = any_fallback(edit rng, 50_000, has_gap)
    watch.audit("fallback {seed}", pack, 20s, found => is_decided(found, has_gap))
  }

  watch.exit_code()
}

fn is_taken_by_its_first_half(found: Audit) -> Bool {
  half = found.verdicts.size / 2
  for recipe in 0..half {
    if found.verdicts[recipe] is not :craftable(_) { return false }
    if found.verdicts[half + recipe] != :taken(Takers { recipes: [recipe], is_harmless: false }) {
      return false
    }
  }

  found.lost_products == items(half, 2 * half)
}

// A copy goes to its original, among others, or else to just those that take the original.
fn has_every_copy_taken(found: Audit) -> Bool {
  half = found.verdicts.size / 2
  List.filled_by(half, recipe => recipe).all(recipe => {
    :taken(takers) = found.verdicts[half + recipe] else return false
    match found.verdicts[recipe] {
      :craftable(_) => takers.recipes.last() == recipe
      :taken(same) => takers.recipes == same.recipes
      else => false
    }
  })
}

// The last recipe wins its gap, or else is taken by all of the craftable ones.
fn is_decided(found: Audit, has_gap: Bool) -> Bool {
  verdicts = found.verdicts
  craftable = List.filled_by(verdicts.size, n => Size(n)).filter(n => verdicts[n] is :craftable(_))
  match verdicts[verdicts.size - 1] {
    :craftable(_) => has_gap
    :taken(takers) => not has_gap and takers.recipes == craftable
    else => false
  }
}
