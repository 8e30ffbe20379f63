// Holds calls to limits on their time, for the scripts in test/.

import crafting { Audit, Grid }
import random
import ./books/pack { Pack }

pub type Stopwatch { failures: Int = 0 }

pub fn Stopwatch.new() -> Stopwatch { Stopwatch {} }

// Prints what was found, and remembers if it's wrong.
pub fn Stopwatch.check(edit self, is_right: Bool, finding: Str) {
  Console.print("{if is_right { "ok" } else { "FAILED" }}: {finding}")
  @failures += Int(not is_right)
}

pub fn Stopwatch.exit_code(self) -> u8 { u8(Int(@failures > 0)) }

// Times a craft and the first ten hints, on 200 grids that each lay out one of the recipes.
// Returns the time of the hints.
pub fn Stopwatch.lookups(
  edit self,
  name: Str,
  pack: Pack,
  craft: Duration,
  hints: Duration,
) -> Duration {
  var rng = random.new(1)
  book = pack.book()
  grids = List.filled_by(200, _ => pack.grid_for(edit rng, rng.below(pack.recipes.size)))
  _ = @each_grid("{name}, a craft", grids, craft, grid => Int(book.craft(grid) is not none))
  @each_grid("{name}, ten hints", grids, hints, grid => book.hints(grid, limit: 10).size)
}

// The best of five rounds counts, since other work may share the machine.
fn Stopwatch.each_grid(
  edit self,
  name: Str,
  grids: [Grid],
  limit: Duration,
  count_results: fn(Grid) -> Int,
) -> Duration {
  var best = 24h, results = 0
  for _ in 0..5 {
    started = Clock.monotonic()
    results = grids.sum(grid => count_results(grid))
    best = min(best, (Clock.monotonic() - started) / grids.size)
  }

  @check(best <= limit, "{name}: {best} of {limit}, {results} results")
  best
}

// Times an audit, and checks that it passes a test.
pub fn Stopwatch.audit(
  edit self,
  name: Str,
  pack: Pack,
  limit: Duration,
  is_right: fn(Audit) -> Bool,
) {
  book = pack.book()
  started = Clock.monotonic()
  found = book.audit(3, 3)
  elapsed = Clock.monotonic() - started
  taken = found.verdicts.count(verdict => verdict is :taken(_))
  undecided = found.verdicts.count(verdict => verdict is :undecided)
  @check(
    elapsed <= limit and is_right(found),
    "{name}, an audit: {elapsed} of {limit}, {taken} taken, {undecided} undecided",
  )
}
