// Times single lookups, one by one, in a book with a long tail of ingredients, and prints how those
// times are spread. It takes the number of recipes and the grid's side, which are 50,000 and 3 if
// left out.

import crafting { Book, Cell, Grid }
import random
import ./books/long_tail { any_item, long_tail_book }

const grid_count = 20_000

fn main() -> u8 {
  (recipe_count, side) = sizes() else {
    Log.line("usage: latency [RECIPES SIDE]")
    return 2
  }

  var rng = random.new(1)
  pack = long_tail_book(edit rng, recipe_count, side)
  classes = pack.classes()
  started = Clock.monotonic()
  book = Book.new(pack.recipes, classes)
  Console.print("compile {recipe_count} recipes: {Clock.monotonic() - started}")

  right = List.filled_by(grid_count, _ => pack.grid_for(edit rng, rng.below(recipe_count)))
  var altered = copy right
  for edit grid in altered {
    cell = Cell { x: rng.below(side), y: rng.below(side) }
    grid.set(cell, if rng.chance(0.5) { any_item(edit rng) } else { none })
  }

  time("craft, right grids", right, grid => Int(book.craft(grid) is not none))
  time("craft, altered grids", altered, grid => Int(book.craft(grid) is not none))
  time("first 10 hints", altered, grid => book.hints(grid, limit: 10).size)
  time("all hints", altered, grid => book.hints(grid).size)

  searched = Clock.monotonic()
  conflict_count = book.conflicts().size
  Console.print("{conflict_count} conflicts: {Clock.monotonic() - searched}")
  0
}

fn sizes() -> (Size, Size)? {
  match Env.args().map(arg => arg.to_int()) {
    [] => (50_000, 3)
    [some(recipes), some(side)] if recipes > 0 and side > 0 =>
      (try Size.of(recipes), try Size.of(side))
    else => none
  }
}

// Each grid is asked about once, so the caches aren't primed for it.
fn time(name: Str, grids: [Grid], count_results: fn(Grid) -> Int) {
  var times = List<F64>(), results = 0
  for grid in grids {
    started = Clock.monotonic()
    results += count_results(grid)
    times.push((Clock.monotonic() - started).float_seconds() * 1e6)
  }

  times.sort()
  mean = (times.sum() / F64(times.size)).to_fixed(1)
  median = times[times.size / 2].to_fixed(0)
  slow = times[times.size * 99 / 100].to_fixed(0)
  Console.print(
    "{name}: mean {mean} us, half within {median} us, 99% within {slow} us, {results} results"
  )
}
