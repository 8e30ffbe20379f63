// Times all that the made-up game asks of the package, which is millions of calls, and prints the
// best total for each kind of call.
//
// It takes the number of rounds, and then any of these words: `tiny` for 20 recipes, `huge` for a
// million, `scattered` for item numbers that aren't consecutive, `turnable` for shaped recipes that
// all turn, and `digest` for a digest of every answer.

import crafting { Book, Grid }
import random
import ./digest { Digest }
import ./books/game { made_up_game }
import ./books/pack { Pack }
import ./books/parts { make_turnable }
import ./players { Move, any_moves, replay }

const craft_count = 2_000_000
const first_hints_count = 200_000
const all_hints_count = 20_000

fn main() -> u8 {
  words = Env.args()
  rounds = words.first()?.to_int() else {
    Log.line("usage: throughput ROUNDS [tiny] [huge] [scattered] [turnable] [digest]")
    return 2
  }

  recipe_count = if words.has("tiny") { 20 } else if words.has("huge") { 1_000_000 } else { 50_000 }
  var rng = random.new(1), parts = Map<Text, Part>()
  var pack = made_up_game(edit rng, recipe_count, is_scattered: words.has("scattered"))
  moves = any_moves(edit rng, pack, craft_count)
  if words.has("turnable") {
    make_turnable(edit pack.recipes, pattern => pattern is :shaped(_))
  }

  for _ in 0..rounds { play_round(edit parts, pack, moves) }
  for name, timed in parts {
    Console.print("{name}: {timed.best}, {timed.results} results")
  }

  if words.has("digest") { Console.print("digest: {digest_of(pack, moves).hex(16)}") }
  0
}

type Part { best: Duration, results: Int }

fn play_round(edit parts: Map<Text, Part>, pack: Pack, moves: [Move]) {
  classes = pack.classes()
  var book = Book.new([])
  time(edit parts, "compile", () => {
    book = Book.new(pack.recipes, classes)
    pack.recipes.size
  })

  time(edit parts, "conflicts", () => book.conflicts().size)
  time(edit parts, "audit, undecided", () => {
    book.audit(3, 3).verdicts.count(verdict => verdict is :undecided)
  })

  time(edit parts, "craft", () => total(moves, grid => Int(book.craft(grid) is not none)))
  time(edit parts, "first ten hints", () => {
    total(moves[..first_hints_count], grid => book.hints(grid, limit: 10).size)
  })

  time(
    edit parts,
    "all hints",
    () => total(moves[..all_hints_count], grid => book.hints(grid).size),
  )
}

fn time<E>(edit parts: Map<Text, Part>, name: Str, run: fn() -> Int fails E) fails E {
  started = Clock.monotonic()
  results = run()
  elapsed = Clock.monotonic() - started
  parts[name] = Part { best: min(elapsed, parts.get(name)?.best else elapsed), results }
}

fn total(moves: [Move], count_results: fn(Grid) -> Int) -> Int {
  var results = 0
  replay(moves, grid => { results += count_results(grid) })
  results
}

fn digest_of(pack: Pack, moves: [Move]) -> u64 {
  book = pack.book()
  var answers = Digest {}
  answers.add_conflicts(book.conflicts())
  replay(moves, grid => answers.add_match(book.craft(grid)))
  replay(moves[..first_hints_count], grid => answers.add_hints(book.hints(grid, limit: 10)))
  replay(moves[..all_hints_count], grid => answers.add_hints(book.hints(grid)))
  answers.value
}
