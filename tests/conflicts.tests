import crafting { Grid, Pattern }
import random
import ./judge { Judge }
import ./pictures { book_of, classes, grid, rows, shapeless }
import ./plain { Model, all_cells }
import ./worlds { any_grid, any_model, compiled, few_items }

fn examples(a: Pattern, b: Pattern) -> List<Grid> {
  book_of([a, b]).conflicts().map(conflict => conflict.grid)
}

test "classes conflict through an item that they share" {
  expect examples(:shaped(rows("W/s")), :shaped(rows(".F/.s"))) == [grid("b/s")]
  expect examples(:shaped(rows("W/s")), :shaped(rows(each("c/s", "s/W", "Ws")))).is_empty()
}

test "a mirror image conflicts unless both recipes opt out" {
  expect examples(:shaped(rows("io/s")), :unmirrored(rows("oi/.s"))) == [grid("oi/.s")]
  expect examples(:shaped(rows("io/s")), :shaped(rows("oi/.s"))).size == 1
  expect examples(:unmirrored(rows("io/s")), :unmirrored(rows("oi/.s"))).is_empty()
}

test "a recipe doesn't conflict with its own mirror image" {
  expect book_of([:shaped(rows("Wo"))]).conflicts().is_empty()
}

test "a turnable recipe conflicts once with each that shares a grid, and never with itself" {
  corner = Pattern.turnable(rows("Wo/b"))
  expect book_of([corner]).conflicts().is_empty()
  expect examples(corner, :unmirrored(rows(".o/bb"))) == [grid(".o/bb")]
  expect examples(corner, each(corner, :turnable(rows(".W/WW")), shapeless("WWW"))).size == 1
  expect examples(corner, each(Pattern.turnable(rows("Wob")), :shaped(rows("oo/o")))).is_empty()
}

test "a shapeless recipe conflicts with any shape of the same items" {
  expect examples(shapeless("sF"), :unmirrored(rows("W./.s"))) == [grid("b./.s")]
  expect examples(shapeless("Wos"), shapeless("sWF")) == [grid("so/b.")]
}

test "recipes don't conflict if one item would have to count twice" {
  expect examples(shapeless("oos"), each(shapeless("oss"), Pattern.shaped(rows("oss")))).is_empty()
}

test "recipes that nobody can make don't conflict" {
  expect examples(shapeless("E"), shapeless("E")).is_empty()
}

data Enough {}

test "a search for conflicts can be stopped" {
  var count = 0
  expect book_of(List.filled(1000, shapeless("o"))).each_conflict(_ => {
    count += 1
    if count == 3 { fail Enough {} }
  }) fails Enough {}

  expect count == 3
}

// Returns the reported pairs, after checking each one's grid and winner.
fn checked_conflicts(model: Model) -> Set<(Int, Int)> {
  var pairs = Set<(Int, Int)>()
  conflicts = compiled(model).conflicts()
  Judge.new(model).check_conflicts(conflicts)
  for conflict in conflicts {
    (winner, loser) = (conflict.winner, conflict.loser)
    expect model.accepts(winner, conflict.grid) and model.accepts(loser, conflict.grid)
    expect conflict.grid.width <= 3 and conflict.grid.height <= 3
    expect (-model.recipes[winner].priority, Int(winner))
      < (-model.recipes[loser].priority, Int(loser))
    expect pairs.add((winner, loser))
  }

  expect pairs.keys().is_sorted()
  pairs
}

fn has_all_pairs(pairs: Set<(Int, Int)>, model: Model, arranged: Grid) -> Bool {
  rivals = List.filled_by(model.recipes.size, n => n).filter(n => model.accepts(n, arranged))
  rivals.all(a => rivals.all(b => a == b or pairs.has((a, b)) or pairs.has((b, a))))
}

test "no 2 by 2 grid shows a conflict that wasn't reported" (seed: u32) {
  set_time_limit(120s)
  var rng = random.new(seed)
  model = any_model(edit rng, 20, max_side: 2)
  pairs = checked_conflicts(model)
  for number in 0..5.pow(4) {
    var arranged = Grid.new(2, 2)
    for at, cell in all_cells(arranged) {
      arranged.set(cell, few_items[..4].get(number / 5.pow(at) % 5))
    }

    expect has_all_pairs(pairs, model, arranged)
  }
}

test "no random larger grid shows a conflict that wasn't reported" (seed: u32) {
  set_time_limit(120s)
  var rng = random.new(seed)
  model = any_model(edit rng, 80)
  pairs = checked_conflicts(model)
  for _ in 0..50 {
    expect has_all_pairs(pairs, model, any_grid(edit rng, model))
  }
}
