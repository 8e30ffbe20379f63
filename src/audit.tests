// Audits that run out of steps.

import random
import ../tests/exhaustive { any_board, check_audit, crowded_model, true_verdicts }
import ../tests/worlds { classes_of }
import ./book { Book }
import ./fixtures { compile_recipes }
import ./recipes { Recipe }

fn audit_within(recipes: [Recipe], classes: Classes, board: Board, limit: Limit) -> Audit {
  patterns = compile_recipes(recipes, classes)
  roster = Roster.new(recipes, classes, patterns)
  audit(Index.new(patterns), roster, board, limit)
}

test "an audit never guesses, wherever its steps run out" (seed: u32) {
  set_time_limit(120s)
  var rng = random.new(seed)
  (width, height, items) = any_board(edit rng)
  var model = crowded_model(edit rng, width, height, items)
  model.recipes += rng.sample(model.recipes, 3)
  classes = classes_of(model)
  expected = true_verdicts(model, width, height, items)
  for steps in [0, 5, 20, 50, 100, 200, 500, 2000] {
    limit = Limit { steps, passes: 0 }
    found = audit_within(model.recipes, classes, Board { width, height }, limit)
    check_audit(model, found, expected, width, height)
    expect steps > 0 or found.verdicts.all(verdict => verdict is :undecided)
  }
}

// Some item has to be in two of the cells, since there's one item too few. The last recipe takes
// any items, and the others each take one way of repeating an item.
fn pigeonholes(count: Int) -> (List<Recipe>, Classes) {
  var classes = Classes.new(), recipes = List<Recipe>()
  classes.add(0, List.filled_by(count - 1, n => Item(u32(n))))
  anything = List<Ingredient?>.filled(count, :class(0))
  for second in 0..count {
    for first in 0..second {
      for n in 0..count - 1 {
        var row = copy anything
        (row[first], row[second]) = (:item(Item(u32(n))), :item(Item(u32(n))))
        recipes.push(Recipe { product: 0, pattern: :unmirrored([row]) })
      }
    }
  }

  (recipes + [Recipe { product: 1, pattern: :unmirrored([anything]) }], classes)
}

test "a puzzle that's too hard is undecided, and its product isn't called lost" {
  set_time_limit(120s)
  (recipes, classes) = pigeonholes(7)
  board = Board { width: 7, height: 1 }
  solved = audit_within(recipes, classes, board, Limit {})
  expect solved.verdicts.last() is some(:taken(_)) and solved.lost_products == [1]
  stopped = audit_within(recipes, classes, board, Limit { steps: 10_000, passes: 1 })
  expect stopped.verdicts.last() == :undecided and stopped.lost_products.is_empty()
}

// Working out each copy afresh would take many minutes.
test "the copies of a hard recipe cost no more than one" {
  set_time_limit(30s)
  (recipes, classes) = pigeonholes(8)
  copies = List.filled(5000, recipes[recipes.size - 1])
  verdicts = Book.new(recipes + copies, classes).audit(8, 1).verdicts[recipes.size - 1..].list()
  expect verdicts[0] is :taken(_) and verdicts.all(verdict => verdict == verdicts[0])
}
