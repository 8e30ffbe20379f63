import random
import ../tests/skewed { any_world }
import ../tests/worlds { classes_of }
import ./conflicts { all_conflicts }
import ./fixtures { compile_recipes }
import ./recipes { Recipe }

test "a pattern's rivals are those that it conflicts with, up to one that covers it" (seed: u32) {
  set_time_limit(120s)
  var rng = random.new(seed)
  model = any_world(edit rng, 150).model

  // With no priorities, a recipe's position is its rank.
  recipes = model.recipes.map(recipe => Recipe { ..recipe, priority: 0 })
  patterns = compile_recipes(recipes, classes_of(model))
  stock = Stock.new(patterns)
  var contenders = Contenders.new(patterns)
  var found = Set<(Int, Int)>(), last_rival = Map<Int, Int>()
  patterns.each_recipe(ways => {
    for own in ways {
      (loser, rivals) = (patterns.made_by(own).recipe, contenders.rivals_of(stock, own).patterns)
      expect rivals.is_sorted()
      for rival in rivals { found.add((patterns.made_by(rival).recipe, loser)) }
      last = rivals.last() else continue
      if Region.of(stock, demand_of(patterns, own).slots).fit(demand_of(patterns, last))
          is :covers {
        last_rival[loser] = min(patterns.made_by(last).recipe, last_rival.get(loser) else loser)
      }
    }

    for own in ways { contenders.add(own) }
  })

  pairs = Set.of(all_conflicts(patterns).map(pair => (Int(pair.winner), Int(pair.loser))))
  expect pairs.has_all(found)
  for (winner, loser) in pairs.difference(found) {
    expect last_rival.get(loser) is some(last) and last < winner
  }
}
