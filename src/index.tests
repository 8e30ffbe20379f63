import random
import ../tests/odd
import ./craft { best_pattern }
import ./hints { find_hints }
import ./ingredients { Classes }
import ./recipes { Recipe }

// Where several hints would be right, this shows that the sieve doesn't change which is given.
test "an index gives the same answers with its sieve as without" {
  set_time_limit(120s)
  var rng = random.new(each(0..8)), classes = Classes.new()
  world = odd.many_tags_world(edit rng)
  for class, members in world.model.classes { classes.add(class, members) }
  recipes = world.model.recipes.map(recipe => Recipe { ..recipe, priority: 0 })
  ranking = List.filled_by(recipes.size, n => Match { recipe: n, product: recipes[n].product })
  index = Index.new(Patterns.new(recipes, ranking, classes) else panic("the recipes are valid"))
  expect index.sieve is not none
  plain = Index { ..index, sieve: none }
  for _ in 0..300 {
    grid = world.any_grid(edit rng)
    expect best_pattern(index, grid) == best_pattern(plain, grid)
    for limit in [Size(3), Size.largest()] {
      expect find_hints(index, grid, limit) == find_hints(plain, grid, limit)
    }
  }
}
