import random
import ../tests/odd
import ../tests/worlds { classes_of }
import ./craft { best_pattern }
import ./fixtures { compile_recipes }
import ./hints { find_hints }

// Where several hints would be right, this shows that the sieve doesn't change which is given.
test "an index gives the same answers with its sieve as without" {
  set_time_limit(120s)
  var rng = random.new(each(0..8))
  world = odd.many_tags_world(edit rng)
  index = Index.new(compile_recipes(world.model.recipes, classes_of(world.model)))
  expect index.sieve is not none
  plain = Index { ..index, sieve: none }
  for _ in 0..300 {
    grid = world.any_grid(edit rng)
    expect best_pattern(index, grid) == best_pattern(plain, grid)
    for limit in [Size(3), Size.largest()] {
      expect find_hints(index, grid, limit) == find_hints(plain, grid, limit)
    }
  }
}
