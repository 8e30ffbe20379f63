// The recipes in compiled form: a record of numbers for each way to lay one out, best rank first.
// So a lower PatternId belongs to a better recipe, or to the same one, whose patterns all come
// together.

part proofs/patterns

import ./draft { Draft, has_every_way, has_way, is_numbered }
import ./grid { Cell, Grid, Item, in_reading_order, same_shape }
import ./ingredients { Classes, Ingredient }
import ./numbering { Id, Numbering, nothing }
import ./recipes { Match, Pose, Recipe, as_written }
import ./records { PatternId, Record, Records, no_pattern }
import ./rules { accepts, gives_by, gives_each, is_faulty, outranks }
import ./shapes { Shape, Shapes }
import ./proofs/ways {
  accepts_in, any_order_will_do, hopeless_accepts_nothing, is_hopeless, its_way_takes,
  way_is_enough,
}

pub type Patterns {
  pub readonly numbering: Numbering,
  pub readonly shapes: Shapes,
  // How many times the recipes ask for each ingredient.
  pub readonly uses: List<u32>,
  pub readonly records: Records,
  pub readonly recipes: ProofOnly<List<Recipe>>,
}
  claim @numbering.is_finished() and @shapes.is_finished() and @uses.size >= @numbering.count()
  claim every pattern: PatternId {
    if @records.all.get(pattern) is some(record) {
      is_numbered(record, @numbering, @shapes)
        and every id in record.slots { @numbering.is_listed(id) }
    }
  }
  claim are_compiled(@records.all, @recipes, @numbering.declared)

// The records are the ways to make the recipes, all of them and no others, best recipe first.
spec fn are_compiled(all: SpecMap<PatternId, Record>, recipes: [Recipe], classes: Classes) -> Bool {
  opaque

  are_true(all, recipes) and are_in_order(all, recipes) and every position, recipe in recipes {
    is_hopeless(classes, recipe.pattern) or has_every_way(all, position, recipe.pattern)
  }
}

spec fn are_true(all: SpecMap<PatternId, Record>, recipes: [Recipe]) -> Bool {
  every pattern: PatternId {
    if all.get(pattern) is some(record) {
      recipes.get(record.made.recipe) is some(recipe)
        and recipe.product == record.made.product
        and record.way.is_for(recipe.pattern)
    }
  }
}

spec fn are_in_order(all: SpecMap<PatternId, Record>, recipes: [Recipe]) -> Bool {
  every a: PatternId {
    every b: PatternId {
      if a < b and all.get(a) is some(first) and all.get(b) is some(second) {
        not outranks(recipes, second.made.recipe, first.made.recipe)
      }
    }
  }
}

// Every recipe is in the list with its product, and outranks those that come after it.
spec fn is_ranking(by_rank: [Match], recipes: [Recipe]) -> Bool {
  (every made in by_rank {
    recipes.get(made.recipe) is some(recipe) and recipe.product == made.product
  })
    and (every position in 0..recipes.size {
      any made in by_rank { made.recipe == position }
    })
    and every later in 0..by_rank.size {
      every earlier in 0..later {
        outranks(recipes, by_rank[earlier].recipe, by_rank[later].recipe)
      }
    }
}

// Returns none if a recipe has no ingredients, or uses a class that wasn't declared.
pub fn Patterns.new(recipes: [Recipe], classes: Classes) -> Patterns? {
  claim if result is some(patterns) {
    patterns.recipes == recipes and identical(patterns.numbering.declared, classes)
  }

  claim result is none or every recipe in recipes { not is_faulty(classes, recipe.pattern) }

  draft = try draft_of(recipes, ranked(recipes), classes)
  var (numbering, shapes, uses, records) = draft.into_parts()
  numbering.finish(classes, id => (uses.get(id) else 0) > 0)
  uses.grow_to(numbering.count(), 0)
  shapes.finish()
  records.shrink_to_fit()
  var patterns = Patterns { numbering, shapes, uses, records, recipes: proof_only(recipes) }
  patterns.sort_shapeless_slots()
  patterns
}

// Puts the highest priority first. The sort is stable, so a tie goes to the earlier recipe.
fn ranked(recipes: [Recipe]) -> List<Match> {
  claim result.size == recipes.size
  claim every entry in result {
    entry.recipe < recipes.size and entry.product == recipes[entry.recipe].product
  }

  claim every rank in 1..result.size {
    (better, worse) = (result[rank - 1].recipe, result[rank].recipe)
    recipes[better].priority > recipes[worse].priority
      or (recipes[better].priority == recipes[worse].priority and better < worse)
  }

  claim is_ranking(result, recipes)

  recipes
    .sorted_indexes((a, b) => a.priority > b.priority)
    .map(recipe => Match { recipe, product: recipes[recipe].product })
}

fn draft_of(recipes: [Recipe], by_rank: [Match], classes: Classes) -> Draft? {
  proved require is_ranking(by_rank, recipes)

  claim if result is some(draft) {
    are_compiled(draft.records.all, recipes, classes)
      and identical(draft.numbering.declared, classes)
  }

  claim result is none or every recipe in recipes { not is_faulty(classes, recipe.pattern) }

  var draft = Draft.new(classes, recipes.size), scratch = List<Id>()
  for rank, made in by_rank {
    invariant are_true(draft.records.all, recipes) and are_in_order(draft.records.all, recipes)
    invariant every pattern: PatternId {
      if draft.records.all.get(pattern) is some(record) {
        every later in rank..by_rank.size {
          outranks(recipes, record.made.recipe, by_rank[later].recipe)
        }
      }
    }

    invariant every done in 0..rank {
      pattern = recipes[by_rank[done].recipe].pattern
      is_hopeless(classes, pattern)
        or has_every_way(draft.records.all, by_rank[done].recipe, pattern)
    }

    invariant every done in 0..rank {
      not is_faulty(classes, recipes[by_rank[done].recipe].pattern)
    }

    try draft.add(made, recipes[made.recipe].pattern, edit scratch)
  }

  draft
}

// Puts each shapeless pattern's least popular ingredient first. Items are paired in this order, so
// it also decides which hint or example is given where several would be right.
fn Patterns.sort_shapeless_slots(edit self) {
  claim identical(self, Patterns { ..old self, records: @records })

  popularity = @popularity()
  shapeless = @walk().filter_map(((pattern, shape, slots)) => {
    if @shapes.is_shapeless(shape) { some((pattern, slots.size)) } else { none }
  })

  for (pattern, size) in shapeless { @records.sort_slots(pattern, size, popularity) }
}

// An item's popularity is the number of ingredients in all the recipes that accept it, and a class
// has the sum of its members'.
fn Patterns.popularity(self) -> List<Int> {
  var popularity = List.filled(@uses.size, 0)
  for id, count in @uses {
    for item in @numbering.members.at(id) { popularity[item] += count }
  }

  for class in 0..@numbering.first_item {
    popularity[class] = @numbering.members.at(class).sum(item => popularity[item])
  }

  popularity
}

pub spec fn Patterns.has(self, pattern: PatternId) -> Bool { @records.all.has(pattern) }

// A pattern starts here, unless this is the end.
pub spec fn Patterns.is_start(self, pattern: PatternId) -> Bool {
  @has(pattern) or pattern == @end()
}

pub spec fn Patterns.shape_of(self, pattern: PatternId) -> Shape {
  @records.all.get(pattern)?.shape else 0
}

pub spec fn Patterns.recipe_of(self, pattern: PatternId) -> Int {
  @records.all.get(pattern)?.made.recipe else 0
}

pub spec fn Patterns.slots_of(self, pattern: PatternId) -> [Id] { @records.slots_of(pattern) }

// The pattern takes these items, which lie in this shape.
pub spec fn Patterns.matches(self, pattern: PatternId, shape: Shape, items: [Id]) -> Bool {
  claim if result {
    @has(pattern) and pattern < no_pattern and @slots_of(pattern).size == items.size
  }

  @has(pattern)
    and if @shapes.has_shapeless(@shape_of(pattern)) {
      @numbering.take_in_any_order(@slots_of(pattern), items)
    } else {
      @shape_of(pattern) == shape and @numbering.take_in_place(@slots_of(pattern), items)
    }
}

// By the game's own recipes and classes, the recipe at this position accepts the grid.
pub spec fn Patterns.accepts(self, recipe: Int, grid: Grid) -> Bool {
  @recipes.get(recipe) is some(declared) and accepts(@numbering.declared, declared.pattern, grid)
}

// This is the first pattern that takes the items, or `no_pattern` if none does.
pub spec fn Patterns.is_first_match(self, first: PatternId, shape: Shape, items: [Id]) -> Bool {
  (first == no_pattern or @matches(first, shape, items)) and every pattern: PatternId {
    if @matches(pattern, shape, items) { first <= pattern }
  }
}

// The pattern's recipe outranks all the others that accept the grid. With `no_pattern`, none does.
pub spec fn Patterns.wins(self, pattern: PatternId, grid: Grid) -> Bool {
  opaque

  if pattern == no_pattern {
    return every recipe in 0..@recipes.size { not @accepts(recipe, grid) }
  }

  @records.all.get(pattern) is some(record)
    and @accepts(record.made.recipe, grid)
    and record.made.product == @recipes[record.made.recipe].product
    and every other in 0..@recipes.size {
      other == record.made.recipe
        or not @accepts(other, grid)
        or outranks(@recipes, record.made.recipe, other)
    }
}

pub fn Patterns.end(self) -> PatternId { @records.end() }

pub fn Patterns.made_by(self, pattern: PatternId) -> Match { @records.made_by(pattern) }

pub fn Patterns.shape(self, pattern: PatternId) -> Shape { @records.shape(pattern) }

// Returns a pattern's ingredients, given how many its shape has.
pub inline fn Patterns.slots(self, pattern: PatternId, size: Size) -> [Id] {
  @records.slots(pattern, size)
}

pub fn Patterns.prefetch(self, pattern: PatternId) { @records.prefetch(pattern) }

// Goes through the patterns in order, and gives each with its shape and its ingredients.
pub type Walk { pub readonly patterns: read Patterns, pub readonly upcoming: PatternId }
  claim @patterns.is_start(@upcoming)

pub inline fn Patterns.walk(self) -> Walk { Walk { patterns: self, upcoming: 0 } }

pub Walk is Iterator {
  inline fn next(edit self) -> (PatternId, Shape, [Id])? {
    pattern = @upcoming
    if pattern >= @patterns.end() { return none }
    shape = @patterns.shape(pattern)
    slots = @patterns.slots(pattern, @patterns.shapes.size(shape))
    @upcoming = @patterns.records.after(pattern, slots.size)
    (pattern, shape, slots)
  }
}

// These patterns are all of one recipe.
pub spec fn are_ways(ways: [PatternId], patterns: Patterns) -> Bool {
  ways.size > 0 and every own in ways {
    patterns.has(own) and patterns.recipe_of(own) == patterns.recipe_of(ways[0])
  }
}

// And that recipe has no others.
pub spec fn are_all_ways(ways: [PatternId], patterns: Patterns) -> Bool {
  are_ways(ways, patterns) and every other: PatternId {
    if patterns.has(other) and patterns.recipe_of(other) == patterns.recipe_of(ways[0]) {
      ways.has(other)
    }
  }
}

// Visits each recipe's patterns, which are its *ways*, best recipe first.
pub inline fn Patterns.each_recipe(self, visit: fn([PatternId])) {
  var ways = List<PatternId>()
  spec var first: PatternId = 0
  for (pattern, _, slots) in @walk() {
    invariant starts_a_recipe(self, first) and is_run(ways, self, first, _rest.upcoming)

    ways.push(pattern)
    next = @records.after(pattern, slots.size)
    if next < @end() and @made_by(next).recipe == @made_by(pattern).recipe { continue }

    proof ways_come_together(self)
    prove are_all_ways(ways, self)
    visit(ways)
    ways.clear()
    spec first = next
  }
}
