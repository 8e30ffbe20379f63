// The recipes in compiled form: a record of numbers for each way to lay one out, best rank first.

import ./grid { Item, Mask, frame_side, frame_size }
import ./ingredients { Classes, Ingredient }
import ./numbering { Id, Numbering, nothing }
import ./ones { ones }
import ./recipes { Match, Recipe, layouts }
import ./shapes { Shape, Shapes }

// Where a pattern's record starts. A lower one belongs to a better recipe, or to the same one,
// whose mirror image comes right after it.
pub type PatternId = u32

// Comes after every pattern.
pub const no_pattern: PatternId = u32.max_value()

// A record has its recipe's position, its product and its shape, and then an Id for each slot.
const header_size = 3

pub type Patterns {
  pub readonly numbering: Numbering,
  pub readonly shapes: Shapes,
  // How many times the recipes ask for each ingredient.
  pub readonly uses: List<u32>,
  records: List<u32>,
}
  claim @numbering.is_finished()

// The patterns while recipes are still being added.
type Draft {
  numbering: Numbering,
  shapes: Shapes = Shapes.new(),
  uses: List<u32> = [],
  records: List<u32> = [],
}

// Returns none if a recipe has no ingredients, or uses a class that wasn't declared.
pub fn Patterns.new(recipes: [Recipe], by_rank: [Match], classes: Classes) -> Patterns? {
  var draft = Draft { numbering: Numbering.new(classes, 256 + 4 * recipes.size) }
  var scratch = List<Id>()
  for made in by_rank {
    invariant identical(draft.numbering.declared, classes) and draft.numbering.members.count() == 0

    try draft.add(made, recipes[made.recipe], edit scratch)
  }

  draft.numbering.finish(classes, id => (draft.uses.get(id) else 0) > 0)
  draft.uses.grow_to(draft.numbering.count(), 0)
  draft.shapes.finish()
  draft.records.shrink_to_fit()
  Draft { numbering, shapes, uses, records } = take draft
  var patterns = Patterns { numbering, shapes, uses, records }
  patterns.sort_shapeless_slots()
  patterns
}

fn Draft.add(edit self, made: Match, recipe: Recipe, edit ids: List<Id>) -> ()? {
  ids.clear()
  var mask: Mask? = none
  match recipe.pattern {
    :shapeless(ingredients) => for ingredient in ingredients { ids.push(try @use(ingredient)) }
    :shaped(rows) | :unmirrored(rows) => {
      var filled = 0, is_in_frame = true
      for y, row in rows {
        for x, cell in row {
          ids.push(try @use(cell else continue))
          is_in_frame = is_in_frame and x < frame_side and y < frame_side
          if is_in_frame { filled |= 1 << (y * frame_side + x) }
        }
      }

      if is_in_frame { mask = u16(filled) }
    }
  }

  if ids.is_empty() { return none }

  // A recipe that needs an empty class is left out, since nobody can make it.
  if ids.has(nothing) { return () }

  if recipe.pattern is :shapeless(_) {
    @push(made, @shapes.add_shapeless(ids.size), ids)
  } else if mask is some(filled) {
    @add_small(made, filled, ids, has_mirror: recipe.pattern is :shaped(_))
  } else {
    for layout in layouts(recipe.pattern) {
      slots = layout.ingredients.filter_map(ingredient => @numbering.find(ingredient))
      @push(made, @shapes.add(layout.cells), slots)
    }
  }

  ()
}

inline fn Draft.use(edit self, ingredient: Ingredient) -> Id? {
  id = try @numbering.add(ingredient)
  if id >= @uses.size { @uses.grow_to(@numbering.count(), 0) }
  @uses[id] += 1
  id
}

// Does what `layouts` does, for a pattern that lies in the frame.
fn Draft.add_small(edit self, made: Match, filled: Mask, ids: [Id], has_mirror: Bool) {
  shape = @shapes.add_mask(filled)
  @push(made, shape, ids)
  if not has_mirror { return }

  var frame = [nothing; frame_size], flipped: Mask = 0, slots = [nothing; frame_size]
  for slot, at in ones(filled) {
    opposite = [2, 1, 0, 5, 4, 3, 8, 7, 6][at]
    frame[opposite] = ids[slot]
    flipped |= u16(1) << opposite
  }

  mirror_shape = @shapes.add_mask(flipped)
  var is_different = mirror_shape != shape
  for slot, at in ones(flipped) {
    slots[slot] = frame[at]
    is_different |= frame[at] != ids[slot]
  }

  if is_different { @push(made, mirror_shape, slots[..ids.size]) }
}

fn Draft.push(edit self, made: Match, shape: Shape, slots: [Id]) {
  @records.extend([u32(made.recipe), u32(made.product), shape])
  @records.extend(slots)
}

// Puts each shapeless pattern's least popular ingredient first. Items are paired in this order, so
// it also decides which hint or example is given where several would be right.
fn Patterns.sort_shapeless_slots(edit self) {
  popularity = @popularity()
  var start = 0
  while start < @records.size {
    shape = @shape(u32(start))
    end = start + header_size + @shapes.size(shape)
    if @shapes.is_shapeless(shape) {
      @records[start + header_size..end].sort_by(id => popularity[id])
    }

    start = end
  }
}

// An item's popularity is the number of ingredients in all the recipes that accept it, and a class
// has the sum of its members'.
fn Patterns.popularity(self) -> List<Int> {
  var popularity = List.filled(@uses.size, 0)
  for id, count in @uses {
    for item in @numbering.members.at(id) { popularity[item] += count }
  }

  for class in 0..@numbering.first_item {
    popularity[class] = @numbering.members.at(class).sum(item => popularity[item])
  }

  popularity
}

pub fn Patterns.made_by(self, pattern: PatternId) -> Match {
  Match { recipe: @records[pattern], product: Item(@records[Int(pattern) + 1]) }
}

pub fn Patterns.shape(self, pattern: PatternId) -> Shape { @records[Int(pattern) + 2] }

// Returns a pattern's ingredients, given how many its shape has.
pub inline fn Patterns.slots(self, pattern: PatternId, size: Size) -> [Id] {
  start = Int(pattern) + header_size
  @records[start..start + size]
}

pub fn Patterns.prefetch(self, pattern: PatternId) { @records.prefetch(pattern) }

// Visits the patterns in order, each with its shape and its ingredients.
pub fn Patterns.each(self, visit: fn(PatternId, Shape, [Id])) {
  var pattern: PatternId = 0
  while pattern < @records.size {
    shape = @shape(pattern)
    slots = @slots(pattern, @shapes.size(shape))
    visit(pattern, shape, slots)
    pattern += u32(header_size + slots.size)
  }
}
