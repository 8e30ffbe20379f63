// Bitsets indexed by cell and item, and the search that intersects them.
//
// Patterns are compiled in groups, whose members all have the same number of ingredients. A *slot*
// is a position in that list of ingredients, which in a shaped group stands for a cell. A group is
// cut into blocks that fit in a Bits, and each slot of each block is a *column*. An item's *row*
// has, for each column, the patterns that accept the item there. A shapeless block has one more
// column, of the patterns that accept the item in any slot.

import ./bits { Bits, PackedBits }
import ./catalog { Catalog, RowId }
import ./ingredients { Class, Ingredient }

// With this few candidates, comparing their ingredients is quicker than reading more bitsets.
const few = 2

// A recipe's place in order of priority. The lowest rank wins.
pub type Rank = u32

// Patterns that are searched together, in order of rank.
pub type Group {
  pub readonly slot_count: Size,
  is_shapeless: Bool,
  pub readonly ranks: List<Rank>,
  ingredients: List<Ingredient>,
  first_column: Size,
}

pub fn Group.new(slot_count: Size, is_shapeless: Bool = false) -> Group {
  Group { slot_count, is_shapeless, ranks: [], ingredients: [], first_column: 0 }
}

pub fn Group.push(edit self, rank: Rank, ingredients: [Ingredient]) {
  require ingredients.size == @slot_count
  require if @ranks.last() is some(last) { last <= rank }

  @ranks.push(rank)
  @ingredients.extend(ingredients)
}

// Returns the ingredients of the pattern at a position, by slot.
pub fn Group.pattern(self, position: Int) -> [Ingredient] {
  @ingredients[position * @slot_count..(position + 1) * @slot_count]
}

pub type Index { pub readonly catalog: Catalog, rows: List<PackedBits>, column_count: Size }

pub fn Index.new(take catalog: Catalog) -> Index {
  rows = List.filled(catalog.row_count, PackedBits.new())
  Index { catalog, rows, column_count: 0 }
}

// Compiles a group that has all of its patterns. A search never reads the bitsets of a tiny one.
pub fn Index.add(edit self, edit group: Group) {
  if group.ranks.size <= few { return }

  group.first_column = @column_count
  for start in 0..group.ranks.size by bits.capacity {
    end = min(start + bits.capacity, group.ranks.size)
    for slot in 0..group.slot_count {
      for at in start..end { @mark(slot, at - start, group.pattern(at)[slot]) }
    }

    if group.is_shapeless {
      for at in start..end {
        for ingredient in group.pattern(at) { @mark(group.slot_count, at - start, ingredient) }
      }
    }

    @column_count += group.columns_per_block()
  }
}

fn Group.columns_per_block(self) -> Int { @slot_count + Int(@is_shapeless) }

// Records a use of an ingredient, by its column and its pattern's number within the newest block.
fn Index.mark(edit self, column: Size, number: Int, ingredient: Ingredient) {
  for row in @catalog.rows_to_write(ingredient) {
    @rows[row].append(u32(@column_count + column), number)
  }
}

// What a search asks about one slot of one block. It only cares about the `wanted` patterns.
pub type Probe { pub readonly slot: Size, column: u32, wanted: read Bits }

// Adds the patterns that any of these rows has in the probe's slot to `found`.
pub fn Index.look_up(self, rows: [RowId], probe: Probe, edit found: Bits) {
  for row in rows { @rows[row].add_to(edit found, probe.column, probe.wanted) }
}

// How many slots a pattern may fail in, and still be found.
pub type Misses = Int where 0 <= it <= 1

// A quick first test for a shapeless group. It lets a search skip the patterns that have no use for
// more than `misses` of these items, which are given by their rows, and best rarest first.
pub data Screen { index: read Index, items: [[RowId]], misses: Misses }

// Visits the positions of the patterns that pass a test in these slots, in order, for as long as
// `visit` returns true. It's fastest if the slot that the fewest pass comes first.
//
// The test comes in two forms, which have to agree. `look_up` adds all the patterns that pass in a
// probe's slot, and `passes` judges one slot's ingredient.
pub fn Group.search(
  self,
  slots: [Size],
  misses: Misses,
  look_up: fn(Probe, edit Bits),
  passes: fn(Size, Ingredient) -> Bool,
  visit: fn(Int) -> Bool,
  screen: Screen? = none,
) {
  require screen is none or @is_shapeless

  var sieve = Sieve {}, first_column = @first_column
  for start in 0..@ranks.size by bits.capacity {
    sieve.candidates.fill(min(bits.capacity, @ranks.size - start))
    if screen is some(uses) {
      _ = sieve.sift(uses.items.size, uses.misses, (step, wanted, edit found) => {
        probe = Probe { slot: @slot_count, column: u32(first_column + @slot_count), wanted }
        uses.index.look_up(uses.items[step], probe, edit found)
      })
    }

    done = sieve.sift(slots.size, misses, (step, wanted, edit found) => {
      look_up(
        Probe { slot: slots[step], column: u32(first_column + slots[step]), wanted },
        edit found,
      )
    })

    while sieve.candidates.pop_first() is some(number) {
      may_miss = misses == 1 and sieve.perfect.has(number)
      if not passes_in(@pattern(start + number), slots[done..], may_miss, passes) { continue }
      if not visit(start + number) { return }
    }

    first_column += @columns_per_block()
  }
}

// The patterns of one block that are still in the running.
type Sieve {
  candidates: Bits = Bits.empty(),
  // If a miss is allowed, these are the candidates that haven't had one.
  perfect: Bits = Bits.empty(),
  found: Bits = Bits.empty(),
}

// Intersects the candidates with what each step looks up, until few are left. Returns how many
// steps it took.
fn Sieve.sift(
  edit self,
  step_count: Size,
  misses: Misses,
  look_up: fn(Size, Bits, edit Bits),
) -> Size {
  if misses == 1 { @perfect = @candidates }
  for step in 0..step_count {
    if @candidates.has_at_most(few) { return step }

    @found.clear()
    look_up(step, @candidates, edit @found)
    @candidates.intersect(@found)
    if misses == 1 {
      @candidates.unite(@perfect)
      @perfect.intersect(@found)
    }
  }

  step_count
}

fn passes_in(
  pattern: [Ingredient],
  slots: [Size],
  may_miss: Bool,
  passes: fn(Size, Ingredient) -> Bool,
) -> Bool {
  var has_spare = may_miss
  for slot in slots {
    if passes(slot, pattern[slot]) { continue }
    if not has_spare { return false }
    has_spare = false
  }

  true
}
