// Bitsets indexed by cell and item, and the search that intersects them.
//
// Patterns are compiled in groups, whose members all have the same number of ingredients. A *slot*
// is a position in that list of ingredients, which in a shaped group stands for a cell. A group is
// cut into blocks that fit in a Bits, and each slot of each block is a *column*. An item's *row*
// has, for each column, the patterns that accept the item there.

import ./bits { Bits, PackedBits }
import ./catalog { Catalog, RowId }
import ./ingredients { Class, Ingredient }

// A recipe's place in order of priority. The lowest rank wins.
pub type Rank = u32

// Patterns that are searched together, in order of rank.
pub type Group {
  pub readonly slot_count: Size,
  pub readonly ranks: List<Rank>,
  ingredients: List<Ingredient>,
  first_column: Size,
}

pub fn Group.new(slot_count: Size) -> Group {
  Group { slot_count, ranks: [], ingredients: [], first_column: 0 }
}

pub fn Group.push(edit self, rank: Rank, ingredients: [Ingredient]) {
  require ingredients.size == @slot_count
  require if @ranks.last() is some(last) { last <= rank }

  @ranks.push(rank)
  @ingredients.extend(ingredients)
}

// Returns the ingredients of the pattern at a position, by slot.
pub fn Group.pattern(self, position: Int) -> [Ingredient] {
  @ingredients[position * @slot_count..(position + 1) * @slot_count]
}

pub type Index { pub readonly catalog: Catalog, rows: List<PackedBits>, column_count: Size }

pub fn Index.new(take catalog: Catalog) -> Index {
  rows = List.filled(catalog.row_count, PackedBits.new())
  Index { catalog, rows, column_count: 0 }
}

// Compiles a group that has all of its patterns.
pub fn Index.add(edit self, edit group: Group) {
  group.first_column = @column_count
  for start in 0..group.ranks.size by bits.capacity {
    for slot in 0..group.slot_count {
      column = u32(@column_count)
      @column_count += 1
      for number in 0..min(bits.capacity, group.ranks.size - start) {
        ingredient = group.pattern(start + number)[slot]
        for row in @catalog.rows_to_write(ingredient) { @rows[row].append(column, number) }
      }
    }
  }
}

// What a search asks about one slot of one block. It only cares about the `wanted` patterns.
pub type Probe { pub readonly slot: Size, column: u32, wanted: read Bits }

// Adds the patterns that any of these rows has in the probe's slot to `found`.
pub fn Index.look_up(self, rows: [RowId], probe: Probe, edit found: Bits) {
  for row in rows { @rows[row].add_to(edit found, probe.column, probe.wanted) }
}

// Looks up whole ingredients. A class takes the rows of all its members, so its answers are kept.
pub type Overlaps { known: Map<(u32, Class), Bits> }

pub fn Overlaps.new() -> Overlaps { Overlaps { known: Map() } }

// Adds the patterns that accept any of the ingredient's items in the probe's slot to `found`.
pub fn Overlaps.look_up(
  edit self,
  index: Index,
  ingredient: Ingredient,
  probe: Probe,
  edit found: Bits,
) {
  match ingredient {
    :item(_) => index.look_up(index.catalog.lookup(ingredient).rows, probe, edit found)
    :class(class) => found.unite(@known.get_or_insert_by((probe.column, class), () => {
      index.overlapping(ingredient, probe.column)
    }))
  }
}

fn Index.overlapping(self, ingredient: Ingredient, column: u32) -> Bits {
  var found = Bits.empty(), everything = Bits.empty()
  everything.fill(bits.capacity)
  for row in @catalog.lookup(ingredient).rows { @rows[row].add_to(edit found, column, everything) }
  found
}

// How many of a pattern's slots a search may leave unsatisfied.
pub type Tolerance = exact | one_miss

// Visits the positions of the patterns whose slots are satisfied, in order, for as long as `visit`
// returns true. For each probe, `satisfied` has to add the patterns that are satisfied in its slot.
pub fn Group.search(
  self,
  tolerance: Tolerance,
  satisfied: fn(Probe, edit Bits),
  visit: fn(Int) -> Bool,
) {
  var candidates = Bits.empty(), perfect = Bits.empty(), found = Bits.empty()
  var first_column = @first_column
  for start in 0..@ranks.size by bits.capacity {
    count = min(bits.capacity, @ranks.size - start)
    candidates.fill(count)
    if tolerance is :one_miss { perfect.fill(count) }
    for slot in 0..@slot_count {
      found.clear()
      satisfied(Probe { slot, column: u32(first_column + slot), wanted: candidates }, edit found)
      candidates.intersect(found)

      // A pattern that has missed no slot so far can afford to miss this one.
      if tolerance is :one_miss {
        candidates.unite(perfect)
        perfect.intersect(found)
      }

      if candidates.is_empty() { break }
    }

    while candidates.pop_first() is some(number) {
      if not visit(start + number) { return }
    }

    first_column += @slot_count
  }
}
