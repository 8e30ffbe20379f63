// The searches that hints use.

part of book

// What a grid holds, in reading order: each item, its cell, and its rows in the index.
type Arrangement {
  cells: List<Cell>,
  items: List<Item>,
  rows: List<[RowId]>,
  // Positions in those lists: all of them, and one for each kind of item.
  rarest_first: List<Size>,
  kinds: List<Size>,
}

fn Book.arrangement(self, grid: Grid) -> Arrangement {
  (cells, items) = occupied(grid)
  var rows = List<[RowId]>(), popularities = List<Int>()
  rows.reserve(items.size)
  popularities.reserve(items.size)
  for item in items {
    lookup = @index.catalog.lookup(:item(item))
    rows.push(lookup.rows)
    popularities.push(lookup.popularity)
  }

  kinds = positions(items.size).into_filtered(at => not items[..at].has(items[at]))
  Arrangement { cells, items, rows, rarest_first: by_popularity(popularities), kinds }
}

// How the placed items line up with a shape's slots. The shape may have a slot that no item is in,
// or the item at some position may be outside it.
type Alignment = same_shape | empty_slot(Size) | extra_item(Size)

fn Alignment.slot_of(self, at: Size) -> Size? {
  match self {
    :same_shape => at
    :empty_slot(empty) => if at < empty { at } else { at + 1 }
    :extra_item(extra) => if at < extra { at } else if at > extra { at - 1 } else { none }
  }
}

// Undoes `slot_of`.
fn Alignment.item_in(self, slot: Size) -> Int {
  match self {
    :same_shape => slot
    :empty_slot(empty) => if slot < empty { slot } else { slot - 1 }
    :extra_item(extra) => if slot < extra { slot } else { slot + 1 }
  }
}

// Visits the patterns that accept the items in their slots.
fn Book.search_shaped(
  self,
  group: Group,
  placed: Arrangement,
  alignment: Alignment,
  misses: Misses,
  visit: fn(Int) -> Bool,
) {
  var slots = List<Size>()
  slots.reserve(placed.items.size)
  for at in placed.rarest_first {
    if alignment.slot_of(at) is some(slot) { slots.push(slot) }
  }

  group.search(
    slots,
    misses,
    (probe, edit found) => {
      @index.look_up(placed.rows[alignment.item_in(probe.slot)], probe, edit found)
    },
    (slot, ingredient) => @classes.accepts(ingredient, placed.items[alignment.item_in(slot)]),
    visit,
  )
}

// Visits the patterns that may be able to pair this many ingredients with items, which can leave at
// most one of each over. The bitsets can't tell if an item counts twice, so `pair_up` has to
// decide.
fn Book.search_shapeless(
  self,
  group: Group,
  placed: Arrangement,
  pairs: Int,
  visit: fn(Int) -> Bool,
) {
  item_rows = placed.rarest_first.map(at => placed.rows[at])
  group.search(
    positions(group.slot_count),
    group.slot_count - pairs,
    (probe, edit found) => {
      for at in placed.kinds { @index.look_up(placed.rows[at], probe, edit found) }
    },
    (_, ingredient) => placed.kinds.any(at => @classes.accepts(ingredient, placed.items[at])),
    visit,
    Screen { index: @index, items: item_rows, misses: placed.items.size - pairs },
  )
}

// Gives as many ingredients as possible an item of their own, and returns how many got one.
fn Book.pair_up(self, edit matching: Matching, ingredients: [Ingredient], items: [Item]) -> Int {
  claim matching.item_of.size == ingredients.size
  claim if result == ingredients.size {
    every slot, ingredient in ingredients {
      matching.item_of[slot] is some(at)
        and at < items.size
        and @classes.accepts(ingredient, items[at])
    }
  }

  matching.solve(
    ingredients.size,
    items.size,
    (slot, at) => @classes.accepts(ingredients[slot], items[at]),
  )
}
