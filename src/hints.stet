// Finds the recipes that are one item away from a grid.

part of book

// What to do to a cell. Any item that will do for the ingredient completes the recipe.
pub type Change = add(Ingredient) | replace(Ingredient) | remove

// After this change to this cell, the recipe accepts the grid. Another may still outrank it.
pub data Hint { recipe: Size, product: Item, cell: Cell, change: Change }

// Returns a hint for each recipe that doesn't accept the grid, but would if one cell were changed.
// They're in order of priority. A nearly empty grid can have thousands, so it's quicker to ask for
// only the first few, with `limit`.
pub fn Book.hints(self, grid: Grid, limit: Size? = none) -> List<Hint> {
  placed = @arrangement(grid)
  var found = Shortlist { limit }
  @shaped_additions(edit found, placed, grid)
  @shaped_replacements(edit found, placed)
  @shaped_removals(edit found, placed)
  @shapeless_changes(edit found, placed, grid)
  found.settle()
  found.entries.map(entry => {
    Match { recipe, product } = @by_rank[entry.rank]
    Hint { recipe, product, cell: entry.cell, change: entry.change }
  })
}

fn Book.shaped_additions(self, edit found: Shortlist, placed: Arrangement, grid: Grid) {
  @shapes.each_larger(placed.cells, (shape, hole, cell) => {
    if not grid.contains(cell) { return }

    group = @shaped[shape]
    @search_shaped(group, placed, :empty_slot(hole), misses: 0, position => {
      found.offer(group.ranks[position], cell, :add(group.pattern(position)[hole]))
      found.has_room_after(group.ranks[position])
    })
  })
}

fn Book.shaped_replacements(self, edit found: Shortlist, placed: Arrangement) {
  shape = @shapes.find(placed.cells)
  group = @shaped[shape]
  @search_shaped(group, placed, :same_shape, misses: 1, position => {
    pattern = group.pattern(position)
    if @wrong_slot(pattern, placed) is some(slot) and not @mirror_accepts(group, position, placed) {
      found.offer(group.ranks[position], placed.cells[slot], :replace(pattern[slot]))
    }

    found.has_room_after(group.ranks[position])
  })
}

fn Book.wrong_slot(self, pattern: [Ingredient], placed: Arrangement) -> Int? {
  for slot, ingredient in pattern {
    if not @classes.accepts(ingredient, placed.items[slot]) { return slot }
  }

  none
}

// Returns whether the recipe's other layout accepts the items as they are.
fn Book.mirror_accepts(self, group: Group, position: Int, placed: Arrangement) -> Bool {
  [position - 1, position + 1].any(other => {
    group.ranks.get(other) == group.ranks[position]
      and @wrong_slot(group.pattern(other), placed) is none
  })
}

fn Book.shaped_removals(self, edit found: Shortlist, placed: Arrangement) {
  @shapes.each_smaller(placed.cells, (shape, extra) => {
    group = @shaped[shape]
    @search_shaped(group, placed, :extra_item(extra), misses: 0, position => {
      found.offer(group.ranks[position], placed.cells[extra], :remove)
      found.has_room_after(group.ranks[position])
    })
  })
}

fn Book.shapeless_changes(self, edit found: Shortlist, placed: Arrangement, grid: Grid) {
  item_count = placed.items.size
  empty_cell = first_empty_cell(grid)
  largest = if empty_cell is none { item_count } else { item_count + 1 }
  var matching = Matching.new()
  for slot_count in item_count - 1..=largest {
    group = @shapeless.get(slot_count) else continue

    // A recipe is one item away if pairing leaves one ingredient over, one item, or one of each.
    pairs = max(slot_count, item_count) - 1
    @search_shapeless(group, placed, pairs, position => {
      pattern = group.pattern(position)
      if @pair_up(edit matching, pattern, placed.items) == pairs {
        (cell, change) = change_for(matching, pattern, placed, empty_cell)
        found.offer(group.ranks[position], cell, change)
      }

      found.has_room_after(group.ranks[position])
    })
  }
}

// Returns the change that deals with what a matching has left over.
fn change_for(
  matching: Matching,
  pattern: [Ingredient],
  placed: Arrangement,
  empty_cell: Cell?,
) -> (Cell, Change) {
  unmet = matching.item_of.find_where(item => item is none)
  unused = matching.slot_of.find_where(slot => slot is none)
  match (unmet, unused) {
    (some(slot), some(at)) => (placed.cells[at], :replace(pattern[slot]))
    (some(slot), none) =>
      (empty_cell else panic("a full grid skips larger recipes"), :add(pattern[slot]))
    (none, some(at)) => (placed.cells[at], :remove)
    (none, none) => panic("a recipe that's one item away leaves something over")
  }
}

// The best hints that have been found so far.
type Shortlist {
  limit: Size?,
  entries: List<Entry> = [],
  // Once there are enough hints, the worst rank among them.
  cutoff: Rank? = none,
}

type Entry { rank: Rank, cell: Cell, change: Change }

fn Shortlist.offer(edit self, rank: Rank, cell: Cell, change: Change) {
  @entries.push(Entry { rank, cell, change })
  if @limit is some(limit) and @entries.size >= 2 * limit { @settle() }
}

// Returns whether a recipe of a worse rank than this could still make the list.
fn Shortlist.has_room_after(self, rank: Rank) -> Bool {
  if @cutoff is some(cutoff) { rank < cutoff } else { true }
}

// Puts the entries in order, and drops those over the limit. A recipe may have been found in
// several ways, and keeps the first.
fn Shortlist.settle(edit self) {
  @entries.sort_by_int(entry => entry.rank)
  @entries.dedup_by(entry => entry.rank)
  if @limit is some(limit) and @entries.size >= limit {
    @entries.truncate(limit)
    @cutoff = @entries.last()?.rank
  }
}
