// Judges the candidates for a grid's hints, and keeps a hint for each recipe that's one item away.

part proofs/shortlist

import ./grid { Cell, Grid, Item, in_reading_order, same_shape }
import ./hints { Change, Hint, are_good }
import ./index { Arrangement, Index, Tester, ids_of }
import ./ingredients { Ingredient }
import ./neighbors { Neighbor, are_neighbors }
import ./numbering { Id }
import ./pairing { pair_up }
import ./patterns { slots_are_listed }
import ./records { PatternId, no_pattern }
import ./recipes { Match }
import ./proofs/steps { Step, mended_pairing_works, position_for, step_works, works }

// A grid's items, the cells that they're in, its first empty cell, and how many hints are wanted.
pub type Query {
  pub readonly index: read Index,
  pub readonly placed: read Arrangement,
  pub readonly cells: [Cell],
  empty_cell: Cell?,
  pub readonly limit: Size,
  pub readonly grid: ProofOnly<Grid>,
  pub readonly items: ProofOnly<List<Item>>,
}
  claim @limit > 0
  claim @grid.holds(@cells, @items)
    and in_reading_order(@cells)
    and @index.is_arranged(@placed, @items)
  claim if @empty_cell is some(cell) { @grid.contains(cell) and @grid.at(cell.x, cell.y) is none }

pub inline fn Query.new(
  index: Index,
  placed: Arrangement,
  cells: [Cell],
  empty_cell: Cell?,
  limit: Size,
  grid: ProofOnly<Grid>,
  items: ProofOnly<List<Item>>,
) -> Query {
  proved require limit > 0
  proved require grid.holds(cells, items)
    and in_reading_order(cells)
    and index.is_arranged(placed, items)
  proved require if empty_cell is some(cell) {
    grid.contains(cell) and grid.at(cell.x, cell.y) is none
  }

  Query { index, placed, cells, empty_cell, limit, grid, items }
}

pub spec fn Query.has(self, neighbor: Neighbor) -> Bool {
  neighbor.is_true(@index.patterns.shapes, @grid, @cells)
}

pub spec fn Query.has_all(self, neighbors: [Neighbor]) -> Bool {
  are_neighbors(neighbors, @index.patterns.shapes, @grid, @cells)
}

// The pattern, if it is one, has the neighbor's shape.
pub spec fn Query.is_from(self, pattern: PatternId, neighbor: Neighbor) -> Bool {
  @has(neighbor)
    and (pattern >= @index.patterns.end()
      or (@index.patterns.has(pattern) and @index.patterns.shape_of(pattern) == neighbor.shape))
}

// Takes a query's candidates, best first.
pub trait Collector {
  spec asked(self) -> Query

  // Judges a candidate, and returns false if no later one could change the hints.
  offer(edit self, pattern: PatternId, neighbor: Neighbor) -> Bool
    proved require @asked().is_from(pattern, neighbor)
    claim identical(@asked(), (old self).asked())
}

// The hints so far, and what's known of the last pattern that gave one or accepted the grid.
pub type Shortlist {
  pub readonly query: read Query,
  pub readonly hints: List<Hint> = [],
  last_shapeless: PatternId = no_pattern,
  recipe: Int = -1,
  order: Order = accepted,
}
  claim are_good(@hints, @query.index.patterns, @query.grid, @query.limit)

// Of several ways to finish a shaped recipe, the first with the lowest of these is hinted at.
type Order = Int

// The Order of a pattern that needs no change, whose recipe gets no hint.
const accepted = -1

pub inline fn Shortlist.new(query: Query) -> Shortlist { Shortlist { query } }

pub inline fn Shortlist.is_full(self) -> Bool { @hints.size == @query.limit }

pub inline fn Shortlist.into_hints(take self) -> List<Hint> { @hints }

pub inline fn Shortlist.reserve(edit self, count: Size) {
  @hints.reserve_exact(min(@query.limit, count))
}

pub inline fn Shortlist.push(edit self, made: Match, cell: Cell, change: Change) {
  proved require not @is_full()
  proved require works(
    Hint { recipe: made.recipe, product: made.product, cell, change },
    @query.index.patterns,
    @query.grid,
  )

  if @hints.is_empty() { @reserve(16) }
  @hints.push(Hint { recipe: made.recipe, product: made.product, cell, change })
}

pub Shortlist is Collector {
  spec fn asked(self) -> Query { @query }

  inline fn offer(edit self, pattern: PatternId, neighbor: Neighbor) -> Bool {
    if neighbor.is_shapeless {
      @offer_shapeless(pattern, neighbor)
    } else {
      @offer_shaped(pattern, neighbor)
    }
  }
}

// A recipe may come again, in another place or pose, so its hint isn't final until the next one.
inline fn Shortlist.offer_shaped(edit self, pattern: PatternId, neighbor: Neighbor) -> Bool {
  proved require @query.is_from(pattern, neighbor) and not neighbor.is_shapeless

  claim identical(@query, old @query)

  made = @query.index.patterns.made_by(pattern)
  if @is_full() and made.recipe != @recipe { return false }

  (order, cell, change) = @query.shaped_change(pattern, neighbor) else return true
  if made.recipe == @recipe {
    if order >= @order { return true }
    @hints.pop()
  }

  (@recipe, @order) = (made.recipe, order)
  if order != accepted { @push(made, cell, change) }
  true
}

inline fn Query.shaped_change(
  self,
  pattern: PatternId,
  neighbor: Neighbor,
) -> (Order, Cell, Change)? {
  proved require @is_from(pattern, neighbor)
    and @index.patterns.has(pattern)
    and not neighbor.is_shapeless

  claim if result is some((_, cell, change)) { @finishes(pattern, cell, change) }

  proof unfold neighbor.is_true(@index.patterns.shapes, @grid, @cells)
  proof slots_are_listed(@index.patterns, pattern)
  (is_larger, is_smaller) = (neighbor.relation is :larger, neighbor.relation is :smaller)
  slots = @index.patterns.slots(pattern, @cells.size + neighbor.relation.growth())
  tester = Tester.new(@index, @placed)
  gap = neighbor.gap
  var misses = 0, wrong = 0
  for at in 0..@cells.size - Int(is_smaller) {
    invariant 0 <= misses <= Int(neighbor.relation is :same) and 0 <= wrong
    invariant every done in 0..at {
      (misses == 1 and done == wrong) or @lines_up(slots, neighbor, done)
    }

    is_after = at >= gap.items_before
    fits = tester.takes(slots[at + Int(is_after & is_larger)], at + Int(is_after & is_smaller))
    prove fits == @lines_up(slots, neighbor, at)
    if fits { continue }
    (misses, wrong) = (misses + 1, at)
    if misses > Int(neighbor.relation is :same) { return none }
  }

  (order, cell, change) = if is_smaller {
    (gap.items_before, gap.cell, Change.remove)
  } else if is_larger {
    (
      Int(neighbor.shape) * slots.size + gap.items_before,
      gap.cell,
      Change.add(@original(slots[gap.items_before])),
    )
  } else {
    (if misses == 0 { accepted } else { 0 }, @cells[wrong], Change.replace(@original(slots[wrong])))
  }

  proof lined_up_works(self, pattern, neighbor, Step {
    at: if neighbor.relation is :same { wrong } else { gap.items_before },
    cell,
    change,
  })

  (order, cell, change)
}

// Most candidates are for the smallest grids, so those get their own copies of the code.
simd fn Shortlist.offer_shapeless(edit self, pattern: PatternId, neighbor: Neighbor) -> Bool {
  proved require @query.is_from(pattern, neighbor) and neighbor.is_shapeless

  claim identical(@query, old @query)

  if @is_full() { return false }
  if replace(edit @last_shapeless, pattern) == pattern { return true }

  proof unfold neighbor.is_true(@query.index.patterns.shapes, @query.grid, @query.cells)
  item_count = @query.cells.size
  size = item_count + neighbor.relation.growth()
  found = match (size, item_count) {
    (2, 1) => @query.leftovers(pattern, 2, 1)
    (1, 2) => @query.leftovers(pattern, 1, 2)
    (2, 2) => @query.leftovers(pattern, 2, 2)
    (3, 3) => @query.leftovers(pattern, 3, 3)
    else => @query.leftovers(pattern, size, item_count)
  }

  if found is some((cell, change)) { @push(@query.index.patterns.made_by(pattern), cell, change) }
  not @is_full()
}

// A shapeless recipe is one item away if pairing leaves one slot over, one item, or one of each.
inline fn Query.leftovers(
  self,
  pattern: PatternId,
  size: Size,
  item_count: Size,
) -> (Cell, Change)? {
  proved require item_count == @cells.size and item_count - 1 <= size <= item_count + 1

  claim if @is_shapeless(pattern, size) and result is some((cell, change)) {
    @finishes(pattern, cell, change)
  }

  slots = @index.patterns.slots(pattern, size)
  tester = Tester.new(@index, @placed)
  pairs = max(size, item_count) - 1
  pairing = try pair_up(size, item_count, size - pairs, (slot, at) => tester.takes(slots[slot], at))
  if pairing.count != pairs { return none }

  // This is the item to take off the grid, unless one is only to be added.
  at = if size > item_count { 0 } else { pairing.unused else panic("an item is left over") }
  cell = if size > item_count { try @empty_cell } else { @cells[at] }
  change: Change = if size < item_count {
    :remove
  } else {
    wanted = @original(slots[pairing.unmet else panic("a slot is left over")])
    if size > item_count { :add(wanted) } else { :replace(wanted) }
  }

  proof if @is_shapeless(pattern, size) {
    (patterns, ids) = (@index.patterns, ids_of(@placed.items))
    step = Step {
      at: if size > item_count { position_for(@cells, cell) } else { at },
      cell,
      change,
    }

    slots_are_listed(patterns, pattern)
    if size >= item_count { is_the_only_gap(pairing.item_of, pairing.unmet else 0) }

    prove step.is_on(@grid, @cells)
    mended_pairing_works(
      step,
      @hint_for(pattern, cell, change),
      patterns,
      pattern,
      @grid,
      @cells,
      @items,
      ids,
      pairing.item_of,
    )
  }

  (cell, change)
}

fn Query.original(self, id: Id) -> Ingredient { @index.patterns.numbering.originals[id] }
