// Finds the recipes that are one item away from a grid.
//
// Each shape that's within one cell of the grid's is searched, and gives its candidates best first.
// Those are merged with the anchored ones and judged in that order, so a limit ends the work early.
// If the anchors have too many, all the candidates come from the sieve instead.

part proofs/hints

import ./anchors { ShapeFilter }
import ./bitsets { column_count, row_for }
import ./grid {
  Cell, Grid, Item, first_empty_cell, frame_of, frame_size, in_reading_order, occupied, same_shape,
}
import ./groups { Cursor }
import ./index { Arrangement, Index, Tester, Tray, ids_of }
import ./ingredients { Ingredient }
import ./neighbors {
  Neighbor, list_frame_neighbors, max_frame_neighbors, neighbors_of, no_neighbor,
}
import ./numbering { Id }
import ./pairing { pair_up }
import ./patterns { Patterns, slots_are_listed }
import ./records { PatternId, no_pattern }
import ./recipes { Match }
import ./sieve { CodeSet, Probe, Sieve, all_codes }
import ./proofs/steps { Step, mended_pairing_works, position_for, step_works, works }

// What to do to a cell. Any item that will do for the ingredient completes the recipe.
pub type Change = add(Ingredient) | replace(Ingredient) | remove

// After this change to this cell, the recipe accepts the grid. Another may still outrank it.
pub data Hint { recipe: Size, product: Item, cell: Cell, change: Change }

// The search of one neighbor's group, and its next candidate.
type Source { neighbor: read Neighbor, cursor: Cursor, next: PatternId = no_pattern }

inline fn Source.new(neighbor: Neighbor) -> Source {
  Source { neighbor, cursor: Cursor.new(neighbor.shape) }
}

// The hints all work, and there are no more than were asked for.
pub spec fn are_good(hints: [Hint], patterns: Patterns, grid: Grid, limit: Size) -> Bool {
  hints.size <= limit and every hint in hints { works(hint, patterns, grid) }
}

// The sieve, if that's what the sources read, and each item's codes there.
type Sifting { sieve: read Sieve, codes: [CodeSet] }

type Query {
  index: read Index,
  placed: read Arrangement,
  cells: [Cell],
  empty_cell: Cell?,
  sifting: Sifting? = none,
  grid: ProofOnly<Grid>,
  items: ProofOnly<List<Item>>,
}
  claim @sifting is not some(sifting) or identical(sifting.sieve.patterns, @index.patterns)
  claim @grid.holds(@cells, @items)
    and in_reading_order(@cells)
    and @index.is_arranged(@placed, @items)
  claim if @empty_cell is some(cell) { @grid.contains(cell) and @grid.at(cell.x, cell.y) is none }

pub simd fn find_hints(index: Index, grid: Grid, limit: Size) -> List<Hint> {
  claim are_good(result, index.patterns, grid, limit)

  if limit == 0 { return [] }

  frame = frame_of(grid) else return hints_on_any_grid(index, grid, limit)
  item_count = frame.filled.count_ones()
  empty_cell = first_empty_cell(grid)
  var neighbors = [no_neighbor; max_frame_neighbors], cells = [Cell { x: 0, y: 0 }; frame_size]
  (shapes, is_full) = (index.patterns.shapes, empty_cell is none)
  count = list_frame_neighbors(shapes, grid, frame, is_full, edit neighbors, edit cells)
  if count == 0 { return [] }
  var tray = Tray.new()
  if not index.arrange_frame(frame, edit tray) { return hints_on_any_grid(index, grid, limit) }
  placed = tray.placed()
  query = Query {
    index,
    placed,
    cells: cells[..item_count],
    empty_cell,
    grid: proof_only(grid),
    items: proof_only(frame.item_list()),
  }

  query.run(neighbors[..count], limit)
}

fn hints_on_any_grid(index: Index, grid: Grid, limit: Size) -> List<Hint> {
  proved require limit > 0

  claim are_good(result, index.patterns, grid, limit)

  (cells, items) = occupied(grid)
  empty_cell = first_empty_cell(grid)
  neighbors = neighbors_of(index.patterns.shapes, grid, cells, is_full: empty_cell is none)
  if neighbors.is_empty() { return [] }
  crate = index.arrange(items)
  placed = crate.placed()
  query = Query {
    index,
    placed,
    cells,
    empty_cell,
    grid: proof_only(grid),
    items: proof_only(items),
  }

  query.run(neighbors, limit)
}

inline fn Query.run(self, neighbors: [Neighbor], limit: Size) -> List<Hint> {
  proved require (every neighbor in neighbors { @has(neighbor) }) and limit > 0

  claim are_good(result, @index.patterns, @grid, limit)

  var sources = neighbors.map(neighbor => Source.new(neighbor))
  if @index.sieve is some(sieve) and @is_crowded(sieve, sources) {
    codes = @index.codes_of(sieve, @placed.items)
    return Query { ..self, sifting: Sifting { sieve, codes } }.merge(edit sources, limit)
  }

  @merge(edit sources, limit)
}

// Returns whether the anchors would take longer than the sieve.
fn Query.is_crowded(self, sieve: Sieve, sources: [Source]) -> Bool {
  @placed.anchors.sum(anchor => @index.anchors.near_count(anchor, @cells.size))
    > 4 * sources.sum(source => sieve.cost(source.cursor.shape))
}

simd fn Query.merge(self, edit sources: [Source], limit: Size) -> List<Hint> {
  proved require @has_all(sources) and limit > 0

  claim are_good(result, @index.patterns, @grid, limit)

  var anchored = if @sifting is none { @anchored(sources) } else { [] }
  var live = 0, list = Shortlist { limit }
  if @cells.size == 1 {
    swaps = @index.swaps.size
    list.hints.reserve_exact(min(limit, swaps + swaps / 4))
  }

  for at in 0..sources.size {
    if @sifting is none
        and not @index.near.has_room(
          sources[at].cursor.shape,
          @placed.plain_count - Int(sources[at].neighbor.relation is not :larger),
        ) {
      continue
    }

    @advance(edit sources[at])
    if sources[at].next != no_pattern {
      sources.swap(live, at)
      live += 1
    }
  }

  loop {
    invariant @has_all(sources) and @is_good(list) and list.limit == limit
    invariant every pattern in anchored { @index.patterns.is_start(pattern) }

    // Finds the source with the best candidate, and how far it can go before another has a better.
    var lead = 0, best = no_pattern, second = no_pattern
    for at, source in sources[..live] {
      lead = if source.next < best { at } else { lead }
      (best, second) = (min(best, source.next), min(second, max(best, source.next)))
    }

    while anchored.last() is some(pattern) and pattern <= best {
      if not @offer_anchored(edit list, sources, pattern) { return list.hints }
      anchored.pop()
    }

    if best == no_pattern { return list.hints }

    last = min(second, anchored.last() else (no_pattern - 1))
    if not @offer_up_to(edit list, edit sources[lead], last) { return list.hints }
  }
}

// Each `offer` judges candidates, and returns false once the list is full.
inline fn Query.offer_up_to(
  self,
  edit list: Shortlist,
  edit source: Source,
  last: PatternId,
) -> Bool {
  proved require @has_source(source) and @is_good(list)

  claim @has_source(source) and @keeps(list, old list)

  if source.neighbor.is_shapeless and source.neighbor.relation is :same and @cells.size == 1 {
    return @offer_swaps(edit list, edit source, last)
  }

  while source.next <= last {
    has_room = if source.neighbor.is_shapeless {
      @offer_shapeless(edit list, source.next, source.neighbor)
    } else {
      @offer_shaped(edit list, source.next, source.neighbor)
    }

    if not has_room { return false }
    @advance(edit source)
  }

  true
}

simd fn Query.offer_swaps(
  self,
  edit list: Shortlist,
  edit source: Source,
  last: PatternId,
) -> Bool {
  proved require @has_source(source)
    and @is_good(list)
    and source.neighbor.is_shapeless
    and source.neighbor.relation is :same
    and @cells.size == 1

  claim @has_source(source) and @keeps(list, old list)

  (item, cell) = (@placed.items[0].item, @cells[0])
  rest = @index.swaps[list.swaps_offered..]
  var count = 0
  for swap in rest {
    invariant @keeps(list, old list)

    if swap.pattern > last or list.hints.size == list.limit { break }
    count += 1
    if @index.profiles.accepts(swap.id, item) { continue }
    proof unfold swap.is_of(@index.patterns)
    proof mended_pairing_works(
      Step { at: 0, cell, change: :replace(swap.ingredient) },
      Hint {
        recipe: swap.made.recipe,
        product: swap.made.product,
        cell,
        change: :replace(swap.ingredient),
      },
      @index.patterns,
      swap.pattern,
      @grid,
      @cells,
      @items,
      ids_of(@placed.items),
      [none],
    )
    list.push(swap.made, cell, :replace(swap.ingredient))
  }

  list.swaps_offered += count
  proof if rest.get(count) is some(next) {
    unfold next.is_of(@index.patterns)
    unfold source.neighbor.is_true(@index.patterns.shapes, @grid, @cells)
  }

  source.next = rest.get(count)?.pattern else no_pattern
  list.hints.size < list.limit
}

inline fn Query.offer_anchored(
  self,
  edit list: Shortlist,
  sources: [Source],
  pattern: PatternId,
) -> Bool {
  proved require @has_all(sources) and @is_good(list) and @index.patterns.is_start(pattern)

  claim @keeps(list, old list)

  shape = @index.patterns.shape(pattern)
  for source in sources {
    if source.cursor.shape != shape { continue }
    if source.neighbor.is_shapeless { return @offer_shapeless(edit list, pattern, source.neighbor) }
    if not @offer_shaped(edit list, pattern, source.neighbor) { return false }

    // Only a larger or a smaller shape can line up with the grid in several ways.
    if source.neighbor.relation is :same { break }
  }

  true
}

// Returns the anchored candidates, best last.
inline fn Query.anchored(self, sources: [Source]) -> List<PatternId> {
  claim every pattern in result { @index.patterns.is_start(pattern) }

  var shapes = ShapeFilter.new(), found = List<PatternId>()
  for anchor in @placed.anchors { @index.anchors.prefetch_near(anchor, @cells.size) }
  for source in sources { shapes.add(source.cursor.shape) }
  for anchor in @placed.anchors {
    invariant every other in found { @index.patterns.is_start(other) }

    @index.anchors.each_near(anchor, @cells.size, @placed.tally, shapes, pattern => {
      @index.patterns.prefetch(pattern)
      found.push(pattern)
    })
  }

  found.sort_with((a, b) => a > b)
  found
}

inline fn Query.advance(self, edit source: Source) {
  claim if @has_source(old source) { @has_source(source) }

  if @sifting is some(sifting) { return sifting.advance(edit source) }

  if source.cursor.is_drained() { @search(edit source.cursor, source.neighbor) }
  source.next = @index.near.pop(edit source.cursor)
  @index.patterns.prefetch(source.next)
}

fn Sifting.advance(self, edit source: Source) {
  claim source == Source { ..old source, cursor: source.cursor, next: source.next }
    and source.cursor.shape == old source.cursor.shape
  claim source.next == no_pattern or @sieve.members_of(source.cursor.shape).has(source.next)

  neighbor = source.neighbor
  var sets = @codes.list()
  if not neighbor.is_shapeless {
    if neighbor.relation is :larger { sets.insert(neighbor.gap.items_before, all_codes) }
    if neighbor.relation is :smaller { sets.remove(neighbor.gap.items_before) }
  }

  misses = Int(neighbor.is_shapeless or neighbor.relation is :same)
  probe = Probe { sets, is_any_order: neighbor.is_shapeless, misses }
  source.next = @sieve.next(edit source.cursor, probe, no_pattern)
}

simd fn Query.search(self, edit cursor: Cursor, neighbor: Neighbor) {
  claim cursor.shape == old cursor.shape

  (near, items) = (@index.near, @placed.items)
  size = items.size + neighbor.relation.growth()
  if neighbor.is_shapeless {
    columns = column_count(size, is_shapeless: true)
    near.search<8>(edit cursor, items.size, Int(neighbor.relation is not :larger), true, at => {
      row_for(items[at].kind, items[at].repeats, columns)
    })
  } else if neighbor.relation is :same {
    near.search<8>(edit cursor, items.size, 1, false, at => row_for(items[at].kind, at, items.size))
  } else {
    // After the gap, a smaller shape skips an item, and a larger one skips a slot.
    (gap, extra) = (neighbor.gap.items_before, Int(neighbor.relation is :smaller))
    near.search<4>(edit cursor, items.size - extra, 0, false, at => {
      is_after = Int(at >= gap)
      row_for(items[at + (is_after & extra)].kind, at + (is_after & ~extra), size)
    })
  }
}

// The hints so far, and what's known of the last pattern that gave one or accepted the grid.
type Shortlist {
  limit: Size,
  hints: List<Hint> = [],
  last_shapeless: PatternId = no_pattern,
  swaps_offered: Size = 0,
  recipe: Int = -1,
  order: Order = accepted,
}

// Of several ways to finish a shaped recipe, the first with the lowest of these is hinted at.
type Order = Int

// The Order of a pattern that needs no change, whose recipe gets no hint.
const accepted = -1

inline fn Shortlist.push(edit self, made: Match, cell: Cell, change: Change) {
  if @hints.is_empty() { @hints.reserve(min(@limit, 16)) }
  @hints.push(Hint { recipe: made.recipe, product: made.product, cell, change })
}

// A recipe may come again, in another place or pose, so its hint isn't final until the next one.
simd fn Query.offer_shaped(
  self,
  edit list: Shortlist,
  pattern: PatternId,
  neighbor: Neighbor,
) -> Bool {
  proved require @is_from(pattern, neighbor) and not neighbor.is_shapeless and @is_good(list)

  claim @keeps(list, old list)

  made = @index.patterns.made_by(pattern)
  if list.hints.size == list.limit and made.recipe != list.recipe { return false }

  (order, cell, change) = @shaped_change(pattern, neighbor) else return true
  if made.recipe == list.recipe {
    if order >= list.order { return true }
    list.hints.pop()
  }

  (list.recipe, list.order) = (made.recipe, order)
  if order != accepted { list.push(made, cell, change) }
  true
}

inline fn Query.shaped_change(
  self,
  pattern: PatternId,
  neighbor: Neighbor,
) -> (Order, Cell, Change)? {
  proved require @is_from(pattern, neighbor)
    and @index.patterns.has(pattern)
    and not neighbor.is_shapeless

  claim if result is some((_, cell, change)) { @finishes(pattern, cell, change) }

  proof unfold neighbor.is_true(@index.patterns.shapes, @grid, @cells)
  proof slots_are_listed(@index.patterns, pattern)
  (is_larger, is_smaller) = (neighbor.relation is :larger, neighbor.relation is :smaller)
  slots = @index.patterns.slots(pattern, @cells.size + Int(is_larger) - Int(is_smaller))
  tester = Tester.new(@index, @placed)
  var misses = 0, wrong = 0
  for at in 0..@cells.size - Int(is_smaller) {
    invariant 0 <= misses <= Int(neighbor.relation is :same) and 0 <= wrong
    invariant every done in 0..at {
      (misses == 1 and done == wrong) or @lines_up(slots, neighbor, done)
    }

    is_after = at >= neighbor.gap.items_before
    fits = tester.takes(slots[at + Int(is_after & is_larger)], at + Int(is_after & is_smaller))
    prove fits == @lines_up(slots, neighbor, at)
    misses += Int(not fits)
    wrong = if fits { wrong } else { at }
    if misses > Int(neighbor.relation is :same) { return none }
  }

  (order, cell, change) = if is_smaller {
    (neighbor.gap.items_before, neighbor.gap.cell, Change.remove)
  } else if is_larger {
    (
      Int(neighbor.shape) * slots.size + neighbor.gap.items_before,
      neighbor.gap.cell,
      Change.add(@original(slots[neighbor.gap.items_before])),
    )
  } else {
    (if misses == 0 { accepted } else { 0 }, @cells[wrong], Change.replace(@original(slots[wrong])))
  }

  proof lined_up_works(self, pattern, neighbor, Step {
    at: if neighbor.relation is :same { wrong } else { neighbor.gap.items_before },
    cell,
    change,
  })

  (order, cell, change)
}

// Most candidates are for the smallest grids, so those get their own copies of the code.
simd fn Query.offer_shapeless(
  self,
  edit list: Shortlist,
  pattern: PatternId,
  neighbor: Neighbor,
) -> Bool {
  proved require @is_from(pattern, neighbor) and neighbor.is_shapeless and @is_good(list)

  claim @keeps(list, old list)

  if list.hints.size == list.limit { return false }
  if replace(edit list.last_shapeless, pattern) == pattern { return true }

  proof unfold neighbor.is_true(@index.patterns.shapes, @grid, @cells)
  size = @cells.size + neighbor.relation.growth()
  found = match (size, @cells.size) {
    (2, 1) => @leftovers(pattern, 2, 1)
    (1, 2) => @leftovers(pattern, 1, 2)
    (2, 2) => @leftovers(pattern, 2, 2)
    (3, 3) => @leftovers(pattern, 3, 3)
    else => @leftovers(pattern, size, @cells.size)
  }

  if found is some((cell, change)) { list.push(@index.patterns.made_by(pattern), cell, change) }
  list.hints.size < list.limit
}

// A shapeless recipe is one item away if pairing leaves one slot over, one item, or one of each.
inline fn Query.leftovers(
  self,
  pattern: PatternId,
  size: Size,
  item_count: Size,
) -> (Cell, Change)? {
  proved require item_count == @cells.size and item_count - 1 <= size <= item_count + 1

  claim if @is_shapeless(pattern, size) and result is some((cell, change)) {
    @finishes(pattern, cell, change)
  }

  slots = @index.patterns.slots(pattern, size)
  tester = Tester.new(@index, @placed)
  pairs = max(size, item_count) - 1
  pairing = try pair_up(size, item_count, size - pairs, (slot, at) => tester.takes(slots[slot], at))
  if pairing.count != pairs { return none }

  // This is the item to take off the grid, unless one is only to be added.
  at = if size > item_count { 0 } else { pairing.unused else panic("an item is left over") }
  cell = if size > item_count { try @empty_cell } else { @cells[at] }
  change: Change = if size < item_count {
    :remove
  } else {
    wanted = @original(slots[pairing.unmet else panic("a slot is left over")])
    if size > item_count { :add(wanted) } else { :replace(wanted) }
  }

  proof if @is_shapeless(pattern, size) {
    (patterns, ids) = (@index.patterns, ids_of(@placed.items))
    step = Step {
      at: if size > item_count { position_for(@cells, cell) } else { at },
      cell,
      change,
    }

    slots_are_listed(patterns, pattern)
    if size >= item_count { is_the_only_gap(pairing.item_of, pairing.unmet else 0) }

    prove step.is_on(@grid, @cells)
    mended_pairing_works(
      step,
      @hint_for(pattern, cell, change),
      patterns,
      pattern,
      @grid,
      @cells,
      @items,
      ids,
      pairing.item_of,
    )
  }

  (cell, change)
}

fn Query.original(self, id: Id) -> Ingredient { @index.patterns.numbering.originals[id] }
