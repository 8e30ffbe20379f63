// Finds the recipes that are one item away from a grid.
//
// Each shape that's within one cell of the grid's is searched, and gives its candidates best first.
// Those are merged with the anchored ones and judged in that order, so a limit ends the work early.

import ./anchors { Tags }
import ./bitsets { Cursor, column_count, row_for }
import ./grid {
  Cell, Grid, Item, extent, first_empty_cell, frame_cells, frame_of, frame_size, occupied,
}
import ./index { Arrangement, Index, Tray }
import ./ingredients { Ingredient }
import ./pairing { pair_up }
import ./records { PatternId, no_pattern }
import ./recipes { Match }
import ./shapes { Shape, no_shape }

// What to do to a cell. Any item that will do for the ingredient completes the recipe.
pub type Change = add(Ingredient) | replace(Ingredient) | remove

// After this change to this cell, the recipe accepts the grid. Another may still outrank it.
pub data Hint { recipe: Size, product: Item, cell: Cell, change: Change }

// How a shape differs from the grid's.
type Relation = larger | same | smaller | shapeless

// The search of one shape. For a larger one, `at` is the slot that has no item, and for a smaller
// one, the item that has no slot. Either is in `cell`. For a shapeless one, `at` is its size.
type Source {
  cursor: Cursor,
  next: PatternId = no_pattern,
  relation: Relation,
  at: Size = 0,
  cell: Cell = Cell { x: 0, y: 0 },
}

fn Source.new(
  shape: Shape,
  relation: Relation,
  at: Size = 0,
  cell: Cell = Cell { x: 0, y: 0 },
) -> Source {
  Source { cursor: Cursor.new(shape), relation, at, cell }
}

type Query { index: read Index, placed: read Arrangement, cells: [Cell], empty_cell: Cell? }
  claim every one in @placed.items { @index.profiles.has(one.item) }

pub simd fn find_hints(index: Index, grid: Grid, limit: Size) -> List<Hint> {
  if limit == 0 { return [] }

  frame = frame_of(grid) else return hints_on_any_grid(index, grid, limit)
  shapes = index.patterns.shapes
  item_count = frame.filled.count_ones()
  empty_cell = first_empty_cell(grid)
  var sources = [Source.new(no_shape, :same); frame_size + 4], count = 0
  var cells = [Cell { x: 0, y: 0 }; frame_size], earlier = 0

  // On an empty grid every cell is as good as the first.
  usable = if item_count == 0 { extent(grid) & 1 } else { extent(grid) }
  for at in 0..frame_size {
    bit = u16(1) << at
    shape = shapes.of_mask(frame.filled ^ bit)
    is_filled = (frame.filled & bit) != 0
    sources[count] =
      Source.new(shape, if is_filled { :smaller } else { :larger }, earlier, frame_cells[at])
    count += Int((shape != no_shape) & ((usable & bit) != 0))
    cells[earlier] = frame_cells[at]
    earlier += Int(is_filled)
  }

  each_other_source(index, shapes.of_mask(frame.filled), item_count, empty_cell, source => {
    sources[count] = source
    count += 1
  })

  if count == 0 { return [] }
  var tray = Tray.new()
  if not index.arrange_frame(frame, edit tray) { return hints_on_any_grid(index, grid, limit) }
  placed = tray.placed()
  Query { index, placed, cells: cells[..item_count], empty_cell }.run(edit sources[..count], limit)
}

fn hints_on_any_grid(index: Index, grid: Grid, limit: Size) -> List<Hint> {
  (cells, items) = occupied(grid)
  shapes = index.patterns.shapes
  empty_cell = first_empty_cell(grid)
  var sources = List<Source>()
  each_other_source(
    index,
    shapes.find(cells),
    items.size,
    empty_cell,
    source => sources.push(source),
  )
  shapes.each_larger(cells, (shape, slot, cell) => {
    if grid.contains(cell) { sources.push(Source.new(shape, :larger, slot, cell)) }
  })

  shapes.each_smaller(
    cells,
    (shape, at) => sources.push(Source.new(shape, :smaller, at, cells[at])),
  )
  if sources.is_empty() { return [] }
  crate = index.arrange(items)
  placed = crate.placed()
  Query { index, placed, cells, empty_cell }.run(edit sources, limit)
}

// Visits the grid's own shape, and the sizes of shapeless pattern that one change could reach.
inline fn each_other_source(
  index: Index,
  own: Shape,
  item_count: Int,
  empty_cell: Cell?,
  visit: fn(Source),
) {
  if own != no_shape { visit(Source.new(own, :same)) }
  for size in item_count - 1..=item_count + Int(empty_cell is not none) {
    shape = index.patterns.shapes.shapeless(size)
    if shape != no_shape { visit(Source.new(shape, :shapeless, size)) }
  }
}

simd fn Query.run(self, edit sources: [Source], limit: Size) -> List<Hint> {
  var anchored = @anchored(sources), live = 0, list = Shortlist { limit }
  if @cells.size == 1 {
    swaps = @index.swaps.size
    list.hints.reserve_exact(min(limit, swaps + swaps / 4))
  }

  for at in 0..sources.size {
    if not @index.near.has_room(
      sources[at].cursor.shape,
      @placed.plain_count - Int(@may_leave_item(sources[at])),
    ) {
      continue
    }

    @advance(edit sources[at])
    if sources[at].next != no_pattern {
      sources.swap(live, at)
      live += 1
    }
  }

  loop {
    // Finds the source with the best candidate, and how far it can go before another has a better.
    var lead = 0, best = no_pattern, second = no_pattern
    for at, source in sources[..live] {
      lead = if source.next < best { at } else { lead }
      (best, second) = (min(best, source.next), min(second, max(best, source.next)))
    }

    while anchored.last() is some(pattern) and pattern <= best {
      if not @offer_anchored(edit list, sources, pattern) { return list.hints }
      anchored.pop()
    }

    if best == no_pattern { return list.hints }

    last = min(second, anchored.last() else (no_pattern - 1))
    if not @offer_up_to(edit list, edit sources[lead], last) { return list.hints }
  }
}

// Each `offer` judges candidates, and returns false once the list is full.
inline fn Query.offer_up_to(
  self,
  edit list: Shortlist,
  edit source: Source,
  last: PatternId,
) -> Bool {
  if source.relation is :shapeless and source.at == 1 and @cells.size == 1 {
    return @offer_swaps(edit list, edit source, last)
  }

  while source.next <= last {
    has_room = if source.relation is :shapeless {
      @offer_shapeless(edit list, source.next, source.at)
    } else {
      @offer_shaped(edit list, source.next, source)
    }

    if not has_room { return false }
    @advance(edit source)
  }

  true
}

simd fn Query.offer_swaps(
  self,
  edit list: Shortlist,
  edit source: Source,
  last: PatternId,
) -> Bool {
  (item, cell) = (@placed.items[0].item, @cells[0])
  rest = @index.swaps[list.swaps_offered..]
  var count = 0
  for swap in rest {
    if swap.pattern > last or list.hints.size == list.limit { break }
    count += 1
    if @index.profiles.accepts(swap.id, item) { continue }
    list.push(swap.made, cell, :replace(swap.ingredient))
  }

  list.swaps_offered += count
  source.next = rest.get(count)?.pattern else no_pattern
  list.hints.size < list.limit
}

inline fn Query.offer_anchored(
  self,
  edit list: Shortlist,
  sources: [Source],
  pattern: PatternId,
) -> Bool {
  shape = @index.patterns.shape(pattern)
  for source in sources {
    if source.cursor.shape != shape { continue }
    if source.relation is :shapeless { return @offer_shapeless(edit list, pattern, source.at) }
    if not @offer_shaped(edit list, pattern, source) { return false }

    // Only a larger or a smaller shape can line up with the grid in several ways.
    if source.relation is :same { break }
  }

  true
}

// Returns the anchored candidates, best last.
inline fn Query.anchored(self, sources: [Source]) -> List<PatternId> {
  var tags = Tags.new(), found = List<PatternId>()
  for anchor in @placed.anchors { @index.anchors.prefetch_near(anchor, @cells.size) }
  for source in sources { tags.add(source.cursor.shape) }
  for anchor in @placed.anchors {
    @index.anchors.each_near(anchor, @cells.size, @placed.tally, tags, pattern => {
      @index.patterns.prefetch(pattern)
      found.push(pattern)
    })
  }

  found.sort_with((a, b) => a > b)
  found
}

inline fn Query.advance(self, edit source: Source) {
  if source.cursor.is_drained() { @search(edit source) }
  source.next = @index.near.pop(edit source.cursor)
  @index.patterns.prefetch(source.next)
}

simd fn Query.search(self, edit source: Source) {
  near = @index.near
  items = @placed.items
  gap = source.at
  edit cursor = source.cursor
  match source.relation {
    :same => near.search<8>(
      edit cursor,
      items.size,
      1,
      false,
      at => row_for(items[at].kind, at, items.size),
    )
    :larger | :smaller => {
      extra = Int(source.relation is :smaller)
      near.search<4>(edit cursor, items.size - extra, 0, false, at => {
        is_after = Int(at >= gap)
        row_for(
          items[at + (is_after & extra)].kind,
          at + (is_after & ~extra),
          items.size + 1 - 2 * extra,
        )
      })
    }
    :shapeless => {
      columns = column_count(source.at, is_shapeless: true)
      near.search<8>(edit cursor, items.size, Int(source.at <= items.size), true, at => {
        row_for(items[at].kind, items[at].repeats, columns)
      })
    }
  }
}

// Returns whether a source's hints take an item off the grid.
fn Query.may_leave_item(self, source: Source) -> Bool {
  (source.relation is not :larger) & (source.at <= @cells.size)
}

// The hints so far, and what's known of the last pattern that gave one or accepted the grid.
type Shortlist {
  limit: Size,
  hints: List<Hint> = [],
  last_shapeless: PatternId = no_pattern,
  swaps_offered: Size = 0,
  recipe: Int = -1,
  order: Order = accepted,
}

// Of several ways to finish a shaped recipe, the first with the lowest of these is hinted at.
type Order = Int

// The Order of a pattern that needs no change, whose recipe gets no hint.
const accepted = -1

inline fn Shortlist.push(edit self, made: Match, cell: Cell, change: Change) {
  if @hints.is_empty() { @hints.reserve(min(@limit, 16)) }
  @hints.push(Hint { recipe: made.recipe, product: made.product, cell, change })
}

// A recipe may come again, in another place or mirrored, so its hint isn't final until the next
// one.
simd fn Query.offer_shaped(self, edit list: Shortlist, pattern: PatternId, source: Source) -> Bool {
  made = @index.patterns.made_by(pattern)
  if list.hints.size == list.limit and made.recipe != list.recipe { return false }

  (order, cell, change) = @shaped_change(pattern, source) else return true
  if made.recipe == list.recipe {
    if order >= list.order { return true }
    list.hints.pop()
  }

  (list.recipe, list.order) = (made.recipe, order)
  if order != accepted { list.push(made, cell, change) }
  true
}

inline fn Query.shaped_change(self, pattern: PatternId, source: Source) -> (Order, Cell, Change)? {
  (is_larger, is_smaller) = (source.relation is :larger, source.relation is :smaller)
  slots = @index.patterns.slots(pattern, @cells.size + Int(is_larger) - Int(is_smaller))
  var misses = 0, wrong = 0
  for at in 0..@cells.size - Int(is_smaller) {
    is_after = at >= source.at
    fits = @index.profiles.accepts(
      slots[at + Int(is_after & is_larger)],
      @placed.items[at + Int(is_after & is_smaller)].item,
    )
    misses += Int(not fits)
    wrong = if fits { wrong } else { at }
    if misses > Int(source.relation is :same) { return none }
  }

  if is_smaller { return (source.at, source.cell, :remove) }
  if is_larger {
    return (
      Int(source.cursor.shape) * slots.size + source.at,
      source.cell,
      :add(@original(slots[source.at])),
    )
  }

  (if misses == 0 { accepted } else { 0 }, @cells[wrong], :replace(@original(slots[wrong])))
}

// Most candidates are for the smallest grids, so those get their own copies of the code.
simd fn Query.offer_shapeless(self, edit list: Shortlist, pattern: PatternId, size: Size) -> Bool {
  if list.hints.size == list.limit { return false }
  if replace(edit list.last_shapeless, pattern) == pattern { return true }

  found = match (size, @cells.size) {
    (2, 1) => @leftovers(pattern, 2, 1)
    (1, 2) => @leftovers(pattern, 1, 2)
    (2, 2) => @leftovers(pattern, 2, 2)
    (3, 3) => @leftovers(pattern, 3, 3)
    else => @leftovers(pattern, size, @cells.size)
  }

  if found is some((cell, change)) { list.push(@index.patterns.made_by(pattern), cell, change) }
  list.hints.size < list.limit
}

// A shapeless recipe is one item away if pairing leaves one slot over, one item, or one of each.
inline fn Query.leftovers(
  self,
  pattern: PatternId,
  size: Size,
  item_count: Size,
) -> (Cell, Change)? {
  slots = @index.patterns.slots(pattern, size)
  pairs = max(size, item_count) - 1
  pairing = try pair_up(size, item_count, size - pairs, (slot, at) => @takes(slots[slot], at))

  if pairing.count != pairs { return none }
  match (pairing.unmet, pairing.unused) {
    (some(slot), some(at)) => (@cells[at], :replace(@original(slots[slot])))
    (some(slot), none) => (try @empty_cell, :add(@original(slots[slot])))
    (none, some(at)) => (@cells[at], :remove)
    (none, none) => panic("a recipe that's one item away leaves something over")
  }
}

inline fn Query.takes(self, id: u32, at: Int) -> Bool {
  @index.profiles.accepts(id, @placed.items[at].item)
}

fn Query.original(self, id: u32) -> Ingredient { @index.patterns.numbering.originals[id] }
