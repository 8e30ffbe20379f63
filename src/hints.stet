// Finds the recipes that are one item away from a grid.
//
// Each shape that's within one cell of the grid's is searched, and gives its candidates best first.
// Those are merged with the anchored ones and judged in that order, so a limit ends the work early.
// If the anchors have too many, all the candidates come from the sieve instead.

part proofs/hints

import ./anchors { ShapeFilter }
import ./bitsets { column_count, row_for }
import ./grid {
  Cell, Frame, Grid, Item, Mask, extent, first_empty_cell, frame_cell, frame_of, frame_size,
  in_reading_order, mask_cells, occupied, same_shape,
}
import ./groups { Cursor }
import ./index { Arrangement, Index, Tester, Tray, ids_of }
import ./ingredients { Ingredient }
import ./numbering { Id }
import ./ones { bits_are_these, bits_of }
import ./pairing { pair_up }
import ./patterns { Patterns, slots_are_listed }
import ./records { PatternId, no_pattern }
import ./recipes { Match }
import ./shapes { Shape, no_shape }
import ./sieve { CodeSet, Probe, Sieve, all_codes }
import ./proofs/steps { Step, mended_pairing_works, position_for, step_works, works }

// What to do to a cell. Any item that will do for the ingredient completes the recipe.
pub type Change = add(Ingredient) | replace(Ingredient) | remove

// After this change to this cell, the recipe accepts the grid. Another may still outrank it.
pub data Hint { recipe: Size, product: Item, cell: Cell, change: Change }

// How a shape differs from the grid's.
type Relation = larger | same | smaller | shapeless

// The search of one shape. For a larger one, `at` is the slot that has no item, and for a smaller
// one, the item that has no slot. Either is in `cell`. For a shapeless one, `at` is its size.
type Source {
  cursor: Cursor,
  next: PatternId = no_pattern,
  relation: Relation,
  at: Size = 0,
  cell: Cell = Cell { x: 0, y: 0 },
}

fn Source.new(
  shape: Shape,
  relation: Relation,
  at: Size = 0,
  cell: Cell = Cell { x: 0, y: 0 },
) -> Source {
  Source { cursor: Cursor.new(shape), relation, at, cell }
}

// The hints all work, and there are no more than were asked for.
pub spec fn are_good(hints: [Hint], patterns: Patterns, grid: Grid, limit: Size) -> Bool {
  hints.size <= limit and every hint in hints { works(hint, patterns, grid) }
}

// The sieve, if that's what the sources read, and each item's codes there.
type Sifting { sieve: read Sieve, codes: [CodeSet] }

type Query {
  index: read Index,
  placed: read Arrangement,
  cells: [Cell],
  empty_cell: Cell?,
  sifting: Sifting? = none,
  grid: ProofOnly<Grid>,
  items: ProofOnly<List<Item>>,
}
  claim @sifting is not some(sifting) or identical(sifting.sieve.patterns, @index.patterns)
  claim @grid.holds(@cells, @items)
    and in_reading_order(@cells)
    and @index.is_arranged(@placed, @items)
  claim if @empty_cell is some(cell) { @grid.contains(cell) and @grid.at(cell.x, cell.y) is none }

pub simd fn find_hints(index: Index, grid: Grid, limit: Size) -> List<Hint> {
  claim are_good(result, index.patterns, grid, limit)

  if limit == 0 { return [] }

  frame = frame_of(grid) else return hints_on_any_grid(index, grid, limit)
  item_count = frame.filled.count_ones()
  empty_cell = first_empty_cell(grid)
  var sources = [Source.new(no_shape, :same); max_sources]
  var cells = [Cell { x: 0, y: 0 }; frame_size]
  var count = list_neighbors(index.patterns, grid, frame, edit sources, edit cells)
  each_other_source(
    index,
    index.patterns.shapes.of_mask(frame.filled),
    item_count,
    empty_cell,
    source => {
      invariant 0 <= count <= max_sources
        and are_true(sources[..count], index.patterns, grid, mask_cells(frame.filled))

      sources[count] = source
      count += 1
    },
  )

  if count == 0 { return [] }
  var tray = Tray.new()
  if not index.arrange_frame(frame, edit tray) { return hints_on_any_grid(index, grid, limit) }
  placed = tray.placed()
  query = Query {
    index,
    placed,
    cells: cells[..item_count],
    empty_cell,
    grid: proof_only(grid),
    items: proof_only(frame.item_list()),
  }

  query.run(edit sources[..count], limit)
}

// A small grid has one for each cell, one for its own shape, and three shapeless ones.
const max_sources = frame_size + 4

// Lists a small grid's filled cells, and the shapes that filling or emptying one would make.
// Returns how many of those there are.
inline fn list_neighbors(
  patterns: Patterns,
  grid: Grid,
  frame: Frame,
  edit sources: [Source; max_sources],
  edit cells: [Cell; frame_size],
) -> Int {
  proved require grid.is_small()

  spec filled = mask_cells(frame.filled)
  spec bits = bits_of(frame.filled)

  claim 0 <= result <= frame_size and are_true(sources[..result], patterns, grid, filled)
  claim filled.size <= frame_size and cells[..filled.size] == filled

  // On an empty grid every cell is as good as the first.
  usable = if frame.filled == 0 { extent(grid) & 1 } else { extent(grid) }
  var count = 0, earlier = 0
  for at in 0..frame_size {
    invariant 0 <= count <= at and are_true(sources[..count], patterns, grid, filled)
    invariant 0 <= earlier <= min(at, bits.size)
      and every slot, bit in bits { (slot < earlier) == (bit < at) }
    invariant every slot in 0..earlier { cells[slot] == filled[slot] }

    bit = u16(1) << at
    shape = patterns.shapes.of_mask(frame.filled ^ bit)
    is_filled = (frame.filled & bit) != 0
    prove is_filled == has_bit(frame.filled, at)
      and ((usable & bit) == 0 or has_bit(extent(grid), at))
    proof toggling(frame.filled, at, earlier)
    source = Source.new(shape, if is_filled { :smaller } else { :larger }, earlier, frame_cell(at))
    is_wanted = (shape != no_shape) & ((usable & bit) != 0)
    prove not is_wanted or source.is_true(patterns, grid, filled)
    sources[count] = source
    count += Int(is_wanted)
    cells[earlier] = frame_cell(at)
    earlier += Int(is_filled)
  }

  count
}

fn hints_on_any_grid(index: Index, grid: Grid, limit: Size) -> List<Hint> {
  proved require limit > 0

  claim are_good(result, index.patterns, grid, limit)

  (cells, items) = occupied(grid)
  empty_cell = first_empty_cell(grid)
  var sources = list_sources(index, grid, cells, empty_cell)
  if sources.is_empty() { return [] }
  crate = index.arrange(items)
  placed = crate.placed()
  query = Query {
    index,
    placed,
    cells,
    empty_cell,
    grid: proof_only(grid),
    items: proof_only(items),
  }

  query.run(edit sources, limit)
}

fn list_sources(index: Index, grid: Grid, cells: [Cell], empty_cell: Cell?) -> List<Source> {
  claim are_true(result, index.patterns, grid, cells)

  shapes = index.patterns.shapes
  var sources = List<Source>()
  each_other_source(index, shapes.find(cells), cells.size, empty_cell, source => {
    invariant are_true(sources, index.patterns, grid, cells)

    sources.push(source)
  })

  shapes.each_larger(cells, (shape, slot, cell) => {
    invariant are_true(sources, index.patterns, grid, cells)

    if grid.contains(cell) { sources.push(Source.new(shape, :larger, slot, cell)) }
  })

  shapes.each_smaller(cells, (shape, at) => {
    invariant are_true(sources, index.patterns, grid, cells)

    sources.push(Source.new(shape, :smaller, at, cells[at]))
  })

  sources
}

// Visits the grid's own shape, and the sizes of shapeless pattern that one change could reach.
inline fn each_other_source(
  index: Index,
  own: Shape,
  item_count: Int,
  empty_cell: Cell?,
  visit: fn(Source),
) {
  if own != no_shape { visit(Source.new(own, :same)) }
  for size in item_count - 1..=item_count + Int(empty_cell is not none) {
    shape = index.patterns.shapes.shapeless(size)
    if shape != no_shape { visit(Source.new(shape, :shapeless, size)) }
  }
}

inline fn Query.run(self, edit sources: [Source], limit: Size) -> List<Hint> {
  proved require @has_all(sources) and limit > 0

  claim are_good(result, @index.patterns, @grid, limit)

  if @index.sieve is some(sieve) and @is_crowded(sieve, sources) {
    codes = @index.codes_of(sieve, @placed.items)
    return Query { ..self, sifting: Sifting { sieve, codes } }.merge(edit sources, limit)
  }

  @merge(edit sources, limit)
}

// Returns whether the anchors would take longer than the sieve.
fn Query.is_crowded(self, sieve: Sieve, sources: [Source]) -> Bool {
  @placed.anchors.sum(anchor => @index.anchors.near_count(anchor, @cells.size))
    > 4 * sources.sum(source => sieve.cost(source.cursor.shape))
}

simd fn Query.merge(self, edit sources: [Source], limit: Size) -> List<Hint> {
  proved require @has_all(sources) and limit > 0

  claim are_good(result, @index.patterns, @grid, limit)

  var anchored = if @sifting is none { @anchored(sources) } else { [] }
  var live = 0, list = Shortlist { limit }
  if @cells.size == 1 {
    swaps = @index.swaps.size
    list.hints.reserve_exact(min(limit, swaps + swaps / 4))
  }

  for at in 0..sources.size {
    if @sifting is none
        and not @index.near.has_room(
          sources[at].cursor.shape,
          @placed.plain_count - Int(@may_leave_item(sources[at])),
        ) {
      continue
    }

    @advance(edit sources[at])
    if sources[at].next != no_pattern {
      sources.swap(live, at)
      live += 1
    }
  }

  loop {
    invariant @has_all(sources) and @is_good(list) and list.limit == limit
    invariant every pattern in anchored { @index.patterns.is_start(pattern) }

    // Finds the source with the best candidate, and how far it can go before another has a better.
    var lead = 0, best = no_pattern, second = no_pattern
    for at, source in sources[..live] {
      lead = if source.next < best { at } else { lead }
      (best, second) = (min(best, source.next), min(second, max(best, source.next)))
    }

    while anchored.last() is some(pattern) and pattern <= best {
      if not @offer_anchored(edit list, sources, pattern) { return list.hints }
      anchored.pop()
    }

    if best == no_pattern { return list.hints }

    last = min(second, anchored.last() else (no_pattern - 1))
    if not @offer_up_to(edit list, edit sources[lead], last) { return list.hints }
  }
}

// Each `offer` judges candidates, and returns false once the list is full.
inline fn Query.offer_up_to(
  self,
  edit list: Shortlist,
  edit source: Source,
  last: PatternId,
) -> Bool {
  proved require @has(source) and @is_good(list)

  claim @has(source) and @keeps(list, old list)

  if source.relation is :shapeless and source.at == 1 and @cells.size == 1 {
    return @offer_swaps(edit list, edit source, last)
  }

  while source.next <= last {
    has_room = if source.relation is :shapeless {
      @offer_shapeless(edit list, source.next, source)
    } else {
      @offer_shaped(edit list, source.next, source)
    }

    if not has_room { return false }
    @advance(edit source)
  }

  true
}

simd fn Query.offer_swaps(
  self,
  edit list: Shortlist,
  edit source: Source,
  last: PatternId,
) -> Bool {
  proved require @has(source)
    and @is_good(list)
    and source.relation is :shapeless
    and source.at == 1
    and @cells.size == 1

  claim @has(source) and @keeps(list, old list)

  (item, cell) = (@placed.items[0].item, @cells[0])
  rest = @index.swaps[list.swaps_offered..]
  var count = 0
  for swap in rest {
    invariant @keeps(list, old list)

    if swap.pattern > last or list.hints.size == list.limit { break }
    count += 1
    if @index.profiles.accepts(swap.id, item) { continue }
    proof unfold swap.is_of(@index.patterns)
    proof mended_pairing_works(
      Step { at: 0, cell, change: :replace(swap.ingredient) },
      Hint {
        recipe: swap.made.recipe,
        product: swap.made.product,
        cell,
        change: :replace(swap.ingredient),
      },
      @index.patterns,
      swap.pattern,
      @grid,
      @cells,
      @items,
      ids_of(@placed.items),
      [none],
    )
    list.push(swap.made, cell, :replace(swap.ingredient))
  }

  list.swaps_offered += count
  proof if rest.get(count) is some(next) {
    unfold next.is_of(@index.patterns)
    unfold is_related(
      @index.patterns, @grid, @cells, source.cursor.shape, source.relation, source.at, source.cell,
    )
  }

  source.next = rest.get(count)?.pattern else no_pattern
  list.hints.size < list.limit
}

inline fn Query.offer_anchored(
  self,
  edit list: Shortlist,
  sources: [Source],
  pattern: PatternId,
) -> Bool {
  proved require @has_all(sources) and @is_good(list) and @index.patterns.is_start(pattern)

  claim @keeps(list, old list)

  shape = @index.patterns.shape(pattern)
  for source in sources {
    if source.cursor.shape != shape { continue }
    if source.relation is :shapeless { return @offer_shapeless(edit list, pattern, source) }
    if not @offer_shaped(edit list, pattern, source) { return false }

    // Only a larger or a smaller shape can line up with the grid in several ways.
    if source.relation is :same { break }
  }

  true
}

// Returns the anchored candidates, best last.
inline fn Query.anchored(self, sources: [Source]) -> List<PatternId> {
  claim every pattern in result { @index.patterns.is_start(pattern) }

  var shapes = ShapeFilter.new(), found = List<PatternId>()
  for anchor in @placed.anchors { @index.anchors.prefetch_near(anchor, @cells.size) }
  for source in sources { shapes.add(source.cursor.shape) }
  for anchor in @placed.anchors {
    invariant every other in found { @index.patterns.is_start(other) }

    @index.anchors.each_near(anchor, @cells.size, @placed.tally, shapes, pattern => {
      @index.patterns.prefetch(pattern)
      found.push(pattern)
    })
  }

  found.sort_with((a, b) => a > b)
  found
}

inline fn Query.advance(self, edit source: Source) {
  claim if @has(old source) { @has(source) }

  if @sifting is some(sifting) { return sifting.advance(edit source) }

  if source.cursor.is_drained() { @search(edit source) }
  source.next = @index.near.pop(edit source.cursor)
  @index.patterns.prefetch(source.next)
}

fn Sifting.advance(self, edit source: Source) {
  claim source == Source { ..old source, cursor: source.cursor, next: source.next }
    and source.cursor.shape == old source.cursor.shape
  claim source.next == no_pattern or @sieve.members_of(source.cursor.shape).has(source.next)

  var sets = @codes.list()
  if source.relation is :larger { sets.insert(source.at, all_codes) }
  if source.relation is :smaller { sets.remove(source.at) }
  probe = Probe {
    sets,
    is_any_order: source.relation is :shapeless,
    misses: Int(source.relation is :same | :shapeless),
  }

  source.next = @sieve.next(edit source.cursor, probe, no_pattern)
}

simd fn Query.search(self, edit source: Source) {
  claim source == Source { ..old source, cursor: source.cursor }
    and source.cursor.shape == old source.cursor.shape

  near = @index.near
  items = @placed.items
  gap = source.at
  edit cursor = source.cursor
  match source.relation {
    :same => near.search<8>(
      edit cursor,
      items.size,
      1,
      false,
      at => row_for(items[at].kind, at, items.size),
    )
    :larger | :smaller => {
      extra = Int(source.relation is :smaller)
      near.search<4>(edit cursor, items.size - extra, 0, false, at => {
        is_after = Int(at >= gap)
        row_for(
          items[at + (is_after & extra)].kind,
          at + (is_after & ~extra),
          items.size + 1 - 2 * extra,
        )
      })
    }
    :shapeless => {
      columns = column_count(source.at, is_shapeless: true)
      near.search<8>(edit cursor, items.size, Int(source.at <= items.size), true, at => {
        row_for(items[at].kind, items[at].repeats, columns)
      })
    }
  }
}

// Returns whether a source's hints take an item off the grid.
fn Query.may_leave_item(self, source: Source) -> Bool {
  (source.relation is not :larger) & (source.at <= @cells.size)
}

// The hints so far, and what's known of the last pattern that gave one or accepted the grid.
type Shortlist {
  limit: Size,
  hints: List<Hint> = [],
  last_shapeless: PatternId = no_pattern,
  swaps_offered: Size = 0,
  recipe: Int = -1,
  order: Order = accepted,
}

// Of several ways to finish a shaped recipe, the first with the lowest of these is hinted at.
type Order = Int

// The Order of a pattern that needs no change, whose recipe gets no hint.
const accepted = -1

inline fn Shortlist.push(edit self, made: Match, cell: Cell, change: Change) {
  if @hints.is_empty() { @hints.reserve(min(@limit, 16)) }
  @hints.push(Hint { recipe: made.recipe, product: made.product, cell, change })
}

// A recipe may come again, in another place or pose, so its hint isn't final until the next one.
simd fn Query.offer_shaped(self, edit list: Shortlist, pattern: PatternId, source: Source) -> Bool {
  proved require @is_from(pattern, source) and source.relation is not :shapeless and @is_good(list)

  claim @keeps(list, old list)

  made = @index.patterns.made_by(pattern)
  if list.hints.size == list.limit and made.recipe != list.recipe { return false }

  (order, cell, change) = @shaped_change(pattern, source) else return true
  if made.recipe == list.recipe {
    if order >= list.order { return true }
    list.hints.pop()
  }

  (list.recipe, list.order) = (made.recipe, order)
  if order != accepted { list.push(made, cell, change) }
  true
}

inline fn Query.shaped_change(self, pattern: PatternId, source: Source) -> (Order, Cell, Change)? {
  proved require @is_from(pattern, source)
    and @index.patterns.has(pattern)
    and source.relation is not :shapeless

  claim if result is some((_, cell, change)) { @finishes(pattern, cell, change) }

  proof unfold is_related(
    @index.patterns, @grid, @cells, source.cursor.shape, source.relation, source.at, source.cell,
  )
  proof slots_are_listed(@index.patterns, pattern)
  (is_larger, is_smaller) = (source.relation is :larger, source.relation is :smaller)
  slots = @index.patterns.slots(pattern, @cells.size + Int(is_larger) - Int(is_smaller))
  tester = Tester.new(@index, @placed)
  var misses = 0, wrong = 0
  for at in 0..@cells.size - Int(is_smaller) {
    invariant 0 <= misses <= Int(source.relation is :same) and 0 <= wrong
    invariant every done in 0..at {
      (misses == 1 and done == wrong) or @lines_up(slots, source, done)
    }

    is_after = at >= source.at
    fits = tester.takes(slots[at + Int(is_after & is_larger)], at + Int(is_after & is_smaller))
    prove fits == @lines_up(slots, source, at)
    misses += Int(not fits)
    wrong = if fits { wrong } else { at }
    if misses > Int(source.relation is :same) { return none }
  }

  (order, cell, change) = if is_smaller {
    (source.at, source.cell, Change.remove)
  } else if is_larger {
    (
      Int(source.cursor.shape) * slots.size + source.at,
      source.cell,
      Change.add(@original(slots[source.at])),
    )
  } else {
    (if misses == 0 { accepted } else { 0 }, @cells[wrong], Change.replace(@original(slots[wrong])))
  }

  proof lined_up_works(self, pattern, source, Step {
    at: if source.relation is :same { wrong } else { source.at },
    cell,
    change,
  })

  (order, cell, change)
}

// Most candidates are for the smallest grids, so those get their own copies of the code.
simd fn Query.offer_shapeless(
  self,
  edit list: Shortlist,
  pattern: PatternId,
  source: Source,
) -> Bool {
  proved require @is_from(pattern, source) and source.relation is :shapeless and @is_good(list)

  claim @keeps(list, old list)

  if list.hints.size == list.limit { return false }
  if replace(edit list.last_shapeless, pattern) == pattern { return true }

  proof unfold is_related(
    @index.patterns, @grid, @cells, source.cursor.shape, source.relation, source.at, source.cell,
  )
  found = match (source.at, @cells.size) {
    (2, 1) => @leftovers(pattern, 2, 1)
    (1, 2) => @leftovers(pattern, 1, 2)
    (2, 2) => @leftovers(pattern, 2, 2)
    (3, 3) => @leftovers(pattern, 3, 3)
    else => @leftovers(pattern, source.at, @cells.size)
  }

  if found is some((cell, change)) { list.push(@index.patterns.made_by(pattern), cell, change) }
  list.hints.size < list.limit
}

// A shapeless recipe is one item away if pairing leaves one slot over, one item, or one of each.
inline fn Query.leftovers(
  self,
  pattern: PatternId,
  size: Size,
  item_count: Size,
) -> (Cell, Change)? {
  proved require item_count == @cells.size and item_count - 1 <= size <= item_count + 1

  claim if @is_shapeless(pattern, size) and result is some((cell, change)) {
    @finishes(pattern, cell, change)
  }

  slots = @index.patterns.slots(pattern, size)
  tester = Tester.new(@index, @placed)
  pairs = max(size, item_count) - 1
  pairing = try pair_up(size, item_count, size - pairs, (slot, at) => tester.takes(slots[slot], at))
  if pairing.count != pairs { return none }

  // This is the item to take off the grid, unless one is only to be added.
  at = if size > item_count { 0 } else { pairing.unused else panic("an item is left over") }
  cell = if size > item_count { try @empty_cell } else { @cells[at] }
  change: Change = if size < item_count {
    :remove
  } else {
    wanted = @original(slots[pairing.unmet else panic("a slot is left over")])
    if size > item_count { :add(wanted) } else { :replace(wanted) }
  }

  proof if @is_shapeless(pattern, size) {
    (patterns, ids) = (@index.patterns, ids_of(@placed.items))
    step = Step {
      at: if size > item_count { position_for(@cells, cell) } else { at },
      cell,
      change,
    }

    slots_are_listed(patterns, pattern)
    if size >= item_count { is_the_only_gap(pairing.item_of, pairing.unmet else 0) }

    prove step.is_on(@grid, @cells)
    mended_pairing_works(
      step,
      @hint_for(pattern, cell, change),
      patterns,
      pattern,
      @grid,
      @cells,
      @items,
      ids,
      pairing.item_of,
    )
  }

  (cell, change)
}

fn Query.original(self, id: Id) -> Ingredient { @index.patterns.numbering.originals[id] }
