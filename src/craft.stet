// Finds the best pattern that accepts a grid.

part proofs/craft

import ./anchors { Clues }
import ./bitsets { column_count, row_for }
import ./proofs/candidates { is_in_bitsets, match_is_offered, match_is_sifted, rows_for }
import ./grid { Cell, Frame, Grid, Item, frame_of, mask_cells, occupied }
import ./groups { Cursor }
import ./index { Arrangement, Index, Placed, Tester, Tray, ids_of, is_best_alone, takes_alone }
import ./numbering { Id, one_order_is_enough }
import ./ones { ones }
import ./pairing { pair_up }
import ./patterns { first_match_wins, match_is_accepted, slots_are_listed }
import ./records { PatternId, no_pattern }
import ./shapes { Shape, no_shape }
import ./sieve { CodeSet, Probe, Sieve }
import ./sieve_choice { should_sift_craft }

// Returns `no_pattern` if none does.
pub simd fn best_pattern(index: Index, grid: Grid) -> PatternId {
  claim index.patterns.wins(result, grid)

  frame = frame_of(grid) else return best_on_any_grid(index, grid)
  shape = index.patterns.shapes.of_mask(frame.filled)
  best = best_in_frame(index, frame, shape) else return best_on_any_grid(index, grid)
  proof first_match_wins(
    index.patterns,
    best,
    shape,
    grid,
    mask_cells(frame.filled),
    frame.item_list(),
    ids_for(index, frame.item_list()),
  )
  best
}

// Returns none if an item is in too many classes for this way of searching.
inline fn best_in_frame(index: Index, frame: Frame, shape: Shape) -> PatternId? {
  proved require index.patterns.shapes.is_found_as(mask_cells(frame.filled), shape)

  claim if result is some(best) {
    index.patterns.is_first_match(best, shape, ids_for(index, frame.item_list()))
  }

  if frame.filled.count_ones() == 1 {
    item = index.patterns.numbering.id_of(frame.items[frame.filled.trailing_zeros()])
    prove every pattern: PatternId {
      index.patterns.matches(pattern, shape, [item]) == takes_alone(index.patterns, pattern, item)
    } by {
      lone_item_has_no_order(index, pattern, shape, mask_cells(frame.filled), item)
    }

    best = index.alone[item]
    proof unfold is_best_alone(index.patterns, item, best)
    return best
  }

  var tray = Tray.new()
  if not index.arrange_frame(frame, edit tray) { return none }
  placed = tray.placed()
  prove ids_of(placed.items) == ids_for(index, frame.item_list())
  Lookup.new(index, placed, shape).best()
}

simd fn best_on_any_grid(index: Index, grid: Grid) -> PatternId {
  claim index.patterns.wins(result, grid)

  (cells, items) = occupied(grid)
  shape = index.patterns.shapes.find(cells)
  best = best_of_any(index, items, shape)
  proof first_match_wins(index.patterns, best, shape, grid, cells, items, ids_for(index, items))
  best
}

// Returns whether a pattern accepts the grid, whatever its rank.
pub fn pattern_accepts(index: Index, pattern: PatternId, grid: Grid) -> Bool {
  claim if result and index.patterns.has(pattern) {
    index.patterns.accepts(index.patterns.recipe_of(pattern), grid)
  }

  (cells, items) = occupied(grid)
  shape = index.patterns.shapes.find(cells)
  crate = index.arrange(items)
  placed = crate.placed()
  is_accepted = Lookup.new(index, placed, shape).fits(pattern)
  proof if is_accepted and index.patterns.has(pattern) {
    match_is_accepted(index.patterns, pattern, shape, grid, cells, items, ids_of(placed.items))
  }

  is_accepted
}

inline fn best_of_any(index: Index, items: [Item], shape: Shape) -> PatternId {
  proved require has_size(index, shape, items.size)

  claim index.patterns.is_first_match(result, shape, ids_for(index, items))

  if shape == no_shape and index.patterns.shapes.shapeless(items.size) == no_shape {
    return no_pattern
  }

  crate = index.arrange(items)
  placed = crate.placed()
  prove ids_of(placed.items) == ids_for(index, items)
  Lookup.new(index, placed, shape).best()
}

spec fn has_size(index: Index, shape: Shape, size: Int) -> Bool {
  shapes = index.patterns.shapes
  shape == no_shape or (shapes.is_shaped(shape) and shapes.cells_of(shape).size == size)
}

// One grid's lookup. `shape` is the grid's own, and `shapeless` is that of the shapeless patterns
// of its size.
type Lookup { index: read Index, placed: read Arrangement, shape: Shape, shapeless: Shape }
  claim @index.has_arranged(@placed) and has_size(@index, @shape, @placed.items.size)
  claim @shapeless == @index.patterns.shapes.shapeless(@placed.items.size)

inline fn Lookup.new(index: Index, placed: Arrangement, shape: Shape) -> Lookup {
  proved require index.has_arranged(placed) and has_size(index, shape, placed.items.size)

  Lookup { index, placed, shape, shapeless: index.patterns.shapes.shapeless(placed.items.size) }
}

inline fn Lookup.best(self) -> PatternId {
  claim @index.patterns.is_first_match(result, @shape, ids_of(@placed.items))

  if @index.sieve is some(sieve)
      and should_sift_craft(@index.anchors, sieve, @placed, @shape, @shapeless) {
    return @best_sifted(sieve)
  }

  // The first anchors are screened now, so that their lists arrive while the bitsets are searched.
  screened = @placed.anchors.first_items(64)
  promising = @screen(screened)
  var best = @best_shapeless(@best_shaped())
  spec from_bitsets = best
  for at in ones(promising) {
    invariant best <= from_bitsets and (best == no_pattern or @is_match(best))
    invariant every done, anchor in screened {
      has_bit(_rest.rest, done) or @beats_anchor(best, anchor)
    }

    best = @best_anchored(screened[at], best)
  }

  for at in screened.size..@placed.anchors.size {
    invariant best <= from_bitsets and (best == no_pattern or @is_match(best))
    invariant every done in 0..at { @beats_anchor(best, @placed.anchors[done]) }

    best = @best_anchored(@placed.anchors[at], best)
  }

  prove every pattern: PatternId {
    if @is_match(pattern) { best <= pattern }
  } by {
    match_is_offered(@index, @placed, (@shape, @shapeless), pattern)
  }

  best
}

fn Lookup.best_sifted(self, sieve: Sieve) -> PatternId {
  proved require identical(sieve.patterns, @index.patterns)

  claim @index.patterns.is_first_match(result, @shape, ids_of(@placed.items))

  sets = @index.codes_of(sieve, @placed.items)
  shaped = @first_sifted(sieve, @shape, sets, no_pattern)
  @first_sifted(sieve, @shapeless, sets, shaped)
}

fn Lookup.first_sifted(
  self,
  sieve: Sieve,
  shape: Shape,
  sets: [CodeSet],
  to_beat: PatternId,
) -> PatternId {
  proved require identical(sieve.patterns, @index.patterns)
    and @index.are_codes_of(sets, sieve, @placed.items)

  claim result == to_beat or (result < to_beat and @is_match(result))
  claim every pattern in sieve.members_of(shape) {
    if @is_match(pattern) { result <= pattern }
  }

  probe = Probe { sets, is_any_order: @index.patterns.shapes.is_shapeless(shape) }
  prove every pattern in sieve.members_of(shape) {
    if @is_match(pattern) { sieve.is_candidate(pattern, sets, probe.is_any_order) }
  } by {
    match_is_sifted(@index, sieve, @placed.items, sets, @shape, pattern)
  }

  var cursor = Cursor.new(shape)
  loop {
    invariant every at, pattern in sieve.members_of(shape) {
      if @is_match(pattern) and pattern < to_beat { cursor.is_before(at) }
    }

    found = sieve.next(edit cursor, probe, to_beat)
    if found == to_beat or @fits(found) { return found }
  }
}

// Returns a bit for each of these anchors that might have a match.
inline fn Lookup.screen(self, anchors: [Id]) -> u64 {
  proved require anchors.size <= 64

  claim every at, anchor in anchors { has_bit(result, at) or @beats_anchor(no_pattern, anchor) }

  clues = Clues.of_grid(@placed.items.size, @placed.tally, @shape)
  var promising: u64 = 0
  for at, anchor in anchors {
    invariant every done in 0..at {
      has_bit(promising, done) or @beats_anchor(no_pattern, anchors[done])
    }

    promising |= u64(Int(@index.anchors.may_match(anchor, @placed.items.size, clues))) << at
  }

  promising
}

inline fn Lookup.best_shaped(self) -> PatternId {
  claim result == no_pattern or @is_match(result)
  claim every pattern in @index.exact.members_of(@shape) {
    if @is_match_in_bitsets(pattern) { result <= pattern }
  }

  if not @index.exact.has_room(@shape, @placed.plain_count) { return no_pattern }

  items = @placed.items
  var cursor = Cursor.new(@shape)
  loop {
    invariant cursor.shape == @shape
    invariant every at, pattern in @index.exact.members_of(@shape) {
      if @is_match_in_bitsets(pattern) { cursor.is_before(at) }
    }

    spec rows = rows_for(items, false)
    @index.exact.search<4>(
      edit cursor,
      items.size,
      0,
      false,
      at => shaped_row(items, at),
      proof_only(rows),
    )
    found = @index.exact.pop(edit cursor)
    if found == no_pattern or @fits_in_place(found) { return found }
  }
}

inline fn shaped_row(items: [Placed], at: Int) -> u32 {
  claim rows_for(items, false).get(at) == Int(result)

  row_for(items[at].kind, at, items.size)
}

inline fn Lookup.best_shapeless(self, to_beat: PatternId) -> PatternId {
  claim result == to_beat or (result < to_beat and @is_match(result))
  claim every pattern in @index.exact.members_of(@shapeless) {
    if @is_match_in_bitsets(pattern) { result <= pattern }
  }

  if not @index.exact.has_room(@shapeless, @placed.plain_count) { return to_beat }

  items = @placed.items
  var cursor = Cursor.new(@shapeless)
  loop {
    invariant cursor.shape == @shapeless and @shapeless != no_shape
    invariant every at, pattern in @index.exact.members_of(@shapeless) {
      if @is_match_in_bitsets(pattern) { cursor.is_before(at) }
    }

    spec rows = rows_for(items, true)
    @index.exact.search<8>(
      edit cursor,
      items.size,
      0,
      true,
      at => shapeless_row(items, at),
      proof_only(rows),
    )
    found = @index.exact.pop(edit cursor)
    if found >= to_beat { return to_beat }
    if @fits_in_any_order(found) { return found }
  }
}

inline fn shapeless_row(items: [Placed], at: Int) -> u32 {
  claim rows_for(items, true).get(at) == Int(result)

  row_for(items[at].kind, items[at].repeats, column_count(items.size, is_shapeless: true))
}

simd fn Lookup.best_anchored(self, anchor: Id, to_beat: PatternId) -> PatternId {
  claim result == to_beat or (result < to_beat and @is_match(result))
  claim @beats_anchor(result, anchor)

  @index.anchors.best_match(
    anchor,
    @placed.items.size,
    @placed.tally,
    (@shape, @shapeless),
    to_beat,
    pattern => @fits(pattern),
  )
}

inline fn Lookup.fits(self, pattern: PatternId) -> Bool {
  claim if @index.patterns.is_start(pattern) { result == @is_match(pattern) }

  shape = @index.patterns.shape(pattern)
  if shape == @shape { return @fits_in_place(pattern) }
  shape == @shapeless and @fits_in_any_order(pattern)
}

simd fn Lookup.fits_in_place(self, pattern: PatternId) -> Bool {
  spec numbering = @index.patterns.numbering
  spec ids = ids_of(@placed.items)

  claim if @has_size_of(pattern) {
    result == numbering.take_in_place(@index.patterns.slots_of(pattern), ids)
  }

  proof slots_are_listed(@index.patterns, pattern)
  slots = @index.patterns.slots(pattern, @placed.items.size)
  tester = Tester.new(@index, @placed)
  for slot, id in slots {
    if not tester.takes(id, slot) { return false }
  }

  true
}

simd fn Lookup.fits_in_any_order(self, pattern: PatternId) -> Bool {
  spec numbering = @index.patterns.numbering
  spec ids = ids_of(@placed.items)

  // It's true just when each ingredient can have an item of its own that it accepts.
  claim if @has_size_of(pattern) {
    result == numbering.take_in_any_order(@index.patterns.slots_of(pattern), ids)
  }

  slots = @index.patterns.slots(pattern, @placed.items.size)
  tester = Tester.new(@index, @placed)
  pairing = pair_up(slots.size, slots.size, 0, (slot, at) => tester.takes(slots[slot], at))
  proof if @has_size_of(pattern) {
    slots_are_listed(@index.patterns, pattern)
    if pairing is some(made) {
      one_order_is_enough(numbering, slots, ids, made.item_of.map(held => held else 0))
    }
  }

  pairing is not none
}
