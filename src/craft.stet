// Finds the best pattern that accepts a grid.

import ./anchors { Clues }
import ./bitsets { Cursor, column_count, row_for }
import ./index { Arrangement, Index }
import ./grid { Grid, frame_of, occupied }
import ./numbering { Id }
import ./ones { ones }
import ./pairing { pair_up }
import ./records { PatternId, no_pattern }
import ./shapes { Shape, no_shape }

// Returns `no_pattern` if none does.
pub simd fn best_pattern(index: Index, grid: Grid) -> PatternId {
  frame = frame_of(grid) else return best_on_any_grid(index, grid)
  count = frame.filled.count_ones()
  if count == 1 {
    return index.alone[index.patterns.numbering.id_of(frame.items[frame.filled.trailing_zeros()])]
  }

  shape = index.patterns.shapes.of_mask(frame.filled)
  best = index.arrange_frame(frame, placed => best_for(index, placed, shape))
  best else best_on_any_grid(index, grid)
}

simd fn best_on_any_grid(index: Index, grid: Grid) -> PatternId {
  (cells, items) = occupied(grid)
  shape = index.patterns.shapes.find(cells)
  if shape == no_shape and index.patterns.shapes.shapeless(items.size) == no_shape {
    return no_pattern
  }

  index.arrange(items, placed => best_for(index, placed, shape))
}

inline fn best_for(index: Index, placed: Arrangement, shape: Shape) -> PatternId {
  count = placed.items.size
  shapeless = index.patterns.shapes.shapeless(count)
  clues = Clues.of_grid(count, placed.tally, shape)

  // The first anchors are screened now, so that their lists arrive while the bitsets are searched.
  screened = placed.anchors.first_items(64)
  var promising: u64 = 0
  for at, anchor in screened {
    promising |= u64(Int(index.anchors.may_match(anchor, count, clues))) << at
  }

  var best = best_shapeless(index, placed, shapeless, best_shaped(index, placed, shape))
  for at in ones(promising) {
    best = best_anchored(index, placed, screened[at], (shape, shapeless), best)
  }

  for anchor in placed.anchors[screened.size..] {
    best = best_anchored(index, placed, anchor, (shape, shapeless), best)
  }

  best
}

inline fn best_shaped(index: Index, placed: Arrangement, shape: Shape) -> PatternId {
  if not index.exact.has_room(shape, placed.plain_count) { return no_pattern }

  items = placed.items
  var cursor = Cursor.new(shape)
  loop {
    index.exact.search<4>(
      edit cursor,
      items.size,
      0,
      false,
      at => row_for(items[at].kind, at, items.size),
    )
    found = index.exact.pop(edit cursor)
    if found == no_pattern or fits_in_place(index, found, placed) { return found }
  }
}

inline fn best_shapeless(
  index: Index,
  placed: Arrangement,
  shape: Shape,
  to_beat: PatternId,
) -> PatternId {
  if not index.exact.has_room(shape, placed.plain_count) { return to_beat }

  items = placed.items
  columns = column_count(items.size, is_shapeless: true)
  var cursor = Cursor.new(shape)
  loop {
    index.exact.search<8>(
      edit cursor,
      items.size,
      0,
      true,
      at => row_for(items[at].kind, items[at].repeats, columns),
    )
    found = index.exact.pop(edit cursor)
    if found >= to_beat { return to_beat }
    if fits_in_any_order(index, found, placed) { return found }
  }
}

simd fn best_anchored(
  index: Index,
  placed: Arrangement,
  anchor: Id,
  shapes: (Shape, Shape),
  to_beat: PatternId,
) -> PatternId {
  index.anchors.best_match(anchor, placed.items.size, placed.tally, shapes, to_beat, pattern => {
    shape = index.patterns.shape(pattern)
    (shape == shapes.0 and fits_in_place(index, pattern, placed))
      or (shape == shapes.1 and fits_in_any_order(index, pattern, placed))
  })
}

simd fn fits_in_place(index: Index, pattern: PatternId, placed: Arrangement) -> Bool {
  for slot, id in index.patterns.slots(pattern, placed.items.size) {
    if not index.profiles.accepts(id, placed.items[slot].item) { return false }
  }

  true
}

simd fn fits_in_any_order(index: Index, pattern: PatternId, placed: Arrangement) -> Bool {
  slots = index.patterns.slots(pattern, placed.items.size)
  pairing = pair_up(
    slots.size,
    slots.size,
    0,
    (slot, at) => index.profiles.accepts(slots[slot], placed.items[at].item),
  )

  pairing is not none
}
