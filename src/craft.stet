// Finds the best pattern that accepts a grid.

import hint
import ./bitsets { Cursor }
import ./index { Arrangement, Index }
import ./grid { Frame, Grid, frame_of, occupied }
import ./pairing { pair_up }
import ./patterns { PatternId, no_pattern }
import ./shapes { Shape, no_shape }

// Returns `no_pattern` if none does.
pub simd fn best_pattern(index: Index, grid: Grid) -> PatternId {
  frame = frame_of(grid) else return best_on_large_grid(index, grid)
  shape = index.patterns.shapes.of_mask(frame.filled)
  best = match frame.filled.count_ones() {
    1 => best_in_frame(index, frame, shape, 1)
    2 => best_in_frame(index, frame, shape, 2)
    3 => best_in_frame(index, frame, shape, 3)
    4 => best_in_frame(index, frame, shape, 4)
    5 => best_in_frame(index, frame, shape, 5)
    6 => best_in_frame(index, frame, shape, 6)
    else => best_in_frame(index, frame, shape, frame.filled.count_ones())
  }

  best else best_on_large_grid(index, grid)
}

inline fn best_in_frame(index: Index, frame: Frame, shape: Shape, count: Int) -> PatternId? {
  index.arrange_frame(frame, count, placed => best_for(index, placed, shape))
}

simd fn best_on_large_grid(index: Index, grid: Grid) -> PatternId {
  hint.no_inline()
  (cells, items) = occupied(grid)
  shape = index.patterns.shapes.find(cells)
  if shape == no_shape and index.patterns.shapes.shapeless(items.size) == no_shape {
    return no_pattern
  }

  index.arrange(items, placed => best_for(index, placed, shape))
}

inline fn best_for(index: Index, placed: Arrangement, shape: Shape) -> PatternId {
  items = placed.items
  shapeless = index.patterns.shapes.shapeless(items.size)
  for anchor in placed.anchors { index.anchors.prefetch(anchor, items.size) }
  var cursor = Cursor.new(shape), best = no_pattern
  loop {
    index.exact.search(edit cursor, items.size, 0, false, at => (items[at].kind, u32(at)))
    best = index.exact.pop(edit cursor)
    if best == no_pattern or index.exact.has_rows(shape) or fits_in_place(index, best, placed) {
      break
    }
  }

  cursor = Cursor.new(shapeless)
  loop {
    index.exact.search(
      edit cursor,
      items.size,
      0,
      true,
      at => (items[at].kind, u32(placed.repeats[at])),
    )
    pattern = index.exact.pop(edit cursor)
    if pattern >= best { break }
    if fits_in_any_order(index, pattern, placed) {
      best = pattern
      break
    }
  }

  for anchor in placed.anchors {
    index.anchors.each_match(anchor, items.size, placed.tally, (shape, shapeless), pattern => {
      if pattern >= best { return }
      found = index.patterns.shape(pattern)
      if found == shape and fits_in_place(index, pattern, placed) { best = pattern }
      if found == shapeless and fits_in_any_order(index, pattern, placed) { best = pattern }
    })
  }

  best
}

simd fn fits_in_place(index: Index, pattern: PatternId, placed: Arrangement) -> Bool {
  for slot, id in index.patterns.slots(pattern, placed.items.size) {
    if not index.profiles.accepts(id, placed.items[slot]) { return false }
  }

  true
}

simd fn fits_in_any_order(index: Index, pattern: PatternId, placed: Arrangement) -> Bool {
  slots = index.patterns.slots(pattern, placed.items.size)
  pairing = pair_up(
    slots.size,
    slots.size,
    0,
    (slot, at) => index.profiles.accepts(slots[slot], placed.items[at]),
    (_, _) => {},
  )

  pairing is not none
}
