// Finds the best pattern that accepts a grid.

import hint
import ./bitsets { Cursor }
import ./compiled { Arrangement, Index }
import ./grid { Grid, frame_of, occupied }
import ./pairing { pair_up }
import ./patterns { PatternId, no_pattern }
import ./shapes { Shape, no_shape }

// Returns `no_pattern` if none does.
pub simd fn best_pattern(index: Index, grid: Grid) -> PatternId {
  frame = frame_of(grid) else return best_on_large_grid(index, grid)
  shape = index.patterns.shapes.of_mask(frame.filled)
  index.arrange_frame(frame, placed => best_for(index, placed, shape))
}

simd fn best_on_large_grid(index: Index, grid: Grid) -> PatternId {
  hint.no_inline()
  (cells, items) = occupied(grid)
  shape = index.patterns.shapes.find(cells)
  if shape == no_shape and index.patterns.shapes.shapeless(items.size) == no_shape {
    return no_pattern
  }

  index.arrange(items, placed => best_for(index, placed, shape))
}

inline fn best_for(index: Index, placed: Arrangement, shape: Shape) -> PatternId {
  items = placed.items
  shapeless = index.patterns.shapes.shapeless(items.size)
  var cursor = Cursor.new(shape), best = no_pattern
  loop {
    best =
      index.exact.next(edit cursor, items.size, 0, false, at => (items[at].profile.kind, u32(at)))
    if best == no_pattern or index.exact.has_rows(shape) or fits_in_place(index, best, placed) {
      break
    }
  }

  cursor = Cursor.new(shapeless)
  loop {
    pattern = index.exact.next(
      edit cursor,
      items.size,
      0,
      true,
      at => (items[at].profile.kind, u32(items[at].repeats)),
    )
    if pattern >= best { break }
    if fits_in_any_order(index, pattern, placed) {
      best = pattern
      break
    }
  }

  index.each_anchor(placed, anchor => {
    index.anchors.each_match(anchor, items.size, placed.tally, (shape, shapeless), pattern => {
      if pattern >= best { return }
      found = index.patterns.shape(pattern)
      if found == shape and fits_in_place(index, pattern, placed) { best = pattern }
      if found == shapeless and fits_in_any_order(index, pattern, placed) { best = pattern }
    })
  })

  best
}

simd fn fits_in_place(index: Index, pattern: PatternId, placed: Arrangement) -> Bool {
  for slot, id in index.patterns.slots(pattern, placed.items.size) {
    if not index.profiles.accepts(id, placed.items[slot].profile) { return false }
  }

  true
}

simd fn fits_in_any_order(index: Index, pattern: PatternId, placed: Arrangement) -> Bool {
  slots = index.patterns.slots(pattern, placed.items.size)
  pairing = pair_up(
    slots.size,
    slots.size,
    0,
    (slot, at) => index.profiles.accepts(slots[slot], placed.items[at].profile),
    (_, _) => {},
  )

  pairing is not none
}
