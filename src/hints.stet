// Finds the recipes that are one item away from a grid.
//
// neighbors.stet lists the shapes that are within one cell of the grid's, merge.stet finds their
// candidates, and shortlist.stet judges those. They come best first, so a limit saves work.

import ./grid { Cell, Grid, Item, first_empty_cell, frame_of, frame_size, occupied }
import ./index { Index, Tray }
import ./ingredients { Ingredient }
import ./lone_item { hints_for_lone_item }
import ./merge { offer_candidates }
import ./neighbors {
  Neighbor, list_frame_neighbors, max_frame_neighbors, neighbors_of, no_neighbor,
}
import ./patterns { Patterns }
import ./shortlist { Query, Shortlist }
import ./proofs/steps { works }

// What to do to a cell. Any item that will do for the ingredient completes the recipe.
pub type Change = add(Ingredient) | replace(Ingredient) | remove

// After this change to this cell, the recipe accepts the grid. Another may still outrank it.
pub data Hint { recipe: Size, product: Item, cell: Cell, change: Change }

// The hints all work, and there are no more than were asked for.
pub spec fn are_good(hints: [Hint], patterns: Patterns, grid: Grid, limit: Size) -> Bool {
  hints.size <= limit and every hint in hints { works(hint, patterns, grid) }
}

pub simd fn find_hints(index: Index, grid: Grid, limit: Size) -> List<Hint> {
  claim are_good(result, index.patterns, grid, limit)

  if limit == 0 { return [] }

  frame = frame_of(grid) else return hints_on_any_grid(index, grid, limit)
  item_count = frame.filled.count_ones()
  empty_cell = first_empty_cell(grid)
  var neighbors = [no_neighbor; max_frame_neighbors], cells = [Cell { x: 0, y: 0 }; frame_size]
  (shapes, is_full) = (index.patterns.shapes, empty_cell is none)
  count = list_frame_neighbors(shapes, grid, frame, is_full, edit neighbors, edit cells)
  if count == 0 { return [] }
  var tray = Tray.new()
  if not index.arrange_frame(frame, edit tray) { return hints_on_any_grid(index, grid, limit) }
  placed = tray.placed()
  query = Query.new(
    index,
    placed,
    cells[..item_count],
    empty_cell,
    limit,
    proof_only(grid),
    proof_only(frame.item_list()),
  )

  hints_for(query, edit neighbors[..count])
}

fn hints_on_any_grid(index: Index, grid: Grid, limit: Size) -> List<Hint> {
  proved require limit > 0

  claim are_good(result, index.patterns, grid, limit)

  (cells, items) = occupied(grid)
  empty_cell = first_empty_cell(grid)
  var neighbors = neighbors_of(index.patterns.shapes, grid, cells, is_full: empty_cell is none)
  if neighbors.is_empty() { return [] }
  crate = index.arrange(items)
  placed = crate.placed()
  query = Query.new(index, placed, cells, empty_cell, limit, proof_only(grid), proof_only(items))
  hints_for(query, edit neighbors)
}

inline fn hints_for(query: Query, edit neighbors: [Neighbor]) -> List<Hint> {
  proved require query.has_all(neighbors)

  claim are_good(result, query.index.patterns, query.grid, query.limit)

  if query.cells.size == 1 { return hints_for_lone_item(query, edit neighbors) }
  hints_among(query, neighbors)
}

simd fn hints_among(query: Query, neighbors: [Neighbor]) -> List<Hint> {
  proved require query.has_all(neighbors)

  claim are_good(result, query.index.patterns, query.grid, query.limit)

  var list = Shortlist.new(query)
  offer_candidates(query, neighbors, edit list)
  list.into_hints()
}
