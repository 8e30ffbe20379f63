// Finds the recipes that are one item away from a grid.
//
// Each shape that's within one cell of the grid's is searched, and gives its candidates best first.
// Those are merged with the anchored ones and judged in that order, so a limit ends the work early.
// If the anchors have too many, all the candidates come from the sieve instead.

import ./anchors { ShapeFilter }
import ./bitsets { column_count, row_for }
import ./grid { Cell, Grid, Item, first_empty_cell, frame_of, frame_size, occupied }
import ./groups { Cursor }
import ./index { Index, Tray, ids_of }
import ./ingredients { Ingredient }
import ./neighbors {
  Neighbor, list_frame_neighbors, max_frame_neighbors, neighbors_of, no_neighbor,
}
import ./patterns { Patterns }
import ./records { PatternId, no_pattern }
import ./shortlist { Query, Shortlist }
import ./sieve { CodeSet, Probe, Sieve, all_codes }
import ./proofs/steps { Step, mended_pairing_works, works }

// What to do to a cell. Any item that will do for the ingredient completes the recipe.
pub type Change = add(Ingredient) | replace(Ingredient) | remove

// After this change to this cell, the recipe accepts the grid. Another may still outrank it.
pub data Hint { recipe: Size, product: Item, cell: Cell, change: Change }

// The search of one neighbor's group, and its next candidate.
type Source { neighbor: read Neighbor, cursor: Cursor, next: PatternId = no_pattern }

inline fn Source.new(neighbor: Neighbor) -> Source {
  Source { neighbor, cursor: Cursor.new(neighbor.shape) }
}

// The hints all work, and there are no more than were asked for.
pub spec fn are_good(hints: [Hint], patterns: Patterns, grid: Grid, limit: Size) -> Bool {
  hints.size <= limit and every hint in hints { works(hint, patterns, grid) }
}

// The sieve, if that's what the sources read, and each item's codes there.
type Sifting { sieve: read Sieve, codes: [CodeSet] }

pub simd fn find_hints(index: Index, grid: Grid, limit: Size) -> List<Hint> {
  claim are_good(result, index.patterns, grid, limit)

  if limit == 0 { return [] }

  frame = frame_of(grid) else return hints_on_any_grid(index, grid, limit)
  item_count = frame.filled.count_ones()
  empty_cell = first_empty_cell(grid)
  var neighbors = [no_neighbor; max_frame_neighbors], cells = [Cell { x: 0, y: 0 }; frame_size]
  (shapes, is_full) = (index.patterns.shapes, empty_cell is none)
  count = list_frame_neighbors(shapes, grid, frame, is_full, edit neighbors, edit cells)
  if count == 0 { return [] }
  var tray = Tray.new()
  if not index.arrange_frame(frame, edit tray) { return hints_on_any_grid(index, grid, limit) }
  placed = tray.placed()
  query = Query.new(
    index,
    placed,
    cells[..item_count],
    empty_cell,
    proof_only(grid),
    proof_only(frame.item_list()),
  )

  run(query, neighbors[..count], limit)
}

fn hints_on_any_grid(index: Index, grid: Grid, limit: Size) -> List<Hint> {
  proved require limit > 0

  claim are_good(result, index.patterns, grid, limit)

  (cells, items) = occupied(grid)
  empty_cell = first_empty_cell(grid)
  neighbors = neighbors_of(index.patterns.shapes, grid, cells, is_full: empty_cell is none)
  if neighbors.is_empty() { return [] }
  crate = index.arrange(items)
  placed = crate.placed()
  query = Query.new(index, placed, cells, empty_cell, proof_only(grid), proof_only(items))

  run(query, neighbors, limit)
}

inline fn run(query: Query, neighbors: [Neighbor], limit: Size) -> List<Hint> {
  proved require (every neighbor in neighbors { query.has(neighbor) }) and limit > 0

  claim are_good(result, query.index.patterns, query.grid, limit)

  var sources = neighbors.map(neighbor => Source.new(neighbor))
  if query.index.sieve is some(sieve) and is_crowded(query, sieve, sources) {
    codes = query.index.codes_of(sieve, query.placed.items)
    return merge(query, Sifting { sieve, codes }, edit sources, limit)
  }

  merge(query, none, edit sources, limit)
}

// Returns whether the anchors would take longer than the sieve.
fn is_crowded(query: Query, sieve: Sieve, sources: [Source]) -> Bool {
  query.placed.anchors.sum(anchor => query.index.anchors.near_count(anchor, query.cells.size))
    > 4 * sources.sum(source => sieve.cost(source.cursor.shape))
}

simd fn merge(query: Query, sifting: Sifting?, edit sources: [Source], limit: Size) -> List<Hint> {
  proved require has_all(query, sources) and limit > 0

  claim are_good(result, query.index.patterns, query.grid, limit)

  var anchored = if sifting is none { find_anchored(query, sources) } else { [] }
  var live = 0, list = Shortlist.new(limit)
  if query.cells.size == 1 {
    swaps = query.index.swaps.size
    list.reserve(swaps + swaps / 4)
  }

  for at in 0..sources.size {
    if sifting is none
        and not query.index.near.has_room(
          sources[at].cursor.shape,
          query.placed.plain_count - Int(sources[at].neighbor.relation is not :larger),
        ) {
      continue
    }

    advance(query, sifting, edit sources[at])
    if sources[at].next != no_pattern {
      sources.swap(live, at)
      live += 1
    }
  }

  loop {
    invariant has_all(query, sources) and query.is_good(list) and list.limit == limit
    invariant every pattern in anchored { query.index.patterns.is_start(pattern) }

    // Finds the source with the best candidate, and how far it can go before another has a better.
    var lead = 0, best = no_pattern, second = no_pattern
    for at, source in sources[..live] {
      lead = if source.next < best { at } else { lead }
      (best, second) = (min(best, source.next), min(second, max(best, source.next)))
    }

    while anchored.last() is some(pattern) and pattern <= best {
      if not offer_anchored(query, edit list, sources, pattern) { return list.into_hints() }
      anchored.pop()
    }

    if best == no_pattern { return list.into_hints() }

    last = min(second, anchored.last() else (no_pattern - 1))
    if not offer_up_to(query, sifting, edit list, edit sources[lead], last) {
      return list.into_hints()
    }
  }
}

// Each `offer` judges candidates, and returns false once the list is full.
inline fn offer_up_to(
  query: Query,
  sifting: Sifting?,
  edit list: Shortlist,
  edit source: Source,
  last: PatternId,
) -> Bool {
  proved require has_source(query, source) and query.is_good(list)

  claim has_source(query, source) and query.keeps(list, old list)

  if source.neighbor.is_shapeless and source.neighbor.relation is :same and query.cells.size == 1 {
    return offer_swaps(query, edit list, edit source, last)
  }

  while source.next <= last {
    if not query.offer(edit list, source.next, source.neighbor) { return false }
    advance(query, sifting, edit source)
  }

  true
}

simd fn offer_swaps(
  query: Query,
  edit list: Shortlist,
  edit source: Source,
  last: PatternId,
) -> Bool {
  proved require has_source(query, source)
    and query.is_good(list)
    and source.neighbor.is_shapeless
    and source.neighbor.relation is :same
    and query.cells.size == 1

  claim has_source(query, source) and query.keeps(list, old list)

  (item, cell) = (query.placed.items[0].item, query.cells[0])
  rest = query.index.swaps[list.swaps_offered..]
  var count = 0
  for swap in rest {
    invariant query.keeps(list, old list)

    if swap.pattern > last or list.hints.size == list.limit { break }
    count += 1
    if query.index.profiles.accepts(swap.id, item) { continue }
    proof unfold swap.is_of(query.index.patterns)
    proof mended_pairing_works(
      Step { at: 0, cell, change: :replace(swap.ingredient) },
      Hint {
        recipe: swap.made.recipe,
        product: swap.made.product,
        cell,
        change: :replace(swap.ingredient),
      },
      query.index.patterns,
      swap.pattern,
      query.grid,
      query.cells,
      query.items,
      ids_of(query.placed.items),
      [none],
    )
    list.push(swap.made, cell, :replace(swap.ingredient))
  }

  list.swaps_offered += count
  proof if rest.get(count) is some(next) {
    unfold next.is_of(query.index.patterns)
    unfold source.neighbor.is_true(query.index.patterns.shapes, query.grid, query.cells)
  }

  source.next = rest.get(count)?.pattern else no_pattern
  list.hints.size < list.limit
}

inline fn offer_anchored(
  query: Query,
  edit list: Shortlist,
  sources: [Source],
  pattern: PatternId,
) -> Bool {
  proved require has_all(query, sources)
    and query.is_good(list)
    and query.index.patterns.is_start(pattern)

  claim query.keeps(list, old list)

  shape = query.index.patterns.shape(pattern)
  for source in sources {
    if source.cursor.shape != shape { continue }
    if not query.offer(edit list, pattern, source.neighbor) { return false }

    // Only a larger or a smaller shape can line up with the grid in several ways.
    if source.neighbor.is_shapeless or source.neighbor.relation is :same { break }
  }

  true
}

// Returns the anchored candidates, best last.
inline fn find_anchored(query: Query, sources: [Source]) -> List<PatternId> {
  claim every pattern in result { query.index.patterns.is_start(pattern) }

  var shapes = ShapeFilter.new(), found = List<PatternId>()
  for anchor in query.placed.anchors { query.index.anchors.prefetch_near(anchor, query.cells.size) }
  for source in sources { shapes.add(source.cursor.shape) }
  for anchor in query.placed.anchors {
    invariant every other in found { query.index.patterns.is_start(other) }

    query.index.anchors.each_near(anchor, query.cells.size, query.placed.tally, shapes, pattern => {
      query.index.patterns.prefetch(pattern)
      found.push(pattern)
    })
  }

  found.sort_with((a, b) => a > b)
  found
}

inline fn advance(query: Query, sifting: Sifting?, edit source: Source) {
  claim if has_source(query, old source) { has_source(query, source) }

  if sifting is some(given) { return given.advance(edit source) }

  if source.cursor.is_drained() { search(query, edit source.cursor, source.neighbor) }
  source.next = query.index.near.pop(edit source.cursor)
  query.index.patterns.prefetch(source.next)
}

fn Sifting.advance(self, edit source: Source) {
  claim source == Source { ..old source, cursor: source.cursor, next: source.next }
    and source.cursor.shape == old source.cursor.shape
  claim source.next == no_pattern or @sieve.members_of(source.cursor.shape).has(source.next)

  neighbor = source.neighbor
  var sets = @codes.list()
  if not neighbor.is_shapeless {
    if neighbor.relation is :larger { sets.insert(neighbor.gap.items_before, all_codes) }
    if neighbor.relation is :smaller { sets.remove(neighbor.gap.items_before) }
  }

  misses = Int(neighbor.is_shapeless or neighbor.relation is :same)
  probe = Probe { sets, is_any_order: neighbor.is_shapeless, misses }
  source.next = @sieve.next(edit source.cursor, probe, no_pattern)
}

simd fn search(query: Query, edit cursor: Cursor, neighbor: Neighbor) {
  claim cursor.shape == old cursor.shape

  (near, items) = (query.index.near, query.placed.items)
  size = items.size + neighbor.relation.growth()
  if neighbor.is_shapeless {
    columns = column_count(size, is_shapeless: true)
    near.search<8>(edit cursor, items.size, Int(neighbor.relation is not :larger), true, at => {
      row_for(items[at].kind, items[at].repeats, columns)
    })
  } else if neighbor.relation is :same {
    near.search<8>(edit cursor, items.size, 1, false, at => row_for(items[at].kind, at, items.size))
  } else {
    // After the gap, a smaller shape skips an item, and a larger one skips a slot.
    (gap, extra) = (neighbor.gap.items_before, Int(neighbor.relation is :smaller))
    near.search<4>(edit cursor, items.size - extra, 0, false, at => {
      is_after = Int(at >= gap)
      row_for(items[at + (is_after & extra)].kind, at + (is_after & ~extra), size)
    })
  }
}

spec fn has_source(query: Query, source: Source) -> Bool {
  query.is_from(source.next, source.neighbor) and source.cursor.shape == source.neighbor.shape
}

spec fn has_all(query: Query, sources: [Source]) -> Bool {
  every source in sources { has_source(query, source) }
}
