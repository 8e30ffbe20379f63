// The lemmas of hints.stet, and the terms that only its proofs use.

part of hints

// The source's shape differs from the grid's just as it says, and so does its next pattern's.
spec fn Source.is_true(self, patterns: Patterns, grid: Grid, cells: [Cell]) -> Bool {
  (@next == no_pattern or (patterns.has(@next) and patterns.shape_of(@next) == @cursor.shape))
    and is_related(patterns, grid, cells, @cursor.shape, @relation, @at, @cell)
}

spec fn is_related(
  patterns: Patterns,
  grid: Grid,
  cells: [Cell],
  shape: Shape,
  relation: Relation,
  at: Size,
  cell: Cell,
) -> Bool {
  opaque

  own = patterns.shapes.cells_of(shape)
  match relation {
    :same => same_shape(own, cells)
    :larger => at <= cells.size
      and grid.contains(cell)
      and same_shape(own, cells[..at] + [cell] + cells[at..])
    :smaller => cells.get(at) == cell and same_shape(own, cells.without(at))
    :shapeless => patterns.shapes.has_shapeless(shape)
      and own.size == at
      and cells.size - 1 <= at <= cells.size + 1
  }
}

spec fn are_true(sources: [Source], patterns: Patterns, grid: Grid, cells: [Cell]) -> Bool {
  every source in sources { source.is_true(patterns, grid, cells) }
}

spec fn Query.has(self, source: Source) -> Bool { source.is_true(@index.patterns, @grid, @cells) }

spec fn Query.has_all(self, sources: [Source]) -> Bool {
  are_true(sources, @index.patterns, @grid, @cells)
}

spec fn Query.is_good(self, list: Shortlist) -> Bool {
  list.limit > 0 and are_good(list.hints, @index.patterns, @grid, list.limit)
}

// The list is still good, and has the limit that it had.
spec fn Query.keeps(self, list: Shortlist, before: Shortlist) -> Bool {
  @is_good(list) and list.limit == before.limit
}

// What filling or emptying one of the frame's cells does to the list of them.
proof fn toggling(mask: Mask, at: Int, earlier: Int) {
  (cells, bits) = (mask_cells(mask), bits_of(mask))

  require 0 <= at < frame_size,
    0 <= earlier <= bits.size,
    every slot, bit in bits { (slot < earlier) == (bit < at) }

  toggled = mask ^ (u16(1) <<% at)

  claim (bits.get(earlier) == at) == has_bit(mask, at)
  claim if has_bit(mask, at) {
    cells[earlier] == frame_cell(at) and mask_cells(toggled) == cells.without(earlier)
  } else {
    mask_cells(toggled) == cells[..earlier] + [frame_cell(at)] + cells[earlier..]
  }

  prove (bits.get(earlier) == at) == has_bit(mask, at)
  prove every bit in 0..64 { has_bit(toggled, bit) == (has_bit(mask, bit) != (bit == at)) }
  expected = if has_bit(mask, at) {
    bits.without(earlier)
  } else {
    bits[..earlier] + [at] + bits[earlier..]
  }

  prove every slot, bit in bits {
    bit == at
      or expected[
        if slot < earlier { slot } else if has_bit(mask, at) { slot - 1 } else { slot + 1 }
      ] == bit
  }

  prove has_bit(mask, at) or expected[earlier] == at
  bits_are_these(toggled, expected)
}

// The pattern, if it is one, has the source's shape.
spec fn Query.is_from(self, pattern: PatternId, source: Source) -> Bool {
  @has(source)
    and (pattern >= @index.patterns.end()
      or (@index.patterns.has(pattern)
        and @index.patterns.shape_of(pattern) == source.cursor.shape))
}

spec fn Query.hint_for(self, pattern: PatternId, cell: Cell, change: Change) -> Hint {
  made = @index.patterns.records.all.get(pattern)?.made else Match { recipe: 0, product: 0 }
  Hint { recipe: made.recipe, product: made.product, cell, change }
}

// This change to this cell finishes the pattern's recipe.
spec fn Query.finishes(self, pattern: PatternId, cell: Cell, change: Change) -> Bool {
  works(@hint_for(pattern, cell, change), @index.patterns, @grid)
}

// One of the items that stay on the grid fits its slot.
spec fn Query.lines_up(self, slots: [Id], source: Source, at: Int) -> Bool {
  opaque

  is_after = at >= source.at
  slots.get(at + Int(is_after and source.relation is :larger)) is some(id)
    and ids_of(@placed.items).get(at + Int(is_after and source.relation is :smaller)) is some(item)
    and @index.patterns.numbering.has_member(id, item)
}

proof fn lined_up_works(query: Query, pattern: PatternId, source: Source, step: Step) {
  (patterns, cells) = (query.index.patterns, query.cells)
  slots = patterns.slots_of(pattern)

  require query.is_from(pattern, source), patterns.has(pattern), step.is_within(cells.size)
  require match step.change {
    :add(wanted) => source.relation is :larger
      and slots.get(step.at) is some(id)
      and patterns.numbering.original(id) == wanted
    :replace(wanted) => source.relation is :same
      and slots.get(step.at) is some(id)
      and patterns.numbering.original(id) == wanted
    :remove => source.relation is :smaller
  }

  require if source.relation is :same {
    cells[step.at] == step.cell
  } else {
    step.at == source.at and step.cell == source.cell
  }

  require every at in 0..cells.size - Int(source.relation is :smaller) {
    (source.relation is :same and at == step.at) or query.lines_up(slots, source, at)
  }

  claim query.finishes(pattern, step.cell, step.change)

  (own, ids) = (patterns.shapes.cells_of(source.cursor.shape), ids_of(query.placed.items))
  unfold is_related(
    patterns, query.grid, cells, source.cursor.shape, source.relation, source.at, source.cell,
  )
  unfold step.applied(cells, step.cell)
  prove same_shape(own, step.applied(cells, step.cell))
  prove in_reading_order(step.applied(cells, step.cell))
  prove every slot, id in slots {
    step.puts_at(slot) or patterns.numbering.has_member(id, ids[step.source_of(slot)])
  } by {
    unfold query.lines_up(slots, source, slot - Int(source.relation is :larger and slot > step.at))
  }

  step_works(
    step,
    query.hint_for(pattern, step.cell, step.change),
    patterns,
    pattern,
    query.grid,
    cells,
    query.items,
    ids,
    range_list(0, slots.size),
  )
}

spec fn Query.is_shapeless(self, pattern: PatternId, size: Size) -> Bool {
  patterns = @index.patterns
  patterns.has(pattern)
    and patterns.shapes.has_shapeless(patterns.shape_of(pattern))
    and patterns.slots_of(pattern).size == size
}

proof fn is_the_only_gap(item_of: [Size?], gap: Size) {
  require item_of.count(held => held is none) == 1, item_of.get(gap) is some(none)

  claim every slot, held in item_of { slot == gap or held is not none }
}
