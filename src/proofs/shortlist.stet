// The lemmas of shortlist.stet, and the terms that only its proofs use.

part of shortlist

spec fn Query.hint_for(self, pattern: PatternId, cell: Cell, change: Change) -> Hint {
  made = @index.patterns.records.all.get(pattern)?.made else Match { recipe: 0, product: 0 }
  Hint { recipe: made.recipe, product: made.product, cell, change }
}

// This change to this cell finishes the pattern's recipe.
spec fn Query.finishes(self, pattern: PatternId, cell: Cell, change: Change) -> Bool {
  works(@hint_for(pattern, cell, change), @index.patterns, @grid)
}

// One of the items that stay on the grid fits its slot.
spec fn Query.lines_up(self, slots: [Id], neighbor: Neighbor, at: Int) -> Bool {
  opaque

  is_after = at >= neighbor.gap.items_before
  slots.get(at + Int(is_after and neighbor.relation is :larger)) is some(id)
    and ids_of(@placed.items).get(at + Int(is_after and neighbor.relation is :smaller))
      is some(item)
    and @index.patterns.numbering.has_member(id, item)
}

proof fn lined_up_works(query: Query, pattern: PatternId, neighbor: Neighbor, step: Step) {
  (patterns, cells) = (query.index.patterns, query.cells)
  slots = patterns.slots_of(pattern)

  require query.is_from(pattern, neighbor), patterns.has(pattern), step.is_within(cells.size)
  require not neighbor.is_shapeless
  require match step.change {
    :add(wanted) => neighbor.relation is :larger
      and slots.get(step.at) is some(id)
      and patterns.numbering.original(id) == wanted
    :replace(wanted) => neighbor.relation is :same
      and slots.get(step.at) is some(id)
      and patterns.numbering.original(id) == wanted
    :remove => neighbor.relation is :smaller
  }

  require if neighbor.relation is :same {
    cells[step.at] == step.cell
  } else {
    step.at == neighbor.gap.items_before and step.cell == neighbor.gap.cell
  }

  require every at in 0..cells.size - Int(neighbor.relation is :smaller) {
    (neighbor.relation is :same and at == step.at) or query.lines_up(slots, neighbor, at)
  }

  claim query.finishes(pattern, step.cell, step.change)

  (own, ids) = (patterns.shapes.cells_of(neighbor.shape), ids_of(query.placed.items))
  unfold neighbor.is_true(patterns.shapes, query.grid, cells)
  unfold step.applied(cells, step.cell)
  prove same_shape(own, step.applied(cells, step.cell))
  prove in_reading_order(step.applied(cells, step.cell))
  prove every slot, id in slots {
    step.puts_at(slot) or patterns.numbering.has_member(id, ids[step.source_of(slot)])
  } by {
    unfold query.lines_up(
      slots,
      neighbor,
      slot - Int(neighbor.relation is :larger and slot > step.at),
    )
  }

  step_works(
    step,
    query.hint_for(pattern, step.cell, step.change),
    patterns,
    pattern,
    query.grid,
    cells,
    query.items,
    ids,
    range_list(0, slots.size),
  )
}

spec fn Query.is_shapeless(self, pattern: PatternId, size: Size) -> Bool {
  patterns = @index.patterns
  patterns.has(pattern)
    and patterns.shapes.has_shapeless(patterns.shape_of(pattern))
    and patterns.slots_of(pattern).size == size
}

proof fn is_the_only_gap(item_of: [Size?], gap: Size) {
  require item_of.count(held => held is none) == 1, item_of.get(gap) is some(none)

  claim every slot, held in item_of { slot == gap or held is not none }
}
