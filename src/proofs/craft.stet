// The lemmas of craft.stet, and the terms that only its proofs use.

part of craft

spec fn ids_for(index: Index, items: [Item]) -> [Id] {
  items.map(item => index.patterns.numbering.id_of(item))
}

proof fn lone_item_has_no_order(
  index: Index,
  pattern: PatternId,
  shape: Shape,
  cells: [Cell],
  item: Id,
) {
  require cells.size == 1, index.patterns.shapes.is_found_as(cells, shape)

  claim index.patterns.matches(pattern, shape, [item]) == takes_alone(index.patterns, pattern, item)

  (numbering, slots) = (index.patterns.numbering, index.patterns.slots_of(pattern))
  unfold index.patterns.matches(pattern, shape, [item])
  unfold numbering.take_in_any_order(slots, [item])
  if takes_alone(index.patterns, pattern, item) {
    one_order_is_enough(numbering, slots, [item], [0])
  }
}

spec fn Lookup.is_match(self, pattern: PatternId) -> Bool {
  @index.patterns.matches(pattern, @shape, ids_of(@placed.items))
}

spec fn Lookup.is_match_in_bitsets(self, pattern: PatternId) -> Bool {
  @is_match(pattern) and is_in_bitsets(@index, @placed, pattern)
}

// No better pattern on this anchor takes the items.
spec fn Lookup.beats_anchor(self, best: PatternId, anchor: Id) -> Bool {
  every pattern: PatternId {
    if @is_match(pattern)
        and @index.anchors.offer(
          pattern,
          anchor,
          @placed.items.size,
          @placed.tally,
          (@shape, @shapeless),
        ) {
      best <= pattern
    }
  }
}

spec fn Lookup.has_size_of(self, pattern: PatternId) -> Bool {
  @index.patterns.has(pattern) and @index.patterns.slots_of(pattern).size == @placed.items.size
}
