// Proves that a search of the index is offered every pattern that takes the grid's items.
//
// If one of the items and its slot are both rare, the pattern is on one of the grid's anchors.
// Otherwise each item's kind tells that its slot takes it, so the pattern is in the bitsets' rows.
// A sieve has every pattern, and an item's set has the code of each slot that takes it.

import ../bitsets { has_wildcard, is_candidate, is_in_row, max_repeats, room_for, row_of }
import ../index { Arrangement, Index, Placed, has_blind_slot, ids_of, kind_count }
import ../kinds { Kind, Kinds }
import ../matching { inverse }
import ../numbering { Id }
import ../records { PatternId }
import ../shapes { Shape }
import ../sieve { CodeSet, Sieve }

// The row that a search reads for each item.
pub spec fn rows_for(items: [Placed], is_shapeless: Bool) -> [Int] {
  opaque

  claim result.size == items.size
  claim every at, item in items {
    result[at]
      == if is_shapeless {
        row_of(item.kind, item.repeats, min(items.size, max_repeats) + 1)
      } else {
        row_of(item.kind, at, items.size)
      }
  }

  range_list(0, items.size).map(at => {
    item = items.get(at) else Placed {}
    if is_shapeless {
      row_of(item.kind, item.repeats, min(items.size, max_repeats) + 1)
    } else {
      row_of(item.kind, at, items.size)
    }
  })
}

pub spec fn is_in_bitsets(index: Index, placed: Arrangement, pattern: PatternId) -> Bool {
  (shape, slots) = (index.patterns.shape_of(pattern), index.patterns.slots_of(pattern))
  is_shapeless = index.patterns.shapes.has_shapeless(shape)
  index.exact.members_of(shape).has(pattern)
    and placed.plain_count <= slots.count(id => index.kinds.takes(id, index.kinds.plain))
    and is_candidate(index.kinds, slots, is_shapeless, rows_for(placed.items, is_shapeless))
}

pub spec fn is_on_anchor(
  index: Index,
  placed: Arrangement,
  shapes: (Shape, Shape),
  pattern: PatternId,
) -> Bool {
  any anchor in placed.anchors {
    index.anchors.offer(pattern, anchor, placed.items.size, placed.tally, shapes)
  }
}

pub proof fn match_is_offered(
  index: Index,
  placed: Arrangement,
  shapes: (Shape, Shape),
  pattern: PatternId,
) {
  require index.has_arranged(placed), placed.items.size <= 1 << 48
  require index.patterns.matches(pattern, shapes.0, ids_of(placed.items))
  require shapes.1 == index.patterns.shapes.shapeless(placed.items.size)

  claim is_in_bitsets(index, placed, pattern) or is_on_anchor(index, placed, shapes, pattern)

  (numbering, slots, ids) =
    (index.patterns.numbering, index.patterns.slots_of(pattern), ids_of(placed.items))
  if index.patterns.shapes.has_shapeless(index.patterns.shape_of(pattern)) {
    unfold numbering.take_in_any_order(slots, ids)

    // Any pairing will do, and needn't be the one that the search would find.
    prove every item_of: List<Size> {
      if numbering.take_by(slots, ids, item_of) {
        is_in_bitsets(index, placed, pattern) or is_on_anchor(index, placed, shapes, pattern)
      }
    } by {
      // Any pairing of the items with the slots will do to show it.
      pairing_is_offered(index, placed, shapes, pattern, item_of)
    }
  } else {
    pairing_is_offered(index, placed, shapes, pattern, range_list(0, ids.size))
  }
}

proof fn pairing_is_offered(
  index: Index,
  placed: Arrangement,
  shapes: (Shape, Shape),
  pattern: PatternId,
  item_of: [Size],
) {
  (patterns, kinds, items) = (index.patterns, index.kinds, placed.items)
  (shape, slots, ids) = (patterns.shape_of(pattern), patterns.slots_of(pattern), ids_of(items))

  require index.has_arranged(placed),
    items.size <= 1 << 48,
    patterns.has(pattern),
    shape == shapes.0 or shape == shapes.1
  require patterns.numbering.take_by(slots, ids, item_of)
  require patterns.shapes.has_shapeless(shape) or every slot, at in item_of { at == slot }

  claim is_in_bitsets(index, placed, pattern) or is_on_anchor(index, placed, shapes, pattern)

  prove every slot, id in slots {
    patterns.numbering.has_member(id, items[item_of[slot]].item.id)
  }

  prove placed.tally.has_marks_of(pattern, patterns, kinds)
  if every slot, id in slots { kinds.takes(id, items[item_of[slot]].kind) } {
    prove not has_blind_slot(patterns, kinds, pattern)
    kinds_have_room(kinds, slots, items, item_of, kinds.plain)
    if patterns.shapes.has_shapeless(shape) {
      misses_at_most_once(kinds, slots, items, item_of)
    } else {
      never_misses(kinds, slots, items)
    }

    prove is_in_bitsets(index, placed, pattern)
  } else {
    prove every slot, id in slots {
      kinds.takes(id, items[item_of[slot]].kind) or (kinds.is_rare(id) and placed.anchors.has(id))
    }

    prove any id in slots { index.anchors.has(pattern, id) and placed.anchors.has(id) }
  }
}

pub proof fn match_is_sifted(
  index: Index,
  sieve: Sieve,
  items: [Placed],
  sets: [CodeSet],
  shape: Shape,
  pattern: PatternId,
) {
  (patterns, slots, ids) = (index.patterns, index.patterns.slots_of(pattern), ids_of(items))
  is_shapeless = patterns.shapes.has_shapeless(patterns.shape_of(pattern))

  require identical(sieve.patterns, patterns), index.are_codes_of(sets, sieve, items)
  require patterns.matches(pattern, shape, ids), items.size <= 1 << 48

  claim sieve.is_candidate(pattern, sets, is_shapeless)

  if is_shapeless {
    prove every item_of: List<Size> {
      if patterns.numbering.take_by(slots, ids, item_of) { sieve.is_candidate(pattern, sets, true) }
    } by {
      prove every slot, id in slots { sieve.is_in(sets[item_of[slot]], id) }
      prove every at, set in sets { sieve.is_in(set, slots[inverse(item_of)[at]]) }
    }
  }
}

// Each slot takes the kind of an item of its own.
spec fn take_kinds(kinds: Kinds, slots: [Id], items: [Placed], item_of: [Size]) -> Bool {
  slots.size == items.size
    and item_of.size == items.size
    and items.size <= 1 << 48
    and every slot, at in item_of {
      at < items.size
        and kinds.takes(slots[slot], items[at].kind)
        and every other in 0..slot { item_of[other] != at }
    }
}

proof fn never_misses(kinds: Kinds, slots: [Id], items: [Placed]) {
  require slots.size == items.size, every slot, id in slots { kinds.takes(id, items[slot].kind) }

  claim is_candidate(kinds, slots, false, rows_for(items, false))
}

// There are slots for all the items of a kind. Without the last slot, only its own item lacks one.
proof fn kinds_have_room(kinds: Kinds, slots: [Id], items: [Placed], item_of: [Size], kind: Kind) {
  require take_kinds(kinds, slots, items, item_of)

  claim kind_count(items, kind) <= slots.count(id => kinds.takes(id, kind))
  claim item_of.last() is not some(last)
    or kind_count(items, kind)
      <= slots[..slots.size - 1].count(id => kinds.takes(id, kind)) + Int(items[last].kind == kind)

  paired = item_of.map(at => items.get(at) else Placed {})
  is_reordered(items, item_of)
  prove every size in 0..slots.size + 1 {
    kind_count(paired[..size], kind) <= slots[..size].count(id => kinds.takes(id, kind))
  }
}

proof fn is_reordered(items: [Placed], item_of: [Size]) {
  require item_of.size == items.size, items.size <= 1 << 48
  require every slot, at in item_of {
    at < items.size and every other in 0..slot { item_of[other] != at }
  }

  claim is_permutation(item_of.map(at => items.get(at) else Placed {}), items)

  positions: [Size] = range_list(0, items.size)
  prove every at in 0..items.size { item_of[inverse(item_of)[at]] == at }
  prove every at in item_of { positions[at] == at }
  prove every at in item_of + positions { item_of.has(at) and positions.has(at) }
  prove is_permutation(item_of, positions)
  permutation_map(item_of, positions, at => items.get(at) else Placed {})
}

// Only the last item of the wildcard's kind can find its row without the pattern.
proof fn misses_at_most_once(kinds: Kinds, slots: [Id], items: [Placed], item_of: [Size]) {
  require take_kinds(kinds, slots, items, item_of)
  require every at, item in items {
    item.repeats <= min(kind_count(items[..at], item.kind), max_repeats)
  }

  claim is_candidate(kinds, slots, true, rows_for(items, true))

  rows = rows_for(items, true)
  prove every at, item in items {
    is_in_row(kinds, slots, true, rows[at]) or item.repeats >= room_for(kinds, slots, item.kind)
  } by {
    unfold is_in_row(kinds, slots, true, rows[at])
  }

  prove every at, item in items {
    is_in_row(kinds, slots, true, rows[at])
      or (has_wildcard(kinds, slots)
        and item.kind == items[item_of[items.size - 1]].kind
        and kind_count(items[at + 1..], item.kind) == 0)
  } by {
    kinds_have_room(kinds, slots, items, item_of, item.kind)
    prove kind_count(items, item.kind)
      == kind_count(items[..at], item.kind) + 1 + kind_count(items[at + 1..], item.kind)
  }

  prove every later in 0..rows.size {
    every at in 0..later {
      is_in_row(kinds, slots, true, rows[at]) or is_in_row(kinds, slots, true, rows[later])
    }
  } by {
    prove items[at + 1..][later - at - 1] == items[later]
  }

  if rows.find_where(row => not is_in_row(kinds, slots, true, row)) is some(miss) {
    prove rows[..miss].count(row => not is_in_row(kinds, slots, true, row)) == 0
    prove rows[miss + 1..].count(row => not is_in_row(kinds, slots, true, row)) == 0
    prove rows.count(row => not is_in_row(kinds, slots, true, row)) == 1
    unfold is_in_row(kinds, slots, true, 0)
  }

  unfold is_candidate(kinds, slots, true, rows)
}
