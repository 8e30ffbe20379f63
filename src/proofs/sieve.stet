// The lemmas of sieve.stet, and the terms that only its proofs use.

part of sieve

spec fn has_code(set: CodeSet, code: u8) -> Bool {
  opaque

  has_bit(set[code / 8], code % 8)
}

// The column has each member's code in this slot.
spec fn is_column(
  column: [u8],
  code_of: [u8],
  members: [PatternId],
  patterns: Patterns,
  slot: Int,
) -> Bool {
  opaque

  column.size == members.size and every at, pattern in members {
    patterns.slots_of(pattern).get(slot) is some(id) and code_of.get(id) == column[at]
  }
}

spec fn has_columns(
  columns: Lists<u8>,
  first_columns: [u32],
  code_of: [u8],
  members: Lists<PatternId>,
  patterns: Patterns,
  shape: Int,
) -> Bool {
  size = patterns.shapes.cells_of(shape).size
  first_columns.get(shape) is some(first)
    and first_columns.get(shape + 1) is some(end)
    and end == first + size
    and end <= columns.count()
    and every slot in 0..size {
      is_column(columns.list(first + slot), code_of, members.list(shape), patterns, slot)
    }
}

spec fn Sieve.has_hit(self, pattern: PatternId, slot: Int, set: CodeSet) -> Bool {
  @patterns.slots_of(pattern).get(slot) is some(id) and @is_in(set, id)
}

proof fn code_is_stored(sieve: Sieve, shape: Shape, slot: Int, at: Size) {
  require at < sieve.members_of(shape).size

  slots = sieve.patterns.slots_of(sieve.members_of(shape)[at])

  claim if slots.get(slot) is some(id) {
    sieve.first_columns.get(shape) is some(first)
      and sieve.columns.starts.get(first + slot) is some(start)
      and sieve.columns.items.get(start + at) is some(code)
      and sieve.code_of.get(id) == code
  }

  column = sieve.first_columns[shape] + slot
  unfold is_column(
    sieve.columns.list(column),
    sieve.code_of,
    sieve.members.list(shape),
    sieve.patterns,
    slot,
  )
}

// If these words, of which the first is number `word`, reach this member, then they have its bit.
spec fn keeps<words>(bits: [u64; words], word: Int, at: Int) -> Bool {
  at < 0 or not (0 <= at / 64 - word < words) or has_bit(bits[at / 64 - word], at % 64)
}
