// The lemmas of bitsets.stet, and the terms that only its proofs use.

part of bitsets

// No bit has been cleared.
spec fn covers(bytes: [u8], before: [u8]) -> Bool {
  bytes.size == before.size and every at, byte in before { (bytes[at] & byte) == byte }
}

proof fn bits_stay(bytes: [u8], before: [u8]) {
  require covers(bytes, before)

  claim every start: Size {
    every stride: u32 {
      every row: u32 {
        every at: Size {
          if has_member(before, start, stride, row, at) {
            has_member(bytes, start, stride, row, at)
          }
        }
      }
    }
  }

  claim before.get(0) != 0xff or bytes.get(0) == 0xff
}

// The member is in a kind's rows for all the columns before `next`, which is enough for `count`
// items.
spec fn Group.has_columns(
  self,
  bytes: [u8],
  kind: Kind,
  next: Int,
  count: Int,
  columns: Int,
  at: Int,
) -> Bool {
  min(count, max_repeats) <= next <= max_repeats and every column in 0..max_repeats + 1 {
    column >= max(next, count) or @has(bytes, row_of(kind, column, columns), at)
  }
}

spec fn Bitsets.misses(self, group: Group, row: Int, at: Int) -> Bool {
  0 <= row <= u32.max_value() and not has_member(@bytes, group.start, group.stride, row, at)
}

spec fn Bitsets.miss_count(self, group: Group, rows: [Int], at: Int) -> Int {
  opaque

  claim result >= 0

  last = rows.last() else return 0
  @miss_count(group, rows[..rows.size - 1], at) + Int(@misses(group, last, at))
}

spec fn Bitsets.is_in_rows(self, group: Group, rows: [Int], is_shapeless: Bool, at: Int) -> Bool {
  @miss_count(group, rows, at)
    <= Int(is_shapeless and has_member(@bytes, group.start, group.stride, 0, at))
}

proof fn candidate_is_in_rows(bitsets: Bitsets, shape: Shape, rows: [Int], at: Size) {
  require shape < bitsets.groups.size, at < bitsets.members_of(shape).size

  (group, kinds) = (bitsets.groups[shape], bitsets.kinds)
  (slots, is_shapeless) = (
    bitsets.patterns.slots_of(bitsets.members_of(shape)[at]),
    bitsets.patterns.shapes.has_shapeless(shape),
  )

  claim if is_candidate(kinds, slots, is_shapeless, rows) {
    bitsets.is_in_rows(group, rows, is_shapeless, at)
  }

  unfold is_built(bitsets.bytes, group, bitsets.members.list(shape), bitsets.patterns, kinds)
  unfold is_candidate(kinds, slots, is_shapeless, rows)
  prove is_added(bitsets.bytes, group, at, bitsets.members_of(shape)[at], bitsets.patterns, kinds)
  prove every size in 0..rows.size + 1 {
    bitsets.miss_count(group, rows[..size], at)
      <= rows[..size].count(row => not is_in_row(kinds, slots, is_shapeless, row))
  } by {
    unfold bitsets.miss_count(group, rows[..size], at)
  }
}

// These words, of which the first is number `word` in its row, have this member's bit.
spec fn has_at<lanes>(words: [u64; lanes], word: Int, at: Int) -> Bool {
  at >= 0 and 0 <= at / 64 - word < lanes and has_bit(words[at / 64 - word], at % 64)
}

proof fn word_has_bits(bytes: [u8], start: Int, bit: Int) {
  require 0 <= start, start + 8 <= bytes.size, bytes.size <= 64, 0 <= bit < 64

  claim has_bit(bytes.load_le64(start), bit) == has_bit(bytes[start + bit / 8], bit % 8)
}
