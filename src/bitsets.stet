// Bitsets indexed by cell and kind of item, and the search that intersects them.
//
// The patterns of a group have a bit each. A *row* has those that take one kind of item in one
// *column*. In a shaped group, a column is a cell. In a shapeless one, column n has the patterns
// that can take another item of the kind when they already have n.

part proofs/bitsets

import ./grid { frame_size }
import ./groups { Cursor, Misses, are_grouped }
import ./kinds { Kind, Kinds, max_kinds }
import ./lists { Lists }
import ./numbering { Id }
import ./patterns { Patterns }
import ./records { PatternId, no_pattern }
import ./shapes { Shape }

// A search intersects at most this many words at once.
const max_lanes = 8

// A shapeless group's last column stands for all the later ones too.
pub const max_repeats = frame_size - 1

// A large shape with no more patterns than this isn't worth the memory for rows.
const few = 4

pub type Bitsets {
  members: Lists<PatternId>,
  groups: List<Group>,
  // It starts with a row of ones, and ends with enough room for a search to read past any row.
  bytes: List<u8>,
  pub readonly patterns: ProofOnly<Patterns>,
  pub readonly kinds: ProofOnly<Kinds>,
}
  claim @groups.size == @members.count() and are_grouped(@members, @patterns)
  claim every shape, group in @groups {
    group.spans(@members, shape)
      and is_built(@bytes, group, @members.list(shape), @patterns, @kinds)
  }

pub spec fn Bitsets.members_of(self, shape: Shape) -> [PatternId] { @members.list(shape) }

// The number of bytes in a row.
type Stride = u32 where it <= 1 << 29

// A group with a stride of 0 has no rows of its own, so every search finds all of its patterns.
type Group {
  start: Size,
  stride: Stride,
  first_member: u32,
  count: u32,
  // The most items of the plain kind that any of its patterns takes.
  plain_room: u32 = 0,
}

spec fn Group.spans(self, members: Lists<PatternId>, shape: Int) -> Bool {
  members.starts.get(shape) == @first_member
    and @count == members.list(shape).size
    and (@stride > 0 or (@start == 0 and @count <= few))
}

// A row has the bit of a group's member. A stray bit would only give a search one more candidate.
spec fn has_member(bytes: [u8], start: Int, stride: Int, row: Int, at: Int) -> Bool {
  opaque

  at >= 0 and bytes.get(start + row * stride + at / 8) is some(byte) and has_bit(byte, at % 8)
}

spec fn is_built(
  bytes: [u8],
  group: Group,
  members: [PatternId],
  patterns: Patterns,
  kinds: Kinds,
) -> Bool {
  opaque

  every at, pattern in members { is_added(bytes, group, at, pattern, patterns, kinds) }
}

spec fn is_added(
  bytes: [u8],
  group: Group,
  at: Int,
  pattern: PatternId,
  patterns: Patterns,
  kinds: Kinds,
) -> Bool {
  slots = patterns.slots_of(pattern)
  slots.count(id => kinds.takes(id, kinds.plain)) <= group.plain_room and every row: u32 {
    if is_in_row(kinds, slots, patterns.shapes.has_shapeless(patterns.shape_of(pattern)), row) {
      has_member(bytes, group.start, group.stride, row, at)
    }
  }
}

// The rows that have to have a pattern.
pub spec fn is_in_row(kinds: Kinds, slots: [Id], is_shapeless: Bool, row: Int) -> Bool {
  opaque

  if not is_shapeless {
    return any slot, id in slots {
      any kind in kinds.taken_by.list(id) { row == row_of(kind, slot, slots.size) }
    }
  }

  (row == 0 and has_wildcard(kinds, slots)) or any kind: Kind {
    any column in 0..min(room_for(kinds, slots, kind), max_repeats + 1) {
      row == row_of(kind, column, min(slots.size, max_repeats) + 1)
    }
  }
}

// An ingredient that takes most kinds would seem to have room for one of each. So it's left out as
// a *wildcard*, and a row has the patterns that may miss once more for that reason.
pub spec fn has_wildcard(kinds: Kinds, slots: [Id]) -> Bool {
  slots.last() is some(id) and 2 * kinds.taken_by.list(id).size > kinds.count()
}

// How many of a shapeless pattern's slots take a kind, apart from any wildcard.
pub spec fn room_for(kinds: Kinds, slots: [Id], kind: Kind) -> Int {
  slots[..slots.size - Int(has_wildcard(kinds, slots))].count(id => kinds.takes(id, kind))
}

pub spec fn row_of(kind: Kind, column: Int, columns: Int) -> Int {
  opaque

  claim if 0 <= column <= 1 << 48 and 0 <= columns <= 1 << 48 { 0 < result < 1 << 56 }

  1 + kind * columns + column
}

// Returns the number of columns in a group whose patterns have this many slots.
pub inline fn column_count(size: Int, is_shapeless: Bool) -> Int {
  if is_shapeless { min(size, max_repeats) + 1 } else { size }
}

// Row 0 is kept for a shapeless group's wildcards.
pub inline fn row_for(kind: Kind, column: Int, columns: Int) -> u32 {
  claim result == row_of(kind, column, columns)

  u32(1 + Int(kind) * columns + column)
}

// `members` has the patterns to index, by shape.
pub fn Bitsets.new(patterns: Patterns, kinds: Kinds, take members: Lists<PatternId>) -> Bitsets {
  proved require are_grouped(members, patterns) and kinds.are_for(patterns.numbering)

  claim identical(result.patterns, patterns) and identical(result.kinds, kinds)
  claim every shape: Shape { result.members_of(shape) == members.list(shape) }

  var groups = List<Group>(), end = 1
  for shape in 0..members.count() {
    invariant groups.size == shape and every done, group in groups { group.spans(members, done) }

    columns =
      column_count(patterns.shapes.size(u32(shape)), patterns.shapes.is_shapeless(u32(shape)))
    count = u32(members.at(shape).size)
    stride = if columns > frame_size and count <= few { 0 } else { count.ceil_div(8) }
    start = if stride == 0 { 0 } else { end }
    groups.push(Group { start, stride, first_member: members.starts[shape], count })
    end += (1 + kinds.count() * columns) * stride
  }

  var bytes = List.filled(end + 8 * max_lanes, u8(0))
  bytes[0] = 0xff
  for shape in 0..groups.size {
    invariant every done in 0..shape {
      is_built(bytes, groups[done], members.list(done), patterns, kinds)
    }

    spec before = bytes
    groups[shape].build(edit bytes, patterns, kinds, u32(shape), members.at(shape))
    prove every done in 0..shape {
      is_built(bytes, groups[done], members.list(done), patterns, kinds)
    } by {
      bits_stay(bytes, before)
    }
  }

  Bitsets { members, groups, bytes, patterns: proof_only(patterns), kinds: proof_only(kinds) }
}

fn Group.build(
  edit self,
  edit bytes: [u8],
  patterns: Patterns,
  kinds: Kinds,
  shape: Shape,
  members: [PatternId],
) {
  proved require kinds.are_for(patterns.numbering)
    and bytes.get(0) == 0xff
    and (@stride > 0 or (@start == 0 and members.size <= few))
  proved require every pattern in members {
    patterns.has(pattern) and patterns.shape_of(pattern) == shape
  }

  claim self == Group { ..old self, plain_room: @plain_room }
  claim covers(bytes, old bytes) and is_built(bytes, self, members, patterns, kinds)

  size = patterns.shapes.size(shape)
  for at, pattern in members {
    invariant self == Group { ..old self, plain_room: @plain_room } and covers(bytes, old bytes)
    invariant every done in 0..at { is_added(bytes, self, done, members[done], patterns, kinds) }

    patterns.prefetch(members.get(at + 8) else pattern)
    slots = patterns.slots(pattern, size)
    @plain_room = max(@plain_room, u32(slots.count(id => kinds.takes_plain[id])))
    prove slots.count(id => kinds.takes(id, kinds.plain)) <= @plain_room
    spec before = bytes
    if @stride == 0 {
      prove every row: u32 { has_member(bytes, @start, @stride, row, at) }
    } else if patterns.shapes.is_shapeless(shape) {
      @add_shapeless(edit bytes, kinds, slots, at)
    } else {
      @add_shaped(edit bytes, kinds, slots, at)
    }

    proof bits_stay(bytes, before)
  }
}

inline fn Group.add_shaped(self, edit bytes: [u8], kinds: Kinds, slots: [Id], at: Size) {
  claim covers(bytes, old bytes)
  claim every row: u32 {
    if is_in_row(kinds, slots, false, row) { has_member(bytes, @start, @stride, row, at) }
  }

  for slot, id in slots {
    taken = kinds.taken_by.at(id)
    for kind in taken {
      invariant every done in 0..slot {
        every other in kinds.taken_by.list(slots[done]) {
          @has(bytes, row_of(other, done, slots.size), at)
        }
      }

      @add(edit bytes, row_for(kind, slot, slots.size), at)
    }
  }
}

inline fn Group.add_shapeless(self, edit bytes: [u8], kinds: Kinds, slots: [Id], at: Size) {
  claim covers(bytes, old bytes)
  claim every row: u32 {
    if is_in_row(kinds, slots, true, row) { has_member(bytes, @start, @stride, row, at) }
  }

  columns = column_count(slots.size, is_shapeless: true)
  wildcards = Int(2 * kinds.taken_by.at(slots[slots.size - 1]).size > kinds.count())
  if wildcards == 1 { @add(edit bytes, 0, at) }
  var repeats = [u8(0); max_kinds]
  for slot, id in slots[..slots.size - wildcards] {
    invariant covers(bytes, old bytes) and (wildcards == 0 or @has(bytes, 0, at))
    invariant every kind: Kind {
      @has_columns(
        bytes,
        kind,
        repeats[kind],
        slots[..slot].count(other => kinds.takes(other, kind)),
        columns,
        at,
      )
    }

    taken = kinds.taken_by.at(id)
    for nth, kind in taken {
      invariant every any_kind: Kind {
        count = slots[..slot].count(other => kinds.takes(other, any_kind))
          + Int(taken[..nth].has(any_kind))
        @has_columns(bytes, any_kind, repeats[any_kind], count, columns, at)
      }

      @add(edit bytes, row_for(kind, repeats[kind], columns), at)
      repeats[kind] = min(repeats[kind] + 1, max_repeats)
    }
  }
}

spec fn Group.has(self, bytes: [u8], row: Int, at: Int) -> Bool {
  0 <= row <= u32.max_value() and has_member(bytes, @start, @stride, row, at)
}

inline fn Group.add(self, edit bytes: [u8], row: u32, at: Size) {
  claim covers(bytes, old bytes) and @has(bytes, row, at)
  claim every other: u32 {
    if has_member(old bytes, @start, @stride, other, at) {
      has_member(bytes, @start, @stride, other, at)
    }
  }

  bytes[@start + Int(row) * @stride + at / 8] |= u8(1) << (at % 8)
}

// Returns whether any of a shape's patterns could take this many items of the plain kind.
pub inline fn Bitsets.has_room(self, shape: Shape, plain_count: Int) -> Bool {
  claim if result { @members_of(shape).size > 0 }
  claim every pattern in @members_of(shape) {
    result or @patterns.slots_of(pattern).count(id => @kinds.takes(id, @kinds.plain)) < plain_count
  }

  proof if shape < @groups.size {
    unfold is_built(@bytes, @groups[shape], @members.list(shape), @patterns, @kinds)
  }

  (@groups[shape].count > 0) & (plain_count <= @groups[shape].plain_room)
}

// A pattern should be in all of these rows, or in all but one if it has a wildcard.
pub spec fn is_candidate(kinds: Kinds, slots: [Id], is_shapeless: Bool, rows: [Int]) -> Bool {
  opaque

  rows.count(row => not is_in_row(kinds, slots, is_shapeless, row))
    <= Int(is_shapeless and is_in_row(kinds, slots, true, 0))
}

// Moves a drained cursor on to the next word that has patterns which are in all of these rows, but
// for `misses`. It reads `lanes` words of each row at a time. To have the claim, list the rows.
pub inline fn Bitsets.search<lanes>(
  self,
  edit cursor: Cursor,
  row_count: Int,
  misses: Misses,
  is_shapeless: Bool,
  row_at: pure fn(Int) -> u32,
  rows: ProofOnly<List<Int>> = unlisted(),
) {
  spec is_exact = misses == 0
    and is_shapeless == @patterns.shapes.has_shapeless(old cursor.shape)
    and are_rows(rows, row_count, row_at)

  claim cursor.shape == old cursor.shape

  // No candidate is passed over.
  claim if is_exact {
    every at, pattern in @members_of(cursor.shape) {
      if (old cursor).is_before(at)
          and is_candidate(@kinds, @patterns.slots_of(pattern), is_shapeless, rows) {
        cursor.is_before(at) and not cursor.is_drained()
      }
    }
  }

  if not cursor.is_drained() { return }

  group = @groups[cursor.shape]
  prove every at, pattern in @members_of(cursor.shape) {
    if is_exact and is_candidate(@kinds, @patterns.slots_of(pattern), is_shapeless, rows) {
      @is_in_rows(group, rows, is_shapeless, at)
    }
  } by {
    candidate_is_in_rows(self, cursor.shape, rows, at)
  }

  var word = Int(cursor.words_read)
  while 64 * word < group.count {
    invariant cursor == old cursor and word >= cursor.words_read
    invariant not is_exact or every at in 64 * cursor.words_read..64 * word {
      not @is_in_rows(group, rows, is_shapeless, at)
    }

    found = @intersect<lanes>(group, word, row_count, misses, is_shapeless, row_at, rows)
    prove not is_exact or every at in 64 * word..64 * (word + lanes) {
      if @is_in_rows(group, rows, is_shapeless, at) { has_bit(found[at / 64 - word], at % 64) }
    }

    k = first_filled<lanes>(found)
    if k < lanes {
      cursor.fill(word + k, found[k])
      return
    }

    word += lanes
  }
}

pub inline fn unlisted() -> ProofOnly<List<Int>> { proof_only([]) }

// `row_at` is code, which might panic. To a proof, its answer is then none.
fn answer(row_at: pure fn(Int) -> u32, at: Int) -> u32? { row_at(at) }

spec fn are_rows(rows: [Int], row_count: Int, row_at: pure fn(Int) -> u32) -> Bool {
  rows.size == row_count and every at: Size {
    if at < row_count and answer(row_at, at) is some(row) { rows[at] == row }
  }
}

// Returns the position of the first word that isn't 0, or one past the end.
inline fn first_filled<lanes>(words: [u64; lanes]) -> Int {
  claim result >= 0
    and (result >= lanes or words[result] != 0)
    and every k in 0..min(result, lanes) { words[k] == 0 }

  var filled: u32 = 0
  for k in 0..lanes {
    invariant every lane in 0..32 { has_bit(filled, lane) == (lane < k and words[lane] != 0) }

    filled |= if words[k] != 0 { u32(1) << k } else { 0 }
  }

  filled.trailing_zeros()
}

// Returns some words of the patterns that are in all of these rows, but for `misses`.
inline fn Bitsets.intersect<lanes>(
  self,
  group: Group,
  word: Size,
  row_count: Int,
  misses: Misses,
  is_shapeless: Bool,
  row_at: pure fn(Int) -> u32,
  rows: ProofOnly<List<Int>>,
) -> [u64; lanes] {
  spec is_exact = misses == 0 and are_rows(rows, row_count, row_at)

  claim if is_exact {
    every at in 64 * word..64 * (word + lanes) {
      if @is_in_rows(group, rows, is_shapeless, at) { has_at<lanes>(result, word, at) }
    }
  }

  // These have the patterns that have missed no more than never, once and twice.
  var perfect = [u64.max_value(); lanes]
  var once = [u64.max_value(); lanes]
  var twice = [u64.max_value(); lanes]
  for nth in 0..row_count {
    invariant if is_exact {
      every at in 64 * word..64 * (word + lanes) {
        missed = @miss_count(group, rows[..nth], at)
        (missed > 0 or has_at<lanes>(perfect, word, at))
          and (missed > 1 or not is_shapeless or has_at<lanes>(once, word, at))
      }
    }

    row = @load<lanes>(group, row_at(nth), word)
    if is_shapeless { twice = either<lanes>(both<lanes>(twice, row), once) }
    if is_shapeless or misses == 1 { once = either<lanes>(both<lanes>(once, row), perfect) }
    perfect = both<lanes>(perfect, row)
    prove if is_exact {
      every at in 64 * word..64 * (word + lanes) {
        @miss_count(group, rows[..nth + 1], at)
          == @miss_count(group, rows[..nth], at) + Int(@misses(group, rows[nth], at))
      }
    }
  }

  found = if misses == 0 { perfect } else { once }
  if not is_shapeless { return found }
  either<lanes>(
    found,
    both<lanes>(@load<lanes>(group, 0, word), if misses == 0 { once } else { twice }),
  )
}

inline fn both<lanes>(a: [u64; lanes], b: [u64; lanes]) -> [u64; lanes] {
  claim every k in 0..lanes {
    every bit in 0..64 {
      has_bit(result[k], bit) == (has_bit(a[k], bit) and has_bit(b[k], bit))
    }
  }

  var words = [u64(0); lanes]
  for k in 0..lanes { words[k] = a[k] & b[k] }
  words
}

inline fn either<lanes>(a: [u64; lanes], b: [u64; lanes]) -> [u64; lanes] {
  claim every k in 0..lanes {
    every bit in 0..64 {
      has_bit(result[k], bit) == (has_bit(a[k], bit) or has_bit(b[k], bit))
    }
  }

  var words = [u64(0); lanes]
  for k in 0..lanes { words[k] = a[k] | b[k] }
  words
}

// Takes the cursor's next pattern, or returns `no_pattern` if it's drained.
pub inline fn Bitsets.pop(self, edit cursor: Cursor) -> PatternId {
  claim cursor.shape == old cursor.shape
    and (result == no_pattern or @members_of(cursor.shape).has(result))
  claim every at, pattern in @members_of(cursor.shape) {
    if (old cursor).is_before(at) and not (old cursor).is_drained() {
      result == pattern or (result < pattern and cursor.is_before(at))
    }
  }

  if cursor.is_drained() { return no_pattern }

  // The bits after the last member's belong to the next row.
  group = @groups[cursor.shape]
  next = cursor.pop()
  prove next >= group.count
    or @members.items[group.first_member + next] == @members_of(cursor.shape)[next]
  if next < group.count { @members.items[group.first_member + next] } else { no_pattern }
}

inline fn Bitsets.load<lanes>(self, group: Group, row: u32, word: Size) -> [u64; lanes] {
  claim every at in 64 * word..64 * (word + lanes) {
    if has_member(@bytes, group.start, group.stride, row, at) { has_at<lanes>(result, word, at) }
  }

  start = group.start + 8 * word + Int(row) * group.stride
  bytes = @bytes[start..start + 8 * lanes]
  var words = [u64(0); lanes]
  for k in 0..lanes { words[k] = bytes.load_le64(8 * k) }

  prove every at in 64 * word..64 * (word + lanes) {
    if has_member(@bytes, group.start, group.stride, row, at) { has_at<lanes>(words, word, at) }
  } by {
    word_has_bits(bytes, 8 * (at / 64 - word), at % 64)
  }

  words
}
