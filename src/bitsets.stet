// Bitsets indexed by cell and kind of item, and the search that intersects them.
//
// The patterns of one shape make a *group*, and have a bit each. A *row* has those that take one
// kind of item in one *column*. In a shaped group, a column is a cell. In a shapeless one, column n
// has the patterns that can take another item of the kind when they already have n.

import ./grid { frame_size }
import ./kinds { Kind, Kinds, max_kinds }
import ./lists { Lists }
import ./numbering { Id }
import ./patterns { Patterns }
import ./records { PatternId, no_pattern }
import ./shapes { Shape }

// A search intersects at most this many words at once.
const max_lanes = 8

// A shapeless group's last column stands for all the later ones too.
pub const max_repeats = frame_size - 1

// A large shape with no more patterns than this isn't worth the memory for rows.
const few = 4

pub type Bitsets {
  members: List<PatternId>,
  groups: List<Group>,
  // It starts with a row of ones, and ends with enough room for a search to read past any row.
  bytes: List<u8>,
}

// The number of bytes in a row.
type Stride = u32 where it <= 1 << 29

// A group with a stride of 0 has no rows of its own, so every search finds all of its patterns.
type Group {
  start: Size,
  stride: Stride,
  first_member: u32,
  count: u32,
  // The most items of the plain kind that any of its patterns takes.
  plain_room: u32 = 0,
}

// Returns the number of columns in a group whose patterns have this many slots.
pub inline fn column_count(size: Int, is_shapeless: Bool) -> Int {
  if is_shapeless { min(size, max_repeats) + 1 } else { size }
}

// Row 0 is kept for a shapeless group's wildcards.
pub inline fn row_for(kind: Kind, column: Int, columns: Int) -> u32 {
  u32(1 + Int(kind) * columns + column)
}

// `members` has the patterns to index, by shape.
pub fn Bitsets.new(patterns: Patterns, kinds: Kinds, take members: Lists<PatternId>) -> Bitsets {
  var groups = List<Group>(), end = 1
  for shape in 0..members.count() {
    columns =
      column_count(patterns.shapes.size(u32(shape)), patterns.shapes.is_shapeless(u32(shape)))
    count = u32(members.at(shape).size)
    stride = if columns > frame_size and count <= few { 0 } else { count.ceil_div(8) }
    start = if stride == 0 { 0 } else { end }
    groups.push(Group { start, stride, first_member: members.starts[shape], count })
    end += (1 + kinds.count() * columns) * stride
  }

  var bytes = List.filled(end + 8 * max_lanes, u8(0))
  bytes[0] = 0xff
  for shape, edit group in groups {
    size = patterns.shapes.size(u32(shape))
    for at, pattern in members.at(shape) {
      patterns.prefetch(members.items.get(group.first_member + at + 8) else pattern)
      slots = patterns.slots(pattern, size)
      group.plain_room = max(group.plain_room, u32(slots.count(id => kinds.takes_plain[id])))
      if group.stride == 0 { continue }
      each_row(kinds, slots, patterns.shapes.is_shapeless(u32(shape)), row => {
        bytes[group.start + Int(row) * group.stride + at / 8] |= u8(1) << (at % 8)
      })
    }
  }

  Bitsets { members: members.items, groups, bytes }
}

// Visits the rows that have a pattern.
fn each_row(kinds: Kinds, slots: [Id], is_shapeless: Bool, visit: fn(u32)) {
  columns = column_count(slots.size, is_shapeless)
  if not is_shapeless {
    for slot, id in slots {
      for kind in kinds.taken_by.at(id) { visit(row_for(kind, slot, columns)) }
    }

    return
  }

  // An ingredient that takes most kinds would seem to have room for one of each. So it's left out
  // as a *wildcard*, and a row has the patterns that may miss once more for that reason.
  has_wildcard = 2 * kinds.taken_by.at(slots[slots.size - 1]).size > kinds.count()
  if has_wildcard { visit(0) }
  var repeats = [u8(0); max_kinds]
  for id in slots[..slots.size - Int(has_wildcard)] {
    for kind in kinds.taken_by.at(id) {
      visit(row_for(kind, repeats[kind], columns))
      repeats[kind] = min(repeats[kind] + 1, max_repeats)
    }
  }
}

// Returns whether a search of this shape's group rules any of its patterns out.
pub fn Bitsets.has_rows(self, shape: Shape) -> Bool { @groups[shape].stride > 0 }

// How many columns a pattern may fail in, and still be found.
pub type Misses = Int where 0 <= it <= 1

// How far a search of one group has got: the words that it has read, and what's left of the last.
pub type Cursor { pub readonly shape: Shape, words_read: u32 = 0, bits: u64 = 0 }

pub fn Cursor.new(shape: Shape) -> Cursor { Cursor { shape } }

pub fn Cursor.is_drained(self) -> Bool { @bits == 0 }

// Returns whether any of a shape's patterns could take this many items of the plain kind.
pub inline fn Bitsets.has_room(self, shape: Shape, plain_count: Int) -> Bool {
  (@groups[shape].count > 0) & (plain_count <= @groups[shape].plain_room)
}

// Moves a drained cursor on to the next word that has patterns which are in all of these rows, but
// for `misses`. It reads `lanes` words of each row at a time.
pub inline fn Bitsets.search<lanes>(
  self,
  edit cursor: Cursor,
  row_count: Int,
  misses: Misses,
  is_shapeless: Bool,
  row_at: fn(Int) -> u32,
) {
  if not cursor.is_drained() { return }

  group = @groups[cursor.shape]
  for word in Int(cursor.words_read)..(Int(group.count) + 63) / 64 by lanes {
    // These have the patterns that have missed no more than never, once and twice.
    var perfect = [u64.max_value(); lanes]
    var once = [u64.max_value(); lanes]
    var twice = [u64.max_value(); lanes]
    start = group.start + 8 * word
    for at in 0..row_count {
      row = @load<lanes>(start + Int(row_at(at)) * group.stride)
      for k in 0..lanes {
        if is_shapeless { twice[k] = (twice[k] & row[k]) | once[k] }
        if is_shapeless or misses == 1 { once[k] = (once[k] & row[k]) | perfect[k] }
        perfect[k] &= row[k]
      }
    }

    var found = [u64(0); lanes], filled: u32 = 0
    for k in 0..lanes {
      found[k] = if misses == 0 { perfect[k] } else { once[k] }
    }

    if is_shapeless {
      wildcards = @load<lanes>(start)
      for k in 0..lanes {
        found[k] |= wildcards[k] & (if misses == 0 { once[k] } else { twice[k] })
      }
    }

    for k in 0..lanes {
      filled |= if found[k] != 0 { u32(1) << k } else { 0 }
    }

    if filled != 0 {
      cursor.bits = found[filled.trailing_zeros()]
      cursor.words_read = u32(word + filled.trailing_zeros() + 1)
      return
    }
  }
}

// Takes the cursor's next pattern, or returns `no_pattern` if it's drained.
pub inline fn Bitsets.pop(self, edit cursor: Cursor) -> PatternId {
  if cursor.is_drained() { return no_pattern }

  // The bits after the last member's belong to the next row.
  group = @groups[cursor.shape]
  at = 64 * (Int(cursor.words_read) - 1) + cursor.bits.trailing_zeros()
  cursor.bits &= cursor.bits - 1
  if at < group.count { @members[group.first_member + at] } else { no_pattern }
}

inline fn Bitsets.load<lanes>(self, start: Int) -> [u64; lanes] {
  bytes = @bytes[start..start + 8 * lanes]
  var words = [u64(0); lanes]
  for k in 0..lanes { words[k] = bytes.load_le64(8 * k) }
  words
}
