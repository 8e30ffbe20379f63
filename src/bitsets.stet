// Bitsets indexed by cell and kind of item, and the search that intersects them.
//
// The patterns of one shape make a *group*, and have a bit each. A *row* has those that take one
// kind of item in one *column*. In a shaped group, a column is a cell. In a shapeless one, column n
// has the patterns that can take another item of the kind when they already have n.

import ./grid { frame_size }
import ./kinds { Kind, Kinds, max_kinds }
import ./lists { Lists }
import ./numbering { Id }
import ./patterns { PatternId, Patterns, no_pattern }
import ./shapes { Shape }

// This many words are intersected at once.
const lanes = 4
const everything = [u64.max_value(); lanes]

// A shapeless group's last column stands for all the later ones too.
pub const max_repeats = frame_size - 1

// A large shape with no more patterns than this isn't worth the memory for rows.
const few = 4

pub type Bitsets {
  members: List<PatternId>,
  groups: List<Group> = [],
  kind_count: u8,
  // It starts with a row of ones, and ends with enough room for a search to read past any row.
  bytes: List<u8> = [0xff],
}

// A group with a stride of 0 has no rows of its own, so every search finds all of its patterns.
type Group { start: Size, stride: u32, columns: u32, first_member: u32, count: u32 }

// `chosen` has the patterns to index, in order, each after its shape.
pub fn Bitsets.new(patterns: Patterns, kinds: Kinds, chosen: [(Shape, PatternId)]) -> Bitsets {
  members = Lists<PatternId>.grouped(patterns.shapes.count(), chosen)
  var groups = List<Group>(), end = 1
  for number in 0..members.count() {
    (size, count) = (patterns.shapes.cells(u32(number)).size, members.at(number).size)
    is_shapeless = patterns.shapes.is_shapeless(u32(number))
    columns = if is_shapeless { min(size, max_repeats) + 1 } else { size }
    stride = if columns > frame_size and count <= few { 0 } else { count.ceil_div(8) }
    groups.push(Group {
      start: if stride == 0 { 0 } else { end },
      stride: u32(stride),
      columns: u32(columns),
      first_member: members.starts[number],
      count: u32(count),
    })

    end += (kinds.count() * columns + Int(is_shapeless)) * stride
  }

  var bytes = List.filled(end + 8 * lanes, u8(0))
  bytes[0] = 0xff
  for number, group in groups {
    if group.stride == 0 { continue }
    size = patterns.shapes.cells(u32(number)).size
    for at, pattern in members.at(number) {
      each_row(
        kinds,
        group,
        patterns.slots(pattern, size),
        patterns.shapes.is_shapeless(u32(number)),
        row => {
          bytes[group.start + row * group.stride + at / 8] |= u8(1) << (at % 8)
        },
      )
    }
  }

  Bitsets { members: members.items, groups, kind_count: u8(kinds.count()), bytes }
}

// Visits the rows that have a pattern.
fn each_row(kinds: Kinds, group: Group, slots: [Id], is_shapeless: Bool, visit: fn(Int)) {
  if not is_shapeless {
    for slot, id in slots {
      for kind in kinds.taken_by.at(id) { visit(Int(kind) * group.columns + slot) }
    }

    return
  }

  // An ingredient that takes most kinds would seem to have room for one of each. So it's left out
  // as a *wildcard*, and a last row has the patterns that may miss once more for that reason.
  has_wildcard = 2 * kinds.taken_by.at(slots[slots.size - 1]).size > kinds.count()
  if has_wildcard { visit(kinds.count() * group.columns) }
  var repeats = [u8(0); max_kinds]
  for id in slots[..slots.size - Int(has_wildcard)] {
    for kind in kinds.taken_by.at(id) {
      visit(Int(kind) * group.columns + repeats[kind])
      repeats[kind] = min(repeats[kind] + 1, max_repeats)
    }
  }
}

// Returns whether a search of this shape's group rules any of its patterns out.
pub fn Bitsets.has_rows(self, shape: Shape) -> Bool { @groups[shape].stride > 0 }

// How many columns a pattern may fail in, and still be found.
pub type Misses = Int where 0 <= it <= 1

// How far a search of one group has got: the words that it has read, and what's left of the last.
pub type Cursor { pub readonly shape: Shape, words_read: u32 = 0, bits: u64 = 0 }

pub fn Cursor.new(shape: Shape) -> Cursor { Cursor { shape } }

pub fn Cursor.is_drained(self) -> Bool { @bits == 0 }

// Moves a drained cursor on to the next word that has patterns which take all of the items, but for
// `misses`. `place` gives each item's kind and column.
pub inline fn Bitsets.search(
  self,
  edit cursor: Cursor,
  item_count: Int,
  misses: Misses,
  is_shapeless: Bool,
  place: fn(Int) -> (Kind, u32),
) {
  group = @groups[cursor.shape]
  while cursor.bits == 0 {
    if 64 * Int(cursor.words_read) >= group.count { return }

    // These have the patterns that have missed no more than never, once and twice.
    start = group.start + 8 * Int(cursor.words_read)
    var perfect = everything, once = everything, twice = everything
    for item in 0..item_count {
      (kind, column) = place(item)
      row = @load(start + (Int(kind) * group.columns + column) * group.stride)
      for k in 0..lanes {
        if is_shapeless { twice[k] = (twice[k] & row[k]) | once[k] }
        if is_shapeless or misses == 1 { once[k] = (once[k] & row[k]) | perfect[k] }
        perfect[k] &= row[k]
      }
    }

    var found = if misses == 0 { copy perfect } else { copy once }
    if is_shapeless {
      wildcards = @load(start + @kind_count * group.columns * group.stride)
      for k in 0..lanes {
        found[k] |= wildcards[k] & (if misses == 0 { once[k] } else { twice[k] })
      }
    }

    var filled: u32 = 0
    for k in 0..lanes {
      filled |= if found[k] != 0 { u32(1) << k } else { 0 }
    }

    if filled == 0 {
      cursor.words_read += lanes
    } else {
      cursor.bits = found[filled.trailing_zeros()]
      cursor.words_read += u32(filled.trailing_zeros() + 1)
    }
  }
}

// Takes the cursor's next pattern, or returns `no_pattern` if it's drained.
pub inline fn Bitsets.pop(self, edit cursor: Cursor) -> PatternId {
  if cursor.is_drained() { return no_pattern }

  // The bits after the last member's belong to the next row.
  group = @groups[cursor.shape]
  at = 64 * (Int(cursor.words_read) - 1) + cursor.bits.trailing_zeros()
  cursor.bits &= cursor.bits - 1
  if at < group.count { @members[group.first_member + at] } else { no_pattern }
}

inline fn Bitsets.load(self, start: Int) -> [u64; lanes] {
  bytes = @bytes[start..start + 8 * lanes]
  var words = [u64(0); lanes]
  for k in 0..lanes { words[k] = bytes.load_le64(8 * k) }
  words
}
