// The sparse part of the index. A rare ingredient's bitset would be nearly all zeros, so it has a
// list of the patterns that are *anchored* to it, each with a word that sums up what it needs.

import ./grid { frame_size }
import ./kinds { Kinds, mark_count, rare_mark, rare_marks }
import ./lists { Lists }
import ./numbering { Id }
import ./ones { ones }
import ./patterns { Patterns }
import ./records { PatternId }
import ./shapes { Shape, Shapes }

// This many of a list's entries are tested at once.
const lanes = 4

// A class has a list for each size of pattern up to this, and the last has the larger ones too.
const size_count = frame_size + 1

// From its lowest bit, an entry has a *tag*, which is the low bits of its shape's number, the marks
// of three of the pattern's other ingredients, a flag for each of those and for the anchor that
// says whether it's needed twice, and the PatternId.
const tag_bits = 10
const tag_mask: u64 = (1 << tag_bits) - 1
const mark_bits = 6
const marks_per_entry = 3
const first_flag = tag_bits + marks_per_entry * mark_bits

// No item has this mark.
const missing_mark: u8 = mark_count

// The marks that at least one of some slots or items has, and those that at least two have.
pub data Tally { once: u64 = 0, twice: u64 = 0 }

pub fn Tally.add(edit self, marks: u64) {
  @twice |= @once & marks
  @once |= marks
}

fn tag_of(shape: Shape) -> u64 { u64(shape) & tag_mask }

// A rough set of shapes. `summary` has all of the words in one.
pub type Tags { summary: u64 = 0, words: [u64; (1 << tag_bits) / 64] }

pub fn Tags.new() -> Tags { Tags { words: [0; (1 << tag_bits) / 64] } }

pub fn Tags.add(edit self, shape: Shape) {
  @summary |= u64(1) << (shape % 64)
  @words[Int(tag_of(shape) / 64)] |= u64(1) << (shape % 64)
}

fn Tags.has(self, tag: u64) -> Bool { ((@words[Int(tag / 64)] >> Int(tag % 64)) & 1) == 1 }

// The last list is padding, so that a search can read past the end of any other.
pub type Anchors { first_item: Id, heads: List<Head> = [], entries: List<u64> = [] }

// Where a list starts, where the entries that only hints need start, and the clues of those before
// them. A craft passes over most lists by their clues, without reading them.
type Head { start: u32, hints_start: u32 = 0, clues: Clues = Clues {} }

// An entry has one *clue*, which is a bit that a grid has to have for it to match. A grid has one
// for its shape, but several as a shapeless arrangement, so the two sorts are kept apart.
pub type Clues { shaped: u32 = 0, shapeless: u32 = 0 }

pub inline fn Clues.of_grid(item_count: Int, items: Tally, shape: Shape) -> Clues {
  common = items.once >> rare_marks
  Clues {
    shaped: clue(shape),
    shapeless: (u32.wrap(common | (common >> 32)) | 1).rotate_left(item_count % 32),
  }
}

// A shapeless pattern's clue comes from its size, and from a common ingredient if it has one.
fn Clues.add(edit self, entry: u64, shapes: Shapes, shape: Shape) {
  if shapes.is_shapeless(shape) {
    @shapeless |= clue(max(mark_in(entry, 0) - rare_marks, 0) + shapes.size(shape))
  } else {
    @shaped |= clue(shape)
  }
}

fn clue(number: Int) -> u32 { u32(1) << (number % 32) }

pub fn Anchors.new(patterns: Patterns, kinds: Kinds) -> Anchors {
  var anchors = Anchors { first_item: patterns.numbering.first_item }
  list_count = anchors.list_for(u32(patterns.numbering.count()), 1)
  anchors.heads = List.filled(list_count + 1, Head { start: 0 })
  var entries = List<(u32, u64)>(), chosen = List<Id>()
  patterns.each((pattern, shape, slots) => {
    key = choose_anchors(edit chosen, kinds, slots)
    for id in chosen {
      is_for_hints = key is some(other) and other != id
      list = anchors.list_for(id, slots.size)

      // A grid with an item for the key finds the pattern there, so the others may assume it has
      // none.
      needs = needs_of(kinds, slots, missing: if is_for_hints { key } else { none })
      entry = entry_for(pattern, shape, needs, id)
      entries.push((u32(2 * list + Int(is_for_hints)), entry))
      if not is_for_hints { anchors.heads[list].clues.add(entry, patterns.shapes, shape) }
    }
  })

  entries.grow_by(lanes, (u32(2 * list_count), 0))
  lists = Lists<u64>.grouped(2 * list_count + 1, entries)
  for list, edit head in anchors.heads {
    (head.start, head.hints_start) = (lists.starts[2 * list], lists.starts[2 * list + 1])
  }

  anchors.entries = lists.items
  anchors
}

fn needs_of(kinds: Kinds, slots: [Id], missing: Id?) -> Tally {
  var needs = Tally {}
  for id in slots {
    needs.add(u64(1) << (if id == missing { missing_mark } else { kinds.marks[id] }))
  }

  needs
}

// Common marks rule out the most, and they're the highest. The anchor's own mark fills any gap.
fn entry_for(pattern: PatternId, shape: Shape, needs: Tally, anchor: Id) -> u64 {
  own = Int(rare_mark(anchor))
  var entry = (u64(pattern) << 32) | tag_of(shape), others = needs.once & ~(u64(1) << own)
  for field in 0..marks_per_entry {
    mark = if others == 0 { own } else { others.bit_width() - 1 }
    others &= ~(u64(1) << mark)
    entry |= u64(mark) << (tag_bits + field * mark_bits)
    entry |= ((needs.twice >> mark) & u64(Int(mark != own))) << (first_flag + field)
  }

  entry | (((needs.twice >> own) & 1) << (first_flag + marks_per_entry))
}

// Returns a word whose lowest bit says whether one of the entry's marks is in the set.
inline fn test_mark(marks: u64, entry: u64, field: Int) -> u64 { marks >> mark_in(entry, field) }

inline fn mark_in(entry: u64, field: Int) -> Int {
  Int((entry >> (tag_bits + field * mark_bits)) & ((1 << mark_bits) - 1))
}

// A pattern with two slots that the bitsets are blind to is anchored to the rarest two, since a
// grid that's one item away has an item for one of them. Any other is in the bitsets, and is
// anchored to all of its rare ingredients, for the items that the bitsets can't judge. Returns the
// *key*, which is the rarest blind one. If there is one, a craft needs no other.
fn choose_anchors(edit chosen: List<Id>, kinds: Kinds, slots: [Id]) -> Id? {
  chosen.clear()
  for id in slots {
    if not kinds.is_common[id] { chosen.push(id) }
  }

  if chosen.count(id => kinds.is_blind_to(id)) >= 2 {
    chosen.retain(id => kinds.is_blind_to(id))
    chosen.sort_by(id => kinds.frequency[id])
    chosen.truncate(2)
  }

  chosen.sort()
  chosen.dedup()
  rarest = try chosen.min_by(id => (not kinds.is_blind_to(id), kinds.frequency[id]))
  if kinds.is_blind_to(rarest) { rarest } else { none }
}

// The first number is the lower one for a class, and the second for an item, which has one list.
inline fn Anchors.list_for(self, id: Id, size: Int) -> Int {
  min(
    Int(id) * size_count + size.clamp(1, size_count) - 1,
    Int(id) + Int(@first_item) * (size_count - 1),
  )
}

// Returns whether a grid with these clues might match a pattern on this anchor. If so, it starts to
// fetch the list.
pub inline fn Anchors.may_match(self, anchor: Id, item_count: Int, clues: Clues) -> Bool {
  head = @heads[@list_for(anchor, item_count)]
  has_clue = ((head.clues.shaped & clues.shaped) | (head.clues.shapeless & clues.shapeless)) != 0
  @entries.prefetch(Int(has_clue) * head.start)
  has_clue
}

// Visits each pattern on this anchor that has one of the two shapes and might take the items. It
// may visit a few others too.
pub inline fn Anchors.each_match(
  self,
  anchor: Id,
  item_count: Int,
  items: Tally,
  shapes: (Shape, Shape),
  visit: fn(PatternId),
) {
  head = @heads[@list_for(anchor, item_count)]
  (first, second, once) = (tag_of(shapes.0), tag_of(shapes.1), items.once)
  @scan(
    head.start,
    head.hints_start,
    entry => {
      has_all = test_mark(once, entry, 0) & test_mark(once, entry, 1) & test_mark(once, entry, 2)
      tag = entry & tag_mask
      ((has_all & 1) == 1) & ((tag == first) | (tag == second))
    },
    entry => visit(u32(entry >> 32)),
  )
}

pub inline fn Anchors.prefetch_near(self, anchor: Id, item_count: Int) {
  @entries.prefetch(@heads[@list_for(anchor, item_count - 1)].start)
}

// Visits each pattern on this anchor that has one of the shapes and might be one item away, or
// none. It may visit a few others too.
pub inline fn Anchors.each_near(
  self,
  anchor: Id,
  item_count: Int,
  items: Tally,
  shapes: Tags,
  visit: fn(PatternId),
) {
  (absent, single, summary) = (~items.once, ~items.twice, shapes.summary)
  is_anchor_single = single >> rare_mark(anchor)
  @scan(
    @heads[@list_for(anchor, item_count - 1)].start,
    @heads[@list_for(anchor, item_count + 1) + 1].start,
    entry => {
      lacking = (is_anchor_single & (entry >> (first_flag + marks_per_entry)) & 1)
        + shortfall(absent, single, entry, 0)
        + shortfall(absent, single, entry, 1)
        + shortfall(absent, single, entry, 2)
      (lacking / 2 == 0) & (((summary >> Int(entry % 64)) & 1) == 1)
    },
    entry => {
      if shapes.has(entry & tag_mask) { visit(u32(entry >> 32)) }
    },
  )
}

// Returns how many items a grid lacks for one of an entry's marks.
inline fn shortfall(absent: u64, single: u64, entry: u64, field: Int) -> u64 {
  (test_mark(absent, entry, field) & 1)
    + (test_mark(single, entry, field) & (entry >> (first_flag + field)) & 1)
}

// Visits the entries that pass a test, from `start` up to `end`.
inline fn Anchors.scan(self, start: Int, end: Int, passes: fn(u64) -> Bool, visit: fn(u64)) {
  for at in start..end by lanes {
    entries = @entries[at..at + lanes]
    var found: u32 = 0
    for k in 0..lanes {
      found |= if passes(entries[k]) { u32(1) << k } else { 0 }
    }

    for k in ones(found) {
      if at + k < end { visit(entries[k]) }
    }
  }
}
