// The sparse part of the index. A rare ingredient's bitset would be nearly all zeros, so it has a
// list of the patterns that are *anchored* to it, each with a word that sums up what it needs.

import ./grid { frame_size }
import ./kinds { Kinds, rare_mark }
import ./lists { Lists }
import ./numbering { Id }
import ./ones { ones }
import ./patterns { PatternId, Patterns }
import ./shapes { Shape }

// This many of a list's entries are tested at once.
const lanes = 8

// A class has a list for each size of pattern up to this, and the last has the larger ones too.
const size_count = frame_size + 1

// From its lowest bit, an entry has a *tag*, which is the low bits of its shape's number, the marks
// of three of the pattern's other ingredients, a flag for each of those and for the anchor that
// says whether it's needed twice, and the PatternId.
const tag_bits = 10
const tag_mask: u64 = (1 << tag_bits) - 1
const mark_bits = 6
const marks_per_entry = 3
const first_flag = tag_bits + marks_per_entry * mark_bits

// The marks that at least one of some slots or items has, and those that at least two have.
pub data Tally { once: u64 = 0, twice: u64 = 0 }

pub fn Tally.add(edit self, marks: u64) {
  @twice |= @once & marks
  @once |= marks
}

fn tag_of(shape: Shape) -> u64 { u64(shape) & tag_mask }

// A rough set of shapes.
pub type Tags { words: [u64; (1 << tag_bits) / 64] }

pub fn Tags.new() -> Tags { Tags { words: [0; (1 << tag_bits) / 64] } }

pub fn Tags.add(edit self, shape: Shape) {
  @words[Int(tag_of(shape) / 64)] |= u64(1) << Int(tag_of(shape) % 64)
}

// The last list is padding, so that a search can read past the end of any other.
pub type Anchors { first_item: Id, entries: Lists<u64> = Lists<u64>.new() }

pub fn Anchors.new(patterns: Patterns, kinds: Kinds) -> Anchors {
  var anchors = Anchors { first_item: patterns.numbering.first_item }
  var entries = List<(u32, u64)>(), chosen = List<Id>()
  patterns.each((pattern, shape, slots) => {
    var needs = Tally {}
    for id in slots { needs.add(u64(1) << kinds.marks[id]) }
    choose_anchors(edit chosen, kinds, slots)
    for id in chosen {
      entries.push((u32(anchors.list_for(id, slots.size)), entry_for(pattern, shape, needs, id)))
    }
  })

  list_count = anchors.list_for(u32(patterns.numbering.count()), 1)
  entries.grow_by(lanes, (u32(list_count), 0))
  anchors.entries = Lists<u64>.grouped(list_count + 1, entries)
  anchors
}

// Common marks rule out the most, and they're the highest. The anchor's own mark fills any gap.
fn entry_for(pattern: PatternId, shape: Shape, needs: Tally, anchor: Id) -> u64 {
  own = Int(rare_mark(anchor))
  var entry = (u64(pattern) << 32) | tag_of(shape), others = needs.once & ~(u64(1) << own)
  for field in 0..marks_per_entry {
    mark = if others == 0 { own } else { others.bit_width() - 1 }
    others &= ~(u64(1) << mark)
    entry |= u64(mark) << (tag_bits + field * mark_bits)
    entry |= ((needs.twice >> mark) & u64(Int(mark != own))) << (first_flag + field)
  }

  entry | (((needs.twice >> own) & 1) << (first_flag + marks_per_entry))
}

// Returns a word whose lowest bit says whether one of the entry's marks is in the set.
inline fn test_mark(marks: u64, entry: u64, field: Int) -> u64 {
  marks >> Int((entry >> (tag_bits + field * mark_bits)) & ((1 << mark_bits) - 1))
}

// A pattern with two slots that the bitsets are blind to is anchored to the rarest two, since a
// grid that's one item away has an item for one of them. Any other is in the bitsets, and is
// anchored to all of its rare ingredients, for the items that the bitsets can't judge.
fn choose_anchors(edit chosen: List<Id>, kinds: Kinds, slots: [Id]) {
  chosen.clear()
  for id in slots {
    if not kinds.is_common[id] { chosen.push(id) }
  }

  if chosen.count(id => kinds.is_blind_to(id)) >= 2 {
    chosen.retain(id => kinds.is_blind_to(id))
    chosen.sort_by(id => kinds.frequency[id])
    chosen.truncate(2)
  }

  chosen.sort()
  chosen.dedup()
}

inline fn Anchors.list_for(self, id: Id, size: Int) -> Int {
  earlier_classes = Int(min(id, @first_item))
  Int(id)
    + earlier_classes * (size_count - 1)
    + Int(id < @first_item) * (size.clamp(1, size_count) - 1)
}

// Visits each pattern on this anchor that has one of the two shapes and might take the items. It
// may visit a few others too.
pub inline fn Anchors.each_match(
  self,
  anchor: Id,
  item_count: Int,
  items: Tally,
  shapes: (Shape, Shape),
  visit: fn(PatternId),
) {
  list = @list_for(anchor, item_count)
  (first, second) = (tag_of(shapes.0), tag_of(shapes.1))
  var at = Int(@entries.starts[list])
  loop {
    entries = @entries.items[at..at + lanes]
    var found: u32 = 0
    for k in 0..lanes {
      entry = entries[k]
      has_all = test_mark(items.once, entry, 0)
        & test_mark(items.once, entry, 1)
        & test_mark(items.once, entry, 2)
        & 1
      tag = entry & tag_mask
      found |= if (has_all == 1) & ((tag == first) | (tag == second)) { u32(1) << k } else { 0 }
    }

    left = Int(@entries.starts[list + 1]) - at
    for k in ones(found & ((u32(1) << min(left, lanes)) - 1)) { visit(u32(entries[k] >> 32)) }
    if left <= lanes { return }
    at += lanes
  }
}

// Returns whether any pattern is anchored to an item.
pub inline fn Anchors.has_any(self, item: Id) -> Bool {
  list = Int(item) + Int(@first_item) * (size_count - 1)
  @entries.starts[list] != @entries.starts[list + 1]
}

pub inline fn Anchors.prefetch(self, anchor: Id, item_count: Int) {
  @entries.items.prefetch(@entries.starts[@list_for(anchor, item_count)])
}

// Visits each pattern on this anchor that has one of the shapes and might be one item away, or
// none. It may visit a few others too.
pub inline fn Anchors.each_near(
  self,
  anchor: Id,
  item_count: Int,
  items: Tally,
  shapes: Tags,
  visit: fn(PatternId),
) {
  start = @entries.starts[@list_for(anchor, item_count - 1)]
  end = @entries.starts[@list_for(anchor, item_count + 1) + 1]
  lacks_second = ~items.twice >> rare_mark(anchor)
  for entry in @entries.items[start..end] {
    var lacking = lacks_second & (entry >> (first_flag + marks_per_entry)) & 1
    for field in 0..marks_per_entry {
      lacking += test_mark(~items.once, entry, field) & 1
      lacking += test_mark(~items.twice, entry, field) & (entry >> (first_flag + field)) & 1
    }

    tag = Int(entry & tag_mask)
    has_shape = ((shapes.words[tag / 64] >> (tag % 64)) & 1) == 1
    if has_shape & (lacking <= 1) { visit(u32(entry >> 32)) }
  }
}
