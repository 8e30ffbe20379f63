// The sparse part of the index. A rare ingredient's bitset would be nearly all zeros, so it has a
// list of the patterns that are *anchored* to it, each with a word that sums up what it needs.

import ./grid { frame_size }
import ./kinds { Kinds }
import ./lists { Lists }
import ./numbering { Id }
import ./ones { ones }
import ./patterns { PatternId, Patterns }
import ./profiles { Marks, mark_count, mark_of }
import ./shapes { Shape }

// This many of a list's entries are tested at once.
const lanes = 8

// A class has a list for each size of pattern up to this, and the last has the larger ones too.
const size_count = frame_size + 1

// A shape's tag is the low bits of its number.
const tag_bits = 64 - 2 * mark_count
const tag_mask: u64 = (1 << tag_bits) - 1

// The marks that at least one of some slots or items has, and those that at least two have.
pub data Tally { once: Marks = 0, twice: Marks = 0 }

pub fn Tally.add(edit self, marks: Marks) {
  @twice |= @once & marks
  @once |= marks
}

fn Tally.bits(self) -> u64 { ((u64(@twice) << mark_count) | @once) << tag_bits }

fn tag_of(shape: Shape) -> u64 { u64(shape) & tag_mask }

// A rough set of shapes.
pub type Tags { words: [u64; (1 << tag_bits) / 64] }

pub fn Tags.new() -> Tags { Tags { words: [0; (1 << tag_bits) / 64] } }

pub fn Tags.add(edit self, shape: Shape) {
  @words[Int(tag_of(shape) / 64)] |= u64(1) << Int(tag_of(shape) % 64)
}

pub type Anchors {
  first_item: Id,
  patterns: Lists<PatternId> = Lists<PatternId>.new(),
  // Each entry's tally and tag, and then some padding that matches nothing.
  needs: List<u64> = [],
}

pub fn Anchors.new(patterns: Patterns, kinds: Kinds) -> Anchors {
  var anchors = Anchors { first_item: patterns.numbering.first_item }
  var listed = List<(u32, PatternId)>(), needs = List<(u32, u64)>(), chosen = List<Id>()
  patterns.each((pattern, shape, slots) => {
    var tally = Tally {}
    for id in slots { tally.add(mark_of(id)) }
    choose_anchors(edit chosen, kinds, slots)
    for id in chosen {
      list = u32(anchors.list_for(id, slots.size))
      listed.push((list, pattern))
      needs.push((list, tally.bits() | tag_of(shape)))
    }
  })

  list_count = anchors.list_for(u32(patterns.numbering.count()), 1)
  anchors.patterns = Lists<PatternId>.grouped(list_count, listed)
  needs.grow_by(lanes, (u32(list_count), u64.max_value()))
  anchors.needs = Lists<u64>.grouped(list_count + 1, needs).items
  anchors
}

// A pattern with two slots that the bitsets are blind to is anchored to the rarest two, since a
// grid that's one item away has an item for one of them. Any other is in the bitsets, and is
// anchored to all of its rare ingredients, for the items that the bitsets can't judge.
fn choose_anchors(edit chosen: List<Id>, kinds: Kinds, slots: [Id]) {
  chosen.clear()
  for id in slots {
    if not kinds.is_common[id] { chosen.push(id) }
  }

  if chosen.count(id => kinds.is_blind_to(id)) >= 2 {
    chosen.retain(id => kinds.is_blind_to(id))
    chosen.sort_by(id => kinds.frequency[id])
    chosen.truncate(2)
  }

  chosen.sort()
  chosen.dedup()
}

inline fn Anchors.list_for(self, id: Id, size: Int) -> Int {
  earlier_classes = Int(min(id, @first_item))
  Int(id)
    + earlier_classes * (size_count - 1)
    + Int(id < @first_item) * (size.clamp(1, size_count) - 1)
}

// Visits each pattern on this anchor that has one of the two shapes and might take the items. It
// may visit a few others too.
pub inline fn Anchors.each_match(
  self,
  anchor: Id,
  item_count: Int,
  items: Tally,
  shapes: (Shape, Shape),
  visit: fn(PatternId),
) {
  list = @list_for(anchor, item_count)
  (absent, first, second) = (~items.bits(), tag_of(shapes.0), tag_of(shapes.1))
  var at = Int(@patterns.starts[list])
  loop {
    needs = @needs[at..at + lanes]
    var found: u32 = 0
    for k in 0..lanes {
      unmet = needs[k] & absent
      found |= if (unmet == first) | (unmet == second) { u32(1) << k } else { 0 }
    }

    left = Int(@patterns.starts[list + 1]) - at
    for k in ones(found & ((u32(1) << min(left, lanes)) - 1)) { visit(@patterns.items[at + k]) }
    if left <= lanes { return }
    at += lanes
  }
}

// Visits each pattern on this anchor that has one of the shapes and might be one item away, or
// none. It may visit a few others too.
pub inline fn Anchors.each_near(
  self,
  anchor: Id,
  item_count: Int,
  items: Tally,
  shapes: Tags,
  visit: fn(PatternId),
) {
  start = Int(@patterns.starts[@list_for(anchor, item_count - 1)])
  end = Int(@patterns.starts[@list_for(anchor, item_count + 1) + 1])
  absent = ~(items.bits() | tag_mask)
  for at, needs in @needs[start..end] {
    tag = Int(needs & tag_mask)
    has_shape = ((shapes.words[tag / 64] >> (tag % 64)) & 1) == 1
    if has_shape & ((needs & absent).count_ones() <= 1) { visit(@patterns.items[start + at]) }
  }
}
