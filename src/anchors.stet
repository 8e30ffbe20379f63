// The sparse part of the index. A rare ingredient's bitset would be nearly all zeros, so it has a
// list of the patterns that are *anchored* to it, each with a word that sums up what it needs.

part proofs/anchors

import ./grid { frame_size }
import ./kinds { Kinds, mark_count, rare_mark, rare_marks }
import ./lists { Lists, group, group_has }
import ./numbering { Id }
import ./ones { ones }
import ./patterns { Patterns }
import ./records { PatternId }
import ./shapes { Shape, Shapes }

// This many of a list's entries are tested at once.
const lanes = 4

// A class has a list for each size of pattern up to this, and the last has the larger ones too.
const size_count = frame_size + 1

// From its lowest bit, an entry has a *stamp*, which is the low bits of its shape's number, the
// marks of three of the pattern's other ingredients, a flag for each of those and for the anchor
// that says whether it's needed twice, and the PatternId.
const stamp_bits = 10
const stamp_mask: u64 = (1 << stamp_bits) - 1
const mark_bits = 6
const marks_per_entry = 3
const first_flag = stamp_bits + marks_per_entry * mark_bits

// No item has this mark.
const missing_mark: u8 = mark_count

// The marks that at least one of some slots or items has, and those that at least two have.
pub data Tally { once: u64 = 0, twice: u64 = 0 }

pub fn Tally.add(edit self, marks: u64) {
  claim every mark in 0..64 {
    has_bit(@once, mark) == (has_bit(old @once, mark) or has_bit(marks, mark))
  }

  @twice |= @once & marks
  @once |= marks
}

fn stamp_of(shape: Shape) -> u64 { u64(shape) & stamp_mask }

// A rough set of shapes. `summary` has all of the words in one.
pub type ShapeFilter { summary: u64 = 0, words: [u64; (1 << stamp_bits) / 64] }

pub fn ShapeFilter.new() -> ShapeFilter { ShapeFilter { words: [0; (1 << stamp_bits) / 64] } }

pub fn ShapeFilter.add(edit self, shape: Shape) {
  @summary |= u64(1) << (shape % 64)
  @words[Int(stamp_of(shape) / 64)] |= u64(1) << (shape % 64)
}

fn ShapeFilter.has(self, stamp: u64) -> Bool {
  ((@words[Int(stamp / 64)] >> Int(stamp % 64)) & 1) == 1
}

// The last list is padding, so that a search can read past the end of any other.
pub type Anchors {
  first_item: Id,
  heads: List<Head>,
  entries: List<u64>,
  pub readonly patterns: ProofOnly<Patterns>,
  pub readonly kinds: ProofOnly<Kinds>,
}
  claim @kinds.are_marked() and every entry in @entries { @patterns.is_start(pattern_in(entry)) }

// A craft finds the pattern in this ingredient's list, with an entry and a clue that are true of
// it.
pub spec fn Anchors.has(self, pattern: PatternId, anchor: Id) -> Bool {
  opaque

  @heads.get(list_number(@first_item, anchor, @patterns.slots_of(pattern).size)) is some(head)
    and head.clues.tell_of(pattern, @patterns, @kinds)
    and any at in head.start..min(head.hints_start, @entries.size) {
      is_entry(@entries[at], pattern, @patterns, @kinds)
    }
}

// The pattern is anchored to a slot that the bitsets are blind to, or else to all of its rare ones.
pub spec fn Anchors.cover(self, pattern: PatternId) -> Bool {
  slots = @patterns.slots_of(pattern)
  (any id in slots { @kinds.is_blind(id) and @has(pattern, id) })
    or every id in slots { not @kinds.is_rare(id) or @has(pattern, id) }
}

spec fn is_entry(entry: u64, pattern: PatternId, patterns: Patterns, kinds: Kinds) -> Bool {
  opaque

  pattern_in(entry) == pattern
    and (entry & stamp_mask) == stamp_of(patterns.shape_of(pattern))
    and every field in 0..marks_per_entry {
      has_mark(kinds, patterns.slots_of(pattern), mark_in(entry, field))
    }
}

spec fn has_mark(kinds: Kinds, slots: [Id], mark: Int) -> Bool {
  any id in slots { kinds.mark_of(id) == mark }
}

// The grid's items have all of the pattern's marks.
pub spec fn Tally.has_marks_of(self, pattern: PatternId, patterns: Patterns, kinds: Kinds) -> Bool {
  every id in patterns.slots_of(pattern) { has_bit(@once, kinds.mark_of(id)) }
}

inline fn pattern_in(entry: u64) -> PatternId { u32(entry >> 32) }

// Where a list starts, where the entries that only hints need start, and the clues of those before
// them. A craft passes over most lists by their clues, without reading them.
type Head { start: u32, hints_start: u32 = 0, clues: Clues = Clues {} }

// An entry has one *clue*, which is a bit that a grid has to have for it to match. A grid has one
// for its shape, but several as a shapeless arrangement, so the two sorts are kept apart.
pub type Clues { shaped: u32 = 0, shapeless: u32 = 0 }

// These have a clue of the pattern's.
spec fn Clues.tell_of(self, pattern: PatternId, patterns: Patterns, kinds: Kinds) -> Bool {
  (shape, slots) = (patterns.shape_of(pattern), patterns.slots_of(pattern))
  if not patterns.shapes.has_shapeless(shape) { return has_bit(@shaped, shape % 32) }
  any id in slots {
    has_bit(@shapeless, clue_number(kinds.mark_of(id), slots.size))
  }
}

// These have all the clues that the pattern could have.
pub spec fn Clues.allow(self, pattern: PatternId, patterns: Patterns, kinds: Kinds) -> Bool {
  (shape, slots) = (patterns.shape_of(pattern), patterns.slots_of(pattern))
  if not patterns.shapes.has_shapeless(shape) { return has_bit(@shaped, shape % 32) }
  every id in slots {
    has_bit(@shapeless, clue_number(kinds.mark_of(id), slots.size))
  }
}

pub spec fn Clues.are_of(self, item_count: Int, items: Tally, shape: Shape) -> Bool {
  has_bit(@shaped, shape % 32) and every mark in 0..mark_count {
    not has_bit(items.once, mark) or has_bit(@shapeless, clue_number(mark, item_count))
  }
}

spec fn clue_number(mark: Int, size: Int) -> Int {
  opaque

  (max(mark - rare_marks, 0) + size) % 32
}

pub inline fn Clues.of_grid(item_count: Size, items: Tally, shape: Shape) -> Clues {
  claim result.are_of(item_count, items, shape)

  common = items.once >> rare_marks
  folded = u32.wrap(common | (common >> 32)) | 1
  prove every mark in 0..mark_count {
    not has_bit(items.once, mark) or has_bit(folded, max(mark - rare_marks, 0) % 32)
  } by bits

  shapeless = turned(folded, item_count % 32)
  prove every mark in 0..mark_count {
    clue_number(mark, item_count) == (max(mark - rare_marks, 0) % 32 + item_count % 32) % 32
  }

  Clues { shaped: clue(shape), shapeless }
}

inline fn turned(word: u32, count: Int) -> u32 {
  proved require 0 <= count < 32

  claim every bit in 0..32 { has_bit(result, (bit + count) % 32) == has_bit(word, bit) }

  word.rotate_left(count)
}

// A shapeless pattern's clue comes from its size, and from a common ingredient if it has one.
fn Clues.add(edit self, entry: u64, shapes: Shapes, shape: Shape) {
  claim every bit in 0..32 { not has_bit(old @shaped, bit) or has_bit(@shaped, bit) }
  claim every bit in 0..32 { not has_bit(old @shapeless, bit) or has_bit(@shapeless, bit) }
  claim if shapes.has_shapeless(shape) {
    has_bit(@shapeless, clue_number(mark_in(entry, 0), shapes.cells_of(shape).size))
  } else {
    has_bit(@shaped, shape % 32)
  }

  if shapes.is_shapeless(shape) {
    @shapeless |= clue(max(mark_in(entry, 0) - rare_marks, 0) + shapes.size(shape))
  } else {
    @shaped |= clue(shape)
  }
}

fn clue(number: Size) -> u32 {
  claim has_bit(result, number % 32)

  u32(1) << (number % 32)
}

pub fn Anchors.new(patterns: Patterns, kinds: Kinds) -> Anchors {
  proved require kinds.are_marked()

  claim identical(result.patterns, patterns) and identical(result.kinds, kinds)
  claim every pattern: PatternId { not patterns.has(pattern) or result.cover(pattern) }

  first_item = patterns.numbering.first_item
  list_count = list_for(first_item, u32(patterns.numbering.count()), 1)
  var builder = Builder { heads: List.filled(list_count + 1, Head { start: 0 }) }
  var chosen = List<Id>()
  for (pattern, shape, slots) in patterns.walk() {
    invariant every done: PatternId {
      if done < _rest.upcoming and patterns.has(done) { builder.cover(done, patterns, kinds) }
    }

    builder.add(patterns, kinds, pattern, shape, slots, edit chosen)
  }

  builder.entries.grow_by(lanes, (u32(2 * list_count), 0))
  builder.finish(patterns, kinds, list_count)
}

// The lists while they're being filled. Each list is in two parts, and each entry has its part's
// number.
type Builder { heads: List<Head>, entries: List<(u32, u64)> = [] }

spec fn Builder.has(
  self,
  pattern: PatternId,
  anchor: Id,
  patterns: Patterns,
  kinds: Kinds,
) -> Bool {
  list = list_number(patterns.numbering.first_item, anchor, patterns.slots_of(pattern).size)
  @heads.get(list) is some(head)
    and head.clues.tell_of(pattern, patterns, kinds)
    and any entry in @entries {
      entry.0 == 2 * list and is_entry(entry.1, pattern, patterns, kinds)
    }
}

spec fn Builder.cover(self, pattern: PatternId, patterns: Patterns, kinds: Kinds) -> Bool {
  slots = patterns.slots_of(pattern)
  (any id in slots { kinds.is_blind(id) and @has(pattern, id, patterns, kinds) })
    or every id in slots { not kinds.is_rare(id) or @has(pattern, id, patterns, kinds) }
}

// `chosen` is scratch space.
inline fn Builder.add(
  edit self,
  patterns: Patterns,
  kinds: Kinds,
  pattern: PatternId,
  shape: Shape,
  slots: [Id],
  edit chosen: List<Id>,
) {
  proved require kinds.are_marked() and @has_true_entries(patterns)
  proved require patterns.has(pattern)
    and shape == patterns.shape_of(pattern)
    and slots == patterns.slots_of(pattern)

  claim @keeps(old self, patterns, kinds) and @cover(pattern, patterns, kinds)

  key = choose_anchors(edit chosen, kinds, slots)
  for at, id in chosen {
    invariant every done in chosen[..at] {
      (key is some(other) and other != done) or @has(pattern, done, patterns, kinds)
    }

    is_for_hints = key is some(other) and other != id

    // A grid with an item for the key finds the pattern there, so the others may assume it has
    // none.
    needs = needs_of(kinds, slots, missing: if is_for_hints { key } else { none })
    entry = entry_for(pattern, shape, needs, id)
    prove is_for_hints or is_entry(entry, pattern, patterns, kinds)

    @push(patterns, kinds, entry, id, is_for_hints)
  }
}

inline fn Builder.push(
  edit self,
  patterns: Patterns,
  kinds: Kinds,
  entry: u64,
  anchor: Id,
  is_for_hints: Bool,
) {
  spec pattern = pattern_in(entry)

  proved require @has_true_entries(patterns)
    and patterns.has(pattern)
    and (is_for_hints or is_entry(entry, pattern, patterns, kinds))

  claim @keeps(old self, patterns, kinds)
    and (is_for_hints or @has(pattern, anchor, patterns, kinds))

  shape = patterns.shape(pattern_in(entry))
  list = list_for(patterns.numbering.first_item, anchor, patterns.shapes.size(shape))
  @entries.push((u32(2 * list + Int(is_for_hints)), entry))
  if not is_for_hints {
    proof unfold is_entry(entry, pattern, patterns, kinds)
    @heads[list].clues.add(entry, patterns.shapes, shape)
  }
}

fn Builder.finish(take self, patterns: Patterns, kinds: Kinds, list_count: Size) -> Anchors {
  proved require kinds.are_marked() and @has_true_entries(patterns)

  claim identical(result.patterns, patterns) and identical(result.kinds, kinds)
  claim every pattern: PatternId {
    every id: Id {
      if @has(pattern, id, patterns, kinds) { result.has(pattern, id) }
    }
  }

  spec built = self
  Builder { heads: unplaced, entries } = take self
  lists = Lists<u64>.grouped(2 * list_count + 1, entries)
  var heads = take unplaced
  for list, edit head in heads {
    invariant heads.size == built.heads.size and every at, other in heads {
      other.clues == built.heads[at].clues
        and (at >= list
          or (lists.starts.get(2 * at) == other.start
            and lists.starts.get(2 * at + 1) == other.hints_start))
    }

    (head.start, head.hints_start) = (lists.starts[2 * list], lists.starts[2 * list + 1])
  }

  proof entries_are_kept(lists, entries)
  Anchors {
    first_item: patterns.numbering.first_item,
    heads,
    entries: lists.items,
    patterns: proof_only(patterns),
    kinds: proof_only(kinds),
  }
}

fn needs_of(kinds: Kinds, slots: [Id], missing: Id?) -> Tally {
  claim if missing is none {
    every mark in 0..64 {
      not has_bit(result.once, mark) or has_mark(kinds, slots, mark)
    }
  }

  var needs = Tally {}
  for id in slots {
    needs.add(bit_for(if id == missing { missing_mark } else { kinds.marks[id] }))
  }

  needs
}

inline fn bit_for(mark: Int) -> u64 {
  claim every bit in 0..64 { has_bit(result, bit) == (bit == mark) }

  u64(1) << mark
}

// Common marks rule out the most, and they're the highest. The anchor's own mark fills any gap.
fn entry_for(pattern: PatternId, shape: Shape, needs: Tally, anchor: Id) -> u64 {
  claim pattern_in(result) == pattern and (result & stamp_mask) == stamp_of(shape)
  claim every field in 0..marks_per_entry {
    mark_in(result, field) == rare_mark(anchor) or has_bit(needs.once, mark_in(result, field))
  }

  own = Int(rare_mark(anchor))
  var marks = [u8(0); marks_per_entry], others = needs.once & ~bit_for(own)
  var flags = ((needs.twice >> own) & 1) << marks_per_entry
  for field in 0..marks_per_entry {
    invariant flags < 16
      and every bit in 0..64 { not has_bit(others, bit) or has_bit(needs.once, bit) }
    invariant every mark in marks[..field] { mark == own or has_bit(needs.once, mark) }

    mark = if others == 0 { own } else { others.bit_width() - 1 }
    prove mark == own or has_bit(others, mark)
    others &= ~bit_for(mark)
    marks[field] = u8(mark)
    flags |= ((needs.twice >> mark) & u64(Int(mark != own))) << field
  }

  packed(pattern, shape, marks, flags)
}

inline fn packed(
  pattern: PatternId,
  shape: Shape,
  marks: [u8; marks_per_entry],
  flags: u64,
) -> u64 {
  proved require marks[0] < 64 and marks[1] < 64 and marks[2] < 64 and flags < 16

  claim pattern_in(result) == pattern and (result & stamp_mask) == stamp_of(shape)
  claim mark_in(result, 0) == marks[0]
    and mark_in(result, 1) == marks[1]
    and mark_in(result, 2) == marks[2]

  fields = u64(marks[0]) | (u64(marks[1]) << mark_bits) | (u64(marks[2]) << (2 * mark_bits))
  (u64(pattern) << 32) | (flags << first_flag) | (fields << stamp_bits) | stamp_of(shape)
}

// Returns a word whose lowest bit says whether one of the entry's marks is in the set.
inline fn test_mark(marks: u64, entry: u64, field: Int) -> u64 { marks >> mark_in(entry, field) }

inline fn mark_in(entry: u64, field: Int) -> Int {
  Int((entry >> (stamp_bits + field * mark_bits)) & ((1 << mark_bits) - 1))
}

// A pattern with two slots that the bitsets are blind to is anchored to the rarest two, since a
// grid that's one item away has an item for one of them. Any other is in the bitsets, and is
// anchored to all of its rare ingredients, for the items that the bitsets can't judge. Returns the
// *key*, which is the rarest blind one. If there is one, a craft needs no other.
fn choose_anchors(edit chosen: List<Id>, kinds: Kinds, slots: [Id]) -> Id? {
  claim every id in chosen { slots.has(id) and kinds.is_rare(id) }
  claim if result is some(key) {
    chosen.has(key) and kinds.is_blind(key)
  } else {
    every id in slots { not kinds.is_rare(id) or chosen.has(id) }
  }

  chosen.clear()
  for at, id in slots {
    invariant every other: Id {
      chosen.has(other) == (slots[..at].has(other) and kinds.is_rare(other))
    }

    if not kinds.is_common[id] { chosen.push(id) }
  }

  spec rare = chosen
  if chosen.count(id => kinds.is_blind_to(id)) >= 2 {
    chosen.retain(id => kinds.is_blind_to(id))
    chosen.sort_by(id => kinds.frequency[id])
    chosen.truncate(2)
  }

  spec kept = chosen
  prove kept == rare or (kept.size > 0 and every id in kept { rare.has(id) and kinds.is_blind(id) })
  chosen.sort()
  chosen.dedup()
  prove every id: Id { chosen.has(id) == kept.has(id) }
  rarest = try chosen.min_by(id => (not kinds.is_blind_to(id), kinds.frequency[id]))
  if kinds.is_blind_to(rarest) { rarest } else { none }
}

// The first number is the lower one for a class, and the second for an item, which has one list.
inline fn list_for(first_item: Id, id: Id, size: Int) -> Int {
  claim result == list_number(first_item, id, size)

  min(
    Int(id) * size_count + size.clamp(1, size_count) - 1,
    Int(id) + Int(first_item) * (size_count - 1),
  )
}

spec fn list_number(first_item: Id, id: Id, size: Int) -> Int {
  opaque

  min(id * size_count + max(min(size, size_count), 1) - 1, id + first_item * (size_count - 1))
}

inline fn Anchors.list_for(self, id: Id, size: Int) -> Int { list_for(@first_item, id, size) }

// Returns how many entries an ingredient has, for patterns of any size.
pub fn Anchors.entry_count(self, anchor: Id) -> Int {
  @heads[@list_for(anchor, size_count) + 1].start - @heads[@list_for(anchor, 1)].start
}

// Returns how many of an anchor's entries a craft may have to try.
pub inline fn Anchors.match_count(self, anchor: Id, item_count: Int) -> Int {
  head = @heads[@list_for(anchor, item_count)]
  head.hints_start - head.start
}

// Returns whether a grid with these clues might match a pattern on this anchor. If so, it starts to
// fetch the list.
pub inline fn Anchors.may_match(self, anchor: Id, item_count: Int, clues: Clues) -> Bool {
  claim every pattern: PatternId {
    if @has(pattern, anchor)
        and @patterns.slots_of(pattern).size == item_count
        and clues.allow(pattern, @patterns, @kinds) {
      result
    }
  }

  head = @heads[@list_for(anchor, item_count)]
  has_clue = head.clues.meet(clues)
  @entries.prefetch(Int(has_clue) * head.start)
  has_clue
}

inline fn Clues.meet(self, other: Clues) -> Bool {
  claim every bit in 0..32 {
    result or not (has_bit(@shaped, bit) and has_bit(other.shaped, bit))
  }

  claim every bit in 0..32 {
    result or not (has_bit(@shapeless, bit) and has_bit(other.shapeless, bit))
  }

  ((@shaped & other.shaped) | (@shapeless & other.shapeless)) != 0
}

// The pattern is on this anchor, and nothing in its entry rules out such a grid.
pub spec fn Anchors.offer(
  self,
  pattern: PatternId,
  anchor: Id,
  item_count: Int,
  items: Tally,
  shapes: (Shape, Shape),
) -> Bool {
  @has(pattern, anchor)
    and @patterns.slots_of(pattern).size == item_count
    and items.has_marks_of(pattern, @patterns, @kinds)
    and (@patterns.shape_of(pattern) == shapes.0 or @patterns.shape_of(pattern) == shapes.1)
}

// Returns the best pattern on this anchor that fits, or else `to_beat`. It only tries those that
// have one of the two shapes and might take the items, and a few others.
pub inline fn Anchors.best_match(
  self,
  anchor: Id,
  item_count: Int,
  items: Tally,
  shapes: (Shape, Shape),
  to_beat: PatternId,
  fits: pure fn(PatternId) -> Bool,
) -> PatternId {
  claim result == to_beat
    or (result < to_beat and @patterns.is_start(result) and answer(fits, result) == true)
  claim every pattern: PatternId {
    if @offer(pattern, anchor, item_count, items, shapes) and answer(fits, pattern) != false {
      result <= pattern
    }
  }

  head = @heads[@list_for(anchor, item_count)]
  var best = to_beat, start = Int(head.start)
  while start < head.hints_start {
    invariant start >= head.start
      and (best == to_beat
        or (best < to_beat and @patterns.is_start(best) and answer(fits, best) == true))
    invariant every at in head.start..min(start, head.hints_start) {
      @entries.get(at) is some(entry)
        and (best <= pattern_in(entry)
          or not may_take(entry, items, shapes)
          or answer(fits, pattern_in(entry)) == false)
    }

    entries = @entries[start..start + lanes]
    passed = passing(entries, entry => may_take(entry, items, shapes))
    for k in ones(passed) {
      invariant best == to_beat
        or (best < to_beat and @patterns.is_start(best) and answer(fits, best) == true)
      invariant every at in head.start..min(start + lanes, head.hints_start) {
        @entries.get(at) is some(entry)
          and (has_bit(_rest.rest, at - start)
            or best <= pattern_in(entry)
            or not may_take(entry, items, shapes)
            or answer(fits, pattern_in(entry)) == false)
      }

      pattern = pattern_in(entries[k])
      if start + k < head.hints_start and pattern < best and fits(pattern) { best = pattern }
    }

    start += lanes
  }

  prove every pattern: PatternId {
    if @offer(pattern, anchor, item_count, items, shapes) and answer(fits, pattern) != false {
      best <= pattern
    }
  } by {
    unfold @has(pattern, anchor)
    prove every entry in @entries {
      if is_entry(entry, pattern, @patterns, @kinds) {
        pattern_in(entry) == pattern and may_take(entry, items, shapes)
      }
    } by {
      unfold is_entry(entry, pattern, @patterns, @kinds)
      prove has_bit(items.once, mark_in(entry, 0))
        and has_bit(items.once, mark_in(entry, 1))
        and has_bit(items.once, mark_in(entry, 2))
    }
  }

  best
}

// A test of fitting is code, which might panic. To a proof, its answer is then none.
fn answer(fits: pure fn(PatternId) -> Bool, pattern: PatternId) -> Bool? { fits(pattern) }

inline fn may_take(entry: u64, items: Tally, shapes: (Shape, Shape)) -> Bool {
  claim result
    == (has_bit(items.once, mark_in(entry, 0))
      and has_bit(items.once, mark_in(entry, 1))
      and has_bit(items.once, mark_in(entry, 2))
      and ((entry & stamp_mask) == stamp_of(shapes.0)
        or (entry & stamp_mask) == stamp_of(shapes.1)))

  once = items.once
  has_all = test_mark(once, entry, 0) & test_mark(once, entry, 1) & test_mark(once, entry, 2)
  stamp = entry & stamp_mask
  ((has_all & 1) == 1) & ((stamp == stamp_of(shapes.0)) | (stamp == stamp_of(shapes.1)))
}

// Returns how many of an anchor's entries a search for hints has to read.
pub inline fn Anchors.near_count(self, anchor: Id, item_count: Int) -> Int {
  @heads[@list_for(anchor, item_count + 1) + 1].start
    - @heads[@list_for(anchor, item_count - 1)].start
}

pub inline fn Anchors.prefetch_near(self, anchor: Id, item_count: Int) {
  @entries.prefetch(@heads[@list_for(anchor, item_count - 1)].start)
}

// Visits each pattern on this anchor that has one of the shapes and might be one item away, or
// none. It may visit a few others too.
pub inline fn Anchors.each_near(
  self,
  anchor: Id,
  item_count: Int,
  items: Tally,
  shapes: ShapeFilter,
  visit: fn(PatternId),
) {
  (absent, single, summary) = (~items.once, ~items.twice, shapes.summary)
  is_anchor_single = single >> rare_mark(anchor)
  @scan(
    @heads[@list_for(anchor, item_count - 1)].start,
    @heads[@list_for(anchor, item_count + 1) + 1].start,
    entry => {
      lacking = (is_anchor_single & (entry >> (first_flag + marks_per_entry)) & 1)
        + shortfall(absent, single, entry, 0)
        + shortfall(absent, single, entry, 1)
        + shortfall(absent, single, entry, 2)
      (lacking / 2 == 0) & (((summary >> Int(entry % 64)) & 1) == 1)
    },
    entry => {
      if shapes.has(entry & stamp_mask) { visit(pattern_in(entry)) }
    },
  )
}

// Returns how many items a grid lacks for one of an entry's marks.
inline fn shortfall(absent: u64, single: u64, entry: u64, field: Int) -> u64 {
  (test_mark(absent, entry, field) & 1)
    + (test_mark(single, entry, field) & (entry >> (first_flag + field)) & 1)
}

// Visits the entries that pass a test, from `start` up to `end`.
inline fn Anchors.scan(self, start: Int, end: Int, passes: pure fn(u64) -> Bool, visit: fn(u64)) {
  for at in start..end by lanes {
    entries = @entries[at..at + lanes]
    for k in ones(passing(entries, passes)) {
      if at + k < end { visit(entries[k]) }
    }
  }
}

// Returns a bit for each of the first entries that passes a test.
inline fn passing(entries: [u64], passes: pure fn(u64) -> Bool) -> u32 {
  proved require entries.size == lanes

  claim every k in 0..lanes { has_bit(result, k) == passes(entries[k]) }

  var found: u32 = 0
  for k in 0..lanes {
    invariant every lane in 0..lanes {
      has_bit(found, lane) == (lane < k and passes(entries[lane]))
    }

    found |= if passes(entries[k]) { u32(1) << k } else { 0 }
  }

  found
}
