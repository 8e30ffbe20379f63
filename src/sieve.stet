// Scans all the patterns of a shape, 512 at a time, for those that might take some items.
//
// A slot is stored as one byte, which is its ingredient's *code*, and an item comes as the set of
// codes that accept it. So a scan takes the same time however many classes the item is in, and
// however those overlap. Ingredients may share a code, which only gives it more candidates.

part proofs/sieve

import ./groups { Cursor, Misses, are_grouped, by_shape }
import ./lists { Lists }
import ./numbering { Id, Numbering }
import ./patterns { Patterns }
import ./records { PatternId }
import ./shapes { Shape }

const code_count = 256
const block_words = 8

pub type CodeSet = [u8; code_count / 8]

pub const no_codes: CodeSet = [0; code_count / 8]
pub const all_codes: CodeSet = [0xff; code_count / 8]

inline fn union(a: CodeSet, b: CodeSet) -> CodeSet {
  claim every code: u8 {
    has_code(result, code) == (has_code(a, code) or has_code(b, code))
  }

  var set = no_codes
  for k in 0..code_count / 8 { set[k] = a[k] | b[k] }
  set
}

// What a scan looks for. In place, there's a set for each slot. In any order, the slots and the
// sets have to be paired off, and there may be one more of either. With a miss, one pair may fail,
// or be short of a partner.
pub data Probe { sets: [CodeSet], is_any_order: Bool, misses: Misses = 0 }

pub type Sieve {
  code_of: List<u8>,
  members: Lists<PatternId>,
  // A column has the codes in one slot of all a shape's members. The last one is padding, so that a
  // scan can read past the end of any other.
  columns: Lists<u8>,
  // Where each shape's columns start, and then where the last one's end.
  first_columns: List<u32>,
  pub readonly patterns: ProofOnly<Patterns>,
}
  claim are_grouped(@members, @patterns) and every pattern: PatternId {
    if @patterns.has(pattern) { @members.list(@patterns.shape_of(pattern)).has(pattern) }
  }
  claim every shape in 0..@members.count() {
    has_columns(@columns, @first_columns, @code_of, @members, @patterns, shape)
  }

pub spec fn Sieve.members_of(self, shape: Shape) -> [PatternId] { @members.list(shape) }

// The set has this ingredient's code.
pub spec fn Sieve.is_in(self, set: CodeSet, id: Id) -> Bool {
  @code_of.get(id) is not some(code) or has_code(set, code)
}

// A scan has to find this pattern.
pub spec fn Sieve.is_candidate(
  self,
  pattern: PatternId,
  sets: [CodeSet],
  is_any_order: Bool,
) -> Bool {
  slots = @patterns.slots_of(pattern)
  slots.size == sets.size
    and if is_any_order {
      (every id in slots {
        any set in sets { @is_in(set, id) }
      })
        and every set in sets {
          any id in slots { @is_in(set, id) }
        }
    } else {
      every slot, id in slots { @is_in(sets[slot], id) }
    }
}

pub fn Sieve.new(patterns: Patterns) -> Sieve {
  claim identical(result.patterns, patterns)

  (members, code_of) = (by_shape(patterns, _ => true), codes_for(patterns))
  var columns = Lists<u8>.new(), first_columns: List<u32> = [0]
  for shape in 0..members.count() {
    invariant first_columns.size == shape + 1 and first_columns[shape] == columns.count()

    add_columns(
      edit columns,
      patterns,
      code_of,
      members.at(shape),
      patterns.shapes.size(u32(shape)),
    )
    first_columns.push(u32(columns.count()))
  }

  columns.push([0; 64 * block_words])
  Sieve { code_of, members, columns, first_columns, patterns: proof_only(patterns) }
}

fn add_columns(
  edit columns: Lists<u8>,
  patterns: Patterns,
  code_of: [u8],
  members: [PatternId],
  size: Size,
) {
  proved require every pattern in members {
    patterns.has(pattern) and patterns.slots_of(pattern).size == size
  }

  spec first = (old columns).count()

  claim columns.count() == first + size
  claim every earlier in 0..first { columns.list(earlier) == (old columns).list(earlier) }
  claim every slot in 0..size {
    is_column(columns.list(first + slot), code_of, members, patterns, slot)
  }

  for slot in 0..size {
    invariant columns.count() == first + slot

    columns.push(members.map(pattern => code_of[patterns.slots(pattern, size)[slot]]))
  }
}

// Each code gets an equal share of the slots, so a popular ingredient has one to itself. Those that
// share one are alike in size, so if they nest they have nearly the same items. Code 0 is for the
// ingredients that no slot has.
fn codes_for(patterns: Patterns) -> List<u8> {
  (uses, members) = (patterns.uses, patterns.numbering.members)
  var used = List.filled_by(members.count(), id => id).filter(id => uses[id] > 0)
  used.sort_by_int(id => members.at(id).size)
  total = uses.sum(count => Int(count))
  var code_of = List.filled(uses.size, u8(0)), earlier = 0
  for id in used {
    code_of[id] = u8(1 + (code_count - 1) * earlier / total)
    earlier += uses[id]
  }

  code_of
}

pub fn Sieve.pattern_count(self, shape: Shape) -> Int { @members.at(shape).size }

// Adds these ingredients' codes to a set.
pub fn Sieve.add_codes(self, edit set: CodeSet, ids: [Id]) {
  claim every id: Id {
    if ids.has(id) or @is_in(old set, id) { @is_in(set, id) }
  }

  for id in ids { add_code(edit set, @code_of[id]) }
}

inline fn add_code(edit set: CodeSet, code: u8) {
  claim every other: u8 {
    has_code(set, other) == (has_code(old set, other) or other == code)
  }

  set[code / 8] |= u8(1) << (code % 8)
}

// Returns, for each ingredient, the codes of those that it has an item in common with.
pub fn Sieve.overlapping_codes(self, numbering: Numbering) -> List<CodeSet> {
  proved require numbering.is_finished()

  accepted_as = numbering.accepted_as()
  var sets = List.filled(numbering.count(), no_codes)
  for item in numbering.first_item..sets.size { @add_codes(edit sets[item], accepted_as.at(item)) }
  for class in 0..numbering.first_item {
    for item in numbering.members.at(class) { sets[class] = union(sets[class], sets[item]) }
  }

  sets
}

// Takes the cursor's next pattern that might be what's looked for. If there's none before `end`, it
// returns that.
pub inline fn Sieve.next(self, edit cursor: Cursor, probe: Probe, end: PatternId) -> PatternId {
  claim cursor.shape == old cursor.shape
  claim result == end or (result < end and @members_of(cursor.shape).has(result))

  // No candidate is passed over.
  claim every at, pattern in @members_of(cursor.shape) {
    if (old cursor).is_before(at)
        and pattern < end
        and @is_candidate(pattern, probe.sets, probe.is_any_order) {
      result == pattern or (result < pattern and cursor.is_before(at))
    }
  }

  if cursor.is_drained() { @search(edit cursor, probe, end) }
  if cursor.is_drained() { return end }

  // The bits after the last member's belong to the next column.
  members = @members.at(cursor.shape)
  min(members.get(cursor.pop()) else end, end)
}

// Moves a drained cursor on to the next word that has candidates.
simd fn Sieve.search(self, edit cursor: Cursor, probe: Probe, end: PatternId) {
  proved require cursor.is_drained()

  claim cursor.shape == old cursor.shape
  claim every at, pattern in @members_of(cursor.shape) {
    if (old cursor).is_before(at)
        and pattern < end
        and @is_candidate(pattern, probe.sets, probe.is_any_order) {
      cursor.is_before(at) and not cursor.is_drained()
    }
  }

  (shape, members) = (cursor.shape, @members.at(cursor.shape))
  pooled = if probe.is_any_order { pool(probe.sets) } else { no_codes }
  var word = Int(cursor.words_read)
  while 64 * word < members.size and members[64 * word] < end {
    invariant every at, pattern in members {
      not (64 * cursor.words_read <= at < 64 * word
        and @is_candidate(pattern, probe.sets, probe.is_any_order))
    }

    found = @sift_by_slots(shape, word, probe, pooled)
    for k in 0..block_words {
      invariant every at, pattern in members {
        not (64 * cursor.words_read <= at < 64 * (word + k)
          and @is_candidate(pattern, probe.sets, probe.is_any_order))
      }

      var bits = found[k]
      if bits != 0 and probe.is_any_order { bits &= @sift_by_sets(shape, word + k, probe) }
      if bits != 0 { return cursor.fill(word + k, bits) }
    }

    word += block_words
  }
}

inline fn pool(sets: [CodeSet]) -> CodeSet {
  claim every set in sets {
    every code: u8 { not has_code(set, code) or has_code(result, code) }
  }

  var pooled = no_codes
  for set in sets { pooled = union(pooled, set) }

  pooled
}

// Returns the first of a shape's columns, and how many it has.
inline fn Sieve.span(self, shape: Shape) -> (Int, Int) {
  (first, end) = (Int(@first_columns[shape]), Int(@first_columns[Int(shape) + 1]))
  (first, end - first)
}

// Returns a block of the members whose slots each have a set with their code. In any order, that
// may be any of the sets, which `pooled` has in one.
inline fn Sieve.sift_by_slots(
  self,
  shape: Shape,
  word: Size,
  probe: Probe,
  pooled: CodeSet,
) -> [u64; block_words] {
  proved require not probe.is_any_order or every set in probe.sets {
    every code: u8 { not has_code(set, code) or has_code(pooled, code) }
  }

  claim every at, pattern in @members_of(shape) {
    if @is_candidate(pattern, probe.sets, probe.is_any_order) {
      keeps<block_words>(result, word, at)
    }
  }

  (first, size) = @span(shape)
  var survivors =
    Survivors<block_words>.new(may_miss: probe.misses == 1 and size >= probe.sets.size)
  for slot in 0..size {
    invariant every at, pattern in @members_of(shape) {
      if @is_candidate(pattern, probe.sets, probe.is_any_order) {
        keeps<block_words>(survivors.alive, word, at)
      }
    }

    set = if probe.is_any_order { pooled } else { probe.sets[slot] }
    if not survivors.narrow(@hits<block_words>(shape, first, slot, word, set)) { break }
  }

  survivors.alive
}

// Returns a word of the members that have a slot for each of the sets.
inline fn Sieve.sift_by_sets(self, shape: Shape, word: Size, probe: Probe) -> u64 {
  claim every at, pattern in @members_of(shape) {
    if at / 64 == word and @is_candidate(pattern, probe.sets, true) { has_bit(result, at % 64) }
  }

  (first, size) = @span(shape)
  var survivors = Survivors<1>.new(may_miss: probe.misses == 1 and probe.sets.size >= size)
  for set in probe.sets {
    invariant every at, pattern in @members_of(shape) {
      if @is_candidate(pattern, probe.sets, true) { keeps<1>(survivors.alive, word, at) }
    }

    var found: u64 = 0
    for slot in 0..size {
      invariant every at, pattern in @members_of(shape) {
        every done in 0..slot {
          if at / 64 == word and @has_hit(pattern, done, set) { has_bit(found, at % 64) }
        }
      }

      found |= @hits<1>(shape, first, slot, word, set)[0]
    }

    if not survivors.narrow([found]) { break }
  }

  survivors.alive[0]
}

// The members that are still candidates, and those that may yet fail one test.
type Survivors<words> { alive: [u64; words], may_miss: [u64; words] }

inline fn Survivors.new(may_miss: Bool) -> Survivors<words> {
  claim every k in 0..words {
    every bit in 0..64 { has_bit(result.alive[k], bit) }
  }

  Survivors {
    alive: [u64.max_value(); words],
    may_miss: [if may_miss { u64.max_value() } else { 0 }; words],
  }
}

// Applies a test that these members passed, and returns whether any is left.
inline fn Survivors.narrow(edit self, passed: [u64; words]) -> Bool {
  claim every k in 0..words {
    every bit in 0..64 {
      if has_bit((old @alive)[k], bit) and has_bit(passed[k], bit) { has_bit(@alive[k], bit) }
    }
  }

  var left: u64 = 0
  for k in 0..words {
    @alive[k] = (@alive[k] & passed[k]) | @may_miss[k]
    @may_miss[k] &= passed[k]
    left |= @alive[k]
  }

  left != 0
}

// Returns some words of the members whose code in a slot is in the set.
inline fn Sieve.hits<words>(
  self,
  shape: Shape,
  first: Int,
  slot: Int,
  word: Size,
  set: CodeSet,
) -> [u64; words] {
  proved require @first_columns.get(shape) == first

  claim every at, pattern in @members_of(shape) {
    if @has_hit(pattern, slot, set) { keeps<words>(result, word, at) }
  }

  start = @columns.starts[first + slot] + 64 * word
  codes = @columns.items[start..start + 64 * words]
  prove every at, pattern in @members_of(shape) {
    if 64 * word <= at < 64 * (word + words) and @has_hit(pattern, slot, set) {
      has_code(set, codes[at - 64 * word])
    }
  } by {
    code_is_stored(self, shape, slot, at)
  }

  var found = [u64(0); words]
  for k in 0..words {
    invariant every at in 0..64 * k {
      if has_code(set, codes[at]) { has_bit(found[at / 64], at % 64) }
    }

    found[k] = hits_in(codes[64 * k..64 * k + 64], set)
  }

  found
}

// Both tables are small enough to be read by a vector's shuffles.
inline fn hits_in(codes: [u8], set: CodeSet) -> u64 {
  require codes.size == 64

  claim every k in 0..64 { has_bit(result, k) == has_code(set, codes[k]) }

  bits: [u8; 8] = [1, 2, 4, 8, 16, 32, 64, 128]
  var found: u64 = 0
  for k in 0..64 {
    invariant every lane in 0..64 {
      has_bit(found, lane) == (lane < k and has_code(set, codes[lane]))
    }

    found |= if (set[codes[k] / 8] & bits[codes[k] % 8]) != 0 { u64(1) << k } else { 0 }
  }

  found
}
