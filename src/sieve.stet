// Scans all the patterns of a shape, 512 at a time, for those that might take some items.
//
// A slot is stored as one byte, which is its ingredient's *code*, and an item comes as the set of
// codes that accept it. So a scan takes the same time however many classes the item is in, and
// however those overlap. Ingredients may share a code, which only gives it more candidates.

import ./bitsets { Cursor, Misses }
import ./lists { Lists }
import ./numbering { Id, Numbering }
import ./patterns { Patterns }
import ./records { PatternId, no_pattern }
import ./shapes { Shape }

const code_count = 256
const block_words = 8
const block_size = 64 * block_words

pub type CodeSet = [u8; code_count / 8]

pub const no_codes: CodeSet = [0; code_count / 8]
pub const all_codes: CodeSet = [0xff; code_count / 8]

pub inline fn either(a: CodeSet, b: CodeSet) -> CodeSet {
  var set = no_codes
  for k in 0..code_count / 8 { set[k] = a[k] | b[k] }
  set
}

// What a scan looks for. In place, there's a set for each slot. In any order, the slots and the
// sets have to be paired off, and there may be one more of either. With a miss, one pair may fail,
// or be short of a partner.
pub data Probe { sets: [CodeSet], is_any_order: Bool, misses: Misses = 0 }

pub type Sieve {
  code_of: List<u8>,
  members: Lists<PatternId>,
  // A column has the codes in one slot of all a shape's members. The last one is padding, so that a
  // scan can read past the end of any other.
  columns: Lists<u8>,
  // Where each shape's columns start, and then where the last one's end.
  first_columns: List<u32>,
}

pub fn Sieve.new(patterns: Patterns) -> Sieve {
  var entries = List<(Shape, PatternId)>()
  patterns.each((pattern, shape, _) => entries.push((shape, pattern)))
  members = Lists<PatternId>.grouped(patterns.shapes.count(), entries)
  code_of = codes_for(patterns)
  var columns = Lists<u8>.new(), first_columns: List<u32> = [0]
  for shape in 0..members.count() {
    (group, size) = (members.at(shape), patterns.shapes.size(u32(shape)))
    for slot in 0..size {
      columns.push(group.map(pattern => code_of[patterns.slots(pattern, size)[slot]]))
    }

    first_columns.push(u32(columns.count()))
  }

  columns.push([0; block_size])
  Sieve { code_of, members, columns, first_columns }
}

// Each code gets an equal share of the slots, so a popular ingredient has one to itself. Those that
// share one are alike in size, so if they nest they have nearly the same items. Code 0 is for the
// ingredients that no slot has.
fn codes_for(patterns: Patterns) -> List<u8> {
  (uses, members) = (patterns.uses, patterns.numbering.members)
  var used = List.filled_by(members.count(), id => id).filter(id => uses[id] > 0)
  used.sort_by_int(id => members.at(id).size)
  total = uses.sum(count => Int(count))
  var code_of = List.filled(uses.size, u8(0)), earlier = 0
  for id in used {
    code_of[id] = u8(1 + (code_count - 1) * earlier / total)
    earlier += uses[id]
  }

  code_of
}

// Returns about how many candidates could be tried in the time that it takes to scan a shape.
pub fn Sieve.cost(self, shape: Shape) -> Int { 16 + @members.at(shape).size / 128 }

// Adds these ingredients' codes to a set.
pub fn Sieve.add_codes(self, edit set: CodeSet, ids: [Id]) {
  for id in ids { set[@code_of[id] >> 3] |= u8(1) << (@code_of[id] & 7) }
}

// Returns, for each ingredient, the codes of those that it has an item in common with.
pub fn Sieve.overlapping_codes(self, numbering: Numbering) -> List<CodeSet> {
  proved require numbering.is_finished()

  accepted_as = numbering.accepted_as()
  var sets = List.filled(numbering.count(), no_codes)
  for item in numbering.first_item..sets.size { @add_codes(edit sets[item], accepted_as.at(item)) }
  for class in 0..numbering.first_item {
    for item in numbering.members.at(class) { sets[class] = either(sets[class], sets[item]) }
  }

  sets
}

// Takes the cursor's next pattern that might be what's looked for. If there's none before `end`, it
// returns that.
pub inline fn Sieve.next(self, edit cursor: Cursor, probe: Probe, end: PatternId) -> PatternId {
  if cursor.is_drained() { @search(edit cursor, probe, end) }
  if cursor.is_drained() { return end }

  // The bits after the last member's belong to the next column.
  members = @members.at(cursor.shape)
  min(members.get(cursor.pop()) else end, end)
}

// Moves a drained cursor on to the next word that has candidates.
simd fn Sieve.search(self, edit cursor: Cursor, probe: Probe, end: PatternId) {
  (members, sets) = (@members.at(cursor.shape), probe.sets)
  first = Int(@first_columns[cursor.shape])
  size = @first_columns[Int(cursor.shape) + 1] - first
  pairs = max(size, sets.size) - probe.misses
  var pooled = no_codes
  if probe.is_any_order {
    for set in sets { pooled = either(pooled, set) }
  }

  var word = Int(cursor.words_read)
  while 64 * word < members.size and members[64 * word] < end {
    // Each slot needs a set that has its code.
    found = sift<block_words>(size, size > pairs, slot => {
      @hits<block_words>(first + slot, word, if probe.is_any_order { pooled } else { sets[slot] })
    })

    for k, survivors in found {
      if survivors == 0 { continue }
      var bits = survivors
      if probe.is_any_order {
        // Each set needs a slot too.
        bits &= sift<1>(sets.size, sets.size > pairs, nth => {
          var hits: u64 = 0
          for column in first..first + size { hits |= @hits<1>(column, word + k, sets[nth])[0] }
          [hits]
        })[0]
      }

      if bits != 0 { return cursor.fill(word + k, bits) }
    }

    word += block_words
  }
}

// Returns the members that pass all of some tests, or all but one if they may miss.
inline fn sift<words>(
  count: Int,
  may_miss: Bool,
  passing: pure fn(Int) -> [u64; words],
) -> [u64; words] {
  var alive = [u64.max_value(); words]
  var can_miss = [if may_miss { u64.max_value() } else { 0 }; words]
  for test in 0..count {
    passed = passing(test)
    var any: u64 = 0
    for k in 0..words {
      alive[k] = (alive[k] & passed[k]) | can_miss[k]
      can_miss[k] &= passed[k]
      any |= alive[k]
    }

    if any == 0 { break }
  }

  alive
}

// Returns a bit for each member in some words, which says whether its code in a column is in the
// set.
inline fn Sieve.hits<words>(self, column: Int, word: Int, set: CodeSet) -> [u64; words] {
  start = @columns.starts[column] + 64 * word
  codes = @columns.items[start..start + 64 * words]
  var found = [u64(0); words]
  for k in 0..words { found[k] = hits_in(codes[64 * k..64 * k + 64], set) }
  found
}

// Both tables are small enough to be read by a vector's shuffles.
inline fn hits_in(codes: [u8], set: CodeSet) -> u64 {
  require codes.size == 64

  bits: [u8; 8] = [1, 2, 4, 8, 16, 32, 64, 128]
  var found: u64 = 0
  for k in 0..64 {
    found |= if (set[codes[k] >> 3] & bits[codes[k] & 7]) != 0 { u64(1) << k } else { 0 }
  }

  found
}
