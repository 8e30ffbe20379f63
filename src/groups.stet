// The patterns of one shape make a *group*. The bitsets and the sieve both store patterns by group,
// best first, and give a group's candidates a word of bits at a time.

import ./lists { Lists, are_rising, group_has, group_is_rising, is_rising }
import ./numbering { Id }
import ./patterns { Patterns }
import ./records { PatternId }
import ./shapes { Shape }

// Each shape's list has patterns of that shape, best first.
pub spec fn are_grouped(members: Lists<PatternId>, patterns: Patterns) -> Bool {
  every shape: Shape {
    is_rising(members.list(shape)) and every pattern in members.list(shape) {
      patterns.has(pattern) and patterns.shape_of(pattern) == shape
    }
  }
}

// Groups the patterns whose ingredients pass a test.
pub inline fn by_shape(patterns: Patterns, is_wanted: pure fn([Id]) -> Bool) -> Lists<PatternId> {
  claim are_grouped(result, patterns)
  claim every pattern: PatternId {
    if patterns.has(pattern) and answer(is_wanted, patterns.slots_of(pattern)) != false {
      result.list(patterns.shape_of(pattern)).has(pattern)
    }
  }

  var entries = List<(Shape, PatternId)>()
  for (pattern, shape, slots) in patterns.walk() {
    invariant are_entries(entries, patterns) and every entry in entries { entry.1 < _rest.upcoming }
    invariant every done: PatternId {
      if done < _rest.upcoming
          and patterns.has(done)
          and answer(is_wanted, patterns.slots_of(done)) != false {
        entries.has((patterns.shape_of(done), done))
      }
    }

    if is_wanted(slots) { entries.push((shape, pattern)) }
  }

  grouped(patterns, entries)
}

// The test is code, which might panic. To a proof, its answer is then none.
fn answer(is_wanted: pure fn([Id]) -> Bool, slots: [Id]) -> Bool? { is_wanted(slots) }

// Each entry is a pattern and its shape, and they're in order.
spec fn are_entries(entries: [(Shape, PatternId)], patterns: Patterns) -> Bool {
  are_rising(entries) and every entry in entries {
    patterns.has(entry.1) and patterns.shape_of(entry.1) == entry.0
  }
}

fn grouped(patterns: Patterns, entries: [(Shape, PatternId)]) -> Lists<PatternId> {
  proved require are_entries(entries, patterns)

  claim are_grouped(result, patterns)
    and every entry in entries { result.list(entry.0).has(entry.1) }

  lists = Lists<PatternId>.grouped(patterns.shapes.count(), entries)
  prove every shape: Shape { is_rising(lists.list(shape)) } by { group_is_rising(entries, shape) }
  prove every shape: Shape {
    every pattern: PatternId {
      lists.list(shape).has(pattern) == entries.has((shape, pattern))
    }
  } by {
    group_has(entries, shape)
  }

  lists
}

// How many of a search's tests a pattern may fail, and still be found.
pub type Misses = Int where 0 <= it <= 1

// How far a search of one group has got: the words that it has read, and what's left of the last.
pub type Cursor { pub readonly shape: Shape, pub readonly words_read: u32 = 0, bits: u64 = 0 }
  claim @bits == 0 or @words_read > 0

pub fn Cursor.new(shape: Shape) -> Cursor {
  claim result.shape == shape and every at: Size { result.is_before(at) }

  Cursor { shape }
}

pub fn Cursor.is_drained(self) -> Bool { @bits == 0 }

// Moves on to a word, which has these candidates.
pub inline fn Cursor.fill(edit self, word: Size, bits: u64) {
  (@bits, @words_read) = (bits, u32(word + 1))
}

// Takes the next candidate, and returns its position in the group.
pub inline fn Cursor.pop(edit self) -> Int {
  proved require not @is_drained()

  claim @shape == old @shape and result >= 0
  claim every at: Size {
    if (old self).is_before(at) { result == at or (result < at and @is_before(at)) }
  }

  next = 64 * (Int(@words_read) - 1) + @bits.trailing_zeros()
  @bits &= @bits - 1
  next
}

// The cursor hasn't passed over this member of its group.
pub spec fn Cursor.is_before(self, at: Int) -> Bool {
  at >= 64 * @words_read or has_bit(@bits, at - 64 * (@words_read - 1))
}
