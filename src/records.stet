// Stores the patterns end to end, each as a record of numbers.

import ./grid { Item }
import ./numbering { Id }
import ./recipes { Match }
import ./shapes { Shape }
import ./proofs/ways { Way }

// Where a pattern's record starts.
pub type PatternId = u32

// Comes after every pattern.
pub const no_pattern: PatternId = u32.max_value()

// A record has its recipe's position, its product and its shape, and then an Id for each slot.
const header_size = 3

// What a record was made from. Only proofs keep these.
pub data Record { made: Match, shape: Shape, slots: List<Id>, way: Way }

pub type Records {
  words: List<u32> = [],
  pub readonly all: ProofOnly<SpecMap<PatternId, Record>> =
    proof_only(SpecMap<PatternId, Record>()),
}
  claim @words.size < no_pattern and (@words.size == 0 or @all.has(0))
  claim every pattern: PatternId {
    if @all.get(pattern) is some(record) { is_written(@words, pattern, record) }
  }
  // The records neither overlap nor leave a gap.
  claim every pattern: PatternId {
    if @all.get(pattern) is some(record) {
      end_of(pattern, record) == @words.size or @all.has(u32(end_of(pattern, record)))
    }
  }
  claim every pattern: PatternId {
    every later: PatternId {
      if @all.get(pattern) is some(record) and @all.has(later) and pattern < later {
        end_of(pattern, record) <= later
      }
    }
  }

pub fn Records.new() -> Records { Records {} }

pub spec fn end_of(pattern: Int, record: Record) -> Int {
  pattern + header_size + record.slots.size
}

// Only a shapeless pattern's slots may have been put in another order.
spec fn is_written(words: [u32], pattern: PatternId, record: Record) -> Bool {
  end_of(pattern, record) <= words.size
    and words[pattern] == record.made.recipe
    and words[pattern + 1] == u32(record.made.product)
    and words[pattern + 2] == record.shape
    and is_order_of(words[pattern + header_size..end_of(pattern, record)], record)
}

pub spec fn is_order_of(slots: [Id], record: Record) -> Bool {
  if record.way.is_shapeless { is_permutation(slots, record.slots) } else { slots == record.slots }
}

// A pattern's slots, as they're stored.
pub spec fn Records.slots_of(self, pattern: PatternId) -> [Id] {
  opaque

  claim if @all.get(pattern) is some(record) {
    result.size == record.slots.size and is_order_of(result, record)
  }

  record = @all.get(pattern) else return []
  @words[pattern + header_size..end_of(pattern, record)]
}

pub fn Records.push(edit self, made: Match, shape: Shape, slots: [Id], way: ProofOnly<Way>) {
  require @words.size + header_size + slots.size < no_pattern

  claim @end() > (old self).end() and not (old @all).has((old self).end())
  claim every pattern: PatternId {
    @all.get(pattern)
      == if pattern == (old self).end() {
        some(Record { made, shape, slots, way })
      } else {
        (old @all).get(pattern)
      }
  }

  pattern = @end()
  @words.extend([u32(made.recipe), u32(made.product), shape])
  @words.extend(slots)
  @all = proof_only(@all.with_entry(pattern, Record { made, shape, slots, way }))
}

// Sorts a shapeless pattern's slots by their keys.
pub fn Records.sort_slots(edit self, pattern: PatternId, size: Size, keys: [Int]) {
  proved require @all.get(pattern) is some(record)
    and record.way.is_shapeless
    and record.slots.size == size

  claim identical(@all, old @all) and @end() == (old self).end()

  start = Int(pattern) + header_size
  @words[start..start + size].sort_by(id => keys[id])
  prove is_permutation(@words[start..start + size], (old @words)[start..start + size])
}

pub fn Records.shrink_to_fit(edit self) {
  claim identical(@all, old @all)

  @words.shrink_to_fit()
}

// Returns where the next record would start.
pub fn Records.end(self) -> PatternId { u32(@words.size) }

// Returns the pattern after this one, or the end, given how many slots it has.
pub inline fn Records.after(self, pattern: PatternId, size: Size) -> PatternId {
  claim if @all.get(pattern) is some(record) and record.slots.size == size {
    pattern < result <= @end()
      and (result == @end() or @all.has(result))
      and every other: PatternId { not (pattern < other < result and @all.has(other)) }
  }

  pattern + u32(header_size + size)
}

pub fn Records.made_by(self, pattern: PatternId) -> Match {
  claim pattern < @end() and if @all.get(pattern) is some(record) { result == record.made }

  Match { recipe: @words[pattern], product: Item(@words[Int(pattern) + 1]) }
}

pub fn Records.shape(self, pattern: PatternId) -> Shape {
  claim pattern < @end() and if @all.get(pattern) is some(record) { result == record.shape }

  @words[Int(pattern) + 2]
}

// Returns a pattern's ingredients, given how many its shape has.
pub inline fn Records.slots(self, pattern: PatternId, size: Size) -> [Id] {
  claim result.size == size
  claim if @all.get(pattern) is some(record) and record.slots.size == size {
    result == @slots_of(pattern)
  }

  start = Int(pattern) + header_size
  @words[start..start + size]
}

pub fn Records.prefetch(self, pattern: PatternId) { @words.prefetch(pattern) }
