// Two-level bitsets. A summary word says which of 64 words have any bits, so that an operation
// only visits those.

import ./ones { ones }

// A Bits holds numbers from 0 up to this, exclusive.
pub const capacity = 64 * 64

// A word means nothing unless its bit is set in the summary, so it never has to be cleared.
pub type Bits { summary: u64, words: [u64; 64] }

pub fn Bits.empty() -> Bits { Bits { summary: 0, words: [0; 64] } }

pub fn Bits.is_empty(self) -> Bool { @summary == 0 }

pub fn Bits.has(self, number: Int) -> Bool {
  require 0 <= number < capacity

  ((@summary >> (number / 64)) & (@words[number / 64] >> (number % 64)) & 1) == 1
}

pub fn Bits.has_at_most(self, limit: Int) -> Bool {
  var count = 0
  for at in ones(@summary) {
    count += @words[at].count_ones()
    if count > limit { return false }
  }

  true
}

pub fn Bits.clear(edit self) { @summary = 0 }

// Makes this the set of the numbers below `count`.
pub fn Bits.fill(edit self, count: Int) {
  require 1 <= count <= capacity

  last = (count - 1) / 64
  @summary = u64.max_value() >> (63 - last)
  @words[..last].fill(u64.max_value())
  @words[last] = u64.max_value() >> (63 - (count - 1) % 64)
}

pub fn Bits.intersect(edit self, other: Bits) {
  var summary: u64 = 0
  for at in ones(@summary & other.summary) {
    @words[at] &= other.words[at]
    summary |= u64(Int(@words[at] != 0)) << at
  }

  @summary = summary
}

pub fn Bits.unite(edit self, other: Bits) {
  for at in ones(other.summary & @summary) { @words[at] |= other.words[at] }
  for at in ones(other.summary & ~@summary) { @words[at] = other.words[at] }
  @summary |= other.summary
}

// Removes the smallest number, and returns it.
pub fn Bits.pop_first(edit self) -> Int? {
  if @summary == 0 { return none }
  at = @summary.trailing_zeros()
  word = @words[at]
  @words[at] = word & (word - 1)
  if @words[at] == 0 { @summary &= @summary - 1 }
  at * 64 + word.trailing_zeros()
}

// Stored bitsets, each under a number. Only the words that have bits take any space.
pub type PackedBits { keys: List<u32>, pages: List<Page>, words: List<u64> }

// One stored bitset, whose words begin at `start`.
type Page { summary: u64, start: Size }

pub fn PackedBits.new() -> PackedBits { PackedBits { keys: [], pages: [], words: [] } }

// Adds a number to the bitset under `key`. Calls have to come in order of key, and then of number.
pub fn PackedBits.append(edit self, key: u32, number: Int) {
  require 0 <= number < capacity

  if @keys.last() != key {
    @keys.push(key)
    @pages.push(Page { summary: 0, start: @words.size })
  }

  edit page = @pages[@pages.size - 1]
  word_bit = u64(1) << (number / 64)
  if (page.summary & word_bit) == 0 {
    page.summary |= word_bit
    @words.push(0)
  }

  @words[@words.size - 1] |= u64(1) << (number % 64)
}

// Adds the bitset under `key` to `out`. To save time, it may leave out what isn't in `wanted`.
pub fn PackedBits.add_to(self, edit out: Bits, key: u32, wanted: Bits) {
  position = @keys.partition_point(each => each < key)
  if @keys.get(position) != key { return }

  page = @pages[position]
  for at in ones(page.summary & wanted.summary) {
    word_bit = u64(1) << at
    word = @words[page.start + (page.summary & (word_bit - 1)).count_ones()]
    out.words[at] = if (out.summary & word_bit) == 0 { word } else { out.words[at] | word }
  }

  out.summary |= page.summary & wanted.summary
}
