// Sets of items, as bitsets that leave out their empty words.

import random { Rng }
import ./grid { Item }
import ./lists { Lists }
import ./numbering { Id }
import ./ones { ones }
import ./patterns { Patterns }

// The words are in order, and none is 0.
pub type ItemSet { pub readonly size: Int = 0, words: List<Word> = [] }

pub ItemSet is Equal

data Word { at: Int, bits: u64 }

// Adds a word after the others.
fn ItemSet.push(edit self, at: Int, bits: u64) {
  if bits == 0 { return }
  @words.push(Word { at, bits })
  @size += bits.count_ones()
}

pub fn ItemSet.of(members: [Int]) -> ItemSet {
  var set = ItemSet {}
  for run in members.sorted().chunks_by(member => member / 64) {
    var bits: u64 = 0
    for member in run { bits |= u64(1) << (member % 64) }
    set.push(run[0] / 64, bits)
  }

  set
}

pub fn ItemSet.members(self) -> List<Int> {
  @words.flat_map(word => ones(word.bits).map(bit => 64 * word.at + bit))
}

// Returns the bits of the word with this number. `next` is where to start looking, and moves on, so
// ask for words in order.
inline fn ItemSet.seek(self, at: Int, edit next: Int) -> u64 {
  if @words.get(next) is some(word) and word.at < at {
    next += @words[next..].partition_point(later => later.at < at)
  }

  if @words.get(next) is some(word) and word.at == at {
    next += 1
    return word.bits
  }

  0
}

// Visits the words that two sets have in common, in order, until `visit` returns false.
inline fn each_common(a: ItemSet, b: ItemSet, visit: fn(Int, u64) -> Bool) {
  shorter = if a.words.size <= b.words.size { a } else { b }
  longer = if a.words.size <= b.words.size { b } else { a }
  var next = 0
  for word in shorter.words {
    if not visit(word.at, word.bits & longer.seek(word.at, edit next)) { return }
  }
}

pub fn ItemSet.meets(self, other: ItemSet) -> Bool {
  var is_met = false
  each_common(self, other, (_, bits) => {
    is_met = bits != 0
    not is_met
  })

  is_met
}

pub fn ItemSet.is_within(self, other: ItemSet) -> Bool {
  if @size > other.size { return false }
  var next = 0
  for word in @words {
    if (word.bits & ~other.seek(word.at, edit next)) != 0 { return false }
  }

  true
}

pub fn ItemSet.common_count(self, other: ItemSet) -> Int {
  var count = 0
  each_common(self, other, (_, bits) => {
    count += bits.count_ones()
    true
  })

  count
}

pub fn ItemSet.intersection(self, other: ItemSet) -> ItemSet {
  var set = ItemSet {}
  each_common(self, other, (at, bits) => {
    set.push(at, bits)
    true
  })

  set
}

pub fn ItemSet.difference(self, other: ItemSet) -> ItemSet {
  var set = ItemSet {}, next = 0
  for word in @words {
    set.push(word.at, word.bits & ~other.seek(word.at, edit next))
  }

  set
}

pub fn ItemSet.lowest(self) -> Int { 64 * @words[0].at + @words[0].bits.trailing_zeros() }

// Any member may be drawn, though some are likelier than others.
pub fn ItemSet.draw(self, edit rng: Rng) -> Int {
  word = @words[rng.below(@words.size)]
  var bits = word.bits
  for _ in 0..rng.below(bits.count_ones()) { bits &= bits - 1 }
  64 * word.at + bits.trailing_zeros()
}

// Each ingredient's set, and the item that each member stands for.
//
// Items that no recipe tells apart are one member, so a class's size alone costs nothing. The items
// that the fewest and worst recipes accept come first, since those are the likeliest to escape a
// rival.
pub type Stock { pub readonly sets: List<Frozen<ItemSet>>, pub readonly items: List<Item> }

pub fn Stock.new(patterns: Patterns) -> Stock {
  (numbering, uses) = (patterns.numbering, patterns.uses)
  accepted_as = numbering.accepted_as()
  var kinds = Map<List<Id>, Item>()
  for id in numbering.first_item..numbering.count() {
    :item(item) = numbering.originals[id] else panic("the ids after the classes' are items'")
    _ = kinds.get_or_insert(accepted_as.at(id).filter(ingredient => uses[ingredient] > 0), item)
  }

  var weights = List.filled(numbering.count(), 0)
  for (pattern, _, slots) in patterns.walk() {
    for id in slots { weights[id] += patterns.end() - pattern }
  }

  entries = kinds.entry_list()
  popularity = entries.map(entry => entry.key.sum(ingredient => weights[ingredient]))
  order = popularity.sorted_indexes((a, b) => a < b)
  var members = List<(Id, Int)>()
  for member, at in order {
    for ingredient in entries[at].key { members.push((ingredient, member)) }
  }

  lists = Lists<Int>.grouped(numbering.count(), members)
  Stock {
    sets: List.filled_by(lists.count(), id => Frozen.of(ItemSet.of(lists.at(id)))),
    items: order.map(at => entries[at].value),
  }
}
