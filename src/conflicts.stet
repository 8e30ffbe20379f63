// Finds the pairs of recipes that accept the same grid.
//
// The patterns of each shape are cut into blocks. Every pattern that might conflict with a block
// gets a bitset of its rivals there, which is intersected with one column of bitsets after another.

import parallel
import ./grid { Grid, Item, smallest_grid }
import ./lists { Lists }
import ./matching { inverse }
import ./numbering { Id, one_order_is_enough }
import ./ones { ones }
import ./overlaps { Overlaps }
import ./pairing { Pairing, pair_up }
import ./patterns { Patterns, lower_is_no_worse, match_is_accepted, slots_are_listed }
import ./records { PatternId }
import ./rules { outranks }
import ./shapes { Shape, no_shape }

const block_words = 8
const block_size = 64 * block_words

// A batch is only worth a thread if it has this many patterns or conflicts.
const min_batch_size = 4096
const max_batches = 16

// How many of a shapeless pattern's different ingredients get a column, before pairing decides.
const screened_ingredients = 3
const shapeless_words = (1 + screened_ingredients) * block_words

// Two recipes, by their positions in the list, and a grid that both accept. The winner outranks the
// loser, though a third recipe may outrank both.
pub data Conflict { winner: Size, loser: Size, grid: Grid }

// Both recipes accept the conflict's grid, and the winner outranks the loser.
pub spec fn is_real(conflict: Conflict, patterns: Patterns) -> Bool {
  opaque

  patterns.accepts(conflict.winner, conflict.grid)
    and patterns.accepts(conflict.loser, conflict.grid)
    and outranks(patterns.recipes, conflict.winner, conflict.loser)
}

// A conflict that has no example yet, which is a fifth of the size. `rival` is the pattern that was
// in the block, and `challenger` the one that was looked up there.
type Meeting { winner: u32, loser: u32, challenger: PatternId, rival: PatternId }

// The two patterns have the same shape, or else the same size and the rival is shapeless.
spec fn Meeting.is_in(self, patterns: Patterns) -> Bool {
  opaque

  (shape, rival_shape) = (patterns.shape_of(@challenger), patterns.shape_of(@rival))
  patterns.has(@challenger)
    and patterns.has(@rival)
    and can_meet(patterns, shape, rival_shape)
    and @winner == patterns.recipe_of(min(@challenger, @rival))
    and @loser == patterns.recipe_of(max(@challenger, @rival))
}

spec fn can_meet(patterns: Patterns, shape: Shape, rival: Shape) -> Bool {
  shapes = patterns.shapes
  shape == rival
    or (shapes.has_shapeless(rival) and shapes.cells_of(shape).size == shapes.cells_of(rival).size)
}

// Returns every conflict once, in order. A large book's work is shared out among the cores.
pub fn all_conflicts(patterns: Patterns) -> List<Conflict> {
  claim every conflict in result { is_real(conflict, patterns) }

  overlaps = Overlaps.new(patterns.numbering)
  meetings = all_meetings(patterns, overlaps)
  var all = List.filled(meetings.size, Conflict { winner: 0, loser: 0, grid: Grid.new(0, 0) })
  all.parallel_chunks(min_batch_size, (start, edit chunk) => {
    add_examples(patterns, overlaps, meetings[start..start + chunk.size], edit chunk)
  })

  all
}

fn add_examples(
  patterns: Patterns,
  overlaps: Overlaps,
  meetings: [Meeting],
  edit conflicts: [Conflict],
) {
  proved require identical(overlaps.numbering, patterns.numbering)
    and every meeting in meetings { meeting.is_in(patterns) }

  claim every conflict in conflicts { is_real(conflict, patterns) }

  var items = List<Item>()
  for at, edit conflict in conflicts {
    if meetings.get(at + 8) is some(later) { patterns.prefetch(later.rival) }
    conflict = with_example(patterns, overlaps, meetings[at], edit items)
  }
}

fn all_meetings(patterns: Patterns, overlaps: Overlaps) -> List<Meeting> {
  proved require identical(overlaps.numbering, patterns.numbering)

  claim every meeting in result { meeting.is_in(patterns) }

  var meetings = Survey.new(patterns, overlaps).run_in_batches().flatten()
  meetings.sort_by_int(meeting => (Int(meeting.winner) << 32) | meeting.loser)
  meetings
}

fn Survey.run_in_batches(self) -> List<List<Meeting>> {
  claim every batch in result {
    every meeting in batch { meeting.is_in(@patterns) }
  }

  blocks = @blocks()
  batch_count = min(@by_shape.items.size.ceil_div(min_batch_size), max_batches)
  parallel.filled_by(batch_count, batch => @run_batch(blocks, batch, batch_count))
}

fn Survey.run_batch(self, blocks: [Block], batch: Int, batch_count: Int) -> List<Meeting> {
  claim every meeting in result { meeting.is_in(@patterns) }

  var tables = @new_tables(), found = List<Meeting>()
  for at in batch..blocks.size by batch_count {
    invariant every meeting in found { meeting.is_in(@patterns) }

    @run(blocks[at], edit tables, meeting => {
      invariant every earlier in found { earlier.is_in(@patterns) }

      found.push(meeting)
    })
  }

  found
}

// Visits every conflict once, and stops if `visit` fails.
pub fn each_conflict<E>(patterns: Patterns, visit: fn(Conflict) fails E) fails E {
  overlaps = Overlaps.new(patterns.numbering)
  survey = Survey.new(patterns, overlaps)
  var tables = survey.new_tables(), items = List<Item>()
  for block in survey.blocks() {
    survey.run(
      block,
      edit tables,
      meeting => report(patterns, with_example(patterns, overlaps, meeting, edit items), visit),
    )
  }
}

// This is the only way that `each_conflict` calls its visitor.
inline fn report<E>(patterns: Patterns, conflict: Conflict, visit: fn(Conflict) fails E) fails E {
  proved require is_real(conflict, patterns)

  visit(conflict)
}

// `items` is scratch space.
fn with_example(
  patterns: Patterns,
  overlaps: Overlaps,
  meeting: Meeting,
  edit items: List<Item>,
) -> Conflict {
  require meeting.winner != meeting.loser
  proved require meeting.is_in(patterns) and identical(overlaps.numbering, patterns.numbering)

  claim is_real(result, patterns)

  shape = patterns.shape(meeting.challenger)
  size = patterns.shapes.size(shape)
  (slots, others) = (patterns.slots(meeting.challenger, size), patterns.slots(meeting.rival, size))
  proof slots_are_listed(patterns, meeting.challenger)
  proof slots_are_listed(patterns, meeting.rival)
  if patterns.shapes.is_shapeless(patterns.shape(meeting.rival)) {
    pair_off(overlaps, slots, others, edit items)
  } else {
    line_up(overlaps, slots, others, edit items)
  }

  cells = patterns.shapes.cells(shape)
  grid = smallest_grid(cells, items)
  proof {
    ids = items.map(item => patterns.numbering.id_of(item))
    one_order_is_enough(patterns.numbering, slots, ids, range_list(0, size))
    match_is_accepted(patterns, meeting.challenger, shape, grid, cells, items, ids)
    match_is_accepted(patterns, meeting.rival, shape, grid, cells, items, ids)
    lower_is_no_worse(
      patterns,
      min(meeting.challenger, meeting.rival),
      max(meeting.challenger, meeting.rival),
    )
  }

  Conflict { winner: meeting.winner, loser: meeting.loser, grid }
}

spec fn are_listed(overlaps: Overlaps, slots: [Id]) -> Bool {
  every id in slots { overlaps.numbering.is_listed(id) }
}

// Chooses an item for each slot that the other pattern takes in the same place.
inline fn line_up(overlaps: Overlaps, slots: [Id], others: [Id], edit items: List<Item>) {
  proved require slots.size == others.size
    and are_listed(overlaps, slots)
    and are_listed(overlaps, others)

  spec numbering = overlaps.numbering

  claim numbering.take_in_place(slots, items.map(item => numbering.id_of(item)))
  claim numbering.take_in_place(others, items.map(item => numbering.id_of(item)))

  items.clear()
  for slot, id in slots { items.push(common_item(overlaps, id, others[slot])) }
}

// Chooses an item for each slot that a slot of the other pattern takes too, and no two the same.
inline fn pair_off(overlaps: Overlaps, slots: [Id], others: [Id], edit items: List<Item>) {
  proved require slots.size == others.size
    and are_listed(overlaps, slots)
    and are_listed(overlaps, others)

  spec numbering = overlaps.numbering

  claim numbering.take_in_place(slots, items.map(item => numbering.id_of(item)))
  claim numbering.take_in_any_order(others, items.map(item => numbering.id_of(item)))

  pairing =
    pair_slots(overlaps, slots, others, is_listed: true) else panic("the search paired them")
  spec partners = pairing.listed.map(other => other else 0)
  items.clear()
  for slot, other in pairing.listed {
    invariant every at, item in items {
      pairing.listed[at] is some(partner)
        and numbering.takes(slots[at], item)
        and numbering.takes(others[partner], item)
    }

    partner = other else panic("every slot has a partner")
    items.push(common_item(overlaps, slots[slot], others[partner]))
  }

  proof one_order_is_enough(
    numbering,
    others,
    items.map(item => numbering.id_of(item)),
    inverse(partners),
  )
}

// Gives every slot a partner that it overlaps, if that can be done.
inline fn pair_slots(
  overlaps: Overlaps,
  slots: [Id],
  others: [Id],
  is_listed: Bool = false,
) -> Pairing? {
  pair_up(
    slots.size,
    others.size,
    0,
    (slot, other) => overlaps.meet(slots[slot], others[other]),
    is_listed,
  )
}

fn common_item(overlaps: Overlaps, a: Id, b: Id) -> Item {
  claim overlaps.numbering.takes(a, result) and overlaps.numbering.takes(b, result)

  common = overlaps.common_item(a, b) else panic("the search found an overlap")
  :item(item) = overlaps.numbering.originals[common] else panic("every member is an item")
  item
}

// All of a book's patterns, grouped so that those which might conflict are together.
type Survey {
  patterns: read Patterns,
  overlaps: read Overlaps,
  by_shape: Lists<Member>,
  // One pattern for each recipe, by the shape of the shapeless patterns of its size.
  by_size: Lists<PatternId>,
}
  claim every shape: Shape {
    every member in @by_shape.list(shape) { has_shape(@patterns, member.pattern, shape) }
  }
  claim every shape: Shape {
    every pattern in @by_size.list(shape) { has_size_of(@patterns, pattern, shape) }
  }

spec fn has_shape(patterns: Patterns, pattern: PatternId, shape: Shape) -> Bool {
  patterns.has(pattern) and patterns.shape_of(pattern) == shape
}

spec fn has_size_of(patterns: Patterns, pattern: PatternId, shape: Shape) -> Bool {
  patterns.has(pattern)
    and (shape == no_shape or can_meet(patterns, patterns.shape_of(pattern), shape))
}

// A pattern, and the first and the last of its recipe's patterns.
type Member { pattern: PatternId, first: PatternId, last: PatternId }

// Some of one shape's members.
type Block { shape: Shape, start: Size, end: Size }

// A pattern, and the members of a block that it may still conflict with.
type Challenger { member: Member, rivals: Bits }

type Bits = [u64; block_words]

fn Survey.new(patterns: Patterns, overlaps: Overlaps) -> Survey {
  claim identical(result.patterns, patterns)

  var members = List<(Shape, Member)>(), sized = List<(Shape, PatternId)>()
  patterns.each_recipe(ways => {
    invariant every entry in members { has_shape(patterns, entry.1.pattern, entry.0) }
    invariant every entry in sized { has_size_of(patterns, entry.1, entry.0) }

    (first, last) = (ways[0], ways[ways.size - 1])

    // The way with the lowest shape stands for the recipe against shapeless ones.
    var (sample, lowest) = (first, patterns.shape(first))
    for pattern in ways {
      shape = patterns.shape(pattern)
      members.push((shape, Member { pattern, first, last }))
      if shape < lowest { (sample, lowest) = (pattern, shape) }
    }

    sized.push((patterns.shapes.shapeless(patterns.shapes.size(lowest)), sample))
  })

  by_shape = Lists<Member>.grouped(patterns.shapes.count(), members)
  by_size = Lists<PatternId>.grouped(patterns.shapes.count(), sized)
  prove every shape: Shape {
    every member in by_shape.list(shape) { has_shape(patterns, member.pattern, shape) }
  }

  prove every shape: Shape {
    every pattern in by_size.list(shape) { has_size_of(patterns, pattern, shape) }
  }

  Survey { patterns, overlaps, by_shape, by_size }
}

type Tables { shaped: Columns<block_words>, shapeless: Columns<shapeless_words> }

fn Survey.new_tables(self) -> Tables {
  Tables {
    shaped: Columns<block_words>.new(@overlaps),
    shapeless: Columns<shapeless_words>.new(@overlaps),
  }
}

fn Survey.blocks(self) -> List<Block> {
  var blocks = List<Block>()
  for shape in 0..@by_shape.count() {
    count = @by_shape.at(shape).size
    for start in 0..count by block_size {
      blocks.push(Block { shape: u32(shape), start, end: min(start + block_size, count) })
    }
  }

  blocks
}

fn Survey.run<E>(self, block: Block, edit tables: Tables, visit: fn(Meeting) fails E) fails E {
  members = @by_shape.at(block.shape)[block.start..block.end]
  size = @patterns.shapes.size(block.shape)
  is_shapeless = @patterns.shapes.is_shapeless(block.shape)
  challengers = if is_shapeless {
    @sift_shapeless(block, edit tables.shapeless)
  } else {
    @sift_shaped(block, edit tables.shaped)
  }

  for challenger in challengers {
    pattern = challenger.member.pattern
    slots = @patterns.slots(pattern, size)
    for word, bits in challenger.rivals {
      for bit in ones(bits) {
        rival = members[64 * word + bit]
        is_conflict = if is_shapeless {
          pair_slots(@overlaps, slots, @patterns.slots(rival.pattern, size)) is not none
        } else {
          @is_first_meeting(challenger.member, rival, size)
        }

        if not is_conflict { continue }
        visit(Meeting {
          winner: u32(@patterns.made_by(min(pattern, rival.pattern)).recipe),
          loser: u32(@patterns.made_by(max(pattern, rival.pattern)).recipe),
          challenger: pattern,
          rival: rival.pattern,
        })
      }
    }
  }
}

// Other poses can lead to the same two recipes again, so only their first meeting counts. A
// recipe's meeting with itself never does.
fn Survey.is_first_meeting(self, a: Member, b: Member, size: Size) -> Bool {
  if a.first == b.first { return false }
  if a.first == a.last and b.first == b.last { return true }
  shape = @patterns.shape(a.pattern)
  not @any_way(a, size, own => {
    own_shape = @patterns.shape(own)
    own_shape <= shape and @any_way(b, size, other => {
      @patterns.shape(other) == own_shape
        and (own_shape, own, other) < (shape, a.pattern, b.pattern)
        and @meet_in_place(own, other, size)
    })
  })
}

// Returns whether any pattern of the member's recipe passes the test.
inline fn Survey.any_way(self, member: Member, size: Size, test: fn(PatternId) -> Bool) -> Bool {
  var way = member.first
  while not test(way) {
    if way == member.last { return false }
    way = @patterns.records.after(way, size)
  }

  true
}

inline fn Survey.meet_in_place(self, a: PatternId, b: PatternId, size: Size) -> Bool {
  others = @patterns.slots(b, size)
  for slot, id in @patterns.slots(a, size) {
    if not @overlaps.meet(id, others[slot]) { return false }
  }

  true
}

// Returns the patterns of a block's shape, each with those after it that overlap it in every slot.
simd fn Survey.sift_shaped(
  self,
  block: Block,
  edit columns: Columns<block_words>,
) -> List<Challenger> {
  claim every challenger in result { has_shape(@patterns, challenger.member.pattern, block.shape) }

  members = @by_shape.at(block.shape)[..block.end]
  size = @patterns.shapes.size(block.shape)
  var challengers = List<Challenger>(), wanted = all_from(0)
  for slot in 0..size {
    invariant every challenger in challengers {
      has_shape(@patterns, challenger.member.pattern, block.shape)
    }

    columns.clear()
    for at, member in members[block.start..] {
      if ((wanted[at / 64] >> (at % 64)) & 1) == 1 {
        columns.mark(@patterns.slots(member.pattern, size)[slot], at)
      }
    }

    columns.spread(@overlaps)
    wanted = [0; block_words]
    var kept = 0
    for at in 0..(if slot == 0 { block.end - 1 } else { challengers.size }) {
      member = if slot == 0 { members[at] } else { challengers[at].member }
      before = if slot == 0 { all_from(at + 1 - block.start) } else { challengers[at].rivals }
      var rivals = columns.overlapping(@overlaps, @patterns.slots(member.pattern, size)[slot])
      for k in 0..block_words {
        rivals[k] &= before[k]
        wanted[k] |= rivals[k]
      }

      if is_empty(rivals) { continue }
      challenger = Challenger { member, rivals }
      if slot == 0 { challengers.push(challenger) } else { challengers[kept] = challenger }
      kept += 1
    }

    challengers.truncate(kept)
    if kept == 0 { break }
  }

  challengers
}

// Returns the patterns of a shapeless block's size, each with the members that it might pair with.
simd fn Survey.sift_shapeless(
  self,
  block: Block,
  edit columns: Columns<shapeless_words>,
) -> List<Challenger> {
  claim every challenger in result {
    has_size_of(@patterns, challenger.member.pattern, block.shape)
  }

  size = @patterns.shapes.size(block.shape)
  columns.clear()
  for at, member in @by_shape.at(block.shape)[block.start..block.end] {
    var different = @patterns.slots(member.pattern, size).list()
    different.dedup()
    for id in different { columns.mark(id, at) }
    for nth in 1..=screened_ingredients {
      columns.mark(different[min(nth, different.size) - 1], nth * block_size + at)
    }
  }

  columns.spread(@overlaps)
  var challengers = List<Challenger>(), shapeless_count = 0
  sized = @by_size.at(block.shape)
  for at, pattern in sized {
    invariant every challenger in challengers {
      has_size_of(@patterns, challenger.member.pattern, block.shape)
    }

    @patterns.prefetch(sized.get(at + 8) else pattern)
    is_shapeless = @patterns.shape(pattern) == block.shape
    shapeless_count += Int(is_shapeless)
    first = Int(is_shapeless) * shapeless_count
    if first >= block.end { continue }

    // Each of the challenger's ingredients has to overlap one of a rival's, and the other way
    // around.
    var rivals = all_from(first - block.start), overlapped = [u64(0); shapeless_words]
    for id in @patterns.slots(pattern, size) {
      found = columns.overlapping(@overlaps, id)
      for k in 0..block_words { rivals[k] &= found[k] }
      for k in 0..shapeless_words { overlapped[k] |= found[k] }
    }

    for nth in 1..=screened_ingredients {
      for k in 0..block_words { rivals[k] &= overlapped[nth * block_words + k] }
    }

    if not is_empty(rivals) {
      challengers.push(Challenger {
        member: Member { pattern, first: pattern, last: pattern },
        rivals,
      })
    }
  }

  challengers
}

inline fn all_from(first: Int) -> Bits {
  var bits = [u64.max_value(); block_words]
  if first > 0 {
    for k in 0..block_words {
      skipped = max(first - 64 * k, 0)
      bits[k] = if skipped < 64 { u64.max_value() <<% skipped } else { 0 }
    }
  }

  bits
}

inline fn is_empty(bits: Bits) -> Bool {
  var any: u64 = 0
  for k in 0..block_words { any |= bits[k] }
  any == 0
}

// Bitsets of a block's members, by the ingredient that they have and then by the rows that it
// writes.
type Columns<words> { by_ingredient: Sets<words>, by_row: Sets<words> }

fn Columns.new(overlaps: Overlaps) -> Columns<words> {
  Columns {
    by_ingredient: Sets<words>.new(overlaps.row_count()),
    by_row: Sets<words>.new(overlaps.row_count()),
  }
}

fn Columns.clear(edit self) {
  @by_ingredient.clear()
  @by_row.clear()
}

inline fn Columns.mark(edit self, id: Id, bit: Int) {
  @by_ingredient.open(id)[bit / 64] |= u64(1) << (bit % 64)
}

inline fn Columns.spread(edit self, overlaps: Overlaps) {
  for id in @by_ingredient.keys {
    members = @by_ingredient.get(id)
    for row in overlaps.writes.at(id) {
      edit bits = @by_row.open(row)
      for k in 0..words { bits[k] |= members[k] }
    }
  }
}

// Returns the members that overlap an ingredient.
inline fn Columns.overlapping(self, overlaps: Overlaps, id: Id) -> [u64; words] {
  var found = [u64(0); words]
  for row in overlaps.reads.at(id) {
    bits = @by_row.get(row)
    for k in 0..words { found[k] |= bits[k] }
  }

  found
}

// A bitset for each key. Those that haven't been opened share the first one, which stays empty.
type Sets<words> { places: List<u32>, keys: List<u32>, sets: List<[u64; words]> }

fn Sets.new(key_count: Int) -> Sets<words> {
  Sets { places: List.filled(key_count, u32(0)), keys: [], sets: [[0; words]] }
}

inline fn Sets.get(self, key: u32) -> edit [u64; words] { @sets[@places[key]] }

inline fn Sets.open(edit self, key: u32) -> edit [u64; words] {
  if @places[key] == 0 {
    @places[key] = u32(@sets.size)
    @keys.push(key)
    @sets.push([0; words])
  }

  @sets[@places[key]]
}

fn Sets.clear(edit self) {
  for key in @keys { @places[key] = 0 }
  @keys.clear()
  @sets.truncate(1)
}
