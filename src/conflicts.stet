// Finds the pairs of recipes that accept the same grid.
//
// The patterns of each shape are cut into blocks. Every pattern that might conflict with a block
// gets a bitset of its rivals there, which is intersected with one column of bitsets after another.

import ./grid { Grid, Item, smallest_grid }
import ./lists { Lists }
import ./numbering { Id }
import ./ones { ones }
import ./overlaps { Overlaps }
import ./pairing { pair_up }
import ./patterns { PatternId, Patterns }
import ./shapes { Shape }

const block_words = 16
const block_size = 64 * block_words

// How many of a shapeless pattern's different ingredients get a column, before pairing decides.
const screened_ingredients = 3

// Two recipes, by their positions in the list, and a grid that both accept. The winner outranks the
// loser, though a third recipe may outrank both.
pub data Conflict { winner: Size, loser: Size, grid: Grid }

// Visits every conflict once, and stops if `visit` fails.
pub fn each_conflict<E>(patterns: Patterns, visit: fn(take Conflict) fails E) fails E {
  search = Search.new(patterns)
  var column = Column.new(search.overlaps)
  for block in search.blocks() { search.run(block, edit column, visit) }
}

type Search {
  patterns: read Patterns,
  overlaps: Overlaps,
  by_shape: Lists<Member>,
  // One pattern for each recipe, by the shape of the shapeless patterns of its size.
  by_size: Lists<PatternId>,
}

// A pattern, and its recipe's other one. That's the same pattern if it has no other.
type Member { pattern: PatternId, twin: PatternId }

// Some of one shape's members.
type Block { shape: Shape, start: Size, end: Size }

// A pattern, and the members of a block that it may still conflict with.
type Probe { member: Member, rivals: Bits }

type Bits = [u64; block_words]

fn Search.new(patterns: Patterns) -> Search {
  var members = List<(Shape, Member)>(), sized = List<(Shape, PatternId)>()
  patterns.each((pattern, shape, slots) => {
    var twin = pattern
    if edit members.last() is some(last)
        and patterns.made_by(last.1.pattern) == patterns.made_by(pattern) {
      twin = replace(edit last.1.twin, pattern)
      if shape < last.0 { sized[sized.size - 1].1 = pattern }
    } else {
      sized.push((patterns.shapes.shapeless(slots.size), pattern))
    }

    members.push((shape, Member { pattern, twin }))
  })

  Search {
    patterns,
    overlaps: Overlaps.new(patterns.numbering),
    by_shape: Lists<Member>.grouped(patterns.shapes.count(), members),
    by_size: Lists<PatternId>.grouped(patterns.shapes.count(), sized),
  }
}

fn Search.blocks(self) -> List<Block> {
  var blocks = List<Block>()
  for shape in 0..@by_shape.count() {
    count = @by_shape.at(shape).size
    for start in 0..count by block_size {
      blocks.push(Block { shape: u32(shape), start, end: min(start + block_size, count) })
    }
  }

  blocks
}

fn Search.run<E>(self, block: Block, edit column: Column, visit: fn(take Conflict) fails E)
    fails E {
  members = @by_shape.at(block.shape)[block.start..block.end]
  size = @patterns.shapes.cells(block.shape).size
  is_shapeless = @patterns.shapes.is_shapeless(block.shape)
  probes = if is_shapeless {
    @sift_shapeless(block, edit column)
  } else {
    @sift_shaped(block, edit column)
  }

  var items = List.filled(size, Item(0))
  for probe in probes {
    slots = @patterns.slots(probe.member.pattern, size)
    for word, bits in probe.rivals {
      for bit in ones(bits) {
        rival = members[64 * word + bit]
        others = @patterns.slots(rival.pattern, size)
        if is_shapeless {
          _ = pair_up(
            size,
            size,
            0,
            (slot, other) => @overlaps.meet(slots[slot], others[other]),
            (slot, other) => { items[slot] = @common_item(slots[slot], others[other]) },
          ) else continue
        } else {
          if not @is_first_meeting(probe.member, rival, size) { continue }
          for slot, id in slots { items[slot] = @common_item(id, others[slot]) }
        }

        visit(Conflict {
          winner: @patterns.made_by(min(probe.member.pattern, rival.pattern)).recipe,
          loser: @patterns.made_by(max(probe.member.pattern, rival.pattern)).recipe,
          grid: smallest_grid(@patterns.shapes.cells(@patterns.shape(probe.member.pattern)), items),
        })
      }
    }
  }
}

fn Search.common_item(self, a: Id, b: Id) -> Item {
  common = @overlaps.common_item(a, b) else panic("the search found an overlap")
  :item(item) = @patterns.numbering.originals[common] else panic("every member is an item")
  item
}

// Mirror images can lead to the same two recipes again, so only their first meeting counts. A
// recipe's meeting with itself never does.
fn Search.is_first_meeting(self, a: Member, b: Member, size: Size) -> Bool {
  if a.twin == b.pattern { return false }
  [(a.pattern, b.twin), (a.twin, b.pattern), (a.twin, b.twin)].all(((first, second)) => {
    shape = @patterns.shape(first)
    if shape != @patterns.shape(second) { return true }
    if (shape, first, second) >= (@patterns.shape(a.pattern), a.pattern, b.pattern) { return true }
    others = @patterns.slots(second, size)
    for slot, id in @patterns.slots(first, size) {
      if not @overlaps.meet(id, others[slot]) { return true }
    }

    false
  })
}

// Returns the patterns of a block's shape, each with those after it that overlap it in every slot.
simd fn Search.sift_shaped(self, block: Block, edit column: Column) -> List<Probe> {
  members = @by_shape.at(block.shape)[..block.end]
  size = @patterns.shapes.cells(block.shape).size
  var probes = List.filled_by(block.end - 1, at => {
    Probe { member: members[at], rivals: all_from(at + 1 - block.start) }
  })

  for slot in 0..size {
    if probes.is_empty() { break }
    column.clear()
    for at, member in members[block.start..] {
      column.mark(@patterns.slots(member.pattern, size)[slot], at)
    }

    column.spread(@overlaps)
    narrow(edit probes, pattern => {
      column.overlapping(@overlaps, @patterns.slots(pattern, size)[slot..slot + 1])
    })
  }

  probes
}

// Returns the patterns of a shapeless block's size, each with the members that it might pair with.
simd fn Search.sift_shapeless(self, block: Block, edit column: Column) -> List<Probe> {
  members = @by_shape.at(block.shape)[block.start..block.end]
  size = @patterns.shapes.cells(block.shape).size
  var probes = List<Probe>(), shapeless_count = 0
  for pattern in @by_size.at(block.shape) {
    var from = 0
    if @patterns.shape(pattern) == block.shape {
      shapeless_count += 1
      from = shapeless_count - block.start
    }

    if from < members.size {
      probes.push(Probe { member: Member { pattern, twin: pattern }, rivals: all_from(from) })
    }
  }

  // Each of a member's ingredients has to overlap one of the probe's.
  var different = List<Id>()
  for nth in 0..min(screened_ingredients, size) {
    column.clear()
    for at, member in members {
      different.clear()
      different.extend(@patterns.slots(member.pattern, size))
      different.dedup()
      column.mark(different[min(nth, different.size - 1)], at)
    }

    column.spread(@overlaps)
    narrow(edit probes, pattern => column.overlapping(@overlaps, @patterns.slots(pattern, size)))
  }

  // And each of the probe's has to overlap one of the member's.
  column.clear()
  for at, member in members {
    for id in @patterns.slots(member.pattern, size) { column.mark(id, at) }
  }

  column.spread(@overlaps)
  for slot in 0..size {
    narrow(edit probes, pattern => {
      column.overlapping(@overlaps, @patterns.slots(pattern, size)[slot..slot + 1])
    })
  }

  probes
}

inline fn all_from(first: Int) -> Bits {
  var bits = [u64.max_value(); block_words]
  if first > 0 {
    bits[..first / 64].fill(0)
    bits[first / 64] = u64.max_value() <<% (first % 64)
  }

  bits
}

// Intersects each probe's rivals with a bitset, and drops the probes that have none left.
inline fn narrow(edit probes: List<Probe>, allowed: fn(PatternId) -> Bits) {
  var kept = 0
  for at in 0..probes.size {
    member = probes[at].member
    var rivals = allowed(member.pattern), any: u64 = 0
    for k in 0..block_words { rivals[k] &= probes[at].rivals[k] }
    for k in 0..block_words { any |= rivals[k] }
    probes[kept] = Probe { member, rivals }
    kept += Int(any != 0)
  }

  probes.truncate(kept)
}

// Bitsets of a block's members, for one slot.
type Column { by_ingredient: Sets, by_row: Sets }

fn Column.new(overlaps: Overlaps) -> Column {
  Column { by_ingredient: Sets.new(overlaps.row_count()), by_row: Sets.new(overlaps.row_count()) }
}

fn Column.clear(edit self) {
  @by_ingredient.clear()
  @by_row.clear()
}

inline fn Column.mark(edit self, id: Id, member: Int) {
  @by_ingredient.open(id)[member / 64] |= u64(1) << (member % 64)
}

inline fn Column.spread(edit self, overlaps: Overlaps) {
  for id in @by_ingredient.keys {
    members = @by_ingredient.get(id)
    for row in overlaps.writes.at(id) {
      edit bits = @by_row.open(row)
      for k in 0..block_words { bits[k] |= members[k] }
    }
  }
}

// Returns the members that overlap any of these ingredients.
inline fn Column.overlapping(self, overlaps: Overlaps, ids: [Id]) -> Bits {
  var found = [u64(0); block_words]
  for id in ids {
    for row in overlaps.reads.at(id) {
      bits = @by_row.get(row)
      for k in 0..block_words { found[k] |= bits[k] }
    }
  }

  found
}

// A bitset for each key. Those that haven't been opened share the first one, which stays empty.
type Sets { places: List<u32>, keys: List<u32> = [], sets: List<Bits> = [[0; block_words]] }

fn Sets.new(key_count: Int) -> Sets { Sets { places: List.filled(key_count, u32(0)) } }

inline fn Sets.get(self, key: u32) -> read Bits { @sets[@places[key]] }

inline fn Sets.open(edit self, key: u32) -> edit Bits {
  if @places[key] == 0 {
    @places[key] = u32(@sets.size)
    @keys.push(key)
    @sets.push([0; block_words])
  }

  @sets[@places[key]]
}

fn Sets.clear(edit self) {
  for key in @keys { @places[key] = 0 }
  @keys.clear()
  @sets.truncate(1)
}
