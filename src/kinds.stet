// Picks a book's *common* ingredients, and sorts the items into *kinds* by which of those take
// them.
//
// A common item is a kind by itself, and a common class takes all of a kind or none of it. So a few
// dozen bitsets for each cell can say where every item does for a common ingredient. The other
// ingredients are *rare*. Which are which changes only the speed, and never an answer.

import ./lists { Lists }
import ./numbering { Id, Numbering }

pub const max_kinds = 128

// An ingredient is worth a new kind if that saves this many tests for each cell of an average grid.
const min_saving = 2.0

// Looking at one of an item's classes costs about as much as this many tests.
const class_cost = 8.0

// Kind 0 has the items that no common ingredient takes.
pub type Kind = u8 where it < max_kinds

// Every ingredient has a *mark*, which is its bit in a rough set of ingredients. Rare ones share
// theirs, and common ones mostly don't.
pub const rare_marks = 16
const common_marks = 40
pub const mark_count = rare_marks + common_marks

pub fn rare_mark(id: Id) -> u8 { u8(id % rare_marks) }

pub type Kinds {
  pub readonly marks: List<u8>,
  pub readonly of_item: List<Kind>,
  pub readonly is_common: List<Bool>,
  // The kinds that each ingredient takes whole. For a rare one, that's only its common items.
  pub readonly taken_by: Lists<Kind> = Lists<Kind>.new(),
  // How many cells would hold a member of each ingredient, if every recipe were laid out once.
  pub readonly frequency: List<F64>,
  // The *plain* kind is the one with the most items, which few common ingredients take.
  pub readonly plain: Kind = 0,
  pub readonly takes_plain: List<Bool> = [],
  sizes: List<Int>,
}

pub spec fn Kinds.kind_of(self, item: Id) -> Kind { @of_item.get(item) else 0 }
pub spec fn Kinds.is_rare(self, id: Id) -> Bool { @is_common.get(id) != true }
pub spec fn Kinds.mark_of(self, id: Id) -> Int { @marks.get(id) else id % rare_marks }
pub spec fn Kinds.takes(self, id: Id, kind: Kind) -> Bool { @taken_by.list(id).has(kind) }

// This is all that a search relies on. It doesn't matter how well the kinds were chosen.
pub spec fn Kinds.are_for(self, numbering: Numbering) -> Bool {
  @are_marked()
    and (every id: Id { @takes(id, @plain) == (@takes_plain.get(id) == true) })
    and every id: Id {
      every item: Id {
        if numbering.has_member(id, item) and not (@is_rare(id) and @is_rare(item)) {
          @takes(id, @kind_of(item))
        }
      }
    }
}

pub spec fn Kinds.are_marked(self) -> Bool {
  @marks.size == @is_common.size and every id, mark in @marks {
    mark < mark_count and (@is_common[id] or mark == id % rare_marks)
  }
}

pub fn Kinds.new(numbering: Numbering, uses: [u32], accepted_as: Lists<Id>) -> Kinds {
  proved require uses.size >= numbering.members.count()

  claim result.are_for(numbering)

  var kinds = Kinds {
    marks: List.filled_by(uses.size, id => rare_mark(u32(id))),
    of_item: List<Kind>.filled(uses.size, 0),
    is_common: List.filled(uses.size, false),
    frequency: frequencies(numbering, uses),
    // This counts `nothing`, so kind 0 is never taken whole.
    sizes: [1 + uses.size - numbering.first_item],
  }

  cell_count = F64(uses.sum(count => Int(count)))
  var candidates = List<(F64, Id)>()
  for id, count in uses {
    tests = F64(count) + class_cost * F64(accepted_as.at(id).size)
    saving = kinds.frequency[id] * tests / cell_count
    if saving >= min_saving { candidates.push((saving, u32(id))) }
  }

  var common_count = 0
  for (saving, id) in candidates.sorted_by(candidate => -candidate.0) {
    invariant kinds.are_marked() and kinds.marks.size == uses.size

    room = (saving / min_saving).to_int_clamped(0, max_kinds - kinds.count())
    if not kinds.split_off(numbering.members.at(id), room) { continue }
    kinds.is_common[id] = true
    kinds.marks[id] = u8(rare_marks + common_count % common_marks)
    common_count += 1
  }

  kinds.plain = u8(kinds.sizes.find_max_by(size => size) else 0)
  var taken = List<Kind>()
  for id in 0..uses.size {
    invariant kinds.taken_by.count() == id and kinds.takes_plain.size == id
    invariant every done in 0..id {
      kinds.takes_plain[done] == kinds.taken_by.list(done).has(kinds.plain)
    }

    invariant every done in 0..id {
      every item in numbering.members.list(done) {
        (not kinds.is_common[done] and kinds.is_rare(item))
          or kinds.taken_by.list(done).has(kinds.kind_of(item))
      }
    }

    taken.clear()
    members = numbering.members.at(id)
    for at, item in members {
      invariant every earlier in members[..at] {
        (not kinds.is_common[id] and kinds.is_rare(earlier)) or taken.has(kinds.kind_of(earlier))
      }

      if kinds.is_common[id] or kinds.is_common[item] { taken.push_unique(kinds.of_item[item]) }
    }

    kinds.taken_by.push(taken)
    kinds.takes_plain.push(taken.has(kinds.plain))
  }

  kinds
}

pub fn Kinds.count(self) -> Int { @sizes.size }

fn frequencies(numbering: Numbering, uses: [u32]) -> List<F64> {
  var frequency = List.filled(uses.size, 0.0)
  for id, count in uses {
    members = numbering.members.at(id)
    for item in members { frequency[item] += F64(count) / F64(members.size) }
  }

  for class in 0..numbering.first_item {
    frequency[class] = numbering.members.at(class).sum(item => frequency[item])
  }

  frequency
}

// Moves these items out of any kind that has others, unless that needs more than `room` new kinds.
fn Kinds.split_off(edit self, items: [Id], room: Int) -> Bool {
  claim identical(self, Kinds { ..old self, of_item: @of_item, sizes: @sizes })

  var counts = List.filled(@count(), 0)
  for item in items { counts[@of_item[item]] += 1 }
  var new_kind = List<Kind>.filled_by(@count(), kind => u8(kind))
  mixed = new_kind.filter(kind => 0 < counts[kind] < @sizes[kind])
  if mixed.size > room { return false }

  for kind in mixed {
    new_kind[kind] = u8(@count())
    @sizes[kind] -= counts[kind]
    @sizes.push(counts[kind])
  }

  for item in items { @of_item[item] = new_kind[@of_item[item]] }
  true
}

// Returns whether the ingredient takes no kind whole, so that the bitsets can't tell what fits it.
pub fn Kinds.is_blind_to(self, id: Id) -> Bool { @taken_by.at(id).is_empty() }

pub spec fn Kinds.is_blind(self, id: Id) -> Bool { @taken_by.list(id).size == 0 }
