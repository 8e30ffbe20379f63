// All that a search needs to know about each item. Items of one kind that are in the same classes
// share a record, which keeps most of the lookups in the processor's cache.

import ./kinds { Kind, Kinds, mark_count, rare_mark }
import ./lists { Lists, has_sorted, is_rising }
import ./numbering { Id, Numbering, nothing }

// This many of an item's classes are compared or copied at once.
pub const class_lanes = 8

// A record has two words for its marks and its kind, its number of rare ingredients and its number
// of classes. The rare classes follow in order, and then the others in order. An item's rare
// ingredients are itself and the classes that its kind doesn't tell of, but a common item has none.
const header_size = 4

// An item, and where its record starts.
pub data Profile { id: Id = nothing, start: u32 = 0 }

pub type Profiles {
  first_item: Id,
  record_of: List<u32>,
  records: List<u32>,
  pub readonly numbering: ProofOnly<Numbering>,
  pub readonly kinds: ProofOnly<Kinds>,
  // Each item's record.
  all: ProofOnly<List<List<u32>>>,
}
  claim @numbering.is_finished() and @first_item == @numbering.first_item and @kinds.are_marked()
  claim @all.size == @record_of.size and @record_of.size == @numbering.count()
  claim every start in @record_of { start + header_size + class_lanes <= @records.size }
  claim every item, record in @all {
    is_at(@records, @record_of[item], record) and describes(record, @numbering, @kinds, u32(item))
  }

spec fn is_at(records: [u32], start: Int, record: [u32]) -> Bool {
  0 <= start
    and start + record.size <= records.size
    and every at, word in record { records[start + at] == word }
}

spec fn describes(record: [u32], numbering: Numbering, kinds: Kinds, item: Id) -> Bool {
  opaque

  record.size >= header_size
    and record[3] == record.size - header_size
    and record[2] <= record[3] + 1
    and sums_up((u64(record[1]) << 32) | record[0], numbering, kinds, item)
    and (record[2] > 0 or not kinds.is_rare(item))
    and are_classes_of(record[header_size..], max(record[2] - 1, 0), numbering, kinds, item)
}

spec fn sums_up(summary: u64, numbering: Numbering, kinds: Kinds, item: Id) -> Bool {
  (summary >> mark_count) == kinds.kind_of(item) and every id: Id {
    if numbering.has_member(id, item) and not (id == item and kinds.is_rare(item)) {
      has_bit(summary, kinds.mark_of(id))
    }
  }
}

spec fn are_classes_of(
  classes: [Id],
  rare_count: Int,
  numbering: Numbering,
  kinds: Kinds,
  item: Id,
) -> Bool {
  0 <= rare_count <= classes.size
    and is_rising(classes[..rare_count])
    and is_rising(classes[rare_count..])
    and (every class in classes { numbering.has_member(class, item) })
    and every id: Id {
      if id != item and numbering.has_member(id, item) {
        classes.has(id)
          and (classes[..rare_count].has(id) or not (kinds.is_rare(id) and kinds.is_rare(item)))
      }
    }
}

pub fn Profiles.new(numbering: Numbering, kinds: Kinds, accepted_as: Lists<Id>) -> Profiles {
  proved require numbering.is_finished()
    and numbering.is_turned_around(accepted_as)
    and kinds.are_marked()

  claim identical(result.numbering, numbering) and identical(result.kinds, kinds)

  var records = List<u32>(), record = List<u32>(), known = Map<List<u32>, u32>()
  var record_of = List<u32>()
  record_of.reserve_exact(accepted_as.count())
  spec var all = List<List<u32>>()
  for item in 0..accepted_as.count() {
    invariant record_of.size == item and all.size == item
    invariant every other, start in known { is_at(records, start, other) }
    invariant every done, other in all {
      is_at(records, record_of[done], other) and describes(other, numbering, kinds, u32(done))
    }

    write_record(edit record, numbering, kinds, u32(item), accepted_as.at(item))
    spec all = all + [record]
    if known.get(record) is some(start) {
      record_of.push(start)
      continue
    }

    record_of.push(u32(records.size))
    known[record] = u32(records.size)
    records.extend(record)
  }

  records.grow_by(class_lanes, nothing)
  records.shrink_to_fit()
  Profiles {
    first_item: numbering.first_item,
    record_of,
    records,
    numbering: proof_only(numbering),
    kinds: proof_only(kinds),
    all: proof_only(all),
  }
}

fn write_record(
  edit record: List<u32>,
  numbering: Numbering,
  kinds: Kinds,
  item: Id,
  accepted_as: [Id],
) {
  proved require numbering.is_finished() and kinds.are_marked() and is_rising(accepted_as)
  proved require every id: Id { accepted_as.has(id) == numbering.has_member(id, item) }

  claim describes(record, numbering, kinds, item)

  classes = accepted_as.first_items(max(accepted_as.size - 1, 0))
  prove every id in accepted_as {
    id == item or (id < numbering.first_item and numbering.first_item <= item < numbering.count())
  }

  summary = summary_of(kinds, item, classes)
  record.clear()
  record.grow_by(header_size, 0)
  push_classes(edit record, kinds, item, classes, are_rare: true)
  spec rare = record[header_size..]
  rare_count = u32(record.size - header_size + Int(not kinds.is_common[item]))
  push_classes(edit record, kinds, item, classes, are_rare: false)
  spec listed = record[header_size..]
  prove are_classes_of(listed, rare.size, numbering, kinds, item)
  record[..header_size].copy_from([
    u32.wrap(summary),
    u32(summary >> 32),
    rare_count,
    u32(record.size - header_size),
  ])
}

inline fn summary_of(kinds: Kinds, item: Id, classes: [Id]) -> u64 {
  proved require kinds.are_marked()

  claim (result >> mark_count) == kinds.kind_of(item)
    and (kinds.is_rare(item) or has_bit(result, kinds.mark_of(item)))
  claim every class in classes { has_bit(result, kinds.mark_of(class)) }

  var summary = u64(kinds.of_item[item]) << mark_count
  if kinds.is_common[item] { summary = with_mark(summary, kinds.marks[item]) }
  for class in classes { summary = with_mark(summary, kinds.marks[class]) }

  summary
}

inline fn with_mark(summary: u64, mark: u8) -> u64 {
  claim every k in 0..64 { has_bit(result, k) == (has_bit(summary, k) or k == mark) }
  claim if mark < mark_count { (result >> mark_count) == (summary >> mark_count) }

  summary | (u64(1) << mark)
}

// Adds the classes that are rare for this item, or else the others.
inline fn push_classes(
  edit record: List<u32>,
  kinds: Kinds,
  item: Id,
  classes: [Id],
  are_rare: Bool,
) {
  proved require is_rising(classes)

  spec start = old record.size

  claim record.size >= start and record[..start] == old record and is_rising(record[start..])
  claim every id: Id {
    record[start..].has(id)
      == (classes.has(id) and are_rare == (kinds.is_rare(item) and kinds.is_rare(id)))
  }

  for class in classes {
    if are_rare != (kinds.is_common[item] or kinds.is_common[class]) { record.push(class) }
  }
}

// The profile is the one that `of` returns for an item's id.
pub spec fn Profiles.has(self, item: Profile) -> Bool {
  @record_of.get(item.id) == item.start and (item.id == nothing or item.id >= @first_item)
}

pub inline fn Profiles.of(self, id: Id) -> Profile {
  claim result.id == id and if id == nothing or @numbering.is_item(id) { @has(result) }

  Profile { id, start: @record_of[id] }
}

// Returns a record's header and its first classes. If it has too few, the rest mean nothing.
inline fn Profiles.head(self, item: Profile) -> [u32] {
  @records[item.start..Int(item.start) + header_size + class_lanes]
}

// Returns an item's kind, and the marks of the ingredients that accept it.
pub inline fn Profiles.summary(self, item: Profile) -> (Kind, u64) {
  claim if @has(item) { result.0 == @kinds.kind_of(item.id) }
  claim every id: Id {
    if @has(item) and @numbering.has_member(id, item.id) { has_bit(result.1, @kinds.mark_of(id)) }
  }

  head = @head(item)
  summary = (u64(head[1]) << 32) | head[0]
  marks = summary & ((1 << mark_count) - 1)
  (u8(summary >> mark_count), with_mark(marks, rare_mark(item.id)))
}

pub inline fn Profiles.rare_count(self, item: Profile) -> u32 {
  claim if @has(item) {
    result == @rare_of(item).size + 1 or (result == 0 and not @kinds.is_rare(item.id))
  }

  @head(item)[2]
}

// An item's rare classes.
pub spec fn Profiles.rare_of(self, item: Profile) -> [Id] {
  opaque

  claim every id: Id {
    if @has(item)
        and @numbering.has_member(id, item.id)
        and @kinds.is_rare(id)
        and @kinds.is_rare(item.id) {
      id == item.id or result.has(id)
    }
  }

  if not @has(item) { return [] }
  record = @all[item.id]
  unfold describes(record, @numbering, @kinds, item.id)
  record[header_size..][..max(record[2] - 1, 0)]
}

pub inline fn Profiles.rare_classes(self, item: Profile) -> [Id] {
  claim if @has(item) { result == @rare_of(item) }

  @records[Int(item.start) + header_size..][..max(Int(@rare_count(item)) - 1, 0)]
}

// Returns all of an item's classes.
pub fn Profiles.classes(self, item: Profile) -> [Id] {
  claim every id: Id {
    if @has(item) and @numbering.has_member(id, item.id) { id == item.id or result.has(id) }
  }

  @records[Int(item.start) + header_size..][..@head(item)[3]]
}

// Returns `class_lanes` words that begin with an item's rare classes.
pub inline fn Profiles.first_classes(self, item: Profile) -> [Id] {
  claim result.size == class_lanes
  claim every at, class in @rare_of(item) { at >= class_lanes or result[at] == class }

  @head(item)[header_size..]
}

// Returns whether the item will do for the ingredient.
pub inline fn Profiles.accepts(self, id: Id, item: Profile) -> Bool {
  proved require @has(item)

  claim if id != nothing { result == @numbering.has_member(id, item.id) }
  claim never panics
  claim terminates

  proof unfold describes(@all[item.id], @numbering, @kinds, item.id)
  head = @head(item)
  class_count = head[3]
  if class_count > class_lanes { return @search(id, item) }

  var found: u32 = 0
  for k in 0..class_lanes {
    invariant every lane in 0..32 {
      has_bit(found, lane) == (lane < k and head[header_size + lane] == id)
    }

    found |= if head[header_size + k] == id { u32(1) << k } else { 0 }
  }

  prove (found.trailing_zeros() < class_count)
    == any lane in 0..class_count { has_bit(found, lane) }

  (found.trailing_zeros() < class_count) | (id == item.id)
}

fn Profiles.search(self, id: Id, item: Profile) -> Bool {
  proved require @has(item)

  claim if id != nothing { result == @numbering.has_member(id, item.id) }
  claim never panics
  claim terminates

  proof unfold describes(@all[item.id], @numbering, @kinds, item.id)
  if id >= @first_item { return id == item.id }
  rare = @rare_classes(item)
  others = @records[Int(item.start) + header_size..][rare.size..@head(item)[3]]
  has_sorted(rare, id) or has_sorted(others, id)
}
