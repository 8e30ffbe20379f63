// All that a search needs to know about each item. Items of one kind that are in the same classes
// share a record, which keeps most of the lookups in the processor's cache.

import ./kinds { Kind, Kinds, mark_count, max_kinds, rare_mark }
import ./lists { Lists, has_sorted }
import ./numbering { Id, nothing }

// This many of an item's classes are compared or copied at once.
pub const class_lanes = 8

// A record has two words for its marks and its kind, its number of rare ingredients and its number
// of classes. The rare classes follow in order, and then the others in order. An item's rare
// ingredients are itself and the classes that its kind doesn't tell of, but a common item has none.
const header_size = 4

// An item, and where its record starts.
pub data Profile { id: Id = nothing, start: u32 = 0 }

pub type Profiles { first_item: Id, record_of: List<u32>, records: List<u32> }

pub fn Profiles.new(first_item: Id, kinds: Kinds, accepted_as: Lists<Id>) -> Profiles {
  var records = List<u32>(), record = List<u32>(), known = Map<List<u32>, u32>()
  record_of = List.filled_by(accepted_as.count(), item => {
    write_record(edit record, kinds, u32(item), accepted_as.at(item))
    known.get_or_insert_by(record, () => {
      records.extend(record)
      u32(records.size - record.size)
    })
  })

  records.grow_by(class_lanes, nothing)
  records.shrink_to_fit()
  Profiles { first_item, record_of, records }
}

fn write_record(edit record: List<u32>, kinds: Kinds, item: Id, accepted_as: [Id]) {
  classes = accepted_as.first_items(max(accepted_as.size - 1, 0))
  var summary = u64(kinds.of_item[item]) << mark_count
  if kinds.is_common[item] { summary |= u64(1) << kinds.marks[item] }
  record.clear()
  record.grow_by(header_size, 0)
  for class in classes {
    summary |= u64(1) << kinds.marks[class]
    if not kinds.is_common[item] and not kinds.is_common[class] { record.push(class) }
  }

  rare_count = u32(record.size - header_size + Int(not kinds.is_common[item]))
  for class in classes {
    if kinds.is_common[item] or kinds.is_common[class] { record.push(class) }
  }

  record[..header_size].copy_from([
    u32.wrap(summary),
    u32(summary >> 32),
    rare_count,
    u32(classes.size),
  ])
}

pub inline fn Profiles.of(self, id: Id) -> Profile { Profile { id, start: @record_of[id] } }

// Returns a record's header and its first classes. If it has too few, the rest mean nothing.
inline fn Profiles.head(self, item: Profile) -> [u32] {
  @records[item.start..Int(item.start) + header_size + class_lanes]
}

// Returns an item's kind, and the marks of the ingredients that accept it.
pub inline fn Profiles.summary(self, item: Profile) -> (Kind, u64) {
  head = @head(item)
  summary = (u64(head[1]) << 32) | head[0]
  (u8(summary >> mark_count), (summary & ((1 << mark_count) - 1)) | (u64(1) << rare_mark(item.id)))
}

pub inline fn Profiles.rare_count(self, item: Profile) -> u32 { @head(item)[2] }

pub inline fn Profiles.rare_classes(self, item: Profile) -> [Id] {
  @records[Int(item.start) + header_size..][..max(Int(@rare_count(item)) - 1, 0)]
}

// Returns `class_lanes` words that begin with an item's rare classes.
pub inline fn Profiles.first_classes(self, item: Profile) -> [Id] { @head(item)[header_size..] }

// Returns whether the item will do for the ingredient.
pub inline fn Profiles.accepts(self, id: Id, item: Profile) -> Bool {
  head = @head(item)
  class_count = head[3]
  if class_count > class_lanes { return @search(id, item) }

  var found: u32 = 0
  for k in 0..class_lanes {
    found |= if head[header_size + k] == id { u32(1) << k } else { 0 }
  }

  (found.trailing_zeros() < class_count) | (id == item.id)
}

fn Profiles.search(self, id: Id, item: Profile) -> Bool {
  if id >= @first_item { return id == item.id }
  rare = @rare_classes(item)
  others = @records[Int(item.start) + header_size..][rare.size..@head(item)[3]]
  has_sorted(rare, id) or has_sorted(others, id)
}
