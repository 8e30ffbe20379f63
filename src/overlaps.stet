// Tells which ingredients have an item in common.
//
// Each ingredient *writes* some rows of an index and *reads* others, chosen so that one reads a row
// that another writes exactly when they overlap. Every ingredient has a row of its own. A class has
// a second one, its *reach*, which is written by all that overlaps it.

import ./grid { Item }
import ./lists { Lists, has_sorted }
import ./numbering { Id, Numbering }

// An item in more classes than this is a *hub*. Its classes meet in its own row, since writing to
// each other's reach would take the square of their number.
const max_classes = 24

// A class with many hubs would have to read all their rows in each lookup. So the classes with the
// most are *broad*: they read only their reach, which is written through hubs too. To limit those
// writes, a class with n hubs is only broad if it's among the first n times this many.
const broad_per_hub = 4

pub type Row = u32

pub type Overlaps {
  pub readonly numbering: read Numbering,
  accepted_as: Lists<Id>,
  pub readonly reads: Lists<Row> = Lists<Row>.new(),
  // A class has these in order.
  pub readonly writes: Lists<Row> = Lists<Row>.new(),
}
  claim @numbering.is_finished() and @numbering.is_turned_around(@accepted_as)

pub fn Overlaps.new(numbering: Numbering) -> Overlaps {
  proved require numbering.is_finished()

  claim identical(result.numbering, numbering)

  var overlaps = Overlaps { numbering, accepted_as: numbering.accepted_as() }
  is_broad = overlaps.broad_classes()
  reached = overlaps.reached_classes(is_broad)
  var reads = List<Row>(), writes = List<Row>()
  var last_writer = List.filled(numbering.first_item, -1)
  for number in 0..numbering.count() {
    id = u32(number)
    reads.clear()
    writes.clear()
    writes.push(id)
    if numbering.is_item(id) {
      if overlaps.is_hub(id) { reads.push(id) } else { reads.extend(overlaps.accepted_as.at(id)) }
    } else {
      hubs = numbering.members.at(id).filter(item => overlaps.is_hub(item))
      writes.extend(hubs)
      reads.push(overlaps.reach(id))
      if not is_broad[id] { reads.extend(hubs) }
    }

    for item in numbering.members.at(id) {
      for class in reached.at(item) {
        if replace(edit last_writer[class], number) != number { writes.push(overlaps.reach(class)) }
      }
    }

    if not numbering.is_item(id) { writes.sort() }
    overlaps.reads.push(reads)
    overlaps.writes.push(writes)
  }

  overlaps
}

// Returns whether each class is broad.
fn Overlaps.broad_classes(self) -> List<Bool> {
  hub_counts = List.filled_by(@numbering.first_item, class => {
    @numbering.members.at(class).count(item => @is_hub(item))
  })

  var is_broad = List.filled(hub_counts.size, false)
  for rank, class in hub_counts.sorted_indexes((a, b) => a > b) {
    is_broad[class] = rank < broad_per_hub * hub_counts[class]
  }

  is_broad
}

// Returns, for each item, the classes whose reach is written by all that accepts it.
fn Overlaps.reached_classes(self, is_broad: [Bool]) -> Lists<Id> {
  var reached = Lists<Id>.grouped(@numbering.first_item, [])
  for item in @numbering.first_item..@numbering.count() {
    is_hub = @is_hub(u32(item))
    reached.push(@classes_of(u32(item)).filter(class => not is_hub or is_broad[class]))
  }

  reached
}

pub fn Overlaps.row_count(self) -> Int { @numbering.count() + @numbering.first_item }

fn Overlaps.reach(self, class: Id) -> Row { u32(@numbering.count() + class) }

fn Overlaps.classes_of(self, item: Id) -> [Id] {
  ingredients = @accepted_as.at(item)
  ingredients[..ingredients.size - 1]
}

fn Overlaps.is_hub(self, item: Id) -> Bool { @classes_of(item).size > max_classes }

pub fn Overlaps.meet(self, a: Id, b: Id) -> Bool {
  if a == b { return true }
  (low, high) = (min(a, b), max(a, b))
  if @numbering.is_item(low) { return false }
  if @numbering.is_item(high) { return has_sorted(@accepted_as.at(high), low) }
  @reads.at(low).any(row => has_sorted(@writes.at(high), row))
}

// Returns the first member of the smaller ingredient that will do for the other too.
pub fn Overlaps.common_item(self, a: Id, b: Id) -> Id? {
  claim if result is some(id) {
    @numbering.original(id) is some(:item(item))
      and @numbering.takes(a, item)
      and @numbering.takes(b, item)
  }

  claim if @numbering.is_listed(a) and @numbering.is_listed(b) {
    every item: Item {
      if @numbering.takes(a, item) and @numbering.takes(b, item) { result is not none }
    }
  }

  members = @numbering.members
  (small, large) = if members.at(a).size <= members.at(b).size { (a, b) } else { (b, a) }
  members.at(small).first_where(item => a == b or has_sorted(@accepted_as.at(item), large))
}
