// Many short lists, stored end to end.

pub type Lists<T: Plain> { pub readonly starts: List<u32>, pub readonly items: List<T> }

pub fn Lists.new() -> Lists<T> { Lists { starts: [0], items: [] } }

// Returns `count` lists. Each entry is a list's number and an item for it, and they keep their
// order.
pub fn Lists.grouped(count: Int, entries: [(u32, T)]) -> Lists<T> {
  var starts = List.filled(count + 1, u32(0))
  (_, filler) = entries.first() else return Lists { starts, items: [] }

  // Each list is filled from its end, which leaves its position at its start.
  for (number, _) in entries { starts[number] += 1 }
  for number in 0..count { starts[number + 1] += starts[number] }
  var items = List.filled(entries.size, filler)
  for (number, item) in reverse entries {
    starts[number] -= 1
    items[starts[number]] = item
  }

  Lists { starts, items }
}

pub fn Lists.count(self) -> Int { @starts.size - 1 }

pub inline fn Lists.at(self, number: Int) -> [T] { @items[@starts[number]..@starts[number + 1]] }

// Adds a list after the others.
pub fn Lists.push(edit self, list: [T]) {
  @items.extend(list)
  @starts.push(u32(@items.size))
}

pub fn has_sorted(sorted: [u32], wanted: u32) -> Bool {
  sorted.get(sorted.partition_point(each => each < wanted)) == wanted
}
