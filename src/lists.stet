// Many short lists, stored end to end.

part proofs/lists

pub type Lists<T: Plain> { pub readonly starts: List<u32>, pub readonly items: List<T> }
  claim @starts.get(0) == 0 and @starts[@starts.size - 1] == @items.size and is_rising(@starts)

pub spec fn is_rising(numbers: [u32]) -> Bool {
  every later in 0..numbers.size {
    every earlier in 0..later { numbers[earlier] <= numbers[later] }
  }
}

// One of the lists. Any number that has none gives an empty one.
pub spec fn Lists.list(self, number: Int) -> [T] {
  opaque

  if 0 <= number < @starts.size - 1 { @items[@starts[number]..@starts[number + 1]] } else { [] }
}

pub fn Lists.new() -> Lists<T> {
  claim result.count() == 0

  Lists { starts: [0], items: [] }
}

// The items of the entries that have this number, in order.
pub spec fn group<T: Exact>(entries: [(u32, T)], number: Int) -> [T] {
  entries.filter(entry => entry.0 == number).map(entry => entry.1)
}

// Returns `count` lists. Each entry is a list's number and an item for it, and they keep their
// order.
pub fn Lists.grouped(count: Size, entries: [(u32, T)]) -> Lists<T> {
  claim result.count() == count
  claim every number in 0..count { identical(result.list(number), group(entries, number)) }
  claim every entry in entries { entry.0 < count }

  var starts = List.filled(count + 1, u32(0))
  (_, filler) = entries.first() else return Lists { starts, items: [] }

  // Each list is filled from its end, which leaves its position at its start.
  for at, (number, _) in entries {
    invariant starts.size == count + 1 and every entry in entries[..at] { entry.0 < count }
    invariant every n in 0..=count { starts[n] == count_at(entries[..at], n) }

    starts[..count][number] += 1
  }

  proof counts_add_up(entries, count)
  for number in 0..count {
    invariant starts.size == count + 1 and every n in 0..=count {
      starts[n] == if n <= number { count_below(entries, n + 1) } else { count_at(entries, n) }
    }

    starts[number + 1] += starts[number]
  }

  var items = List.filled(entries.size, filler)
  for at, (number, item) in reverse entries {
    invariant starts.size == count + 1 and items.size == entries.size
    invariant every n in 0..=count { is_filled(items, starts[n], entries, at, n) }

    spec (before, old_starts) = (items, starts)
    starts[number] -= 1
    items[starts[number]] = item
    prove every n in 0..=count { is_filled(items, starts[n], entries, at, n) } by {
      fill_one(before, old_starts[number], old_starts[n], entries, at, n)
    }
  }

  prove every n in 0..=count { starts[n] == count_below(entries, n) }
  Lists { starts, items }
}

pub spec fn are_rising(entries: [(u32, u32)]) -> Bool {
  every later in 0..entries.size {
    every earlier in 0..later { entries[earlier].1 <= entries[later].1 }
  }
}

pub fn Lists.count(self) -> Int { @starts.size - 1 }

pub inline fn Lists.at(self, number: Int) -> [T] {
  claim 0 <= number < @count() and identical(result, @list(number))

  @items[@starts[number]..@starts[number + 1]]
}

// Adds a list after the others.
pub fn Lists.push(edit self, list: [T]) {
  claim @count() == (old self).count() + 1 and identical(@list(@count() - 1), list)
  claim every number in 0..@count() - 1 { identical(@list(number), (old self).list(number)) }

  @items.extend(list)
  @starts.push(u32(@items.size))
}

pub fn has_sorted(sorted: [u32], wanted: u32) -> Bool {
  claim if result or is_rising(sorted) { result == sorted.has(wanted) }

  sorted.get(sorted.partition_point(each => each < wanted)) == wanted
}
