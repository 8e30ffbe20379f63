// Many short lists, stored end to end.

pub type Lists<T: Plain> { pub readonly starts: List<u32>, pub readonly items: List<T> }
  claim @starts.get(0) == 0 and @starts[@starts.size - 1] == @items.size and is_rising(@starts)

pub spec fn is_rising(numbers: [u32]) -> Bool {
  every later in 0..numbers.size {
    every earlier in 0..later { numbers[earlier] <= numbers[later] }
  }
}

// One of the lists. Any number that has none gives an empty one.
pub spec fn Lists.list(self, number: Int) -> [T] {
  opaque

  if 0 <= number < @starts.size - 1 { @items[@starts[number]..@starts[number + 1]] } else { [] }
}

pub fn Lists.new() -> Lists<T> {
  claim result.count() == 0

  Lists { starts: [0], items: [] }
}

// The items of the entries that have this number, in order.
pub spec fn group<T: Exact>(entries: [(u32, T)], number: Int) -> [T] {
  entries.filter(entry => entry.0 == number).map(entry => entry.1)
}

spec fn count_below<T: Exact>(entries: [(u32, T)], number: Int) -> Int {
  entries.count(entry => entry.0 < number)
}

spec fn count_at<T: Exact>(entries: [(u32, T)], number: Int) -> Int {
  entries.count(entry => entry.0 == number)
}

// Returns `count` lists. Each entry is a list's number and an item for it, and they keep their
// order.
pub fn Lists.grouped(count: Size, entries: [(u32, T)]) -> Lists<T> {
  claim result.count() == count
  claim every number in 0..count { identical(result.list(number), group(entries, number)) }
  claim every entry in entries { entry.0 < count }

  var starts = List.filled(count + 1, u32(0))
  (_, filler) = entries.first() else return Lists { starts, items: [] }

  // Each list is filled from its end, which leaves its position at its start.
  for at, (number, _) in entries {
    invariant starts.size == count + 1 and every entry in entries[..at] { entry.0 < count }
    invariant every n in 0..=count { starts[n] == count_at(entries[..at], n) }

    starts[..count][number] += 1
  }

  proof counts_add_up(entries, count)
  for number in 0..count {
    invariant starts.size == count + 1 and every n in 0..=count {
      starts[n] == if n <= number { count_below(entries, n + 1) } else { count_at(entries, n) }
    }

    starts[number + 1] += starts[number]
  }

  var items = List.filled(entries.size, filler)
  for at, (number, item) in reverse entries {
    invariant starts.size == count + 1 and items.size == entries.size
    invariant every n in 0..=count { is_filled(items, starts[n], entries, at, n) }

    spec (before, old_starts) = (items, starts)
    starts[number] -= 1
    items[starts[number]] = item
    prove every n in 0..=count { is_filled(items, starts[n], entries, at, n) } by {
      fill_one(before, old_starts[number], old_starts[n], entries, at, n)
    }
  }

  prove every n in 0..=count { starts[n] == count_below(entries, n) }
  Lists { starts, items }
}

// A list's place is filled from `start` on, with its entries from `at` on.
spec fn is_filled<T: Exact>(
  items: [T],
  start: Int,
  entries: [(u32, T)],
  at: Int,
  number: Int,
) -> Bool {
  0 <= at <= entries.size
    and start == count_below(entries, number) + count_at(entries[..at], number)
    and 0 <= start <= count_below(entries, number + 1) <= items.size
    and identical(items[start..count_below(entries, number + 1)], group(entries[at..], number))
}

proof fn counts_add_up<T: Exact>(entries: [(u32, T)], count: Int) {
  claim every n in 0..=count {
    count_below(entries, n + 1) == count_below(entries, n) + count_at(entries, n)
  }

  claim every n in 0..=count + 1 {
    every m in 0..n { count_below(entries, m) <= count_below(entries, n) }
  }
}

proof fn fill_one<T: Exact>(
  items: [T],
  own_start: Int,
  start: Int,
  entries: [(u32, T)],
  at: Int,
  number: Int,
) {
  require 0 <= at < entries.size, 0 <= number
  require is_filled(items, own_start, entries, at + 1, entries[at].0),
    is_filled(items, start, entries, at + 1, number)

  claim 0 < own_start <= items.size
    and is_filled(
      items.with_item_at(own_start - 1, entries[at].1),
      start - Int(number == entries[at].0),
      entries,
      at,
      number,
    )

  counts_add_up(entries, max(number, entries[at].0) + 1)
  prove identical(entries[at..], [entries[at]] + entries[at + 1..])
  prove identical(entries[..at + 1], entries[..at] + [entries[at]])
  cases number < entries[at].0, number > entries[at].0
}

pub proof fn group_has<T: Exact>(entries: [(u32, T)], number: Int) {
  claim every entry in entries {
    entry.0 != number or any item in group(entries, number) { identical(item, entry.1) }
  }

  claim every item in group(entries, number) {
    any entry in entries { entry.0 == number and identical(item, entry.1) }
  }
}

pub proof fn group_is_rising(entries: [(u32, u32)], number: Int) {
  require are_rising(entries)

  claim is_rising(group(entries, number))
}

pub spec fn are_rising(entries: [(u32, u32)]) -> Bool {
  every later in 0..entries.size {
    every earlier in 0..later { entries[earlier].1 <= entries[later].1 }
  }
}

pub fn Lists.count(self) -> Int { @starts.size - 1 }

pub inline fn Lists.at(self, number: Int) -> [T] {
  claim 0 <= number < @count() and identical(result, @list(number))

  @items[@starts[number]..@starts[number + 1]]
}

// Adds a list after the others.
pub fn Lists.push(edit self, list: [T]) {
  claim @count() == (old self).count() + 1 and identical(@list(@count() - 1), list)
  claim every number in 0..@count() - 1 { identical(@list(number), (old self).list(number)) }

  @items.extend(list)
  @starts.push(u32(@items.size))
}

pub fn has_sorted(sorted: [u32], wanted: u32) -> Bool {
  claim if result or is_rising(sorted) { result == sorted.has(wanted) }

  sorted.get(sorted.partition_point(each => each < wanted)) == wanted
}
