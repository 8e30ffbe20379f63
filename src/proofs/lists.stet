// The lemmas of lists.stet, and the terms that only its proofs use.

part of lists

spec fn count_below<T: Exact>(entries: [(u32, T)], number: Int) -> Int {
  entries.count(entry => entry.0 < number)
}

spec fn count_at<T: Exact>(entries: [(u32, T)], number: Int) -> Int {
  entries.count(entry => entry.0 == number)
}

// A list's place is filled from `start` on, with its entries from `at` on.
spec fn is_filled<T: Exact>(
  items: [T],
  start: Int,
  entries: [(u32, T)],
  at: Int,
  number: Int,
) -> Bool {
  0 <= at <= entries.size
    and start == count_below(entries, number) + count_at(entries[..at], number)
    and 0 <= start <= count_below(entries, number + 1) <= items.size
    and identical(items[start..count_below(entries, number + 1)], group(entries[at..], number))
}

proof fn counts_add_up<T: Exact>(entries: [(u32, T)], count: Int) {
  claim every n in 0..=count {
    count_below(entries, n + 1) == count_below(entries, n) + count_at(entries, n)
  }

  claim every n in 0..=count + 1 {
    every m in 0..n { count_below(entries, m) <= count_below(entries, n) }
  }
}

proof fn fill_one<T: Exact>(
  items: [T],
  own_start: Int,
  start: Int,
  entries: [(u32, T)],
  at: Int,
  number: Int,
) {
  require 0 <= at < entries.size, 0 <= number
  require is_filled(items, own_start, entries, at + 1, entries[at].0),
    is_filled(items, start, entries, at + 1, number)

  claim 0 < own_start <= items.size
    and is_filled(
      items.with_item_at(own_start - 1, entries[at].1),
      start - Int(number == entries[at].0),
      entries,
      at,
      number,
    )

  prove identical(entries[..at + 1], entries[..at] + [entries[at]])
}

pub proof fn group_has<T: Exact>(entries: [(u32, T)], number: Int) {
  claim every entry in entries {
    entry.0 != number or any item in group(entries, number) { identical(item, entry.1) }
  }

  claim every item in group(entries, number) {
    any entry in entries { entry.0 == number and identical(item, entry.1) }
  }
}

pub proof fn group_is_rising(entries: [(u32, u32)], number: Int) {
  require are_rising(entries)

  claim is_rising(group(entries, number))
}
