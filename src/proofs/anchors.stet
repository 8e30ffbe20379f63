// The lemmas of anchors.stet, and the terms that only its proofs use.

part of anchors

spec fn Builder.has_true_entries(self, patterns: Patterns) -> Bool {
  every entry in @entries { patterns.is_start(pattern_in(entry.1)) }
}

spec fn Builder.keeps(self, before: Builder, patterns: Patterns, kinds: Kinds) -> Bool {
  @has_true_entries(patterns) and every pattern: PatternId {
    every id: Id {
      if before.has(pattern, id, patterns, kinds) { @has(pattern, id, patterns, kinds) }
    }
  }
}

proof fn entries_are_kept(lists: Lists<u64>, entries: [(u32, u64)]) {
  require every entry in entries { entry.0 < lists.count() }
  require every number in 0..lists.count() { lists.list(number) == group(entries, number) }

  claim every entry in entries {
    any at in lists.starts[entry.0]..lists.starts[entry.0 + 1] { lists.items[at] == entry.1 }
  }

  claim every item in lists.items {
    any entry in entries { entry.1 == item }
  }

  prove every number in 0..lists.count() + 1 {
    every at in 0..lists.starts[number] {
      any entry in entries { entry.1 == lists.items[at] }
    }
  } by {
    group_has(entries, number - 1)
  }
}
