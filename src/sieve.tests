import random { Rng }
import ./fixtures { compile_patterns }
import ./grid { Item }
import ./ingredients { Ingredient }
import ./recipes { Pattern }
import ./records { no_pattern }

// Each pattern is a row of this many items.
fn any_patterns(edit rng: Rng, count: Int, size: Int, item_count: Int) -> Patterns {
  compile_patterns(List.filled_by(count, _ => {
    row = List.filled_by(size, _ => some(Ingredient.item(Item(u32(rng.below(item_count))))))
    Pattern.unmirrored([row])
  }))
}

// Returns whether nothing obvious stops the slots from being paired with these lists of
// ingredients.
fn is_plausible(slots: [Id], lists: [List<Id>], probe: Probe) -> Bool {
  if not probe.is_any_order {
    return List.filled_by(slots.size, at => at).count(at => not lists[at].has(slots[at]))
      <= probe.misses
  }

  pairs = max(slots.size, lists.size) - probe.misses
  slots.count(id => lists.any(list => list.has(id))) >= pairs
    and lists.count(list => slots.any(id => list.has(id))) >= pairs
}

test "a scan finds each plausible pattern, and no other unless codes are shared" (seed: u32) {
  set_time_limit(120s)
  var rng = random.new(seed)
  (size, item_count) = (rng.between(1, 5), [2, 6, 20, 600][rng.below(4)])
  patterns = any_patterns(edit rng, [1, 63, 512, 513, 1100][rng.below(5)], size, item_count)
  all = patterns.walk().map(((pattern, _, _)) => pattern)
  sieve = Sieve.new(patterns)
  ids = List.filled_by(patterns.numbering.count(), id => u32(id))
  (is_any_order, misses) = (rng.chance(0.5), rng.below(2))
  extra = if is_any_order and misses == 1 { rng.between(-1, 1) } else { 0 }
  lists = List.filled_by(size + extra, _ => rng.sample(ids, rng.below(ids.size)))
  sets = lists.map(list => {
    var set = no_codes
    sieve.add_codes(edit set, list)
    set
  })

  probe = Probe { sets, is_any_order, misses }
  (shape, end) =
    (patterns.shape(0), if rng.chance(0.5) { no_pattern } else { all[rng.below(all.size)] })
  var found = List<PatternId>(), cursor = Cursor.new(shape)
  loop {
    next = sieve.next(edit cursor, probe, end)
    if next == end { break }
    found.push(next)
  }

  expected = all.filter(
    pattern => pattern < end and is_plausible(patterns.slots(pattern, size), lists, probe)
  )
  expect Set.of(found).has_all(Set.of(expected))
  expect item_count > 20 or found == expected
}
