// The lemmas of matching.stet, and the terms that only its proofs use.

part of matching

// The slots of a dead end are one more than all the items that fit them.
pub proof fn dead_end_is_final(
  item_of: [Size?],
  start: Int,
  reached: [Bool],
  fits: pure fn(Int, Int) -> Bool,
) {
  require reached.size == item_of.size, is_dead_end(item_of, start, reached, fits)

  claim not can_pair(item_of.size, fits)

  prove every full: List<Size> {
    if full.size == item_of.size and is_paired_by(full, fits) { false }
  } by {
    is_stuck = range_list(0, full.size).map(slot => is_in_chain(item_of, start, reached, slot))
    holders = full.map(item => item_of.find(some(item)) else -1)
    prove every slot: Size {
      if slot < full.size and is_stuck[slot] {
        reached[full[slot]]
          and 0 <= holders[slot] < full.size
          and item_of[holders[slot]] == full[slot]
      }
    }

    // Outside the dead end, each slot stands for itself.
    next = range_list(0, full.size)
      .map(slot => if is_stuck.get(slot) == true { holders.get(slot) else -1 } else { slot })
    prove every slot in 0..full.size {
      0 <= next[slot] < full.size and next[slot] != start and is_stuck[next[slot]] == is_stuck[slot]
    }

    prove every slot in 0..full.size {
      every other in 0..slot { next[other] != next[slot] }
    }

    pigeonhole_in_range(next, slot => slot, 0, full.size)
    prove next.has(start)
  }
}

spec fn Matching.wants_fit(self, fits: pure fn(Int, Int) -> Bool) -> Bool {
  every item: Size {
    if item < @wanted_by.size and @wanted_by[item] is some(slot) { fits(slot, item) }
  }
}

// Slots may have changed their items, but only this one has gained or lost any.
spec fn Matching.has_kept(self, before: Matching, slot: Int) -> Bool {
  @item_of.size == before.item_of.size
    and @slot_of.size == before.slot_of.size
    and every other, held in @item_of {
      other == slot or (held is none) == (before.item_of[other] is none)
    }
}

// The start is the only slot in a chain that has no item to let go of.
spec fn Matching.wants_lead_to(self, start: Int) -> Bool {
  every wanted in @wanted_by {
    if wanted is some(slot) { slot == start or @item_of.get(slot) is some(some(_)) }
  }
}

// The queue has the start and the holder of each item that's wanted, and all the items that fit the
// first `done` of those slots are wanted.
spec fn Matching.has_searched(
  self,
  start: Size,
  done: Int,
  fits: pure fn(Int, Int) -> Bool,
) -> Bool {
  0 <= done <= @queue.size
    and @wanted_by.size == @slot_of.size
    and @queue.get(0) == start
    and @wants_lead_to(start)
    and (every slot in @queue { slot == start or @item_of.get(slot) is some(some(_)) })
    and (every item, wanted in @wanted_by {
      wanted is none or (@slot_of[item] is some(holder) and @queue.has(holder))
    })
    and every at in 0..done {
      every item: Size {
        if item < @wanted_by.size and fits(@queue[at], item) { @wanted_by[item] is not none }
      }
    }
}
