// Bipartite matching, which gives each slot of a shapeless recipe an item of its own.
//
// Taking the first item that fits isn't enough: "any wood" could take the only oak, which the next
// slot needs. So a slot that finds no free item looks for a chain of slots that can each move on to
// another one.

part proofs/matching

// The list has each of its own positions once.
pub spec fn is_shuffle(item_of: [Size]) -> Bool {
  every slot, item in item_of {
    item < item_of.size and every other in 0..slot { item_of[other] != item }
  }
}

pub spec fn is_paired_by(item_of: [Size], fits: pure fn(Int, Int) -> Bool) -> Bool {
  is_shuffle(item_of) and every slot: Size { slot >= item_of.size or fits(slot, item_of[slot]) }
}

// There's some way to give this many slots an item each, out of as many items.
pub spec fn can_pair(count: Int, fits: pure fn(Int, Int) -> Bool) -> Bool {
  any item_of: List<Size> { item_of.size == count and is_paired_by(item_of, fits) }
}

// For each item, the slot that has it.
pub spec fn inverse(item_of: [Size]) -> [Size] {
  opaque

  require item_of.size <= 1 << 48
  require is_shuffle(item_of)

  claim result.size == item_of.size
  claim every item, slot in result { slot < item_of.size and item_of[slot] == item }

  pigeonhole_in_range(item_of, item => item, 0, item_of.size)
  range_list(0, item_of.size).map(item => item_of.find(item) else 0)
}

// A slot has no item, and every item that a chain from it could reach is held by another slot.
pub spec fn is_dead_end(
  item_of: [Size?],
  start: Int,
  reached: [Bool],
  fits: pure fn(Int, Int) -> Bool,
) -> Bool {
  0 <= start < item_of.size
    and item_of[start] is none
    and (every item, is_reached in reached { not is_reached or item_of.has(some(item)) })
    and every slot: Size {
      if is_in_chain(item_of, start, reached, slot) {
        every item: Size {
          if item < reached.size and fits(slot, item) { reached[item] }
        }
      }
    }
}

pub spec fn is_in_chain(item_of: [Size?], start: Int, reached: [Bool], slot: Int) -> Bool {
  0 <= slot < item_of.size
    and (slot == start or (item_of[slot] is some(item) and item < reached.size and reached[item]))
}

// Each slot's item, and each item's slot.
pub type Matching {
  pub readonly item_of: List<Size?>,
  pub readonly slot_of: List<Size?>,
  // While looking for a chain: the slot that would take each item, and the slots reached so far.
  wanted_by: List<Size?> = [],
  queue: List<Size> = [],
}
  // The two lists agree, so no item is held by two slots.
  claim every slot, held in @item_of {
    if held is some(item) { item < @slot_of.size and @slot_of[item] == slot }
  }
  claim every item, holder in @slot_of {
    if holder is some(slot) { slot < @item_of.size and @item_of[slot] == item }
  }

// Pairs as many slots with items as possible. `fits` takes a slot and an item.
pub fn Matching.new(
  slot_count: Size,
  item_count: Size,
  fits: pure fn(Int, Int) -> Bool,
) -> Matching {
  claim result.item_of.size == slot_count and result.slot_of.size == item_count
  claim result.all_fit(fits)

  // One item never satisfies two ingredients.
  claim every a in 0..slot_count {
    every b in 0..a {
      result.item_of[a] is none or result.item_of[a] != result.item_of[b]
    }
  }

  claim result.count() == result.item_of.count(held => held is not none)
  claim if slot_count == item_count and can_pair(slot_count, fits) { result.count() == slot_count }

  var matching = Matching {
    item_of: List.filled(slot_count, none),
    slot_of: List.filled(item_count, none),
  }

  for slot in 0..slot_count {
    invariant matching.all_fit(fits)
    invariant every later in slot..slot_count { matching.item_of[later] is none }
    invariant if slot_count == item_count and can_pair(slot_count, fits) {
      every earlier in 0..slot { matching.item_of[earlier] is not none }
    }

    if not matching.take_free_item(slot, fits) { matching.make_room(slot, fits) }
  }

  matching
}

// Returns how many pairs there are.
pub fn Matching.count(self) -> Int { @item_of.count(held => held is not none) }

fn Matching.take_free_item(edit self, slot: Size, fits: pure fn(Int, Int) -> Bool) -> Bool {
  proved require @all_fit(fits) and slot < @item_of.size

  claim @all_fit(fits) and @has_kept(old self, slot)
  claim if result { @item_of[slot] is not none } else { @item_of == old @item_of }

  for item in 0..@slot_of.size {
    invariant identical(self, old self)

    if @slot_of[item] is none and fits(slot, item) {
      _ = @pair(slot, item)
      return true
    }
  }

  false
}

// Searches breadth first for a chain that starts at this slot and ends at a free item.
fn Matching.make_room(edit self, start: Size, fits: pure fn(Int, Int) -> Bool) {
  proved require @all_fit(fits) and start < @item_of.size and @item_of[start] is none

  claim @all_fit(fits) and @has_kept(old self, start)
  claim if @item_of.size == @slot_of.size and can_pair(@item_of.size, fits) {
    @item_of[start] is not none
  }

  @wanted_by.clear()
  @wanted_by.grow_by(@slot_of.size, none)
  @queue.clear()
  @queue.push(start)
  var next = 0
  while next < @queue.size {
    invariant @wants_fit(fits) and @item_of == old @item_of
    invariant @has_searched(start, next, fits)

    slot = @queue[next]
    next += 1
    for item in 0..@slot_of.size {
      invariant @wants_fit(fits) and @item_of == old @item_of
      invariant @has_searched(start, next - 1, fits)
        and next <= @queue.size
        and @queue[next - 1] == slot
      invariant every earlier: Size {
        if earlier < item and fits(slot, earlier) { @wanted_by[earlier] is not none }
      }

      if @wanted_by[item] is not none or not fits(slot, item) { continue }
      @wanted_by[item] = slot
      holder = @slot_of[item] else {
        @shift_chain(item, proof_only(start), fits)
        return
      }

      @queue.push(holder)
    }
  }

  proof if @item_of.size == @slot_of.size {
    reached = @wanted_by.map(slot => slot is not none)
    prove every slot: Size {
      if is_in_chain(@item_of, start, reached, slot) { @queue.has(slot) }
    }

    dead_end_is_final(@item_of, start, reached, fits)
  }
}

// Gives a free item to the slot that wants it, and so on with each item that this frees.
fn Matching.shift_chain(
  edit self,
  free_item: Size,
  start: ProofOnly<Size>,
  fits: pure fn(Int, Int) -> Bool,
) {
  proved require @all_fit(fits) and @wants_fit(fits) and @wants_lead_to(start)

  claim @all_fit(fits) and @has_kept(old self, start) and @item_of.get(start) is some(some(_))

  var item = free_item
  loop {
    invariant @all_fit(fits) and @wants_fit(fits)
    invariant @wants_lead_to(start) and @has_kept(old self, start)

    slot = @wanted_by[item] else panic("the search reached every item of the chain")
    item = @pair(slot, item) else return
  }
}

// Gives a slot a free item, and returns the one that it let go of.
fn Matching.pair(edit self, slot: Size, item: Size) -> Size? {
  require @slot_of[item] is none

  previous = @item_of[slot]
  if previous is some(freed) { @slot_of[freed] = none }
  @item_of[slot] = item
  @slot_of[item] = slot
  previous
}

spec fn Matching.all_fit(self, fits: pure fn(Int, Int) -> Bool) -> Bool {
  every slot: Size {
    if slot < @item_of.size and @item_of[slot] is some(item) { fits(slot, item) }
  }
}
