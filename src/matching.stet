// Bipartite matching, which gives each slot of a shapeless recipe an item of its own.
//
// Taking the first item that fits isn't enough: "any wood" could take the only oak, which the next
// slot needs. So a slot that finds no free item looks for a chain of slots that can each move on to
// another one.

// One Matching can be solved again and again, and reuses its memory.
pub type Matching {
  pub readonly item_of: List<Size?> = [],
  pub readonly slot_of: List<Size?> = [],
  // While looking for a chain: the slot that would take each item, and the slots reached so far.
  wanted_by: List<Size?> = [],
  queue: List<Size> = [],
}
  // The two lists agree, so no item is held by two slots.
  claim every slot, held in @item_of {
    if held is some(item) { item < @slot_of.size and @slot_of[item] == slot }
  }

pub fn Matching.new() -> Matching { Matching {} }

// Pairs as many slots with items as possible, and returns how many. `fits` takes a slot and an
// item.
pub fn Matching.solve(
  edit self,
  slot_count: Size,
  item_count: Size,
  fits: pure fn(Int, Int) -> Bool,
) -> Int {
  claim @item_of.size == slot_count and @slot_of.size == item_count
  claim @all_fit(fits)

  // One item never satisfies two ingredients.
  claim every a in 0..slot_count {
    every b in 0..a { @item_of[a] is none or @item_of[a] != @item_of[b] }
  }

  claim result == @item_of.count(held => held is not none)

  reset(edit @item_of, slot_count)
  reset(edit @slot_of, item_count)
  for slot in 0..slot_count {
    invariant @all_fit(fits)

    if not @take_free_item(slot, fits) { @make_room(slot, fits) }
  }

  @item_of.count(held => held is not none)
}

fn reset(edit partners: List<Size?>, count: Size) {
  partners.clear()
  partners.grow_by(count, none)
}

fn Matching.take_free_item(edit self, slot: Size, fits: pure fn(Int, Int) -> Bool) -> Bool {
  proved require @all_fit(fits)

  claim @all_fit(fits)

  for item in 0..@slot_of.size {
    if @slot_of[item] is none and fits(slot, item) {
      _ = @pair(slot, item)
      return true
    }
  }

  false
}

// Searches breadth first for a chain that starts at this slot and ends at a free item.
fn Matching.make_room(edit self, start: Size, fits: pure fn(Int, Int) -> Bool) {
  proved require @all_fit(fits)

  claim @all_fit(fits)

  reset(edit @wanted_by, @slot_of.size)
  @queue.clear()
  @queue.push(start)
  var next = 0
  while next < @queue.size {
    invariant @wants_fit(fits) and @item_of == old @item_of

    slot = @queue[next]
    next += 1
    for item in 0..@slot_of.size {
      invariant @wants_fit(fits) and @item_of == old @item_of

      if @wanted_by[item] is not none or not fits(slot, item) { continue }
      @wanted_by[item] = slot
      holder = @slot_of[item] else {
        @shift_chain(item, fits)
        return
      }

      @queue.push(holder)
    }
  }
}

// Gives a free item to the slot that wants it, and so on with each item that this frees.
fn Matching.shift_chain(edit self, free_item: Size, fits: pure fn(Int, Int) -> Bool) {
  proved require @all_fit(fits) and @wants_fit(fits)

  claim @all_fit(fits)

  var item = free_item
  loop {
    invariant @all_fit(fits) and @wants_fit(fits)

    slot = @wanted_by[item] else panic("the search reached every item of the chain")
    item = @pair(slot, item) else return
  }
}

// Gives a slot a free item, and returns the one that it let go of.
fn Matching.pair(edit self, slot: Size, item: Size) -> Size? {
  require @slot_of[item] is none

  previous = @item_of[slot]
  if previous is some(freed) { @slot_of[freed] = none }
  @item_of[slot] = item
  @slot_of[item] = slot
  previous
}

spec fn Matching.all_fit(self, fits: pure fn(Int, Int) -> Bool) -> Bool {
  every slot: Size {
    if slot < @item_of.size and @item_of[slot] is some(item) { fits(slot, item) }
  }
}

spec fn Matching.wants_fit(self, fits: pure fn(Int, Int) -> Bool) -> Bool {
  every item: Size {
    if item < @wanted_by.size and @wanted_by[item] is some(slot) { fits(slot, item) }
  }
}
