// Pairs slots with items just as Matching does, but in bit masks whenever they fit.

import ./matching { Matching }
import ./ones { ones }

const mask_size = 16

// How many pairs were made, and the first slot and item that were left without a partner.
pub data Pairing { count: Int, unmet: Size?, unused: Size? }

// Pairs as many slots with items as possible, and visits each pair. It gives up, and returns none,
// if more than `spare` slots would be left over. Both closures take a slot and an item.
pub inline fn pair_up(
  slot_count: Size,
  item_count: Size,
  spare: Int,
  fits: pure fn(Int, Int) -> Bool,
  visit: fn(Int, Int),
) -> Pairing? {
  if max(slot_count, item_count) > mask_size {
    return pair_many(slot_count, item_count, spare, fits, visit)
  }

  var masks = Masks { free: (u32(1) << item_count) - 1 }, unmet: u32 = 0
  for slot in 0..slot_count {
    var fitting: u32 = 0
    for item in 0..item_count { fitting |= u32(Int(fits(slot, item))) << item }
    masks.fitting[slot] = u16(fitting)
    if (fitting & masks.free) != 0 {
      item = (fitting & masks.free).trailing_zeros()
      masks.slot_of[item] = u8(slot)
      masks.free ^= u32(1) << item
    } else if fitting == 0 or not masks.make_room(slot) {
      unmet |= u32(1) << slot
      if unmet.count_ones() > spare { return none }
    }
  }

  for item in 0..item_count {
    if ((masks.free >> item) & 1) == 0 { visit(masks.slot_of[item], item) }
  }

  Pairing { count: slot_count - unmet.count_ones(), unmet: first(unmet), unused: first(masks.free) }
}

fn first(mask: u32) -> Size? {
  if mask == 0 { none } else { mask.trailing_zeros() }
}

type Masks {
  // The items that no slot has, and those that fit each slot.
  free: u32,
  fitting: [u16; mask_size] = [0; mask_size],
  slot_of: [u8; mask_size] = [0; mask_size],
}

// Searches breadth first for a chain that starts at this slot and ends at a free item.
fn Masks.make_room(edit self, start: Size) -> Bool {
  var wanted_by = [u8(0); mask_size], held_by = [u8(0); mask_size], reached: u16 = 0
  var queue = [u8(start); mask_size], next = 0, end = 1
  while next < end {
    slot = queue[next]
    next += 1
    for item in ones(@fitting[slot] & ~reached) {
      wanted_by[item] = slot
      if ((@free >> item) & 1) == 1 {
        @free ^= u32(1) << item
        var moved = item
        loop {
          @slot_of[moved] = wanted_by[moved]
          if wanted_by[moved] == start { return true }
          moved = held_by[wanted_by[moved]]
        }
      }

      held_by[@slot_of[item]] = u8(item)
      queue[end] = @slot_of[item]
      end += 1
    }

    reached |= @fitting[slot]
  }

  false
}

fn pair_many(
  slot_count: Size,
  item_count: Size,
  spare: Int,
  fits: pure fn(Int, Int) -> Bool,
  visit: fn(Int, Int),
) -> Pairing? {
  // Most candidates have a slot or an item with no partner at all, which is far quicker to find.
  if has_more_loners(slot_count, item_count, spare, fits) { return none }
  spare_items = spare + item_count - slot_count
  if has_more_loners(item_count, slot_count, spare_items, (item, slot) => fits(slot, item)) {
    return none
  }

  var matching = Matching.new()
  count = matching.solve(slot_count, item_count, fits)
  if slot_count - count > spare { return none }

  for item, holder in matching.slot_of {
    if holder is some(slot) { visit(slot, item) }
  }

  unmet = matching.item_of.find_where(item => item is none)
  Pairing { count, unmet, unused: matching.slot_of.find_where(slot => slot is none) }
}

// Returns whether more than `spare` on one side fit nothing on the other.
fn has_more_loners(
  count: Size,
  other_count: Size,
  spare: Int,
  fits: pure fn(Int, Int) -> Bool,
) -> Bool {
  var loners = 0, partner = 0
  for at in 0..count {
    // Neighbors tend to be alike, so the last partner is tried first.
    var tried = 0
    while tried < other_count and not fits(at, partner) {
      partner = if partner + 1 == other_count { 0 } else { partner + 1 }
      tried += 1
    }

    loners += Int(tried == other_count)
    if loners > spare { return true }
  }

  false
}
