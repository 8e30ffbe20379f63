// Pairs slots with items just as Matching does, but in bit masks whenever they fit.

part proofs/pairing

import ./matching { Matching, dead_end_is_final, inverse, is_in_chain, can_pair, is_paired_by }
import ./ones { ones }

const mask_size = 16

// How many pairs were made, and the first slot and item that were left without a partner.
pub data Pairing {
  count: Int,
  unmet: Size?,
  unused: Size?,
  // Each slot's item. Most callers have no use for the list, so they have to ask for it.
  item_of: ProofOnly<List<Size?>>,
  listed: List<Size?>,
}

// Each slot that has an item has one that fits it, and no item is in two slots.
pub spec fn is_pairing(item_of: [Size?], item_count: Int, fits: pure fn(Int, Int) -> Bool) -> Bool {
  every slot: Size {
    if slot < item_of.size and item_of[slot] is some(item) {
      item < item_count and fits(slot, item) and every other in 0..slot { item_of[other] != item }
    }
  }
}

// Pairs as many slots with items as possible. It gives up, and returns none, if more than `spare`
// slots would be left over. `fits` takes a slot and an item.
pub inline fn pair_up(
  slot_count: Size,
  item_count: Size,
  spare: Size,
  fits: pure fn(Int, Int) -> Bool,
  is_listed: Bool = false,
) -> Pairing? {
  // One item never satisfies two ingredients.
  claim if result is some(pairing) { is_pairing(pairing.item_of, item_count, fits) }
  claim if result is some(pairing) { pairing.is_for(slot_count, item_count, spare, is_listed) }
  claim if slot_count == item_count and spare == 0 and can_pair(slot_count, fits) {
    result is not none
  }

  if max(slot_count, item_count) > mask_size {
    return pair_many(slot_count, item_count, spare, fits, is_listed)
  }

  var masks = Masks.new(slot_count, item_count), unmet: Size? = none, unmet_count = 0
  for slot in 0..slot_count {
    invariant masks.agree(slot_count, item_count) and 0 <= unmet_count <= spare
    invariant every later in slot..slot_count { masks.item_of[later] is none }
    invariant masks.item_of.count(item => item is not none) == slot - unmet_count
    invariant unmet is not some(earlier) or (earlier < slot and masks.item_of[earlier] is none)
    invariant every earlier in 0..slot {
      every item in 0..mask_size {
        has_bit(masks.fitting[earlier], item) == (item < item_count and fits(earlier, item))
      }
    }

    var fitting: u32 = 0
    for item in 0..item_count {
      invariant every other in 0..32 {
        has_bit(fitting, other) == (other < item and fits(slot, other))
      }

      fitting = with_bit(fitting, item, fits(slot, item))
    }

    if not masks.place(slot, u16(fitting), proof_only(item_count)) {
      proof if slot_count == item_count {
        reached = range_list(0, item_count).map(item => has_bit(masks.dead_end, item))
        prove every other: Size {
          if is_in_chain(masks.item_of, slot, reached, other) {
            other <= slot and masks.is_in_dead_end(slot, other)
          }
        }

        prove every item, is_reached in reached {
          not is_reached or masks.item_of[masks.slot_of[item]] == item
        }

        dead_end_is_final(masks.item_of, slot, reached, fits)
      }

      unmet = unmet else slot
      unmet_count += 1
      if unmet_count > spare { return none }
    }
  }

  prove masks.free == 0 or has_bit(masks.free, masks.free.trailing_zeros())
  Pairing {
    count: slot_count - unmet_count,
    unmet,
    unused: if masks.free == 0 { none } else { masks.free.trailing_zeros() },
    item_of: masks.item_of,
    listed: if is_listed { masks.list(slot_count, item_count) } else { [] },
  }
}

// The count is right, and leaves no more than `spare` of the slots without an item.
pub spec fn Pairing.is_for(
  self,
  slot_count: Int,
  item_count: Int,
  spare: Int,
  is_listed: Bool,
) -> Bool {
  @item_of.size == slot_count
    and @count == @item_of.count(item => item is not none)
    and slot_count - @count <= spare
    and (@unmet is not some(slot) or @item_of.get(slot) is some(none))
    and (@unused is not some(item) or (item < item_count and not @item_of.has(some(item))))
    and (not is_listed or @listed == @item_of)
}

inline fn with_bit(mask: u32, at: Int, is_set: Bool) -> u32 {
  claim every k in 0..32 {
    has_bit(result, k) == (has_bit(mask, k) or (is_set and k == at))
  }

  mask | (u32(Int(is_set)) << at)
}

type Masks {
  // The items that no slot has, and those that fit each slot.
  free: u32,
  fitting: [u16; mask_size] = [0; mask_size],
  slot_of: [u8; mask_size] = [0; mask_size],
  item_of: ProofOnly<List<Size?>>,
  // The items that were reached by the last search that found no chain.
  dead_end: ProofOnly<u16> = proof_only(0),
}

inline fn Masks.new(slot_count: Size, item_count: Size) -> Masks {
  proved require max(slot_count, item_count) <= mask_size

  claim result.agree(slot_count, item_count) and every item in result.item_of { item is none }

  Masks {
    free: (u32(1) << item_count) - 1,
    item_of: proof_only(range_list(0, slot_count).map(_ => none)),
  }
}

fn Masks.list(self, slot_count: Size, item_count: Size) -> List<Size?> {
  proved require @agree(slot_count, item_count)

  claim result == @item_of

  var listed = List<Size?>.filled(slot_count, none)
  for item in 0..item_count {
    invariant listed.size == slot_count and every slot, held in @item_of {
      listed[slot] == if held is some(earlier) and earlier < item { held } else { none }
    }

    if ((@free >> item) & 1) == 0 { listed[@slot_of[item]] = item }
  }

  listed
}

// Finds a slot one of the items that fit it, and returns whether it could.
inline fn Masks.place(edit self, slot: Size, fitting: u16, item_count: ProofOnly<Size>) -> Bool {
  proved require @can_place(slot, fitting, item_count)

  claim @has_placed(old self, slot, item_count, result)
  claim result or @is_stuck(slot)
  claim every other in 0..mask_size {
    @fitting[other] == if other == slot { fitting } else { (old @fitting)[other] }
  }

  @fitting[slot] = fitting
  @dead_end = proof_only(0)
  if (fitting & @free) == 0 { return fitting != 0 and @make_room(slot, item_count) }

  item = (fitting & @free).trailing_zeros()
  prove has_bit(fitting, item) and has_bit(@free, item)
  @claim_item(item)
  @give(slot, item)
  true
}

inline fn Masks.claim_item(edit self, item: Int) {
  claim every k in 0..32 { has_bit(@free, k) == (has_bit(old @free, k) and k != item) }

  @free &= ~(u32(1) << item)
}

inline fn Masks.give(edit self, slot: Size, item: Size) {
  proved require slot < @item_of.size

  @slot_of[item] = u8(slot)
  @item_of = proof_only(@item_of.with_item_at(slot, some(item)))
}

// What a search for a chain has found: the slot that would take each item, the item that each slot
// would let go of, and how soon each item was reached, counting from 1.
type Chains {
  start: Size,
  wanted_by: [u8; mask_size] = [0; mask_size],
  held_by: [u8; mask_size] = [0; mask_size],
  order: ProofOnly<List<Size>> = proof_only(range_list(0, mask_size).map(_ => 0)),
}

// Searches breadth first for a chain that starts at this slot and ends at a free item.
fn Masks.make_room(edit self, start: Size, item_count: ProofOnly<Size>) -> Bool {
  proved require start < mask_size and @can_place(start, @fitting[start], item_count)

  claim @has_placed(old self, start, item_count, result) and @fitting == old @fitting
  claim result or @is_stuck(start)

  var chains = Chains { start }, reached: u16 = 0
  var queue = [u8(start); mask_size], next = 0, end = 1
  while next < end {
    // Nothing moves until a whole chain has been found.
    invariant identical(self, old self) and chains.start == start and 0 <= next <= end <= mask_size

    // Every slot in the queue is on a chain.
    invariant chains.lead_back(self, end)
      and every at in 0..end { chains.reach(self, queue[at], end) }
    invariant every item in 0..mask_size {
      chains.order[item] < end and (chains.order[item] > 0) == has_bit(reached, item)
    }

    invariant chains.are_queued(self, queue, end) and @are_reached(queue, next, reached)

    slot = queue[next]
    next += 1
    for item in ones(@fitting[slot] & ~reached) {
      invariant chains.lead_back(self, end)
        and every at in 0..end { chains.reach(self, queue[at], end) }
      invariant every k in 0..64 {
        if has_bit(_rest.rest, k) { has_bit(@fitting[slot], k) and not has_bit(reached, k) }
      }

      invariant every k in 0..mask_size {
        chains.order[k] < end
          and (chains.order[k] > 0)
            == (has_bit(reached, k) or (has_bit(@fitting[slot], k) and not has_bit(_rest.rest, k)))
      }

      chains.wanted_by[item] = slot
      chains.order = proof_only(chains.order.with_item_at(item, end))
      if ((@free >> item) & 1) == 1 {
        @shift_chain(chains, item, item_count)
        return true
      }

      chains.held_by[@slot_of[item]] = u8(item)
      queue[end] = @slot_of[item]
      end += 1
    }

    reached |= @fitting[slot]
  }

  @dead_end = proof_only(reached)
  false
}

// Gives a free item to the slot that wants it, and so on with each item that this frees.
inline fn Masks.shift_chain(
  edit self,
  chains: Chains,
  free_item: Size,
  item_count: ProofOnly<Size>,
) {
  proved require @can_place(chains.start, 0, item_count)
    and free_item < item_count
    and has_bit(@free, free_item)
  proved require chains.order.size == mask_size
    and chains.order[free_item] > 0
    and chains.lead_back(self, chains.order[free_item])

  claim @has_placed(old self, chains.start, item_count, true) and @fitting == old @fitting

  @claim_item(free_item)
  var moved = free_item
  loop {
    invariant @agree_but_for(moved, (old @item_of).size, item_count)
      and moved < item_count
      and not has_bit(@free, moved)
    invariant chains.order[moved] > 0
      and chains.order[moved] <= chains.order[free_item]
      and @fitting == old @fitting
    invariant every slot, held in @item_of {
      (held is none) == ((old @item_of)[slot] is none)
        and (held == (old @item_of)[slot]
          or ((old @item_of)[slot] is some(item) and chains.order[item] >= chains.order[moved]))
    }

    slot = chains.wanted_by[moved]
    @give(slot, moved)
    if slot == chains.start { return }
    moved = chains.held_by[slot]
  }
}

fn pair_many(
  slot_count: Size,
  item_count: Size,
  spare: Size,
  fits: pure fn(Int, Int) -> Bool,
  is_listed: Bool,
) -> Pairing? {
  claim if result is some(pairing) { is_pairing(pairing.item_of, item_count, fits) }
  claim if result is some(pairing) { pairing.is_for(slot_count, item_count, spare, is_listed) }
  claim if slot_count == item_count and spare == 0 and can_pair(slot_count, fits) {
    result is not none
  }

  proof if slot_count == item_count and can_pair(slot_count, fits) {
    nobody_is_alone(slot_count, fits)
  }

  // Most candidates have a slot or an item with no partner at all, which is far quicker to find.
  if has_more_loners(slot_count, item_count, spare, fits) { return none }
  spare_items = spare + item_count - slot_count
  if has_more_loners(item_count, slot_count, spare_items, (item, slot) => fits(slot, item)) {
    return none
  }

  matching = Matching.new(slot_count, item_count, fits)
  count = matching.count()
  if slot_count - count > spare { return none }

  Pairing {
    count,
    unmet: matching.item_of.find_where(item => item is none),
    unused: matching.slot_of.find_where(slot => slot is none),
    item_of: proof_only(matching.item_of),
    listed: if is_listed { matching.item_of } else { [] },
  }
}

// Returns whether more than `spare` on one side fit nothing on the other.
fn has_more_loners(
  count: Size,
  other_count: Size,
  spare: Int,
  fits: pure fn(Int, Int) -> Bool,
) -> Bool {
  claim if result and spare >= 0 {
    any at: Size {
      at < count and every other: Size { other >= other_count or not fits(at, other) }
    }
  }

  var loners = 0, partner = 0
  for at in 0..count {
    invariant 0 <= partner < max(other_count, 1)
    invariant loners == 0 or any loner: Size {
      loner < count and every other: Size { other >= other_count or not fits(loner, other) }
    }

    // Neighbors tend to be alike, so the last partner is tried first.
    var tried = 0
    while tried < other_count and not fits(at, partner) {
      invariant 0 <= partner < max(other_count, 1) and 0 <= tried <= other_count
      invariant every other: Size {
        if other < other_count
            and (partner - tried <= other < partner or other >= partner - tried + other_count) {
          not fits(at, other)
        }
      }

      partner = if partner + 1 == other_count { 0 } else { partner + 1 }
      tried += 1
    }

    loners += Int(tried == other_count)
    if loners > spare { return true }
  }

  false
}
