// The lemmas of pairing.stet, and the terms that only its proofs use.

part of pairing

spec fn Masks.agree(self, slot_count: Int, item_count: Int) -> Bool {
  @agree_but_for(-1, slot_count, item_count)
}

// The slots and the items say the same of each other, except for the item in `hole`.
spec fn Masks.agree_but_for(self, hole: Int, slot_count: Int, item_count: Int) -> Bool {
  @item_of.size == slot_count
    and max(slot_count, item_count) <= mask_size
    and (every item in 0..32 { item < item_count or not has_bit(@free, item) })
    and (every slot in 0..mask_size {
      every item in 0..mask_size { item < item_count or not has_bit(@fitting[slot], item) }
    })
    and (every slot, held in @item_of {
      if held is some(item) {
        item < item_count
          and item != hole
          and not has_bit(@free, item)
          and @slot_of[item] == slot
          and has_bit(@fitting[slot], item)
      }
    })
    and every item in 0..item_count {
      has_bit(@free, item) or item == hole or @item_of.get(@slot_of[item]) == some(some(item))
    }
}

spec fn Masks.can_place(self, slot: Int, fitting: u16, item_count: Int) -> Bool {
  @agree(@item_of.size, item_count)
    and 0 <= slot < @item_of.size
    and @item_of[slot] is none
    and every item in 0..mask_size { item < item_count or not has_bit(fitting, item) }
}

// Other slots may have changed their items, but only this one has gained or lost any.
spec fn Masks.has_placed(self, before: Masks, slot: Int, item_count: Int, is_placed: Bool) -> Bool {
  @agree(before.item_of.size, item_count)
    and @item_of.count(item => item is not none)
      == before.item_of.count(item => item is not none) + Int(is_placed)
    and every other, held in @item_of {
      other == slot or (held is none) == (before.item_of[other] is none)
    }
}

// No chain from this slot can leave the items in `dead_end`, and none of those is free.
spec fn Masks.is_stuck(self, start: Int) -> Bool {
  @item_of.get(start) is some(none)
    and (every item in 0..mask_size { not (has_bit(@dead_end, item) and has_bit(@free, item)) })
    and every slot in 0..mask_size {
      if @is_in_dead_end(start, slot) {
        every item in 0..mask_size {
          if has_bit(@fitting[slot], item) { has_bit(@dead_end, item) }
        }
      }
    }
}

spec fn Masks.is_in_dead_end(self, start: Int, slot: Int) -> Bool {
  slot == start or (@item_of.get(slot) is some(some(item)) and has_bit(@dead_end, item))
}

// The slot is the start, or holds an item that was reached before `end`.
spec fn Chains.reach(self, masks: Masks, slot: Int, end: Int) -> Bool {
  0 <= slot < min(masks.item_of.size, mask_size)
    and (slot == @start
      or (masks.item_of[slot] == @held_by[slot] and 0 < (@order.get(@held_by[slot]) else 0) < end))
}

// From each item that was reached up to `last`, a chain of ever earlier ones leads to the start.
spec fn Chains.lead_back(self, masks: Masks, last: Int) -> Bool {
  @order.size == mask_size and every item in 0..mask_size {
    if 0 < @order[item] <= last {
      @reach(masks, @wanted_by[item], @order[item])
        and has_bit(masks.fitting[@wanted_by[item]], item)
    }
  }
}

// The queue has the start, and then the holder of each item in the order that they were reached.
spec fn Chains.are_queued(self, masks: Masks, queue: [u8; mask_size], end: Int) -> Bool {
  1 <= end <= mask_size
    and queue[0] == @start
    and @order.size == mask_size
    and every item in 0..mask_size {
      @order[item] == 0
        or (@order[item] < end
          and not has_bit(masks.free, item)
          and queue[@order[item]] == masks.slot_of[item])
    }
}

// Every item that fits one of the queue's first slots has been reached.
spec fn Masks.are_reached(self, queue: [u8; mask_size], count: Int, reached: u16) -> Bool {
  0 <= count <= mask_size and every at in 0..count {
    queue[at] < mask_size and every item in 0..mask_size {
      if has_bit(@fitting[queue[at]], item) { has_bit(reached, item) }
    }
  }
}

proof fn nobody_is_alone(count: Size, fits: pure fn(Int, Int) -> Bool) {
  require can_pair(count, fits)

  claim every slot: Size {
    slot >= count or any item: Size { item < count and fits(slot, item) }
  }

  claim every item: Size {
    item >= count or any slot: Size { slot < count and fits(slot, item) }
  }

  prove every item_of: List<Size> {
    if item_of.size == count and is_paired_by(item_of, fits) {
      every item in 0..count { item_of.has(item) }
    }
  } by {
    prove every item in 0..count { item_of[inverse(item_of)[item]] == item }
  }
}
