// Many arrangements of one shape at once: each cell has a set of items, and may hold any of them.

import random { Rng }
import ./grid { Item }
import ./item_sets { ItemSet, Stock }
import ./numbering { Id }
import ./pairing { pair_up }

const many_rivals = 64

// What a pattern asks of a region, which has a cell for each slot.
pub data Demand { slots: [Id], is_shapeless: Bool }

// Returns the ingredients that might be paired with a cell.
fn Demand.slots_for(self, cell: Int) -> [Id] {
  if @is_shapeless { @slots } else { @slots[cell..cell + 1] }
}

// How many of a region's arrangements a pattern accepts. A shapeless one that accepts them all, but
// not all by the same pairing, only counts as accepting some.
pub type Fit = misses | covers | cuts(Cut)

// The pattern would cover the region if `open_count` of the cells were narrowed. This cell is the
// one that would lose the most, to this ingredient. The higher `rarity` is, the less is left.
pub data Cut { cell: Size, ingredient: Id, open_count: Int, rarity: Int }

// No cell's set is empty.
pub type Region { stock: read Stock, pub readonly cells: List<Frozen<ItemSet>> }

// Returns the arrangements that have an item for each slot, in order.
pub fn Region.of(stock: Stock, slots: [Id]) -> Region {
  Region { stock, cells: slots.map(id => stock.sets[id]) }
}

// Returns a region that has those arrangements in every order, and may have others too.
pub fn Region.around(stock: Stock, slots: [Id]) -> Region {
  members = Set.of(slots).keys().flat_map(id => stock.sets[id].members())
  Region { stock, cells: List.filled(slots.size, Frozen.of(ItemSet.of(members))) }
}

fn Region.meets(self, cell: Int, id: Id) -> Bool { @cells[cell].meets(@stock.sets[id]) }

fn Region.is_within(self, cell: Int, id: Id) -> Bool { @cells[cell].is_within(@stock.sets[id]) }

// Leaves a cell just the items that will do for an ingredient.
pub fn Region.keep(edit self, cell: Int, id: Id) {
  if not @is_within(cell, id) { @narrow(cell, @cells[cell].intersection(@stock.sets[id])) }
}

// Leaves a cell just the items that won't.
pub fn Region.drop(edit self, cell: Int, id: Id) {
  @narrow(cell, @cells[cell].difference(@stock.sets[id]))
}

// Takes some of the items out of a cut's cell, and out of that cell's twins. Returns the
// part of the region in which the cell had one of them.
pub fn Region.split_off(edit self, cut: Cut, twins: [Int], rivals: [Demand]) -> Region {
  taken = @items_to_split(cut, rivals)
  var inside = copy self
  inside.narrow(cut.cell, taken)
  for cell in twins { @narrow(cell, @cells[cell].difference(taken)) }
  inside
}

// Each split goes over all the rivals that are left, so with many of those it mustn't take off just
// one small ingredient. It takes others too, up to half of the cell.
fn Region.items_to_split(self, cut: Cut, rivals: [Demand]) -> ItemSet {
  whole = @cells[cut.cell]
  if rivals.size < many_rivals { return whole.intersection(@stock.sets[cut.ingredient]) }

  // Splitting the cells alike keeps them twins.
  for other in @cells {
    if other.size < whole.size and other.is_within(whole) { return other.value }
  }

  var rest = whole.difference(@stock.sets[cut.ingredient]), seen = Set<Id>()
  for rival in rivals {
    for id in rival.slots_for(cut.cell) {
      if 2 * rest.size <= whole.size { return whole.difference(rest) }
      set = @stock.sets[id]
      if 4 * set.size <= whole.size and seen.add(id) { rest = rest.difference(set) }
    }
  }

  whole.difference(rest)
}

fn Region.narrow(edit self, cell: Int, take set: ItemSet) {
  require set.size > 0

  @cells[cell] = Frozen.of(set)
}

// An item is safe in a cell if putting it in place of another never upsets a needed pattern, and
// never helps a rival. A cell that has safe items needs no others, so this takes those out, and
// returns whether there were any.
pub fn Region.keep_safe_items(edit self, needed: [Demand], rivals: [Demand]) -> Bool {
  var is_narrowed = false
  for cell in 0..@cells.size {
    safe = @safe_items(cell, needed, rivals)
    if 0 < safe.size < @cells[cell].size {
      @narrow(cell, safe)
      is_narrowed = true
    }
  }

  is_narrowed
}

fn Region.safe_items(self, cell: Int, needed: [Demand], rivals: [Demand]) -> ItemSet {
  var safe = copy @cells[cell].value
  for demand in needed {
    for id in demand.slots_for(cell) {
      if @meets(cell, id) { safe = safe.intersection(@stock.sets[id]) }
    }
  }

  for rival in rivals {
    if safe.size == 0 { break }
    for id in rival.slots_for(cell) {
      set = @stock.sets[id]
      if safe.meets(set) and not @is_within(cell, id) { safe = safe.difference(set) }
    }
  }

  safe
}

pub fn Region.fit(self, demand: Demand) -> Fit {
  cell_of = @pairing(demand) else return :misses
  var cut = Cut { cell: 0, ingredient: 0, open_count: 0, rarity: 0 }, highest = 0
  for slot, ingredient in demand.slots {
    cell = cell_of[slot]
    (size, common) = (@cells[cell].size, @cells[cell].common_count(@stock.sets[ingredient]))
    if common == size { continue }
    rarity = u64(size / common).bit_width()
    if rarity > highest {
      (cut.cell, cut.ingredient, highest) = (cell, ingredient, rarity)
    }

    cut.open_count += 1
    cut.rarity += rarity
  }

  if cut.open_count == 0 { :covers } else { :cuts(cut) }
}

// Returns a part that the pattern covers, or none if it misses the region. For a shaped pattern,
// that's all that it accepts.
pub fn Region.part_for(take self, demand: Demand) -> Region? {
  cell_of = try @pairing(demand)
  for slot, id in demand.slots { @keep(cell_of[slot], id) }
  self
}

// Gives each slot a cell that has an item for it, and prefers those that have no other items.
fn Region.pairing(self, demand: Demand) -> List<Size>? {
  slots = demand.slots
  if not demand.is_shapeless {
    for cell, id in slots {
      if not @meets(cell, id) { return none }
    }

    return List.filled_by(slots.size, slot => slot)
  }

  loose = try pair(slots.size, 0, (slot, cell) => @meets(cell, slots[slot]))
  sure = try pair(slots.size, slots.size, (slot, cell) => @is_within(cell, slots[slot]))
  completed = pair(slots.size, 0, (slot, cell) => {
    if sure[slot] is some(own) { cell == own } else { @meets(cell, slots[slot]) }
  })

  (completed else loose).map(cell => cell else panic("no slot is spare"))
}

fn pair(count: Size, spare: Size, fits: pure fn(Int, Int) -> Bool) -> List<Size?>? {
  pair_up(count, count, spare, fits, is_listed: true)?.listed
}

// Returns whether there's more than one arrangement.
pub fn Region.has_choice(self) -> Bool { @cells.any(set => set.size > 1) }

// Returns the arrangement of each cell's least wanted item.
pub fn Region.least_wanted(self) -> List<Item> { @cells.map(set => @stock.items[set.lowest()]) }

pub fn Region.draw(self, edit rng: Rng) -> List<Item> {
  @cells.map(set => @stock.items[set.draw(edit rng)])
}
