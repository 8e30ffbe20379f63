import random
import ./fixtures { every_class, takes }

// Ingredient n takes the items whose bits are set in n.
type Bits = u32 where 1 <= it <= 7

fn accepts(demand: Demand, items: [Item]) -> Bool {
  orders = [[0, 1, 2], [0, 2, 1], [1, 0, 2], [1, 2, 0], [2, 0, 1], [2, 1, 0]]
  orders.first_items(if demand.is_shapeless { 6 } else { 1 }).any(order => {
    [0, 1, 2].all(slot => takes(demand.slots[slot], Int(items[order[slot]])))
  })
}

fn Region.arrangements(self) -> List<List<Item>> {
  choices = @cells.map(set => set.members().map(member => @stock.items[member]))
  choices[0].flat_map(a => choices[1].flat_map(b => choices[2].map(c => [a, b, c].list())))
}

test "a fit agrees with trying each arrangement" (own: [Bits; 3], other: [Bits; 3]) {
  stock = Stock.new(every_class(3))
  (cells, slots) = (own.map(id => u32(id)), other.map(id => u32(id)))
  (region, demand) = (Region.of(stock, cells), Demand { slots, is_shapeless: each(false, true) })
  accepted = region.arrangements().filter(items => accepts(demand, items))
  part = region.part_for(demand)?.arrangements() else []
  expect part.all(items => accepted.has(items)) and part.is_empty() == accepted.is_empty()
  expect demand.is_shapeless or part == accepted
  match region.fit(demand) {
    :misses => expect accepted.is_empty()
    :covers => expect accepted == region.arrangements()
    :cuts(cut) => {
      var inside = copy region, outside = copy region
      inside.keep(cut.cell, cut.ingredient)
      outside.drop(cut.cell, cut.ingredient)
      expect inside.arrangements().size + outside.arrangements().size == region.arrangements().size
      expect cut.open_count > 1 or inside.arrangements().all(items => accepted.has(items))
    }
  }

  var rng = random.new(1)
  expect region.arrangements().has(region.draw(edit rng))
  expect Region.around(stock, slots).arrangements().has(Region.of(stock, slots).least_wanted())
}
