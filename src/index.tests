import random
import ./grid { Item }
import ./ingredients { Classes }

// One class is small, and the other large.
fn sample_classes() -> Classes {
  var classes = Classes.new()
  classes.add(0, List.filled_by(16, n => Item(u32(n + 1))))
  classes.add(1, List.filled_by(17, n => Item(u32(n + 2))))
  classes
}

const choices: [Ingredient; 5] = [:item(0), :item(1), :item(2), :class(0), :class(1)]

test "a search agrees with a scan, in groups that end on either side of a block's edge" {
  classes = sample_classes()
  catalog = Catalog.new(Map.of(choices, choice => (choice, 1)), classes)
  var rng = random.new(1), index = Index.new(catalog), groups = List<Group>()
  for size in [0, 1, few, few + 1, 20, bits.capacity, 65, 2 * bits.capacity + 1] {
    var group = Group.new(3)
    for rank in 0..size {
      group.push(u32(rank), List.filled_by(3, _ => choices[rng.below(5)]))
    }

    index.add(edit group)
    groups.push(group)
  }

  grids: [[Item; 3]; 5] = [[0, 1, 2], [2, 2, 2], [18, 0, 5], [99, 1, 0], [99, 2, 99]]
  for group in groups {
    for items in grids {
      for max_misses in 0..=1 {
        var visited = List<Int>()
        group.search(
          [2, 0, 1],
          max_misses,
          (probe, edit found) => index.look_up(
            catalog.lookup(:item(items[probe.slot])).rows,
            probe,
            edit found,
          ),
          (slot, ingredient) => classes.accepts(ingredient, items[slot]),
          position => {
            visited.push(position)
            true
          },
        )

        expect visited == List.filled_by(group.ranks.size, n => n).filter(position => {
          pattern = group.pattern(position)
          [0, 1, 2].count(slot => not classes.accepts(pattern[slot], items[slot])) <= max_misses
        })
      }
    }
  }
}

test "a screen keeps the patterns that use the items, and only a few others in each block" {
  classes = sample_classes()
  catalog = Catalog.new(Map.of(choices, choice => (choice, 1)), classes)
  var rng = random.new(1), index = Index.new(catalog), group = Group.new(2, is_shapeless: true)
  for rank in 0..2 * bits.capacity {
    group.push(u32(rank), List.filled_by(2, _ => choices[rng.below(5)]))
  }

  index.add(edit group)
  items: [Item; 3] = each([0, 1, 5], [0, 0, 18], [99, 1, 0], [99, 99, 2])
  item_rows = items.map(item => catalog.lookup(:item(item)).rows[..])
  misses = each(0, 1)
  var visited = Set<Int>()
  group.search([], 0, (_, edit _) => {}, (_, _) => true, at => visited.add(at), Screen {
    index,
    items: item_rows,
    misses,
  })

  for at in 0..group.ranks.size {
    unused = items.count(item => not group.pattern(at).any(wanted => classes.accepts(wanted, item)))
    if unused <= misses { expect visited.swap_remove(at) }
  }

  expect visited.size <= 2 * few
}
