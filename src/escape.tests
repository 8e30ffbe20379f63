import random
import ./fixtures { compile_classes, every_class, takes }
import ./item_sets { Stock }
import ./numbering { Id }

const item_count = 4
const class_count = (1 << item_count) - 1

fn accepts(slots: [Id], is_shapeless: Bool, items: [Int], fits: fn(Id, Int) -> Bool) -> Bool {
  first = slots.first() else return true
  for at in 0..(if is_shapeless { items.size } else { 1 }) {
    if fits(first, items[at])
        and accepts(slots[1..], is_shapeless, items[..at] + items[at + 1..], fits) {
      return true
    }
  }

  false
}

// Few ingredients are drawn from, so that cells are often twins.
fn any_slots(edit rng: Rng, size: Int, palette: [Id]) -> List<Id> {
  List.filled_by(size, _ => palette[rng.below(rng.between(1, palette.size))])
}

// No recipe has this size, so a lucky guess can't hide a mistake in the search.
test "the search finds an escape just if trying every arrangement does" (seed: u32) {
  set_time_limit(120s)
  var rng = random.new(seed), effort = Effort.new(Int.max_value())
  index = Index.new(every_class(item_count))
  stock = Stock.new(index.patterns)
  for _ in 0..10 {
    size = rng.between(1, 4)
    palette = [u32(class_count)] + List.filled_by(5, _ => u32(rng.between(1, class_count)))
    own = any_slots(edit rng, size, palette.first_items(rng.between(1, 3)))
    needed = List.filled_by(rng.below(3), _ => any_slots(edit rng, size, palette))
    share = rng.float()
    rivals = List.filled_by(rng.below(12), _ => {
      (any_slots(edit rng, size, palette.reversed()), rng.chance(share))
    })

    can_escape = List.filled_by(item_count.pow(size), number => number).any(number => {
      items = List.filled_by(size, at => number / item_count.pow(at) % item_count)
      accepts(own, false, items, takes)
        and needed.all(slots => accepts(slots, true, items, takes))
        and not rivals.any(rival => accepts(rival.0, rival.1, items, takes))
    })

    cells = List.filled_by(size, x => Cell { x, y: 0 })
    branch = Branch {
      region: Region.of(stock, own),
      needed: needed.map(slots => Demand { slots, is_shapeless: true }),
      rivals: rivals.map(rival => Demand { slots: rival.0, is_shapeless: rival.1 }),
    }

    expect Goal { index, recipe: 0, cells }.search(branch, edit effort)
      == if can_escape { Outcome.outranked } else { :lost }
  }
}

// With this many rivals, a cell is split by several ingredients at once. Each rival accepts an
// arrangement that the earlier ones left, so they stop just when none is left.
test "among many rivals, the search finds the last escape, and then no other" (seed: u32) {
  set_time_limit(120s)
  var rng = random.new(seed), effort = Effort.new(Int.max_value())
  (size, count) = [(2, 24), (3, 10)][rng.below(2)]
  all = List.filled_by(count, item => item)

  // The first classes have one item each, and the last has them all.
  members = all.map(item => [item].list())
    + List.filled_by(6, _ => rng.sample(all, rng.between(2, 4)))
    + [all]
  ids = List.filled_by(members.size, class => u32(class + 1))
  patterns = compile_classes(members)
  (stock, index) = (Stock.new(patterns), Index.new(patterns))

  share = [0.0, 0.3, 1.0][rng.below(3)]
  var rivals = List<(List<Id>, Bool)>()
  var left = List.filled_by(count.pow(size), number => {
    List.filled_by(size, at => number / count.pow(at) % count)
  })

  while rng.choice(left) is some(items) {
    slots = items.map(item => {
      class = rng.below(members.size - 1)
      ids[if members[class].has(item) { class } else { item }]
    })

    is_shapeless = rng.chance(share)
    left.retain(other => not accepts(slots, is_shapeless, other, (id, n) => members[id - 1].has(n)))
    rivals.push((slots, is_shapeless))
  }

  cells = List.filled_by(size, x => Cell { x, y: 0 })
  for spared in [1, 0] {
    branch = Branch {
      region: Region.of(stock, List.filled(size, ids[ids.size - 1])),
      needed: [],
      rivals: rivals[..rivals.size - spared].map(it => Demand { slots: it.0, is_shapeless: it.1 }),
    }

    expect Goal { index, recipe: 0, cells }.search(branch, edit effort)
      == if spared == 1 { Outcome.outranked } else { :lost }
  }
}
