import random
import ./ingredients { Class, Classes }
import ./item_sets { Stock }
import ./numbering { Id }
import ./patterns { Patterns }
import ./recipes { Match, Recipe }

const item_count = 4
const class_count = (1 << item_count) - 1

// Class n has id n, and has the items whose bits are set in n.
fn takes(id: Id, item: Int) -> Bool { ((id >> item) & 1) == 1 }

fn every_class() -> Index {
  var classes = Classes.new()
  for id in 1..=class_count {
    members = List.filled_by(item_count, item => item).filter(item => takes(u32(id), item))
    classes.add(Class(u32(id)), members.map(item => Item(u32(item))))
  }

  pattern = recipes.Pattern.shapeless(List.filled_by(class_count, n => :class(Class(u32(n + 1)))))
  made = Match { recipe: 0, product: 0 }
  Index.new(Patterns.new([Recipe { product: 0, pattern }], [made], classes) else panic("valid"))
}

fn accepts(slots: [Id], is_shapeless: Bool, items: [Int]) -> Bool {
  first = slots.first() else return true
  for at in 0..(if is_shapeless { items.size } else { 1 }) {
    if takes(first, items[at])
        and accepts(slots[1..], is_shapeless, items[..at] + items[at + 1..]) {
      return true
    }
  }

  false
}

// Few ingredients are drawn from, so that cells are often twins.
fn any_slots(edit rng: Rng, size: Int, palette: [Id]) -> List<Id> {
  List.filled_by(size, _ => palette[rng.below(rng.between(1, palette.size))])
}

// No recipe has this size, so a lucky guess can't hide a mistake in the search.
test "the search finds an escape just if trying every arrangement does" (seed: u32) {
  set_time_limit(120s)
  var rng = random.new(seed), effort = Effort.new(Int.max_value())
  index = every_class()
  stock = Stock.new(index.patterns)
  for _ in 0..10 {
    size = rng.between(1, 4)
    palette = [u32(class_count)] + List.filled_by(5, _ => u32(rng.between(1, class_count)))
    own = any_slots(edit rng, size, palette.first_items(rng.between(1, 3)))
    needed = List.filled_by(rng.below(3), _ => any_slots(edit rng, size, palette))
    share = rng.float()
    rivals = List.filled_by(rng.below(12), _ => {
      (any_slots(edit rng, size, palette.reversed()), rng.chance(share))
    })

    can_escape = List.filled_by(item_count.pow(size), number => number).any(number => {
      items = List.filled_by(size, at => number / item_count.pow(at) % item_count)
      accepts(own, false, items)
        and needed.all(slots => accepts(slots, true, items))
        and not rivals.any(rival => accepts(rival.0, rival.1, items))
    })

    cells = List.filled_by(size, x => Cell { x, y: 0 })
    branch = Branch {
      region: Region.of(stock, own),
      needed: needed.map(slots => Demand { slots, is_shapeless: true }),
      rivals: rivals.map(rival => Demand { slots: rival.0, is_shapeless: rival.1 }),
    }

    expect Goal { index, recipe: 0, cells }.search(branch, edit effort)
      == if can_escape { Outcome.outranked } else { :lost }
  }
}
