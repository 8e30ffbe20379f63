// Books in which many recipes are copies of others.

import crafting { Pattern }
import random { Rng }
import ./pack { Pack }
import ./parts { Sort, class, item, items }

// Returns full patterns over a few items. Recipe n has the digits of a multiple of n.
pub fn scrambled(sort: Sort, count: Int, item_count: Int) -> List<Pattern> {
  List.filled_by(count, n => {
    sort.pattern(List.filled_by(9, at => item(n * 2654435761 / item_count.pow(at) % item_count)))
  })
}

// Returns an add-on that's declared twice. All of its ingredients are popular, and they're items or
// classes. A few of its recipes may take any item in one cell.
pub fn any_double(edit rng: Rng, count: Int) -> Pack {
  (kind_count, class_size) = ([8, 16, 40, 150][rng.below(4)], [1, 1, 3][rng.below(3)])
  var pack = Pack {}
  for kind in 0..kind_count {
    pack.add_class(kind, items(kind * class_size, (kind + 1) * class_size))
  }

  pack.add_class(kind_count, items(0, kind_count * class_size))
  sorts = rng.sample(Sort.all, rng.between(1, 3))
  (fewest, wild_share) = ([6, 9][rng.below(2)], [0.0, 0.05][rng.below(2)])
  add_on = List.filled_by(count / 2, _ => {
    var cells = List.filled_by(rng.between(fewest, 9), _ => {
      if class_size == 1 { item(rng.below(kind_count)) } else { class(rng.below(kind_count)) }
    })

    if rng.chance(wild_share) { cells[rng.below(cells.size)] = class(kind_count) }
    sorts[rng.below(sorts.size)].pattern(cells)
  })

  pack.with_patterns(add_on + add_on)
}
