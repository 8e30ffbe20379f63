// Books whose classes overlap or nest in many ways, which makes them hard to index.

import crafting { Item }
import random { Rng }
import ./pack { Pack }
import ./parts { Sort, class, item, items }

// Random numbers that a bug report can repeat in any language.
type Dice { x: Int = 1 }

fn Dice.draw(edit self, count: Int) -> Int {
  @x = @x * 48271 % 2147483647
  @x % count
}

// Each of 5,000 items has one tag from each group, and each cell of a recipe asks for some tag.
pub fn tags(sort: Sort, count: Int = 50_000, groups: Int = 10, group_size: Int = 10) -> Pack {
  var dice = Dice {}, pack = Pack {}
  for tag in 0..groups * group_size { pack.add_class(tag, []) }
  for member in items(0, 5000) {
    for group in 0..groups {
      pack.add_class(group_size * group + dice.draw(group_size), [member])
    }
  }

  patterns = List.filled_by(count, _ => {
    sort.pattern(List.filled_by(9, _ => class(dice.draw(groups * group_size))))
  })

  pack.with_patterns(patterns)
}

// There are ten items in each tier. A recipe has an item of its own at the center, and its other
// cells each ask for some tier or better.
pub fn tiers(sort: Sort, count: Int = 50_000, tier_count: Int = 200) -> Pack {
  var dice = Dice {}, pack = Pack {}
  end = 10 * tier_count
  for tier in 0..tier_count { pack.add_class(tier, items(10 * tier, end)) }
  patterns = List.filled_by(count, n => {
    sort.pattern(List.filled_by(9, at => {
      if at == 4 { item(end + n) } else { class(dice.draw(tier_count)) }
    }))
  })

  pack.with_patterns(patterns)
}

// Returns a book with hundreds or thousands of classes, which are tags, tiers and random sets of
// items in any mix. Its recipes are shaped or shapeless, and may ask for some items too.
pub fn any_classes(edit rng: Rng, count: Int, item_count: Int = 5000) -> Pack {
  var pack = Pack {}, class_count = 0
  all = items(0, item_count)
  for _ in 0..rng.between(1, 3) {
    for members in any_family(edit rng, all) {
      pack.add_class(class_count, members)
      class_count += 1
    }
  }

  item_share = [0.0, 0.0, 0.1, 0.3][rng.below(4)]
  shapeless_share = [0.0, 0.0, 0.3, 1.0][rng.below(4)]
  (palette_size, fewest) = ([3, 9, 100][rng.below(3)], [2, 9][rng.below(2)])
  patterns = List.filled_by(count, _ => {
    palette = List.filled_by(palette_size, _ => {
      if rng.chance(item_share) {
        item(rng.below(item_count))
      } else {
        class(rng.below(class_count))
      }
    })

    sort: Sort = if rng.chance(shapeless_share) { :shapeless } else { :shaped }
    sort.pattern(List.filled_by(rng.between(fewest, 9), _ => palette[rng.below(palette_size)]))
  })

  pack.with_patterns(patterns)
}

fn any_family(edit rng: Rng, all: [Item]) -> List<List<Item>> {
  count = [100, 200, 600][rng.below(3)]
  size = all.size / [4, 10, 30, 100][rng.below(4)]
  var family = List<List<Item>>()
  match rng.below(3) {
    0 => while family.size < count {
      for tag in rng.sample(all, all.size).chunks(size) { family.push(tag.list()) }
    }
    1 => {
      ranked = rng.sample(all, all.size)
      for tier in 0..count { family.push(ranked[tier * all.size / count..].list()) }
    }
    else => for _ in 0..count { family.push(rng.sample(all, size)) }
  }

  family
}
