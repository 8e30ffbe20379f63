// Books that are hard to index or to audit. Each is the same on every run, and is for a 3 by 3
// grid.

import crafting { Class, Classes, Ingredient, Item, Pattern, Recipe }
import random { Rng }
import ./modpack { Modpack }

pub type Sort = shaped | turnable | shapeless

// Returns the pattern that has these ingredients in reading order, three to a row.
pub fn Sort.pattern(self, cells: [Ingredient]) -> Pattern {
  rows = cells.chunks(3).map(row => row.map(cell => some(cell)))
  match self {
    :shaped => :shaped(rows)
    :turnable => :turnable(rows)
    :shapeless => :shapeless(cells)
  }
}

// Each recipe's product is its position.
pub fn pack_of(patterns: [Pattern], take classes: Classes = Classes.new()) -> Modpack {
  recipes =
    List.filled_by(patterns.size, at => Recipe { product: Item(u32(at)), pattern: patterns[at] })

  Modpack { side: 3, recipes, classes }
}

pub fn item(number: Int) -> Ingredient { :item(Item(u32(number))) }

pub fn class(number: Int) -> Ingredient { :class(Class(u32(number))) }

// Returns the items from `first` up to `end`.
pub fn items(first: Int, end: Int) -> List<Item> {
  List.filled_by(end - first, n => Item(u32(first + n)))
}

// Random numbers that a bug report can repeat in any language.
type Dice { x: Int = 1 }

fn Dice.draw(edit self, count: Int) -> Int {
  @x = @x * 48271 % 2147483647
  @x % count
}

// Each of 5,000 items has one tag from each group, and each cell of a recipe asks for some tag.
pub fn tags(sort: Sort, count: Int = 50_000, groups: Int = 10, group_size: Int = 10) -> Modpack {
  var dice = Dice {}, classes = Classes.new()
  for tag in 0..groups * group_size { classes.add(Class(u32(tag)), []) }
  for member in items(0, 5000) {
    for group in 0..groups {
      classes.add(Class(u32(group_size * group + dice.draw(group_size))), [member])
    }
  }

  patterns = List.filled_by(count, _ => {
    sort.pattern(List.filled_by(9, _ => class(dice.draw(groups * group_size))))
  })

  pack_of(patterns, classes)
}

// There are ten items in each tier. A recipe has an item of its own at the center, and its other
// cells each ask for some tier or better.
pub fn tiers(sort: Sort, count: Int = 50_000, tier_count: Int = 200) -> Modpack {
  var dice = Dice {}, classes = Classes.new()
  end = 10 * tier_count
  for tier in 0..tier_count { classes.add(Class(u32(tier)), items(10 * tier, end)) }
  patterns = List.filled_by(count, n => {
    sort.pattern(List.filled_by(9, at => {
      if at == 4 { item(end + n) } else { class(dice.draw(tier_count)) }
    }))
  })

  pack_of(patterns, classes)
}

// Returns a book with hundreds or thousands of classes, which are tags, tiers and random sets of
// items in any mix. Its recipes are shaped or shapeless, and may ask for some items too.
pub fn any_classes(edit rng: Rng, count: Int, item_count: Int = 5000) -> Modpack {
  var classes = Classes.new(), class_count = 0
  all = items(0, item_count)
  for _ in 0..rng.between(1, 3) {
    for members in any_family(edit rng, all) {
      classes.add(Class(u32(class_count)), members)
      class_count += 1
    }
  }

  item_share = [0.0, 0.0, 0.1, 0.3][rng.below(4)]
  shapeless_share = [0.0, 0.0, 0.3, 1.0][rng.below(4)]
  (palette_size, fewest) = ([3, 9, 100][rng.below(3)], [2, 9][rng.below(2)])
  patterns = List.filled_by(count, _ => {
    palette = List.filled_by(palette_size, _ => {
      if rng.chance(item_share) {
        item(rng.below(item_count))
      } else {
        class(rng.below(class_count))
      }
    })

    sort: Sort = if rng.chance(shapeless_share) { :shapeless } else { :shaped }
    sort.pattern(List.filled_by(rng.between(fewest, 9), _ => palette[rng.below(palette_size)]))
  })

  pack_of(patterns, classes)
}

fn any_family(edit rng: Rng, all: [Item]) -> List<List<Item>> {
  count = [100, 200, 600][rng.below(3)]
  size = all.size / [4, 10, 30, 100][rng.below(4)]
  var family = List<List<Item>>()
  match rng.below(3) {
    0 => while family.size < count {
      for tag in rng.sample(all, all.size).chunks(size) { family.push(tag.list()) }
    }
    1 => {
      ranked = rng.sample(all, all.size)
      for tier in 0..count { family.push(ranked[tier * all.size / count..].list()) }
    }
    else => for _ in 0..count { family.push(rng.sample(all, size)) }
  }

  family
}

// There's a recipe for each pair of 16 dyes and some blocks, and last one for any dye and any
// block.
pub fn dyed_blocks(sort: Sort, block_count: Int, has_first_pair: Bool = true) -> Modpack {
  var classes = Classes.new(), patterns = List<Pattern>()
  classes.add(0, items(0, 16))
  classes.add(1, items(16, 16 + block_count))
  for dye in 0..16 {
    for block in 16..16 + block_count { patterns.push(sort.pattern([item(dye), item(block)])) }
  }

  patterns.push(sort.pattern([class(0), class(1)]))
  pack_of(patterns[Int(not has_first_pair)..], classes)
}

// Returns a book whose last recipe asks for a class in each cell, after a recipe for every way to
// choose a part of each. A part is an item or a smaller class, and cells may share a class. With a
// gap, one choice has no recipe.
pub fn any_fallback(edit rng: Rng, max_count: Int, has_gap: Bool) -> Modpack {
  size = [2, 2, 3, 3, 4, 6, 9][rng.below(7)]
  class_count = [1, 2, size][rng.below(3)]
  cell_classes = List.filled_by(size, cell => cell % class_count)
  sort = Sort.all[rng.below(3)]

  // Each class grows at its own rate, until there would be too many recipes.
  rates = List.filled_by(class_count, _ => [1, 1, 50][rng.below(3)])
  var part_counts = List.filled(class_count, 2)
  loop {
    var more = copy part_counts
    grown = rng.below(class_count)
    more[grown] += if size == 2 { rates[grown] } else { 1 }
    if choice_count(cell_classes, more, sort) > max_count { break }
    part_counts = more
  }

  var classes = Classes.new(), parts = List<List<Ingredient>>(), next = class_count
  for whole, count in part_counts {
    part_size = [1, 1, 3][rng.below(3)]
    parts.push([])
    for _ in 0..count {
      members = items(3 * next, 3 * next + part_size)
      classes.add(Class(u32(whole)), members)
      if part_size > 1 { classes.add(Class(u32(next)), members) }
      parts[whole].push(if part_size > 1 { class(next) } else { item(3 * next) })
      next += 1
    }
  }

  var choices = all_choices(cell_classes, parts, sort)
  if rng.chance(0.5) { rng.shuffle(edit choices) }
  if has_gap {
    gap = Set.of(choices[rng.below(choices.size)])
    choices.retain(choice => Set.of(choice) != gap)
  }

  last_sort: Sort = if rng.chance(0.3) and sort is :shapeless { :turnable } else { sort }
  last = last_sort.pattern(cell_classes.map(whole => class(whole)))
  pack_of(choices.map(choice => sort.pattern(choice)) + [last], classes)
}

// A shapeless recipe has each class's parts in order, since another order would only be a copy.
fn all_choices(
  cell_classes: [Int],
  parts: [List<Ingredient>],
  sort: Sort,
) -> List<List<Ingredient>> {
  var choices: List<List<Int>> = [[]]
  for cell, whole in cell_classes {
    twin = cell_classes[..cell].find_last_where(other => other == whole)
    choices = choices.flat_map(start => {
      first = if sort is :shapeless and twin is some(at) { start[at] } else { 0 }
      List.filled_by(parts[whole].size - first, n => start + [first + n])
    })
  }

  choices.map(
    choice => List.filled_by(choice.size, cell => parts[cell_classes[cell]][choice[cell]])
  )
}

fn choice_count(cell_classes: [Int], part_counts: [Int], sort: Sort) -> Int {
  var count = 1
  for cell, whole in cell_classes {
    twins = if sort is :shapeless { cell_classes[..cell].count(other => other == whole) } else { 0 }
    count = count * (part_counts[whole] + twins) / (1 + twins)
  }

  count
}

// Returns full patterns over a few items. Recipe n has the digits of a multiple of n.
pub fn scrambled(sort: Sort, count: Int, item_count: Int) -> List<Pattern> {
  List.filled_by(count, n => {
    sort.pattern(List.filled_by(9, at => item(n * 2654435761 / item_count.pow(at) % item_count)))
  })
}

// Returns an add-on that's declared twice. All of its ingredients are popular, and they're items or
// classes. A few of its recipes may take any item in one cell.
pub fn any_double(edit rng: Rng, count: Int) -> Modpack {
  (kind_count, class_size) = ([8, 16, 40, 150][rng.below(4)], [1, 1, 3][rng.below(3)])
  var classes = Classes.new()
  for kind in 0..kind_count {
    classes.add(Class(u32(kind)), items(kind * class_size, (kind + 1) * class_size))
  }

  classes.add(Class(u32(kind_count)), items(0, kind_count * class_size))
  sorts = rng.sample(Sort.all, rng.between(1, 3))
  (fewest, wild_share) = ([6, 9][rng.below(2)], [0.0, 0.05][rng.below(2)])
  add_on = List.filled_by(count / 2, _ => {
    var cells = List.filled_by(rng.between(fewest, 9), _ => {
      if class_size == 1 { item(rng.below(kind_count)) } else { class(rng.below(kind_count)) }
    })

    if rng.chance(wild_share) { cells[rng.below(cells.size)] = class(kind_count) }
    sorts[rng.below(sorts.size)].pattern(cells)
  })

  pack_of(add_on + add_on, classes)
}
