// Books that end in a *fallback*, which is a broad recipe that comes after many narrow ones.

import crafting { Ingredient, Pattern }
import random { Rng }
import ./pack { Pack }
import ./parts { Sort, class, item, items }

// There's a recipe for each pair of 16 dyes and some blocks, and last one for any dye and any
// block.
pub fn dyed_blocks(sort: Sort, block_count: Int, has_first_pair: Bool = true) -> Pack {
  var pack = Pack {}, patterns = List<Pattern>()
  pack.add_class(0, items(0, 16))
  pack.add_class(1, items(16, 16 + block_count))
  for dye in 0..16 {
    for block in 16..16 + block_count { patterns.push(sort.pattern([item(dye), item(block)])) }
  }

  patterns.push(sort.pattern([class(0), class(1)]))
  pack.with_patterns(patterns[Int(not has_first_pair)..])
}

// Returns a book whose last recipe asks for a class in each cell, after a recipe for every way to
// choose a part of each. A part is an item or a smaller class, and cells may share a class. With a
// gap, one choice has no recipe.
pub fn any_fallback(edit rng: Rng, max_count: Int, has_gap: Bool) -> Pack {
  size = [2, 2, 3, 3, 4, 6, 9][rng.below(7)]
  class_count = [1, 2, size][rng.below(3)]
  cell_classes = List.filled_by(size, cell => cell % class_count)
  sort = Sort.all[rng.below(3)]

  // Each class grows at its own rate, until there would be too many recipes.
  rates = List.filled_by(class_count, _ => [1, 1, 50][rng.below(3)])
  var part_counts = List.filled(class_count, 2)
  loop {
    var more = copy part_counts
    grown = rng.below(class_count)
    more[grown] += if size == 2 { rates[grown] } else { 1 }
    if choice_count(cell_classes, more, sort) > max_count { break }
    part_counts = more
  }

  var pack = Pack {}, parts = List<List<Ingredient>>(), next = class_count
  for whole, count in part_counts {
    part_size = [1, 1, 3][rng.below(3)]
    parts.push([])
    for _ in 0..count {
      members = items(3 * next, 3 * next + part_size)
      pack.add_class(whole, members)
      if part_size > 1 { pack.add_class(next, members) }
      parts[whole].push(if part_size > 1 { class(next) } else { item(3 * next) })
      next += 1
    }
  }

  var choices = all_choices(cell_classes, parts, sort)
  if rng.chance(0.5) { rng.shuffle(edit choices) }
  if has_gap {
    gap = Set.of(choices[rng.below(choices.size)])
    choices.retain(choice => Set.of(choice) != gap)
  }

  last_sort: Sort = if rng.chance(0.3) and sort is :shapeless { :turnable } else { sort }
  last = last_sort.pattern(cell_classes.map(whole => class(whole)))
  pack.with_patterns(choices.map(choice => sort.pattern(choice)) + [last])
}

// A shapeless recipe has each class's parts in order, since another order would only be a copy.
fn all_choices(
  cell_classes: [Int],
  parts: [List<Ingredient>],
  sort: Sort,
) -> List<List<Ingredient>> {
  var choices: List<List<Int>> = [[]]
  for cell, whole in cell_classes {
    twin = cell_classes[..cell].find_last_where(other => other == whole)
    choices = choices.flat_map(start => {
      first = if sort is :shapeless and twin is some(at) { start[at] } else { 0 }
      List.filled_by(parts[whole].size - first, n => start + [first + n])
    })
  }

  choices.map(
    choice => List.filled_by(choice.size, cell => parts[cell_classes[cell]][choice[cell]])
  )
}

fn choice_count(cell_classes: [Int], part_counts: [Int], sort: Sort) -> Int {
  var count = 1
  for cell, whole in cell_classes {
    twins = if sort is :shapeless { cell_classes[..cell].count(other => other == whole) } else { 0 }
    count = count * (part_counts[whole] + twins) / (1 + twins)
  }

  count
}
