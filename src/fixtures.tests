// Compiled patterns, for the tests that look inside the package.

import ./grid { Item }
import ./ingredients { Class, Classes }
import ./numbering { Id }
import ./patterns { Patterns }
import ./recipes { Pattern, Recipe }

pub fn compile_recipes(recipes: [Recipe], classes: Classes) -> Patterns {
  Patterns.new(recipes, classes) else panic("the recipes are valid")
}

// Each pattern gets a recipe that makes item 0.
pub fn compile_patterns(all: [Pattern], classes: Classes = Classes.new()) -> Patterns {
  compile_recipes(all.map(pattern => Recipe { product: 0, pattern }), classes)
}

// Makes a class of each list of items, and one recipe that uses them all. Their Ids count from 1.
pub fn compile_classes(members: [List<Int>]) -> Patterns {
  var classes = Classes.new()
  for class, items in members { classes.add(Class(u32(class)), items.map(n => Item(u32(n)))) }
  pattern = Pattern.shapeless(List.filled_by(members.size, class => :class(Class(u32(class)))))
  compile_patterns([pattern], classes)
}

// Makes a class of every set of this many items. `takes` says which items an Id has.
pub fn every_class(item_count: Int) -> Patterns {
  all = List.filled_by(item_count, item => item)
  compile_classes(
    List.filled_by((1 << item_count) - 1, n => all.filter(item => takes(u32(n + 1), item)))
  )
}

pub fn takes(id: Id, item: Int) -> Bool { ((id >> item) & 1) == 1 }
