// Decides which rows of the index stand for each item, going by how much the recipes use it.
//
// A lookup is fastest if the item's own row has all its uses, even those through a class. But
// writing every class into each member's row would take memory for the class's size times its uses.
// So that's only done for small classes and the most popular items. The other members of a large
// class share a row.

import ./grid { Item }
import ./ingredients { Class, Classes, Ingredient }

// These trade memory for speed, and don't change any answer.
const max_small_class = 16
const popular_percent = 1

pub type RowId = u32

// The rows to read to find an ingredient's uses, and a guess at how many they hold.
pub data Lookup { rows: List<RowId> = [], popularity: Int = 0 }

pub type Catalog {
  pub readonly row_count: Size = 0,
  items: Map<Item, Lookup> = Map(),
  classes: Map<Class, Lookup> = Map(),
  written_rows: Map<Ingredient, List<RowId>> = Map(),
  unused: Lookup = Lookup {},
}

// `uses` says how many times the recipes ask for each ingredient.
pub fn Catalog.new(uses: Map<Ingredient, Int>, classes: Classes) -> Catalog {
  var catalog = Catalog {}
  for ingredient, count in uses {
    for item in classes.items_for(ingredient) {
      if not catalog.items.has(item) { catalog.items[item] = Lookup { rows: [catalog.new_row()] } }
      catalog.items[item].popularity += count
    }
  }

  popular = catalog.popular_items()
  for ingredient, _ in uses {
    catalog.assign_rows(ingredient, classes.items_for(ingredient), popular)
  }

  for ingredient, _ in uses {
    if ingredient is :class(class) {
      catalog.classes[class] = catalog.combined(classes.items_for(ingredient))
    }
  }

  catalog
}

fn Catalog.new_row(edit self) -> RowId {
  @row_count += 1
  u32(@row_count - 1)
}

fn Catalog.popular_items(self) -> Set<Item> {
  items = @items.keys().sorted_by(item => -@items[item].popularity)
  Set.of(items[..(items.size * popular_percent).ceil_div(100)])
}

fn Catalog.assign_rows(edit self, ingredient: Ingredient, members: [Item], popular: Set<Item>) {
  var written = List<RowId>(), sharing = List<Item>()
  for item in members {
    if members.size <= max_small_class or popular.has(item) {
      written.push(@items[item].rows[0])
    } else {
      sharing.push(item)
    }
  }

  if not sharing.is_empty() {
    row = @new_row()
    written.push(row)
    for item in sharing { @items[item].rows.push(row) }
  }

  @written_rows[ingredient] = written
}

fn Catalog.combined(self, items: [Item]) -> Lookup {
  var rows = Set<RowId>()
  for item in items { rows.extend(@items[item].rows) }
  Lookup { rows: rows.into_list(), popularity: items.sum(item => @items[item].popularity) }
}

// Returns the rows that record a use of the ingredient.
pub fn Catalog.rows_to_write(self, ingredient: Ingredient) -> [RowId] { @written_rows[ingredient] }

// Returns where to find the uses of every ingredient that has an item in common with this one.
pub fn Catalog.lookup(self, ingredient: Ingredient) -> read Lookup {
  match ingredient {
    :item(item) => @items.get(item) else @unused
    :class(class) => @classes[class]
  }
}
