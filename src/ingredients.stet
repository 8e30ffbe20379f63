// What a recipe may ask for in a cell: one kind of item, or any member of a class.

import ./grid { Item }

// The game's own number for a class of items, such as "any wood".
pub type Class = distinct u32

pub type Ingredient = item(Item) | class(Class)

// The members of each class. Classes may overlap, and may be empty.
pub type Classes { members: Map<Class, Set<Item>> }

pub fn Classes.new() -> Classes { Classes { members: Map() } }

// Declares a class, or gives it more members, as a second add-on would.
pub fn Classes.add(edit self, class: Class, items: [Item]) {
  claim every other: Class {
    @is_declared(other) == ((old self).is_declared(other) or other == class)
  }

  claim every other: Class {
    every item: Item {
      @accepts(:class(other), item)
        == ((old self).accepts(:class(other), item) or (other == class and items.has(item)))
    }
  }

  @members.get_or_insert(class, Set()).extend(items)
}

pub fn Classes.is_declared(self, class: Class) -> Bool { @members.has(class) }

pub fn declared_classes(classes: Classes) -> List<Class> {
  claim every class: Class { result.has(class) == classes.is_declared(class) }

  classes.members.keys()
}

// Returns whether the item will do for the ingredient.
pub fn Classes.accepts(self, ingredient: Ingredient, item: Item) -> Bool {
  match ingredient {
    :item(wanted) => item == wanted
    :class(class) => @members.get(class) is some(members) and members.has(item)
  }
}

// Returns every item that will do for the ingredient.
pub fn Classes.items_for(self, ingredient: Ingredient) -> List<Item> {
  claim every item: Item { result.has(item) == @accepts(ingredient, item) }

  match ingredient {
    :item(item) => [item]
    :class(class) => @members.get(class)?.keys() else []
  }
}

// Returns an item that will do for both ingredients, if there is one.
pub fn Classes.common_item(self, a: Ingredient, b: Ingredient) -> Item? {
  claim if result is some(item) { @accepts(a, item) and @accepts(b, item) }
  claim every item: Item {
    if @accepts(a, item) and @accepts(b, item) { result is not none }
  }

  match (a, b) {
    (:item(item), other) | (other, :item(item)) => if @accepts(other, item) { item } else { none }
    (:class(first), :class(second)) =>
      common_member(try @members.get(first), try @members.get(second))
  }
}

// Returns whether any item will do for the ingredient.
pub fn Classes.can_supply(self, ingredient: Ingredient) -> Bool {
  claim result == any item: Item { @accepts(ingredient, item) }

  @common_item(ingredient, ingredient) is not none
}

fn common_member(a: Set<Item>, b: Set<Item>) -> Item? {
  if a.size <= b.size { first_also_in(a, b) } else { first_also_in(b, a) }
}

fn first_also_in(items: Set<Item>, others: Set<Item>) -> Item? {
  for item in items {
    if others.has(item) { return item }
  }

  none
}
