// Gives the ingredients that a book knows small, consecutive numbers, so that they can index lists.

import ./grid { Item }
import ./ingredients { Class, Classes, Ingredient, each_class }
import ./lists { Lists }

// Classes have the lowest ids, and items come after them.
pub type Id = u32

// Stands for an item that no recipe accepts, or a class that has no members.
pub const nothing: Id = 0

pub type Numbering {
  pub readonly originals: List<Ingredient> = [:item(0)],
  pub readonly first_item: Id = 1,
  // The items that will do for each ingredient, in the order that they were declared.
  pub readonly members: Lists<Id> = Lists<Id>.new(),
  // The first items' ids follow from their own numbers. That range grows until an item comes whose
  // number isn't below `direct_limit`, and the items outside it have to be looked up.
  direct_limit: Int,
  direct_count: u32 = 0,
  scattered: Map<Item, Id> = Map(),
  classes: Map<Class, Id> = Map(),
}

// `direct_limit` trades memory for speed, since unused numbers below it may get ids too.
pub fn Numbering.new(classes: Classes, direct_limit: Int) -> Numbering {
  var numbering = Numbering { direct_limit }
  each_class(classes, (class, members) => {
    id = if members.is_empty() { nothing } else { numbering.push(:class(class)) }
    numbering.classes[class] = id
  })

  numbering.first_item = u32(numbering.count())
  numbering
}

fn Numbering.push(edit self, ingredient: Ingredient) -> Id {
  @originals.push(ingredient)
  u32(@originals.size - 1)
}

pub fn Numbering.count(self) -> Int { @originals.size }

pub fn Numbering.is_item(self, id: Id) -> Bool { id >= @first_item }

pub inline fn Numbering.id_of(self, item: Item) -> Id {
  if u32(item) < @direct_count { @first_item + u32(item) } else { @scattered_id(item) }
}

fn Numbering.scattered_id(self, item: Item) -> Id { @scattered.get(item) else nothing }

// Returns the ingredient's id, or none for a class that wasn't declared.
pub inline fn Numbering.add(edit self, ingredient: Ingredient) -> Id? {
  match ingredient {
    :item(item) => @add_item(item)
    :class(class) => @classes.get(class)
  }
}

inline fn Numbering.add_item(edit self, item: Item) -> Id {
  known = @id_of(item)
  if known != nothing { known } else { @add_new_item(item) }
}

fn Numbering.add_new_item(edit self, item: Item) -> Id {
  if @scattered.is_empty() and Int(item) < @direct_limit {
    for number in @direct_count..=u32(item) { _ = @push(:item(Item(u32(number)))) }
    @direct_count = u32(item) + 1
  } else {
    @scattered[item] = @push(:item(item))
  }

  @id_of(item)
}

// Lists the members, once the recipes' ingredients have been added. An unused class gets none.
pub fn Numbering.finish(edit self, classes: Classes, is_used: fn(Id) -> Bool) {
  @members.push([])
  each_class(classes, (class, members) => {
    id = @classes[class]
    if id == nothing { return }
    ids = if is_used(id) { members.map(item => @add_item(item)) } else { List<Id>() }
    @members.push(ids)
  })

  for id in @first_item..@count() { @members.push([u32(id)]) }
}

// Returns the ingredients that accept each item, in order, so that the item itself comes last.
pub fn Numbering.accepted_as(self) -> Lists<Id> {
  var entries = List<(Id, Id)>()
  entries.reserve_exact(@members.items.size)
  for id in 0..@count() {
    for item in @members.at(id) { entries.push((item, u32(id))) }
  }

  Lists<Id>.grouped(@count(), entries)
}
