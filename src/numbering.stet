// Gives the ingredients that a book knows small, consecutive numbers, so that they can index lists.

import ./grid { Item }
import ./ingredients { Class, Classes, Ingredient, each_class }
import ./lists { Lists }

// Classes have the lowest ids, and items come after them.
pub type Id = u32

// Stands for an item that no recipe accepts, or a class that has no members.
pub const nothing: Id = 0

pub type Numbering {
  pub readonly originals: List<Ingredient> = [:item(0)],
  pub readonly first_item: Id = 1,
  // The items that will do for each ingredient, in the order that they were declared.
  pub readonly members: Lists<Id> = Lists<Id>.new(),
  // The ids of the items whose own numbers are below `direct_limit`, and of the rest.
  direct_limit: Int,
  direct: List<Id> = [],
  scattered: Map<Item, Id> = Map(),
  classes: Map<Class, Id> = Map(),
}

// `direct_limit` trades memory for speed, and doesn't change any id.
pub fn Numbering.new(classes: Classes, direct_limit: Int) -> Numbering {
  var numbering = Numbering { direct_limit }
  each_class(classes, (class, members) => {
    id = if members.is_empty() { nothing } else { numbering.push(:class(class)) }
    numbering.classes[class] = id
  })

  numbering.first_item = u32(numbering.count())
  numbering
}

fn Numbering.push(edit self, ingredient: Ingredient) -> Id {
  @originals.push(ingredient)
  u32(@originals.size - 1)
}

pub fn Numbering.count(self) -> Int { @originals.size }

pub fn Numbering.is_item(self, id: Id) -> Bool { id >= @first_item }

pub inline fn Numbering.id_of(self, item: Item) -> Id {
  @direct.get(Int(item)) else @scattered.get(item) else nothing
}

// Returns the ingredient's id, or none for a class that wasn't declared.
pub inline fn Numbering.add(edit self, ingredient: Ingredient) -> Id? {
  match ingredient {
    :item(item) => @add_item(item)
    :class(class) => @classes.get(class)
  }
}

inline fn Numbering.add_item(edit self, item: Item) -> Id {
  known = @id_of(item)
  if known != nothing { known } else { @add_new_item(item) }
}

fn Numbering.add_new_item(edit self, item: Item) -> Id {
  id = @push(:item(item))
  if Int(item) < @direct_limit {
    @direct.grow_to(Int(item) + 1, nothing)
    @direct[Int(item)] = id
  } else {
    @scattered[item] = id
  }

  id
}

// Lists the members, once the recipes' ingredients have been added. An unused class gets none.
pub fn Numbering.finish(edit self, classes: Classes, is_used: fn(Id) -> Bool) {
  @members.push([])
  each_class(classes, (class, members) => {
    id = @classes[class]
    if id == nothing { return }
    ids = if is_used(id) { members.map(item => @add_item(item)) } else { List<Id>() }
    @members.push(ids)
  })

  for id in @first_item..@count() { @members.push([u32(id)]) }
}

// Returns the ingredients that accept each item, in order, so that the item itself comes last.
pub fn Numbering.accepted_as(self) -> Lists<Id> {
  var entries = List<(Id, Id)>()
  entries.reserve_exact(@members.items.size)
  for id in 0..@count() {
    for item in @members.at(id) { entries.push((item, u32(id))) }
  }

  Lists<Id>.grouped(@count(), entries)
}
