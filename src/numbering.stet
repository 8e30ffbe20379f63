// Gives the ingredients that a book knows small, consecutive numbers, so that they can index lists.

import ./grid { Item }
import ./ingredients { Class, Classes, Ingredient, declared_classes }
import ./lists { Lists, are_rising, is_rising }
import ./rules { is_known }

// Classes have the lowest ids, and items come after them.
pub type Id = u32

// Stands for an item that no recipe accepts, or a class that has no members.
pub const nothing: Id = 0

pub type Numbering {
  pub readonly originals: List<Ingredient>,
  pub readonly first_item: Id,
  // The items that will do for each ingredient, in the order that they were declared.
  pub readonly members: Lists<Id> = Lists<Id>.new(),
  // The first items' ids follow from their own numbers. That range grows until an item comes whose
  // number isn't below `direct_limit`, and the items outside it have to be looked up.
  direct_limit: Int,
  direct_count: u32 = 0,
  scattered: Map<Item, Id> = Map(),
  classes: Map<Class, Id>,
  pub readonly declared: ProofOnly<Classes>,
}
  claim 1 <= @first_item and @first_item + @direct_count <= @originals.size <= 1 << 32
  claim not @scattered.is_empty() or @first_item + @direct_count == @originals.size
  // An id stands for the ingredient that it was given to, and for no other.
  claim every number in 0..@direct_count {
    @originals[@first_item + number] == :item(Item(u32(number)))
  }
  claim every item, id in @scattered {
    u32(item) >= @direct_count
      and @first_item <= id < @originals.size
      and @originals[id] == :item(item)
  }
  claim every id in @first_item + @direct_count..@originals.size {
    @originals[id] is :item(item) and @scattered.get(item) == u32(id)
  }
  claim every class, id in @classes {
    if id == nothing {
      not @declared.can_supply(:class(class))
    } else {
      id < @first_item and @originals[id] == :class(class)
    }
  }
  claim every class, _ in @classes { @declared.is_declared(class) }
  claim every id in 1..@first_item { @declared.can_supply(@originals[id]) }

// The ingredient that an id stands for.
pub spec fn Numbering.original(self, id: Int) -> Ingredient? {
  if id == nothing { none } else { @originals.get(id) }
}

// By the game's own classes, the item will do for the ingredient that has this id.
pub spec fn Numbering.takes(self, id: Int, item: Item) -> Bool {
  @original(id) is some(ingredient) and @declared.accepts(ingredient, item)
}

// The same by `members`, for an item's id.
pub spec fn Numbering.has_member(self, id: Int, item: Id) -> Bool { @members.list(id).has(item) }

// No item that will do for the ingredient is missing from its members.
pub spec fn Numbering.is_listed(self, id: Int) -> Bool {
  every item: Item {
    if @takes(id, item) { @has_member(id, @id_of(item)) }
  }
}

// Each of the ingredient's members is an item that will do for it.
pub spec fn Numbering.has_true_members(self, id: Int) -> Bool {
  every member in @members.list(id) {
    member >= @first_item and @original(member) is some(:item(item)) and @takes(id, item)
  }
}

pub spec fn Numbering.is_finished(self) -> Bool {
  @members.count() == @count()
    and (every id in 0..@count() { @has_true_members(id) })
    and every id in @first_item..@count() { @members.list(id) == [u32(id)] }
}

pub proof fn member_is_taken(numbering: Numbering, id: Int, item: Item) {
  require numbering.is_finished(), numbering.is_listed(id)

  claim numbering.has_member(id, numbering.id_of(item)) == numbering.takes(id, item)
}

pub spec fn Numbering.are_ids_of(self, ids: [Id], items: [Item]) -> Bool {
  ids.size == items.size and every at, item in items { ids[at] == @id_of(item) }
}

// Each slot takes the item that has the same position.
pub spec fn Numbering.take_in_place(self, slots: [Id], items: [Id]) -> Bool {
  slots.size == items.size and every slot, id in slots { @has_member(id, items[slot]) }
}

// Each slot can have an item of its own, and no item is left over.
pub spec fn Numbering.take_in_any_order(self, slots: [Id], items: [Id]) -> Bool {
  opaque

  claim if result { slots.size == items.size }

  any item_of: List<Size> { @take_by(slots, items, item_of) }
}

// Each slot takes the item at the position that `item_of` gives, and no two have the same one.
pub spec fn Numbering.take_by(self, slots: [Id], items: [Id], item_of: [Size]) -> Bool {
  slots.size == items.size and item_of.size == items.size and every slot, at in item_of {
    at < items.size
      and @has_member(slots[slot], items[at])
      and every other in 0..slot { item_of[other] != at }
  }
}

pub proof fn one_order_is_enough(numbering: Numbering, slots: [Id], items: [Id], item_of: [Size]) {
  require numbering.take_by(slots, items, item_of), items.size <= 1 << 48

  claim numbering.take_in_any_order(slots, items)
}

// Nothing has changed, except that more items may have ids.
pub spec fn Numbering.extends(self, before: Numbering) -> Bool {
  @first_item == before.first_item
    and identical(@declared, before.declared)
    and identical(@classes, before.classes)
    and @originals.size >= before.originals.size
    and (every id, ingredient in before.originals { @originals[id] == ingredient })
    and every item: Item {
      before.id_of(item) == nothing or @id_of(item) == before.id_of(item)
    }
}

// `direct_limit` trades memory for speed, since unused numbers below it may get ids too.
pub fn Numbering.new(classes: Classes, direct_limit: Int) -> Numbering {
  claim identical(result.declared, classes) and result.members.count() == 0

  var originals: List<Ingredient> = [:item(0)], ids = Map<Class, Id>()
  for class in declared_classes(classes) {
    if classes.can_supply(:class(class)) {
      ids[class] = u32(originals.size)
      originals.push(:class(class))
    } else {
      ids[class] = nothing
    }
  }

  Numbering {
    first_item: u32(originals.size),
    originals,
    direct_limit,
    classes: ids,
    declared: proof_only(classes),
  }
}

pub fn Numbering.count(self) -> Int { @originals.size }

pub fn Numbering.is_item(self, id: Id) -> Bool { id >= @first_item }

pub inline fn Numbering.id_of(self, item: Item) -> Id {
  claim result == nothing or (result >= @first_item and @original(result) == some(:item(item)))

  if u32(item) < @direct_count { @first_item + u32(item) } else { @scattered_id(item) }
}

fn Numbering.scattered_id(self, item: Item) -> Id { @scattered.get(item) else nothing }

// Returns the ingredient's id, or none for a class that wasn't declared. It adds no item.
pub inline fn Numbering.find(self, ingredient: Ingredient) -> Id? {
  claim if result is some(id) and id != nothing { @original(id) == ingredient }

  match ingredient {
    :item(item) => @id_of(item)
    :class(class) => @classes.get(class)
  }
}

// Returns the ingredient's id, or none for a class that wasn't declared.
pub inline fn Numbering.add(edit self, ingredient: Ingredient) -> Id? {
  claim @extends(old self) and identical(@members, old @members) and result == @find(ingredient)
  claim if result == nothing { not @declared.can_supply(ingredient) }
  claim result is none or is_known(@declared, ingredient)

  match ingredient {
    :item(item) => @add_item(item)
    :class(class) => @classes.get(class)
  }
}

inline fn Numbering.add_item(edit self, item: Item) -> Id {
  claim @extends(old self)
    and identical(@members, old @members)
    and result == @id_of(item)
    and result != nothing

  known = @id_of(item)
  if known != nothing { known } else { @add_new_item(item) }
}

fn Numbering.add_new_item(edit self, item: Item) -> Id {
  proved require @id_of(item) == nothing

  claim @extends(old self)
    and identical(@members, old @members)
    and result == @id_of(item)
    and result != nothing

  if @scattered.is_empty() and Int(item) < @direct_limit {
    id = @first_item + u32(item)
    for number in Int(@direct_count)..Int(item) + 1 { @originals.push(:item(Item(u32(number)))) }

    @direct_count = u32(item) + 1
    return id
  }

  id = u32(@originals.size)
  @scattered[item] = id
  @originals.push(:item(item))
  id
}

// Lists the members, once the recipes' ingredients have been added. An unused class gets none.
pub fn Numbering.finish(edit self, classes: Classes, is_used: pure fn(Id) -> Bool) {
  proved require identical(classes, @declared) and @members.count() == 0

  claim @extends(old self) and @is_finished()
  claim every id: Id {
    if id < @count() and (id >= @first_item or is_used(id)) { @is_listed(id) }
  }

  @members.push([])
  for id in 1..@first_item {
    invariant @extends(old self) and @members.count() == id
    invariant every done in 0..id { @has_true_members(done) }
    invariant every done: Id {
      if done < id and is_used(done) { @is_listed(done) }
    }

    @list_members(if is_used(u32(id)) { classes.items_for(@originals[id]) } else { [] })
  }

  spec with_classes = self
  for id in @first_item..@count() {
    invariant @members.count() == id
      and identical(self, Numbering { ..with_classes, members: @members })
    invariant every class in 0..@first_item {
      @members.list(class) == with_classes.members.list(class)
    }

    invariant every done in @first_item..id { @members.list(done) == [u32(done)] }

    @members.push([u32(id)])
  }
}

// Makes these the members of the next class.
fn Numbering.list_members(edit self, items: [Item]) {
  spec id = (old @members).count()

  claim @extends(old self) and @members.count() == id + 1
  claim every done in 0..id { @members.list(done) == (old @members).list(done) }
  claim @members.list(id).size == items.size
  claim every at, item in items {
    @members.list(id)[at] == @id_of(item) and @id_of(item) != nothing
  }

  var ids = List<Id>()
  ids.reserve_exact(items.size)
  for at, item in items {
    invariant @extends(old self) and identical(@members, old @members) and ids.size == at

    ids.push(@add_item(item))
  }

  @members.push(ids)
}

// `accepted_as` has, for each item, exactly the ingredients that it's a member of, in order.
pub spec fn Numbering.is_turned_around(self, accepted_as: Lists<Id>) -> Bool {
  accepted_as.count() == @count() and every item: Id {
    is_rising(accepted_as.list(item))
      and every id: Id { accepted_as.list(item).has(id) == @has_member(id, item) }
  }
}

// Returns the ingredients that accept each item, in order, so that the item itself comes last.
pub fn Numbering.accepted_as(self) -> Lists<Id> {
  proved require @is_finished()

  claim @is_turned_around(result)

  var entries = List<(Id, Id)>()
  entries.reserve_exact(@members.items.size)
  for id in 0..@count() {
    invariant are_rising(entries)
      and every entry in entries { entry.1 < id and @has_member(entry.1, entry.0) }

    for at, item in @members.at(id) {
      invariant every done in 0..id {
        every other in @members.list(done) { entries.has((other, u32(done))) }
      }

      invariant every earlier in 0..at { entries.has((@members.list(id)[earlier], u32(id))) }

      entries.push((item, u32(id)))
    }
  }

  lists = Lists<Id>.grouped(@count(), entries)
  prove every item: Id {
    every id: Id { lists.list(item).has(id) == entries.has((item, id)) }
  }

  lists
}
