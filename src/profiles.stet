// All that a search needs to know about each item.

import hint
import ./kinds { Kind, Kinds }
import ./lists { Lists, has_sorted }
import ./numbering { Id, nothing }

// This many of an item's ingredients are compared at once.
const lanes = 8

pub const mark_count = 27

// A rough set of ingredients, in which each has one of `mark_count` bits.
pub type Marks = u32

// An item's kind, and the ingredients that accept it: their marks, and where they're listed. From
// `start` to `rare_end` are those that its kind doesn't tell of.
pub data Profile {
  kind: Kind = 0,
  marks: Marks = 0,
  start: u32 = 0,
  rare_end: u32 = 0,
  end: u32 = 0,
}

pub type Profiles {
  pub readonly of_item: List<Profile> = [],
  // Both parts of each item's list are in order.
  ingredients: List<Id> = [],
}

pub fn Profiles.new(kinds: Kinds, accepted_as: Lists<Id>) -> Profiles {
  var profiles = Profiles {}
  edit listed = profiles.ingredients
  listed.reserve_exact(accepted_as.items.size + lanes)
  profiles.of_item = List.filled_by(accepted_as.count(), item => {
    var profile = Profile { kind: kinds.of_item[item], start: u32(listed.size) }
    for id in accepted_as.at(item) {
      profile.marks |= mark_of(id)
      if not kinds.is_common[item] and not kinds.is_common[id] { listed.push(id) }
    }

    profile.rare_end = u32(listed.size)
    for id in accepted_as.at(item) {
      if kinds.is_common[item] or kinds.is_common[id] { listed.push(id) }
    }

    Profile { ..profile, end: u32(listed.size) }
  })

  listed.grow_by(lanes, nothing)
  profiles
}

pub fn mark_of(id: Id) -> Marks { u32(1) << (id % mark_count) }

pub inline fn Profiles.rare_ingredients(self, item: Profile) -> [Id] {
  @ingredients[item.start..item.rare_end]
}

// Returns whether the item will do for the ingredient.
pub inline fn Profiles.accepts(self, id: Id, item: Profile) -> Bool {
  count = item.end - item.start
  if count > lanes { return @search(id, item) }

  listed = @ingredients[item.start..Int(item.start) + lanes]
  var found: u32 = 0
  for k in 0..lanes {
    found |= if listed[k] == id { u32(1) << k } else { 0 }
  }

  (found & ((u32(1) << count) - 1)) != 0
}

fn Profiles.search(self, id: Id, item: Profile) -> Bool {
  hint.no_inline()
  has_sorted(@rare_ingredients(item), id) or has_sorted(@ingredients[item.rare_end..item.end], id)
}
