// The patterns with their indexes, and a grid's items in the form that those are searched by.

import ./anchors { Anchors, Tally }
import ./bitsets { Bitsets, max_repeats }
import ./grid { Frame, Item, frame_size }
import ./kinds { Kinds, max_kinds }
import ./numbering { Id }
import ./ones { ones }
import ./patterns { PatternId, Patterns }
import ./profiles { Profile, Profiles }
import ./shapes { Shape }

pub data Index {
  patterns: Patterns,
  profiles: Profiles,
  // The patterns with no slot that the bitsets are blind to, and those with at most one.
  exact: Bitsets,
  near: Bitsets,
  anchors: Anchors,
}

pub fn Index.new(take patterns: Patterns) -> Index {
  accepted_as = patterns.numbering.accepted_as()
  kinds = Kinds.new(patterns.numbering, patterns.uses, accepted_as)
  var exact = List<(Shape, PatternId)>(), near = List<(Shape, PatternId)>()
  patterns.each((pattern, shape, slots) => {
    blind_count = slots.count(id => kinds.is_blind_to(id))
    if blind_count == 0 { exact.push((shape, pattern)) }
    if blind_count <= 1 { near.push((shape, pattern)) }
  })

  Index {
    profiles: Profiles.new(kinds, accepted_as),
    exact: Bitsets.new(patterns, kinds, exact),
    near: Bitsets.new(patterns, kinds, near),
    anchors: Anchors.new(patterns, kinds),
    patterns,
  }
}

// An item on a grid. `repeats` is its column in a shapeless group.
pub data Placed { profile: Profile = Profile {}, repeats: u8 = 0 }

// A grid's items, in reading order.
pub data Arrangement { items: [Placed], tally: Tally }

type Placer { tally: Tally = Tally {}, repeats: [u8; max_kinds] = [0; max_kinds] }

inline fn Placer.place(edit self, index: Index, item: Item) -> Placed {
  profile = index.profiles.of_item[index.patterns.numbering.id_of(item)]
  repeats = @repeats[profile.kind]
  @repeats[profile.kind] = repeats + u8(Int(repeats < max_repeats))
  @tally.add(profile.marks)
  Placed { profile, repeats }
}

// Runs a search on what a small grid holds.
pub inline fn Index.arrange_frame<T: Owned>(self, frame: Frame, search: fn(Arrangement) -> T) -> T {
  var placer = Placer {}, items = [Placed {}; frame_size]
  for count, at in ones(frame.filled) { items[count] = placer.place(self, frame.items[at]) }
  search(Arrangement { items: items[..frame.filled.count_ones()], tally: placer.tally })
}

// Runs a search on any number of items.
pub inline fn Index.arrange<T: Owned>(self, items: [Item], search: fn(Arrangement) -> T) -> T {
  var placer = Placer {}
  placed = items.map(item => placer.place(self, item))
  search(Arrangement { items: placed, tally: placer.tally })
}

// Visits the rare ingredients that accept any of the items, some of them more than once.
pub inline fn Index.each_anchor(self, placed: Arrangement, visit: fn(Id)) {
  var previous = u32.max_value()
  for item in placed.items {
    if (item.profile.start == item.profile.rare_end) | (item.profile.start == previous) { continue }
    previous = item.profile.start
    for id in @profiles.rare_ingredients(item.profile) { visit(id) }
  }
}
