// The patterns with their indexes, and a grid's items in the form that those are searched by.

import ./anchors { Anchors, Tally }
import ./bitsets { Bitsets, max_repeats }
import ./grid { Frame, Item, frame_size }
import ./kinds { Kind, Kinds, max_kinds }
import ./lists { Lists }
import ./numbering { Id, nothing }
import ./patterns { PatternId, Patterns }
import ./profiles { Profile, Profiles, class_lanes }
import ./shapes { Shape }

pub data Index {
  patterns: Patterns,
  profiles: Profiles,
  // The patterns with no slot that the bitsets are blind to, and those with at most one.
  exact: Bitsets,
  near: Bitsets,
  anchors: Anchors,
  plain: Kind,
}

pub fn Index.new(take patterns: Patterns) -> Index {
  accepted_as = patterns.numbering.accepted_as()
  kinds = Kinds.new(patterns.numbering, patterns.uses, accepted_as)
  var exact = List<(Shape, PatternId)>(), near = List<(Shape, PatternId)>()
  patterns.each((pattern, shape, slots) => {
    blind_count = slots.count(id => kinds.is_blind_to(id))
    if blind_count == 0 { exact.push((shape, pattern)) }
    if blind_count <= 1 { near.push((shape, pattern)) }
  })

  Index {
    profiles: Profiles.new(kinds, accepted_as),
    exact: Bitsets.new(patterns, kinds, Lists<PatternId>.grouped(patterns.shapes.count(), exact)),
    near: Bitsets.new(patterns, kinds, Lists<PatternId>.grouped(patterns.shapes.count(), near)),
    anchors: Anchors.new(patterns, kinds),
    plain: kinds.plain,
    patterns,
  }
}

// A grid's items in reading order, with each one's column in a shapeless group. `anchors` has the
// rare ingredients that accept any of them, some more than once.
pub data Arrangement {
  items: [Profile],
  repeats: [u8],
  anchors: [Id],
  tally: Tally,
  plain_count: u8,
}

// Counts another item of a kind, and returns how many came before it.
inline fn count_repeat(edit counts: [u8; max_kinds], kind: Kind) -> u8 {
  replace(edit counts[kind], counts[kind] + u8(Int(counts[kind] < max_repeats)))
}

// Runs a search on a small grid's items, without allocating. It returns none if one of them is in
// too many classes for that.
pub inline fn Index.arrange_frame<T: Owned>(
  self,
  frame: Frame,
  count: Int,
  search: fn(Arrangement) -> T,
) -> T? {
  var items = [Profile {}; frame_size], repeats = [u8(0); frame_size], tally = Tally {}
  var anchors = [nothing; frame_size * (1 + class_lanes)], anchor_count = 0
  var counts = [u8(0); max_kinds], recent = [nothing; 8], rest = u64(frame.filled)
  for at in 0..count {
    item = @profile_of(frame.items[rest.trailing_zeros()])
    rest &= rest -% 1
    if item.rare_count > class_lanes { return none }
    items[at] = item
    repeats[at] = count_repeat(edit counts, item.kind)
    tally.add(item.marks)

    // Writing them all, and then keeping those that count, saves unpredictable branches.
    is_new = replace(edit recent[item.id % 8], item.id) != item.id
    anchors[anchor_count] = item.id
    anchor_count += Int(is_new)
    anchors[anchor_count..anchor_count + class_lanes].copy_from(@profiles.first_classes(item))
    anchor_count += Int(is_new) * item.rare_count
  }

  search(Arrangement {
    items: items[..count],
    repeats: repeats[..count],
    anchors: anchors[..anchor_count],
    tally,
    plain_count: counts[@plain],
  })
}

// Runs a search on any items.
pub inline fn Index.arrange<T: Owned>(self, placed: [Item], search: fn(Arrangement) -> T) -> T {
  items = placed.map(item => @profile_of(item))
  var counts = [u8(0); max_kinds], recent = [nothing; 8], anchors = List<Id>(), tally = Tally {}
  repeats = items.map(item => count_repeat(edit counts, item.kind))
  for item in items {
    tally.add(item.marks)
    if replace(edit recent[item.id % 8], item.id) == item.id { continue }
    anchors.push(item.id)
    anchors.extend(@profiles.rare_classes(item))
  }

  search(Arrangement { items, repeats, anchors, tally, plain_count: counts[@plain] })
}

inline fn Index.profile_of(self, item: Item) -> Profile {
  @profiles.of(@patterns.numbering.id_of(item))
}
