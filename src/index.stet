// The patterns with their indexes, and a grid's items in the form that those are searched by.

import ./anchors { Anchors, Tally }
import ./bitsets { Bitsets, are_grouped, max_repeats }
import ./grid { Frame, Item, frame_size }
import ./ingredients { Ingredient }
import ./kinds { Kind, Kinds, max_kinds }
import ./lists { Lists, are_rising, group_has, group_is_rising, is_rising }
import ./numbering { Id, nothing }
import ./patterns { Patterns }
import ./records { PatternId, no_pattern }
import ./profiles { Profile, Profiles, class_lanes }
import ./recipes { Match }
import ./shapes { Shape }

pub data Index {
  patterns: Patterns,
  profiles: Profiles,
  // The patterns with no slot that the bitsets are blind to, and those with at most one.
  exact: Bitsets,
  near: Bitsets,
  anchors: Anchors,
  plain: Kind,
  // The best pattern for each item when it's alone on the grid.
  alone: List<PatternId>,
  swaps: List<Swap>,
}

// A shapeless pattern with one ingredient, which any lone item can be swapped for. Those are most
// of all hints, so all that they need is kept together, in order.
pub data Swap { pattern: PatternId, id: Id, made: Match, ingredient: Ingredient }

pub fn Index.new(take patterns: Patterns) -> Index {
  claim identical(result.patterns, patterns)

  accepted_as = patterns.numbering.accepted_as()
  kinds = Kinds.new(patterns.numbering, patterns.uses, accepted_as)
  var exact = List<(Shape, PatternId)>(), near = List<(Shape, PatternId)>()
  var single = List.filled(accepted_as.count(), no_pattern), swaps = List<Swap>()
  var pattern: PatternId = 0
  while pattern < patterns.end() {
    invariant patterns.is_start(pattern)
      and are_entries(exact, patterns)
      and are_entries(near, patterns)
    invariant (every entry in exact { entry.1 < pattern })
      and every entry in near { entry.1 < pattern }

    shape = patterns.shape(pattern)
    slots = patterns.slots(pattern, patterns.shapes.size(shape))
    if slots is [id] {
      single[id] = min(single[id], pattern)
      ingredient = patterns.numbering.originals[id]
      if patterns.shapes.is_shapeless(shape) {
        swaps.push(Swap { pattern, id, made: patterns.made_by(pattern), ingredient })
      }
    }

    blind_count = slots.count(id => kinds.is_blind_to(id))
    if blind_count == 0 { exact.push((shape, pattern)) }
    if blind_count <= 1 { near.push((shape, pattern)) }
    pattern = patterns.records.after(pattern, slots.size)
  }

  Index {
    profiles: Profiles.new(patterns.numbering, kinds, accepted_as),
    exact: Bitsets.new(patterns, kinds, by_shape(patterns, exact)),
    near: Bitsets.new(patterns, kinds, by_shape(patterns, near)),
    anchors: Anchors.new(patterns, kinds),
    plain: kinds.plain,
    alone: List.filled_by(single.size, item => lowest(single, accepted_as.at(item))),
    swaps,
    patterns,
  }
}

// Each entry is a pattern and its shape, and they're in order.
spec fn are_entries(entries: [(Shape, PatternId)], patterns: Patterns) -> Bool {
  are_rising(entries) and every entry in entries {
    patterns.has(entry.1) and patterns.shape_of(entry.1) == entry.0
  }
}

fn by_shape(patterns: Patterns, entries: [(Shape, PatternId)]) -> Lists<PatternId> {
  proved require are_entries(entries, patterns)

  claim are_grouped(result, patterns)
    and every entry in entries { result.list(entry.0).has(entry.1) }

  lists = Lists<PatternId>.grouped(patterns.shapes.count(), entries)
  prove every shape: Shape { is_rising(lists.list(shape)) } by { group_is_rising(entries, shape) }
  prove every shape: Shape {
    every pattern: PatternId {
      lists.list(shape).has(pattern) == entries.has((shape, pattern))
    }
  } by {
    group_has(entries, shape)
  }

  lists
}

fn lowest(patterns: [PatternId], ids: [Id]) -> PatternId {
  var best = no_pattern
  for id in ids { best = min(best, patterns[id]) }
  best
}

// An item on a grid. `repeats` is its column in a shapeless group.
pub data Placed { item: Profile = Profile {}, kind: Kind = 0, repeats: u8 = 0 }

// A grid's items in reading order. `anchors` has the rare ingredients that accept any of them, some
// more than once.
pub data Arrangement { items: [Placed], anchors: [Id], tally: Tally, plain_count: u8 }

// Counts another item of a kind, and returns how many came before it.
inline fn count_repeat(edit counts: [u8; max_kinds], kind: Kind) -> u8 {
  replace(edit counts[kind], counts[kind] + u8(Int(counts[kind] < max_repeats)))
}

// Runs a search on a small grid's items, without allocating. It returns none if one of them is in
// too many classes for that.
pub inline fn Index.arrange_frame<T: Owned>(
  self,
  frame: Frame,
  count: Int,
  search: fn(Arrangement) -> T,
) -> T? {
  var items = [Placed {}; frame_size], tally = Tally {}
  var anchors = [nothing; frame_size * (1 + class_lanes)], anchor_count = 0
  var counts = [u8(0); max_kinds], recent = [nothing; 8], rest = u64(frame.filled)
  for at in 0..count {
    item = @profile_of(frame.items[rest.trailing_zeros()])
    rest &= rest -% 1
    rare_count = @profiles.rare_count(item)
    if rare_count > 1 + class_lanes { return none }
    (kind, marks) = @profiles.summary(item)
    items[at] = Placed { item, kind, repeats: count_repeat(edit counts, kind) }
    tally.add(marks)

    // Writing them all, and then keeping those that count, saves unpredictable branches.
    is_new = replace(edit recent[item.id % 8], item.id) != item.id
    anchors[anchor_count] = item.id
    anchors[anchor_count + 1..anchor_count + 1 + class_lanes].copy_from(
      @profiles.first_classes(item)
    )
    anchor_count += Int(is_new) * rare_count
  }

  search(Arrangement {
    items: items[..count],
    anchors: anchors[..anchor_count],
    tally,
    plain_count: counts[@plain],
  })
}

// Runs a search on any items.
pub inline fn Index.arrange<T: Owned>(self, placed: [Item], search: fn(Arrangement) -> T) -> T {
  var counts = [u8(0); max_kinds], recent = [nothing; 8], anchors = List<Id>(), tally = Tally {}
  anchors.reserve(2 * placed.size)
  items = placed.map(given => {
    item = @profile_of(given)
    (kind, marks) = @profiles.summary(item)
    tally.add(marks)
    if @profiles.rare_count(item) > 0 and replace(edit recent[item.id % 8], item.id) != item.id {
      anchors.push(item.id)
      for class in @profiles.rare_classes(item) { anchors.push(class) }
    }

    Placed { item, kind, repeats: count_repeat(edit counts, kind) }
  })

  search(Arrangement { items, anchors, tally, plain_count: counts[@plain] })
}

inline fn Index.profile_of(self, item: Item) -> Profile {
  @profiles.of(@patterns.numbering.id_of(item))
}
