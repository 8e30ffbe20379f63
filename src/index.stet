// The patterns with their indexes, and a grid's items in the form that those are searched by.

import ./anchors { Anchors, Tally }
import ./bitsets { Bitsets, max_repeats }
import ./grid { Frame, Item, frame_size }
import ./groups { are_grouped, by_shape }
import ./ingredients { Ingredient }
import ./kinds { Kind, Kinds, max_kinds }
import ./lists { Lists }
import ./numbering { Id, nothing }
import ./ones { bits_of, ones }
import ./patterns { Patterns, slots_are_listed }
import ./records { PatternId, no_pattern }
import ./profiles { Profile, Profiles, class_lanes }
import ./recipes { Match }
import ./sieve { CodeSet, Sieve, no_codes }
import ./sieve_choice { needs_sieve }

pub type Index {
  pub readonly patterns: Patterns,
  pub readonly profiles: Profiles,
  // The patterns with no slot that the bitsets are blind to, and those with at most one.
  pub readonly exact: Bitsets,
  pub readonly near: Bitsets,
  pub readonly anchors: Anchors,
  // Where classes overlap in too many ways for the kinds, popular ones are left to the anchors. A
  // grid that would have many candidates there is looked up in this instead.
  pub readonly sieve: Sieve?,
  pub readonly plain: Kind,
  // The best pattern for each item when it's alone on the grid.
  pub readonly alone: List<PatternId>,
  pub readonly swaps: List<Swap>,
  pub readonly kinds: ProofOnly<Kinds>,
}
  // All the parts are for the same patterns and kinds.
  claim @kinds.are_for(@patterns.numbering) and @plain == @kinds.plain
  claim identical(@profiles.numbering, @patterns.numbering) and identical(@profiles.kinds, @kinds)
  claim identical(@exact.patterns, @patterns) and identical(@exact.kinds, @kinds)
  claim identical(@near.patterns, @patterns)
  claim identical(@anchors.patterns, @patterns) and identical(@anchors.kinds, @kinds)
  claim @sieve is not some(sieve) or identical(sieve.patterns, @patterns)
  // No pattern is left out.
  claim every pattern: PatternId {
    if @patterns.has(pattern) {
      @anchors.cover(pattern)
        and (has_blind_slot(@patterns, @kinds, pattern)
          or @exact.members_of(@patterns.shape_of(pattern)).has(pattern))
    }
  }
  claim every swap in @swaps { swap.is_of(@patterns) }
  claim every item, best in @alone { is_best_alone(@patterns, item, best) }

pub spec fn has_blind_slot(patterns: Patterns, kinds: Kinds, pattern: PatternId) -> Bool {
  any id in patterns.slots_of(pattern) { kinds.is_blind(id) }
}

pub spec fn is_best_alone(patterns: Patterns, item: Int, best: PatternId) -> Bool {
  opaque

  (best == no_pattern or takes_alone(patterns, best, item)) and every pattern: PatternId {
    if takes_alone(patterns, pattern, item) { best <= pattern }
  }
}

pub spec fn takes_alone(patterns: Patterns, pattern: PatternId, item: Int) -> Bool {
  0 <= item <= u32.max_value()
    and patterns.has(pattern)
    and patterns.slots_of(pattern) is [id]
    and patterns.numbering.has_member(id, u32(item))
}

// A shapeless pattern with one ingredient, which any lone item can be swapped for. Those are most
// of all hints, so all that they need is kept together, in order.
pub data Swap { pattern: PatternId, id: Id, made: Match, ingredient: Ingredient }

pub spec fn Swap.is_of(self, patterns: Patterns) -> Bool {
  opaque

  patterns.records.all.get(@pattern) is some(record)
    and record.made == @made
    and patterns.shapes.has_shapeless(record.shape)
    and patterns.slots_of(@pattern) == [@id]
    and patterns.numbering.original(@id) == @ingredient
}

pub fn Index.new(take patterns: Patterns) -> Index {
  claim identical(result.patterns, patterns)

  accepted_as = patterns.numbering.accepted_as()
  kinds = Kinds.new(patterns.numbering, patterns.uses, accepted_as)
  (exact, near) = sort_by_blindness(patterns, kinds)
  (single, swaps) = single_slots(patterns)
  anchors = Anchors.new(patterns, kinds)
  Index {
    profiles: Profiles.new(patterns.numbering, kinds, accepted_as),
    exact: Bitsets.new(patterns, kinds, exact),
    near: Bitsets.new(patterns, kinds, near),
    sieve: if needs_sieve(anchors, kinds, accepted_as) { Sieve.new(patterns) } else { none },
    anchors,
    plain: kinds.plain,
    alone: List.filled_by(
      single.size,
      item => best_alone(patterns, single, accepted_as, u32(item)),
    ),
    swaps,
    kinds: proof_only(kinds),
    patterns,
  }
}

// Groups the patterns with no blind slot, and those with at most one.
fn sort_by_blindness(patterns: Patterns, kinds: Kinds) -> (Lists<PatternId>, Lists<PatternId>) {
  claim are_grouped(result.0, patterns) and are_grouped(result.1, patterns)
  claim every pattern: PatternId {
    if patterns.has(pattern) {
      has_blind_slot(patterns, kinds, pattern)
        or result.0.list(patterns.shape_of(pattern)).has(pattern)
    }
  }

  is_blind = List.filled_by(patterns.numbering.count(), id => kinds.is_blind_to(u32(id)))
  (
    by_shape(patterns, slots => not slots.any(id => is_blind[id])),
    by_shape(patterns, slots => slots.count(id => is_blind[id]) <= 1),
  )
}

// For each ingredient, this has the best pattern before `end` that asks for nothing else.
spec fn are_singles(single: [PatternId], patterns: Patterns, end: Int) -> Bool {
  single.size == patterns.numbering.count()
    and (every id, best in single {
      best == no_pattern
        or (patterns.has(best) and patterns.slots_of(best) is [only] and only == id)
    })
    and every pattern: PatternId {
      if pattern < end and patterns.has(pattern) and patterns.slots_of(pattern) is [id] {
        single.get(id) is some(best) and best <= pattern
      }
    }
}

// Returns each ingredient's best pattern among those with one slot, and all the shapeless ones.
fn single_slots(patterns: Patterns) -> (List<PatternId>, List<Swap>) {
  claim are_singles(result.0, patterns, patterns.end())
  claim every swap in result.1 { swap.is_of(patterns) }

  var single = List.filled(patterns.numbering.count(), no_pattern), swaps = List<Swap>()
  for (pattern, shape, slots) in patterns.walk() {
    invariant are_singles(single, patterns, _rest.upcoming)

    proof slots_are_listed(patterns, pattern)
    if slots is [id] {
      single[id] = min(single[id], pattern)
      ingredient = patterns.numbering.originals[id]
      if patterns.shapes.is_shapeless(shape) {
        swaps.push(Swap { pattern, id, made: patterns.made_by(pattern), ingredient })
      }
    }
  }

  (single, swaps)
}

fn best_alone(
  patterns: Patterns,
  single: [PatternId],
  accepted_as: Lists<Id>,
  item: Id,
) -> PatternId {
  proved require are_singles(single, patterns, patterns.end())
    and patterns.numbering.is_turned_around(accepted_as)

  claim is_best_alone(patterns, item, result)

  var best = no_pattern
  ids = accepted_as.at(item)
  for at, id in ids {
    invariant best == no_pattern or takes_alone(patterns, best, item)
    invariant every done in ids[..at] { single.get(done) is some(other) and best <= other }

    best = min(best, single[id])
  }

  best
}

// An item on a grid. `repeats` is its column in a shapeless group.
pub data Placed { item: Profile = Profile {}, kind: Kind = 0, repeats: u8 = 0 }

// A grid's items in reading order. `anchors` has the rare ingredients that accept any of them, some
// more than once.
pub data Arrangement { items: [Placed], anchors: [Id], tally: Tally, plain_count: u8 }

pub spec fn ids_of(items: [Placed]) -> [Id] {
  opaque

  claim result.size == items.size and every at, placed in items { result[at] == placed.item.id }

  items.map(placed => placed.item.id)
}

// All that the arrangement says of its items is true, and it leaves out no mark and no anchor.
pub spec fn Index.has_arranged(self, placed: Arrangement) -> Bool {
  @are_placed(placed.items, placed.tally)
    and placed.plain_count <= kind_count(placed.items, @plain)
    and every item in placed.items { @has_anchors(placed.anchors, item.item.id) }
}

pub spec fn Index.are_placed(self, items: [Placed], tally: Tally) -> Bool {
  every at, placed in items {
    @profiles.has(placed.item)
      and placed.kind == @kinds.kind_of(placed.item.id)
      and placed.repeats <= min(kind_count(items[..at], placed.kind), max_repeats)
      and @has_marks(tally, placed.item.id)
  }
}

pub spec fn kind_count(items: [Placed], kind: Kind) -> Int {
  items.count(placed => placed.kind == kind)
}

pub spec fn Index.has_marks(self, tally: Tally, item: Id) -> Bool {
  every id: Id {
    if @patterns.numbering.has_member(id, item) { has_bit(tally.once, @kinds.mark_of(id)) }
  }
}

pub spec fn Index.has_anchors(self, anchors: [Id], item: Id) -> Bool {
  every id: Id {
    if @patterns.numbering.has_member(id, item) and @kinds.is_rare(id) and @kinds.is_rare(item) {
      anchors.has(id)
    }
  }
}

// What's known of the items so far. `recent` has some whose anchors are already listed.
type Census {
  counts: [u8; max_kinds] = [0; max_kinds],
  recent: [Id; 8] = [nothing; 8],
  tally: Tally = Tally {},
}

spec fn Census.is_of(self, index: Index, items: [Placed]) -> Bool {
  index.are_placed(items, @tally)
    and every kind: Kind { @counts[kind] <= min(kind_count(items, kind), max_repeats) }
}

spec fn Census.has_anchors(self, index: Index, items: [Placed], anchors: [Id]) -> Bool {
  (every placed in items { index.has_anchors(anchors, placed.item.id) })
    and every id in @recent { index.has_anchors(anchors, id) }
}

inline fn Census.add(
  edit self,
  index: Index,
  item: Profile,
  earlier: ProofOnly<List<Placed>>,
) -> Placed {
  proved require @is_of(index, earlier) and index.profiles.has(item)

  claim result.item == item and @is_of(index, earlier + [result]) and @recent == old @recent

  (kind, marks) = index.profiles.summary(item)
  @tally.add(marks)
  repeats = replace(edit @counts[kind], @counts[kind] + u8(Int(@counts[kind] < max_repeats)))
  placed = Placed { item, kind, repeats }
  placed
}

// The arrangement is true, and is of these items.
pub spec fn Index.is_arranged(self, placed: Arrangement, items: [Item]) -> Bool {
  @has_arranged(placed) and @patterns.numbering.are_ids_of(ids_of(placed.items), items)
}

// Tests a grid's items against ingredients.
pub type Tester { pub readonly index: read Index, pub readonly placed: read Arrangement }
  claim @index.has_arranged(@placed)

pub inline fn Tester.new(index: Index, placed: Arrangement) -> Tester {
  proved require index.has_arranged(placed)

  Tester { index, placed }
}

// Returns whether the item at this position will do for the ingredient.
pub inline fn Tester.takes(self, id: Id, at: Int) -> Bool {
  require 0 <= at < @placed.items.size

  claim if id != nothing {
    result == @index.patterns.numbering.has_member(id, ids_of(@placed.items)[at])
  }

  claim never panics
  claim terminates

  @index.profiles.accepts(id, @placed.items[at].item)
}

// Holds a small grid's arrangement, and needs no allocation.
pub type Tray {
  items: [Placed; frame_size] = [Placed {}; frame_size],
  anchors: [Id; tray_anchors] = [nothing; tray_anchors],
  count: Size = 0,
  anchor_count: Size = 0,
  tally: Tally = Tally {},
  plain_count: u8 = 0,
} where count <= frame_size and anchor_count <= tray_anchors

const tray_anchors = frame_size * (1 + class_lanes)

pub inline fn Tray.new() -> Tray { Tray {} }

pub inline fn Tray.placed(self) -> Arrangement {
  Arrangement {
    items: @items[..@count],
    anchors: @anchors[..@anchor_count],
    tally: @tally,
    plain_count: @plain_count,
  }
}

// Returns false if one of the items is in too many classes for a tray.
pub inline fn Index.arrange_frame(self, frame: Frame, edit tray: Tray) -> Bool {
  claim if result { @is_arranged(tray.placed(), frame.item_list()) }

  var census = Census {}, anchor_count = 0, count = 0
  for cell in ones(frame.filled) {
    invariant 0 <= count <= frame.item_list().size
      and _rest.remaining() == bits_of(frame.filled)[count..]
      and 0 <= anchor_count <= tray_anchors
    invariant every at in 0..count {
      tray.items[at].item.id == @patterns.numbering.id_of(frame.item_list()[at])
    }

    invariant census.is_of(self, tray.items[..count])
      and census.has_anchors(self, tray.items[..count], tray.anchors[..anchor_count])

    item = @profile_of(frame.items[cell])
    rare_count = @profiles.rare_count(item)
    if rare_count > 1 + class_lanes { return false }
    spec (earlier, listed) = (tray.items[..count], tray.anchors[..anchor_count])
    tray.items[count] = census.add(self, item, proof_only(earlier))
    count += 1
    prove tray.items[..count] == earlier + [tray.items[count - 1]]

    // Writing them all, and then keeping those that count, saves unpredictable branches.
    is_new = replace(edit census.recent[item.id % 8], item.id) != item.id
    tray.anchors[anchor_count] = item.id
    tray.anchors[anchor_count + 1..anchor_count + 1 + class_lanes].copy_from(
      @profiles.first_classes(item)
    )
    anchor_count += Int(is_new) * rare_count
    prove tray.anchors[..anchor_count]
      == if is_new and rare_count > 0 {
        listed + [item.id] + @profiles.rare_of(item)
      } else {
        listed
      }
  }

  (tray.count, tray.anchor_count) = (count, anchor_count)
  (tray.tally, tray.plain_count) = (census.tally, census.counts[@plain])
  true
}

// Holds any arrangement.
pub type Crate { items: List<Placed>, anchors: List<Id>, tally: Tally, plain_count: u8 }

pub inline fn Crate.placed(self) -> Arrangement {
  Arrangement { items: @items, anchors: @anchors, tally: @tally, plain_count: @plain_count }
}

pub inline fn Index.arrange(self, given: [Item]) -> Crate {
  claim @is_arranged(result.placed(), given)

  var items = List<Placed>(), census = Census {}, anchors = List<Id>()
  items.reserve_exact(given.size)
  anchors.reserve(2 * given.size)
  for count, next in given {
    invariant items.size == count
      and every at in 0..count { items[at].item.id == @patterns.numbering.id_of(given[at]) }
    invariant census.is_of(self, items) and census.has_anchors(self, items, anchors)

    item = @profile_of(next)
    items.push(census.add(self, item, proof_only(items)))
    if @profiles.rare_count(item) > 0
        and replace(edit census.recent[item.id % 8], item.id) != item.id {
      anchors.push(item.id)
      anchors.extend(@profiles.rare_classes(item))
    }
  }

  Crate { items, anchors, tally: census.tally, plain_count: census.counts[@plain] }
}

// Returns, for each item, a sieve's codes for the ingredients that accept it.
pub fn Index.codes_of(self, sieve: Sieve, items: [Placed]) -> List<CodeSet> {
  proved require every placed in items { @profiles.has(placed.item) }

  claim @are_codes_of(result, sieve, items)

  items.map(placed => @codes_for(sieve, placed.item))
}

pub spec fn Index.are_codes_of(self, sets: [CodeSet], sieve: Sieve, items: [Placed]) -> Bool {
  sets.size == items.size and every at, placed in items {
    every id: Id {
      if @patterns.numbering.has_member(id, placed.item.id) { sieve.is_in(sets[at], id) }
    }
  }
}

fn Index.codes_for(self, sieve: Sieve, item: Profile) -> CodeSet {
  claim every id: Id {
    if @profiles.has(item) and @patterns.numbering.has_member(id, item.id) {
      sieve.is_in(result, id)
    }
  }

  var set = no_codes
  sieve.add_codes(edit set, [item.id])
  sieve.add_codes(edit set, @profiles.classes(item))
  set
}

inline fn Index.profile_of(self, item: Item) -> Profile {
  claim @profiles.has(result) and result.id == @patterns.numbering.id_of(item)

  @profiles.of(@patterns.numbering.id_of(item))
}
