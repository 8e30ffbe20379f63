// Finds the pairs of recipes that accept the same grid.
//
// Each pattern is looked up in the index as if it were a grid whose cells hold every item that it
// accepts, so most pairs are never compared.

part of book

// Two recipes, by their positions in the list, and a grid that both accept. The winner outranks the
// loser, though a third recipe may outrank both.
pub data Conflict { winner: Size, loser: Size, grid: Grid }

// Returns every conflict once, in order of the winner's position, and then the loser's.
pub fn Book.conflicts(self) -> List<Conflict> {
  var all = List<Conflict>()
  @each_conflict(conflict => all.push(conflict))
  all.sorted_by(conflict => (conflict.winner, conflict.loser))
}

// Visits every conflict once, in no particular order, and stops if `visit` fails. This suits
// recipes that nobody has vetted, since a thousand that are alike have half a million conflicts.
pub fn Book.each_conflict<E>(self, visit: fn(Conflict) fails E) fails E {
  var search = ConflictSearch {}
  for shape, group in @shaped {
    cells = @shapes.cells(u32(shape))

    // Only this group's own patterns are looked up in it, so there's no use in keeping the answers.
    var overlaps = Overlaps.new()
    for position, rank in group.ranks {
      @shaped_rivals(edit search, edit overlaps, group, position, cells)
      @shapeless_rivals(edit search, rank, group.pattern(position), cells)
      for conflict in search.found.take() { visit(conflict) }
    }
  }

  for slot_count, group in @shapeless {
    cells = square_of(slot_count)
    for position, rank in group.ranks {
      @shapeless_rivals(edit search, rank, group.pattern(position), cells, from: position + 1)
      for conflict in search.found.take() { visit(conflict) }
    }
  }
}

type ConflictSearch {
  // The conflicts that haven't been visited yet.
  found: List<Conflict> = [],
  // Mirror images can lead to the same pair again.
  reported: Set<(Rank, Rank)> = Set(),
  shapeless_overlaps: Overlaps = Overlaps.new(),
  common: CommonItems = Map(),
  matching: Matching = Matching.new(),
}

// Comparing two large classes is slow, so each answer is kept.
type CommonItems = Map<(Class, Class), Item?>

// Finds the conflicts between a shaped pattern and those after it in its group.
fn Book.shaped_rivals(
  self,
  edit search: ConflictSearch,
  edit overlaps: Overlaps,
  group: Group,
  position: Int,
  cells: [Cell],
) {
  rank = group.ranks[position]
  if group.ranks.last() == rank { return }

  pattern = group.pattern(position)
  rivals = group.all_passing(
    @rarest_first(pattern),
    (probe, edit found) => overlaps.look_up(@index, pattern[probe.slot], probe, edit found),
    (slot, ingredient) => @common_item(edit search.common, pattern[slot], ingredient) is not none,
  )

  for other in rivals {
    if group.ranks[other] <= rank { continue }
    rival = group.pattern(other)
    items = List.filled_by(pattern.size, slot => {
      @common_item(edit search.common, pattern[slot], rival[slot])
        else panic("the search found an overlap")
    })

    @report(edit search, rank, group.ranks[other], cells, items)
  }
}

// Finds the conflicts between a pattern and the shapeless ones, from a position in their group on.
fn Book.shapeless_rivals(
  self,
  edit search: ConflictSearch,
  rank: Rank,
  pattern: [Ingredient],
  cells: [Cell],
  from: Int = 0,
) {
  group = @shapeless.get(pattern.size) else return
  kinds = Set.of(pattern)

  // A very broad class overlaps nearly every slot, so the plain items have to narrow the search.
  item_rows = @rarest_first(pattern)
    .filter(slot => pattern[slot] is :item(_))
    .map(slot => @index.catalog.lookup(pattern[slot]).rows[..])
  candidates = group.all_passing(
    positions(pattern.size),
    (probe, edit found) => {
      for kind in kinds {
        search.shapeless_overlaps.look_up(@index, kind, probe, edit found)
      }
    },
    (_, ingredient) => kinds.any(
      kind => @common_item(edit search.common, kind, ingredient) is not none
    ),
    Screen { index: @index, items: item_rows, misses: 0 },
  )

  for other in candidates {
    if other < from { continue }
    items = @items_for_both(edit search, pattern, group.pattern(other)) else continue
    @report(edit search, rank, group.ranks[other], cells, items)
  }
}

// Returns an item for each of the pattern's slots, such that the shapeless rival accepts them too.
fn Book.items_for_both(
  self,
  edit search: ConflictSearch,
  pattern: [Ingredient],
  rival: [Ingredient],
) -> List<Item>? {
  count = pattern.size
  common = List.filled_by(
    count * count,
    at => @common_item(edit search.common, pattern[at / count], rival[at % count]),
  )
  paired =
    search.matching.solve(count, count, (slot, other) => common[slot * count + other] is not none)
  if paired < count { return none }

  List.filled_by(count, slot => {
    other = search.matching.item_of[slot] else panic("every slot was paired")
    common[slot * count + other] else panic("paired slots have an item in common")
  })
}

fn Book.common_item(self, edit known: CommonItems, a: Ingredient, b: Ingredient) -> Item? {
  (:class(first), :class(second)) = (a, b) else return @classes.common_item(a, b)
  known.get_or_insert_by((first, second), () => @classes.common_item(a, b))
}

fn Book.report(self, edit search: ConflictSearch, a: Rank, b: Rank, cells: [Cell], items: [Item]) {
  (winner, loser) = (min(a, b), max(a, b))
  if not search.reported.add((winner, loser)) { return }
  search.found.push(Conflict {
    winner: @by_rank[winner].recipe,
    loser: @by_rank[loser].recipe,
    grid: smallest_grid(cells, items),
  })
}

// Lays out a shapeless example in a square, so that it fits any square grid that has room for it.
fn square_of(count: Int) -> List<Cell> {
  side = (count - 1).isqrt() + 1
  List.filled_by(count, at => Cell { x: at % side, y: at / side })
}
