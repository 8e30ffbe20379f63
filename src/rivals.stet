// Finds the better patterns that share a grid with a pattern.
//
// Listing the conflicts would do that too, but a thousand copies have half a million. Here the
// patterns are added one at a time, so that those which never win can be left out.

import ./groups { Cursor }
import ./item_sets { Stock }
import ./lists { Lists }
import ./numbering { Id }
import ./overlaps { Overlaps, Row }
import ./patterns { Patterns }
import ./records { PatternId }
import ./regions { Demand, Region }
import ./shapes { Shape }
import ./sieve { CodeSet, Probe, Sieve }
import ./sieve_choice { max_rival_steps }

pub fn demand_of(patterns: Patterns, pattern: PatternId) -> Demand {
  shape = patterns.shape(pattern)
  Demand {
    slots: patterns.slots(pattern, patterns.shapes.size(shape)),
    is_shapeless: patterns.shapes.is_shapeless(shape),
  }
}

// The patterns so far that may win some grid.
pub type Contenders {
  patterns: read Patterns,
  overlaps: Overlaps,
  // The ingredients that write each row of `overlaps`, and how often the recipes ask for them.
  writers: Lists<Id>,
  row_uses: List<Int>,
  by_size: Map<Int, List<PatternId>> = Map(),
  by_ingredient: Map<(Int, Id), List<PatternId>> = Map(),
  // A pattern with no rare ingredient is looked up in the sieve, which has the losers too.
  sieve: Sieve,
  is_contender: List<Bool>,
  shapes_by_size: Map<Int, Set<Shape>> = Map(),
  // For each ingredient, the codes of those that it has an item in common with.
  overlapping_codes: List<CodeSet>,
}

pub fn Contenders.new(patterns: Patterns) -> Contenders {
  overlaps = Overlaps.new(patterns.numbering)
  var entries = List<(Row, Id)>(), row_uses = List.filled(overlaps.row_count(), 0)
  for id, count in patterns.uses {
    if count == 0 { continue }
    for row in overlaps.writes.at(id) {
      entries.push((row, u32(id)))
      row_uses[row] += count
    }
  }

  sieve = Sieve.new(patterns)
  Contenders {
    patterns,
    writers: Lists<Id>.grouped(row_uses.size, entries),
    row_uses,
    overlaps,
    is_contender: List.filled(patterns.end(), false),
    overlapping_codes: sieve.overlapping_codes(patterns.numbering),
    sieve,
  }
}

// Add patterns in order.
pub fn Contenders.add(edit self, pattern: PatternId) {
  slots = demand_of(@patterns, pattern).slots
  @is_contender[pattern] = true
  @shapes_by_size.get_or_insert(slots.size, Set()).add(@patterns.shape(pattern))
  @by_size.get_or_insert(slots.size, []).push(pattern)
  for id in Set.of(slots) {
    @by_ingredient.get_or_insert((slots.size, id), []).push(pattern)
  }
}

// The contenders that share a grid with a pattern, in order. The list ends early at one that
// accepts all of the pattern's grids, since those after it can win none of them. Then the pattern
// is covered.
pub data Rivals { patterns: List<PatternId>, is_covered: Bool }

pub fn Contenders.rivals_of(self, stock: Stock, pattern: PatternId) -> Rivals {
  own = demand_of(@patterns, pattern)
  region = Region.of(stock, own.slots)
  var comparison = Comparison { patterns: @patterns, pattern, region, last: pattern }
  shapes: List<Shape> = if own.is_shapeless {
    @shapes_by_size.get(own.slots.size)?.keys() else []
  } else {
    [@patterns.shape(pattern), @patterns.shapes.shapeless(own.slots.size)]
  }

  if @candidates(own.slots, max_rival_steps(@sieve, shapes)) is some(listed) {
    for other in listed {
      if other < comparison.last { comparison.add(other) }
    }
  } else {
    sets = own.slots.map(id => @overlapping_codes[id])
    for shape in shapes {
      is_any_order = own.is_shapeless or @patterns.shapes.is_shapeless(shape)
      @sift(edit comparison, shape, Probe { sets, is_any_order })
    }
  }

  Rivals {
    patterns: comparison.found.filter(rival => rival <= comparison.last).sorted(),
    is_covered: comparison.last != pattern,
  }
}

// Compares a pattern with others, and keeps those that are its rivals. `last` is the best rival so
// far that covers the pattern, or else the pattern itself.
type Comparison {
  patterns: read Patterns,
  pattern: PatternId,
  region: Region,
  last: PatternId,
  found: List<PatternId> = [],
}

fn Comparison.add(edit self, other: PatternId) {
  (own, demand) = (demand_of(@patterns, @pattern), demand_of(@patterns, other))
  is_any_order = own.is_shapeless or demand.is_shapeless
  if not is_any_order and @patterns.shape(other) != @patterns.shape(@pattern) { return }
  fit = @region.fit(Demand { slots: demand.slots, is_shapeless: is_any_order })
  if fit is :misses { return }
  @found.push(other)
  if fit is :covers and (demand.is_shapeless or not own.is_shapeless) { @last = other }
}

fn Contenders.sift(self, edit comparison: Comparison, shape: Shape, probe: Probe) {
  var cursor = Cursor.new(shape)
  loop {
    other = @sieve.next(edit cursor, probe, comparison.last)
    if other == comparison.last { return }
    if @is_contender[other] { comparison.add(other) }
  }
}

// Returns the contenders of this size that overlap the rarest slot, or all of them if that's
// quicker. It returns none if either would take more than `limit` steps.
fn Contenders.candidates(self, slots: [Id], limit: Int) -> List<PatternId>? {
  all = @by_size.get(slots.size) else return []
  rarest = slots.min_by(id => @overlapping_uses(id)) else panic("no pattern is empty")
  var found = List<PatternId>(), steps = 0
  for row in @overlaps.reads.at(rarest) {
    for id in @writers.at(row) {
      users = @by_ingredient.get((slots.size, id))
      steps += 1 + (users?.size else 0)
      if steps > min(all.size, limit) {
        return if all.size <= limit { all } else { none }
      }

      found.extend(users else continue)
    }
  }

  found.sort()
  found.dedup()
  found
}

fn Contenders.overlapping_uses(self, id: Id) -> Int {
  @overlaps.reads.at(id).sum(row => @row_uses[row])
}
