// Finds the better patterns that share a grid with a pattern.
//
// Listing the conflicts would do that too, but a thousand copies have half a million. Here the
// patterns are added one at a time, so that those which never win can be left out.

import ./item_sets { Stock }
import ./lists { Lists }
import ./numbering { Id }
import ./overlaps { Overlaps, Row }
import ./patterns { Patterns }
import ./records { PatternId }
import ./regions { Demand, Region }

pub fn demand_of(patterns: Patterns, pattern: PatternId) -> Demand {
  shape = patterns.shape(pattern)
  Demand {
    slots: patterns.slots(pattern, patterns.shapes.size(shape)),
    is_shapeless: patterns.shapes.is_shapeless(shape),
  }
}

// The patterns so far that may win some grid.
pub type Contenders {
  patterns: read Patterns,
  overlaps: Overlaps,
  // The ingredients that write each row of `overlaps`, and how often the recipes ask for them.
  writers: Lists<Id>,
  row_uses: List<Int>,
  by_size: Map<Int, List<PatternId>> = Map(),
  by_ingredient: Map<(Int, Id), List<PatternId>> = Map(),
}

pub fn Contenders.new(patterns: Patterns) -> Contenders {
  overlaps = Overlaps.new(patterns.numbering)
  var entries = List<(Row, Id)>(), row_uses = List.filled(overlaps.row_count(), 0)
  for id, count in patterns.uses {
    if count == 0 { continue }
    for row in overlaps.writes.at(id) {
      entries.push((row, u32(id)))
      row_uses[row] += count
    }
  }

  Contenders { patterns, writers: Lists<Id>.grouped(row_uses.size, entries), row_uses, overlaps }
}

// Add patterns in order.
pub fn Contenders.add(edit self, pattern: PatternId) {
  slots = demand_of(@patterns, pattern).slots
  @by_size.get_or_insert(slots.size, []).push(pattern)
  for id in Set.of(slots) {
    @by_ingredient.get_or_insert((slots.size, id), []).push(pattern)
  }
}

// Returns the contenders that share a grid with a pattern, in order. The list ends early at one
// that accepts all of the pattern's grids, since those after it can win none of them.
pub fn Contenders.rivals_of(self, stock: Stock, pattern: PatternId) -> List<PatternId> {
  own = demand_of(@patterns, pattern)
  region = Region.of(stock, own.slots)
  var rivals = List<PatternId>()
  for other in @candidates(own.slots) {
    demand = demand_of(@patterns, other)
    is_any_order = own.is_shapeless or demand.is_shapeless
    if not is_any_order and @patterns.shape(other) != @patterns.shape(pattern) { continue }
    fit = region.fit(Demand { slots: demand.slots, is_shapeless: is_any_order })
    if fit is :misses { continue }
    rivals.push(other)
    if fit is :covers and (demand.is_shapeless or not own.is_shapeless) { break }
  }

  rivals
}

// Returns the contenders of this size that overlap the rarest slot, or all of them if that's
// quicker.
fn Contenders.candidates(self, slots: [Id]) -> List<PatternId> {
  all = @by_size.get(slots.size) else return []
  rarest = slots.min_by(id => @overlapping_uses(id)) else panic("no pattern is empty")
  var found = List<PatternId>(), lookups = 0
  for row in @overlaps.reads.at(rarest) {
    lookups += @writers.at(row).size
    if lookups + found.size > all.size { return all }
    for id in @writers.at(row) {
      found.extend(@by_ingredient.get((slots.size, id)) else continue)
    }
  }

  found.sort()
  found.dedup()
  found
}

fn Contenders.overlapping_uses(self, id: Id) -> Int {
  @overlaps.reads.at(id).sum(row => @row_uses[row])
}
