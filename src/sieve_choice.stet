// Decides when to scan a sieve, and when to go through lists of patterns, such as the anchors'.
//
// Either way finds every pattern that matters. Costs are counted in *tries*, and a try is about the
// time that it takes to test one candidate in full. The numbers here are only rough, which is
// enough, since the two ways take much the same time wherever the choice is close.
// bench/lookups.stet and bench/audits.stet show what changing one does.

import ./anchors { Anchors }
import ./index { Arrangement }
import ./kinds { Kinds }
import ./lists { Lists }
import ./neighbors { Neighbor }
import ./numbering { Id }
import ./shapes { Shape }
import ./sieve { Sieve }

// A sieve is worth its memory if a typical item brings more of the anchors' entries than this.
const max_typical_entries = 300.0

// However few patterns a shape has, a scan needs the items' codes, and reads a whole block.
const tries_to_start_scan = 16

// A block of 512 patterns takes about four tries, since a vector tests 64 slots at once.
const patterns_scanned_per_try = 128

// How many entries of a list a job can go through, for each try that a scan would cost. Rivals are
// each compared in full. A craft rules out many entries by their marks, without trying them. So do
// hints, and their scans are slower too, since a pattern that may miss once takes longer to rule
// out.
table Job | entries_per_try: Int {
  rivals  | 1
  craft   | 2
  hints   | 4
}

// Returns how many entries take a job as long as scanning a shape would.
inline fn Job.break_even(self, sieve: Sieve, shape: Shape) -> Int {
  @entries_per_try * (tries_to_start_scan + sieve.pattern_count(shape) / patterns_scanned_per_try)
}

// `shape` is the grid's own, and `shapeless` is that of the shapeless patterns of its size.
pub inline fn should_sift_craft(
  anchors: Anchors,
  sieve: Sieve,
  placed: Arrangement,
  shape: Shape,
  shapeless: Shape,
) -> Bool {
  placed.anchors.sum(anchor => anchors.match_count(anchor, placed.items.size))
    > Job.craft.break_even(sieve, shape) + Job.craft.break_even(sieve, shapeless)
}

pub fn should_sift_hints(
  anchors: Anchors,
  sieve: Sieve,
  placed: Arrangement,
  neighbors: [Neighbor],
) -> Bool {
  placed.anchors.sum(anchor => anchors.near_count(anchor, placed.items.size))
    > neighbors.sum(neighbor => Job.hints.break_even(sieve, neighbor.shape))
}

// The lists of a pattern's rivals aren't counted beforehand, so they're given up after this many
// steps.
pub fn max_rival_steps(sieve: Sieve, shapes: [Shape]) -> Int {
  shapes.sum(shape => Job.rivals.break_even(sieve, shape))
}

// Returns whether a book should have a sieve for its crafts and hints.
pub fn needs_sieve(anchors: Anchors, kinds: Kinds, accepted_as: Lists<Id>) -> Bool {
  typical_entries(anchors, kinds, accepted_as) > max_typical_entries
}

// Returns how many entries the anchors of a cell's item typically have. That's a root mean square,
// so that one add-on with many classes shows even in a large book.
fn typical_entries(anchors: Anchors, kinds: Kinds, accepted_as: Lists<Id>) -> F64 {
  var squares = 0.0, cell_count = 0.0
  for item, frequency in kinds.frequency {
    ids = accepted_as.at(item)
    if ids.is_empty() { continue }
    cell_count += frequency
    if kinds.is_common[item] { continue }
    squares += frequency * F64(ids.sum(id => anchors.entry_count(id))).powi(2)
  }

  (squares / max(cell_count, 1.0)).sqrt()
}
