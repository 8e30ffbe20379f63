// Finds the hints for a grid that has just one item.
//
// That item can be swapped for the ingredient of any shapeless recipe that has only one, and a
// large book has hundreds of those. So they're read from the index's list of swaps, and not
// searched for.

import ./hints { Change, Hint, are_good }
import ./index { Swap, ids_of }
import ./merge { offer_candidates }
import ./neighbors { Neighbor }
import ./records { PatternId, no_pattern }
import ./shortlist { Collector, Query, Shortlist }
import ./proofs/steps { Step, mended_pairing_works, works }

// This may put the neighbors in another order.
pub simd fn hints_for_lone_item(query: Query, edit neighbors: [Neighbor]) -> List<Hint> {
  proved require query.cells.size == 1 and query.has_all(neighbors)

  claim are_good(result, query.index.patterns, query.grid, query.limit)

  // The swaps' own neighbor goes last, and isn't searched.
  var count = neighbors.size
  if neighbors.find_where(it => it.is_shapeless and it.relation is :same) is some(at) {
    count -= 1
    neighbors.swap(at, count)
  }

  swaps = query.index.swaps
  var list = Shortlist.new(query)
  list.reserve(swaps.size + swaps.size / 4)
  var swapper = Swapper { list, swaps }
  offer_candidates(query, neighbors[..count], edit swapper)
  swapper.add_swaps(no_pattern)
  swapper.list.into_hints()
}

// Puts the swaps in their places among the other hints. `swaps` has those that are still to come.
type Swapper { list: Shortlist, swaps: [Swap] }
  claim @list.query.cells.size == 1
  claim every swap in @swaps { swap.is_of(@list.query.index.patterns) }

Swapper is Collector {
  spec fn asked(self) -> Query { @list.query }

  inline fn offer(edit self, pattern: PatternId, neighbor: Neighbor) -> Bool {
    if @swaps.first() is some(next) and next.pattern < pattern { @add_swaps(pattern) }
    @list.offer(pattern, neighbor)
  }
}

// Hints at the swaps that come before `end`, while there's room.
inline fn Swapper.add_swaps(edit self, end: PatternId) {
  claim identical(@list.query, (old @list).query)

  (query, rest) = (@list.query, @swaps)
  (item, cell) = (query.placed.items[0].item, query.cells[0])
  var count = 0
  for swap in rest {
    if swap.pattern >= end or @list.is_full() { break }
    count += 1
    if query.index.profiles.accepts(swap.id, item) { continue }
    proof swap_works(query, swap)
    @list.push(swap.made, cell, :replace(swap.ingredient))
  }

  @swaps = rest[count..]
}

proof fn swap_works(query: Query, swap: Swap) {
  require query.cells.size == 1, swap.is_of(query.index.patterns)

  (patterns, cell, change) = (query.index.patterns, query.cells[0], Change.replace(swap.ingredient))
  hint = Hint { recipe: swap.made.recipe, product: swap.made.product, cell, change }

  claim works(hint, patterns, query.grid)

  (step, ids) = (Step { at: 0, cell, change }, ids_of(query.placed.items))
  mended_pairing_works(
    step,
    hint,
    patterns,
    swap.pattern,
    query.grid,
    query.cells,
    query.items,
    ids,
    [none],
  )
}
