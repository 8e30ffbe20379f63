// Finds the hints for a grid that has just one item.
//
// That item can be swapped for the ingredient of any shapeless recipe that has only one, and a
// large book has hundreds of those. So they're read from the index's list of swaps, and not
// searched for.

import ./hints { Hint, are_good }
import ./index { Swap, ids_of }
import ./merge { each_candidate }
import ./neighbors { Neighbor }
import ./records { PatternId, no_pattern }
import ./shortlist { Query, Shortlist }
import ./proofs/steps { Step, mended_pairing_works }

// This may put the neighbors in another order.
pub simd fn hints_for_lone_item(
  query: Query,
  edit neighbors: [Neighbor],
  limit: Size,
) -> List<Hint> {
  proved require query.cells.size == 1
  proved require limit > 0 and every neighbor in neighbors { query.has(neighbor) }

  claim are_good(result, query.index.patterns, query.grid, limit)

  // The swaps' own neighbor goes last, and isn't searched.
  var count = neighbors.size
  if neighbors.find_where(it => it.is_shapeless and it.relation is :same) is some(at) {
    count -= 1
    neighbors.swap(at, count)
  }

  var list = Shortlist.new(limit), swaps: [Swap] = query.index.swaps
  list.reserve(swaps.size + swaps.size / 4)
  each_candidate(query.index, query.placed, neighbors[..count], (pattern, neighbor) => {
    invariant query.is_good(list) and list.limit == limit
    invariant every swap in swaps { swap.is_of(query.index.patterns) }

    if swaps.first() is some(next) and next.pattern < pattern {
      swaps = swaps[add_swaps(query, edit list, swaps, pattern)..]
    }

    query.offer(edit list, pattern, neighbor)
  })

  _ = add_swaps(query, edit list, swaps, no_pattern)
  list.into_hints()
}

// Hints at the swaps that come before `end`, while there's room. Returns how many it went through.
simd fn add_swaps(query: Query, edit list: Shortlist, swaps: [Swap], end: PatternId) -> Int {
  proved require query.cells.size == 1 and query.is_good(list)
  proved require every swap in swaps { swap.is_of(query.index.patterns) }

  claim query.keeps(list, old list)

  (item, cell) = (query.placed.items[0].item, query.cells[0])
  for count, swap in swaps {
    invariant query.keeps(list, old list)

    if swap.pattern >= end or list.is_full() { return count }
    if query.index.profiles.accepts(swap.id, item) { continue }
    proof unfold swap.is_of(query.index.patterns)
    proof mended_pairing_works(
      Step { at: 0, cell, change: :replace(swap.ingredient) },
      Hint {
        recipe: swap.made.recipe,
        product: swap.made.product,
        cell,
        change: :replace(swap.ingredient),
      },
      query.index.patterns,
      swap.pattern,
      query.grid,
      query.cells,
      query.items,
      ids_of(query.placed.items),
      [none],
    )
    list.push(swap.made, cell, :replace(swap.ingredient))
  }

  swaps.size
}
