// Merges the candidates of all a grid's neighbors, so that they come best first.

import ./finders { Finder, Indexed, Sifted }
import ./groups { Cursor }
import ./neighbors { Neighbor, max_frame_neighbors }
import ./patterns { Patterns }
import ./records { PatternId, no_pattern }
import ./shapes { no_shape }
import ./shortlist { Collector, Query }
import ./sieve_choice { should_sift_hints }

// Offers each pattern that might be one item away, with a neighbor that has its shape, until the
// collector has enough. A pattern may come several times in a row.
pub inline fn offer_candidates<C: Collector>(
  query: Query,
  neighbors: [Neighbor],
  edit collector: C,
) {
  proved require identical(collector.asked(), query) and query.has_all(neighbors)

  claim identical(collector.asked(), query)

  // Only a large grid's sources may need an allocation.
  unused = Source { cursor: Cursor.new(no_shape), neighbor_at: 0, next: 0 }
  var few = [unused; max_frame_neighbors], many = List<Source>()
  if neighbors.size > few.size { many.grow_to(neighbors.size, unused) }
  edit sources = if many.is_empty() { few[..] } else { many[..] }

  (index, placed) = (query.index, query.placed)
  if index.sieve is some(sieve) and should_sift_hints(index.anchors, sieve, placed, neighbors) {
    codes = index.codes_of(sieve, placed.items)
    merge(query, Sifted { sieve, codes }, neighbors, edit sources, edit collector)
  } else {
    merge(query, Indexed { index, placed }, neighbors, edit sources, edit collector)
  }
}

// The search of one neighbor's group, with that neighbor's position and its next candidate.
type Source { cursor: Cursor, neighbor_at: u32, next: PatternId }

spec fn Source.is_of(self, patterns: Patterns, neighbors: [Neighbor]) -> Bool {
  neighbors.get(@neighbor_at)?.shape == @cursor.shape
    and (@next == no_pattern or (patterns.has(@next) and patterns.shape_of(@next) == @cursor.shape))
}

// `sources` is scratch space, with room for each neighbor's.
inline fn merge<F: Finder, C: Collector>(
  query: Query,
  finder: F,
  neighbors: [Neighbor],
  edit sources: [Source],
  edit collector: C,
) {
  proved require identical(collector.asked(), query) and query.has_all(neighbors)
  proved require identical(finder.patterns(), query.index.patterns)

  claim identical(collector.asked(), query)

  var extras = finder.extras(neighbors), live = 0
  for at, neighbor in neighbors {
    invariant 0 <= live <= sources.size
      and every source in sources[..live] { source.is_of(query.index.patterns, neighbors) }

    if not finder.may_find(neighbor) { continue }
    var cursor = Cursor.new(neighbor.shape)
    next = finder.next(edit cursor, neighbor)
    sources[live] = Source { cursor, neighbor_at: u32(at), next }
    live += Int(next != no_pattern)
  }

  loop {
    invariant every source in sources[..live] { source.is_of(query.index.patterns, neighbors) }
    invariant every pattern in extras { query.index.patterns.is_start(pattern) }

    // Finds the source with the best candidate, and how far it can go before another has a better.
    var lead = 0, best = no_pattern, second = no_pattern
    for at, source in sources[..live] {
      invariant best == no_pattern or 0 <= lead < live

      lead = if source.next < best { at } else { lead }
      (best, second) = (min(best, source.next), min(second, max(best, source.next)))
    }

    while extras.last() is some(pattern) and pattern <= best {
      if not offer_extra(query, pattern, neighbors, edit collector) { return }
      extras.pop()
    }

    if best == no_pattern { return }

    last = min(second, extras.last() else (no_pattern - 1))
    edit source = sources[lead]
    neighbor = neighbors[source.neighbor_at]
    while source.next <= last {
      invariant source.is_of(query.index.patterns, neighbors)
        and source.cursor.shape == neighbor.shape

      if not collector.offer(source.next, neighbor) { return }
      source.next = finder.next(edit source.cursor, neighbor)
    }
  }
}

// Offers a pattern with each neighbor that has its shape, and returns false if the collector does.
inline fn offer_extra<C: Collector>(
  query: Query,
  pattern: PatternId,
  neighbors: [Neighbor],
  edit collector: C,
) -> Bool {
  proved require identical(collector.asked(), query) and query.has_all(neighbors)
  proved require query.index.patterns.is_start(pattern)

  claim identical(collector.asked(), query)

  shape = query.index.patterns.shape(pattern)
  for neighbor in neighbors {
    if neighbor.shape != shape { continue }
    if not collector.offer(pattern, neighbor) { return false }
    if not neighbor.has_gap() { break }
  }

  true
}
