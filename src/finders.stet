// The two ways to find candidates for hints: in the bitsets and the anchors, or in the sieve.

import ./anchors { ShapeFilter }
import ./bitsets { column_count, row_for }
import ./groups { Cursor }
import ./index { Arrangement, Index }
import ./neighbors { Neighbor }
import ./patterns { Patterns }
import ./records { PatternId, no_pattern }
import ./sieve { CodeSet, Probe, Sieve, all_codes }

pub trait Finder {
  // Its candidates are among these.
  spec patterns(self) -> Patterns

  // Returns the candidates that the cursors might miss, best last.
  extras(self, neighbors: [Neighbor]) -> List<PatternId>
    claim every pattern in result { @patterns().is_start(pattern) }

  // Returns false if it's plain that a cursor would find nothing.
  may_find(self, neighbor: Neighbor) -> Bool

  // Takes a neighbor's next candidate, or returns `no_pattern`.
  next(self, edit cursor: Cursor, neighbor: Neighbor) -> PatternId
    claim cursor.shape == old cursor.shape
    claim result == no_pattern
      or (@patterns().has(result) and @patterns().shape_of(result) == cursor.shape)
}

// Its cursors read the bitsets, and its extras come from the anchors.
pub data Indexed { index: read Index, placed: read Arrangement }

pub Indexed is Finder {
  spec fn patterns(self) -> Patterns { @index.patterns }

  inline fn extras(self, neighbors: [Neighbor]) -> List<PatternId> {
    item_count = @placed.items.size
    var shapes = ShapeFilter.new(), found = List<PatternId>()
    for anchor in @placed.anchors { @index.anchors.prefetch_near(anchor, item_count) }
    for neighbor in neighbors { shapes.add(neighbor.shape) }
    for anchor in @placed.anchors {
      invariant every other in found { @index.patterns.is_start(other) }

      @index.anchors.each_near(anchor, item_count, @placed.tally, shapes, pattern => {
        @index.patterns.prefetch(pattern)
        found.push(pattern)
      })
    }

    found.sort_with((a, b) => a > b)
    found
  }

  inline fn may_find(self, neighbor: Neighbor) -> Bool {
    taken_off = Int(neighbor.relation is not :larger)
    @index.near.has_room(neighbor.shape, @placed.plain_count - taken_off)
  }

  inline fn next(self, edit cursor: Cursor, neighbor: Neighbor) -> PatternId {
    if cursor.is_drained() { @search(edit cursor, neighbor) }
    found = @index.near.pop(edit cursor)
    @index.patterns.prefetch(found)
    found
  }
}

simd fn Indexed.search(self, edit cursor: Cursor, neighbor: Neighbor) {
  claim cursor.shape == old cursor.shape

  (near, items) = (@index.near, @placed.items)
  size = items.size + neighbor.relation.growth()
  if neighbor.is_shapeless {
    columns = column_count(size, is_shapeless: true)
    near.search<8>(edit cursor, items.size, Int(neighbor.relation is not :larger), true, at => {
      row_for(items[at].kind, items[at].repeats, columns)
    })
  } else if neighbor.relation is :same {
    near.search<8>(edit cursor, items.size, 1, false, at => row_for(items[at].kind, at, items.size))
  } else {
    // After the gap, a smaller shape skips an item, and a larger one skips a slot.
    (gap, extra) = (neighbor.gap.items_before, Int(neighbor.relation is :smaller))
    near.search<4>(edit cursor, items.size - extra, 0, false, at => {
      is_after = Int(at >= gap)
      row_for(items[at + (is_after & extra)].kind, at + (is_after & ~extra), size)
    })
  }
}

// `codes` has a set for each item. The sieve has every pattern, so there are no extras.
pub data Sifted { sieve: read Sieve, codes: [CodeSet] }

pub Sifted is Finder {
  spec fn patterns(self) -> Patterns { @sieve.patterns }

  fn extras(self, _neighbors: [Neighbor]) -> List<PatternId> { [] }

  fn may_find(self, _neighbor: Neighbor) -> Bool { true }

  fn next(self, edit cursor: Cursor, neighbor: Neighbor) -> PatternId {
    var sets = @codes.list()
    if neighbor.has_gap() {
      at = neighbor.gap.items_before
      if neighbor.relation is :larger { sets.insert(at, all_codes) } else { sets.remove(at) }
    }

    probe = Probe { sets, is_any_order: neighbor.is_shapeless, misses: Int(not neighbor.has_gap()) }
    @sieve.next(edit cursor, probe, no_pattern)
  }
}
