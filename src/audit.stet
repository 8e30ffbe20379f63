// Tells which recipes can be crafted on a grid of some size, and why the others can't.

import ./auditor { Auditor, Limit }
import ./board { Board }
import ./craft { best_pattern }
import ./grid { Grid, Item }
import ./index { Index }
import ./ingredients { Class }
import ./recipes { Match }
import ./records { PatternId }
import ./roster { Roster }

// A recipe's verdict is the first of these that applies.
pub type Verdict =
  // It needs this class, which is empty. If there are several, this is the first, row by row.
  | missing_class(Class)
  // It doesn't fit on the grid.
  | too_large
  // It wins this arrangement, which fits the grid and has no empty margin.
  | craftable(Grid)
  // Every grid that it accepts is won by another recipe.
  | taken(Takers)
  // The audit reached its limit of work for this recipe.
  | undecided

// The positions of the recipes that win a taken recipe's grids, best-ranked first. That's harmless
// if they all have its product.
pub data Takers { recipes: List<Size>, is_harmless: Bool }

// A verdict for each recipe, in the order of the list. A product is lost if none of its recipes is
// craftable or undecided, and those are in order of item number.
pub data Audit { verdicts: List<Verdict>, lost_products: List<Item> }

pub fn audit(index: Index, roster: Roster, board: Board, limit: Limit = Limit {}) -> Audit {
  patterns = index.patterns
  var verdicts = List.filled(roster.products.size, Verdict.undecided)
  for shortage in roster.shortages { verdicts[shortage.recipe] = :missing_class(shortage.class) }

  var ranked = List<PatternId>(), auditor = Auditor.new(index, board, limit)
  patterns.each((pattern, _, _) => ranked.push(pattern))
  for ways in ranked.chunks_by(pattern => patterns.made_by(pattern).recipe) {
    made = patterns.made_by(ways[0])
    verdicts[made.recipe] = if board.has_room(patterns.shapes, patterns.shape(ways[0])) {
      match auditor.examine(ways) {
        :wins(grid) => :craftable(grid)
        :loses(grids) => :taken(takers_of(index, made, grids))
        :unknown | :loses_to_unknown => :undecided
      }
    } else {
      :too_large
    }
  }

  Audit { lost_products: lost_products(roster.products, verdicts), verdicts }
}

fn takers_of(index: Index, taken: Match, grids: [Grid]) -> Takers {
  winners = grids.map(grid => best_pattern(index, grid)).sorted()
  takers = winners.map(pattern => index.patterns.made_by(pattern))
  Takers {
    recipes: takers.map(taker => taker.recipe),
    is_harmless: takers.all(taker => taker.product == taken.product),
  }
}

fn lost_products(products: [Item], verdicts: [Verdict]) -> List<Item> {
  var kept = Set<Item>()
  for recipe, verdict in verdicts {
    if verdict is :craftable(_) | :undecided { kept.add(products[recipe]) }
  }

  var lost = products.filter(product => not kept.has(product))
  lost.sort_by(product => u32(product))
  lost.dedup()
  lost
}
