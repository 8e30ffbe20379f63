// Tells which recipes can be crafted on a grid of some size, and why the others can't.

part proofs/audit

import ./auditor { Auditor, Limit }
import ./board { Board }
import ./craft { best_pattern, pattern_accepts }
import ./grid { Cell, Grid, Item, in_reading_order }
import ./index { Index }
import ./ingredients { Class, Classes, Ingredient }
import ./patterns { Patterns, are_all_ways, are_ways, has_its_product, has_the_pose }
import ./records { PatternId, no_pattern }
import ./roster { Roster }
import ./recipes { Pattern, Pose }
import ./rules { Place, accepts, gives_each, held_at, lacks, lies_at, lies_on, outranks, wanted_at }
import ./proofs/ways { Way, accepts_in, hopeless_accepts_nothing, lays_out, lays_out_at, shifted }

// A recipe's verdict is the first of these that applies.
pub type Verdict =
  // It needs this class, which is empty. If there are several, this is the first, row by row.
  | missing_class(Class)
  // It doesn't fit on the grid.
  | too_large
  // It wins this arrangement, which fits the grid and has no empty margin.
  | craftable(Grid)
  // Every grid that it accepts is won by another recipe.
  | taken(Takers)
  // The audit reached its limit of work for this recipe.
  | undecided

// The positions of the recipes that win a taken recipe's grids, best-ranked first. That's harmless
// if they all have its product.
pub data Takers { recipes: List<Size>, is_harmless: Bool }

// A verdict for each recipe, in the order of the list. A product is lost if none of its recipes is
// craftable or undecided, and those are in order of item number.
pub data Audit { verdicts: List<Verdict>, lost_products: List<Item> }

pub fn audit(index: Index, roster: Roster, board: Board, limit: Limit = Limit {}) -> Audit {
  proved require roster.is_of(index.patterns.recipes, index.patterns.numbering.declared)

  claim result.verdicts.size == roster.products.size
  claim are_borne_out(result.verdicts, index.patterns, board)
  claim are_lost(result.lost_products, roster.products, result.verdicts)

  patterns = index.patterns
  var verdicts = List.filled(roster.products.size, Verdict.undecided)
  for shortage in roster.shortages {
    invariant verdicts.size == roster.products.size and are_borne_out(verdicts, patterns, board)

    proof lacking_accepts_nothing(patterns, shortage.recipe, shortage.class, board)
    verdicts[shortage.recipe] = :missing_class(shortage.class)
  }

  var auditor = Auditor.new(index, board, limit)
  patterns.each_recipe(ways => {
    invariant verdicts.size == roster.products.size and are_borne_out(verdicts, patterns, board)

    verdicts[patterns.made_by(ways[0]).recipe] = judge(index, board, ways, edit auditor)
  })

  Audit { lost_products: lost_products(roster.products, verdicts), verdicts }
}

// The auditor's search isn't proved, so the grids that it finds are checked here.
fn judge(index: Index, board: Board, all_ways: [PatternId], edit auditor: Auditor) -> Verdict {
  proved require are_all_ways(all_ways, index.patterns)

  claim is_borne_out(result, index.patterns, index.patterns.recipe_of(all_ways[0]), board)

  patterns = index.patterns
  own = patterns.made_by(all_ways[0])
  ways = all_ways.filter(way => board.has_room(patterns.shapes, patterns.shape(way)))
  if ways.is_empty() {
    proof too_large_accepts_nothing(patterns, all_ways, board)
    return :too_large
  }

  prove are_ways(ways, patterns) and patterns.recipe_of(ways[0]) == own.recipe
  match auditor.examine(ways) {
    :wins(grid) => {
      winner = patterns.made_by(winner_of(index, board, grid))
      if winner.recipe != own.recipe { panic("the search found a grid that the recipe wins") }
      :craftable(grid)
    }
    :loses(grids) => {
      winners = grids.map(grid => taker_of(index, board, ways, grid)).sorted()
      takers = winners.map(pattern => patterns.made_by(pattern))
      proof has_its_product(patterns, ways[0])
      prove every at, pattern in winners {
        patterns.recipes.get(takers[at].recipe)?.product == takers[at].product
      } by {
        has_its_product(patterns, pattern)
      }

      :taken(Takers {
        recipes: takers.map(taker => taker.recipe),
        is_harmless: takers.all(taker => taker.product == own.product),
      })
    }
    :unknown | :loses_to_unknown => :undecided
  }
}

fn winner_of(index: Index, board: Board, grid: Grid) -> PatternId {
  claim board.holds(grid) and index.patterns.has(result)
  claim is_won_by(index.patterns, index.patterns.recipe_of(result), grid)

  winner = best_pattern(index, grid)
  if winner == no_pattern or not board.holds(grid) { panic("the search found a grid to craft") }
  winner
}

fn taker_of(index: Index, board: Board, ways: [PatternId], grid: Grid) -> PatternId {
  proved require are_ways(ways, index.patterns)

  spec patterns = index.patterns

  claim patterns.has(result)
  claim takes_from(patterns, patterns.recipe_of(result), patterns.recipe_of(ways[0]), board)

  winner = winner_of(index, board, grid)
  is_own = index.patterns.made_by(winner).recipe == index.patterns.made_by(ways[0]).recipe
  for own in ways {
    if not is_own and pattern_accepts(index, own, grid) { return winner }
  }

  panic("the search found a grid that the recipe accepts and loses")
}

fn lost_products(products: [Item], verdicts: [Verdict]) -> List<Item> {
  proved require products.size == verdicts.size

  claim are_lost(result, products, verdicts)

  var kept = Set<Item>()
  for recipe, verdict in verdicts {
    invariant every item: Item {
      kept.has(item) == is_kept(item, products, verdicts[..recipe])
    }

    if verdict is :craftable(_) | :undecided { kept.add(products[recipe]) }
  }

  var lost = products.filter(product => not kept.has(product))
  lost.sort_by(product => u32(product))
  lost.dedup()
  lost
}
