// Tells which recipes can be crafted on a grid of some size, and why the others can't.

import ./board { Board }
import ./contest { Contest }
import ./escape { Effort, OutOfSteps, steps_for }
import ./grid { Grid, Item }
import ./index { Index }
import ./ingredients { Class }
import ./item_sets { Stock }
import ./patterns { Patterns }
import ./recipes { Match }
import ./records { PatternId }
import ./rivals { Contenders, demand_of }
import ./roster { Roster }

// A recipe's verdict is the first of these that applies.
pub type Verdict =
  // It needs this class, which is empty. If there are several, this is the first, row by row.
  | missing_class(Class)
  // It doesn't fit on the grid.
  | too_large
  // It wins this arrangement, which fits the grid and has no empty margin.
  | craftable(Grid)
  // Every grid that it accepts is won by another recipe.
  | taken(Takers)
  // The audit reached its limit of work for this recipe.
  | undecided

// The positions of the recipes that win a taken recipe's grids, best-ranked first. That's harmless
// if they all have its product.
pub data Takers { recipes: List<Size>, is_harmless: Bool }

// A verdict for each recipe, in the order of the list. A product is lost if none of its recipes is
// craftable or undecided, and those are in order of item number.
pub data Audit { verdicts: List<Verdict>, lost_products: List<Item> }

// Each recipe gets this many steps, and enough more to go over its rivals this many times.
pub data Limit { steps: Int = 20_000_000, passes: Int = 100 }

pub fn audit(index: Index, roster: Roster, board: Board, limit: Limit = Limit {}) -> Audit {
  patterns = index.patterns
  var verdicts = List.filled(roster.products.size, Verdict.undecided)
  for shortage in roster.shortages { verdicts[shortage.recipe] = :missing_class(shortage.class) }

  var ranked = List<PatternId>()
  patterns.each((pattern, _, _) => ranked.push(pattern))
  stock = Stock.new(patterns)
  var auditor = Auditor { index, stock, board, limit, contenders: Contenders.new(patterns) }
  for ways in ranked.chunks_by(pattern => patterns.made_by(pattern).recipe) {
    fits = board.has_room(patterns.shapes, patterns.shape(ways[0]))
    verdicts[patterns.made_by(ways[0]).recipe] = if fits { auditor.judge(ways) } else { :too_large }
  }

  Audit { lost_products: lost_products(roster.products, verdicts), verdicts }
}

// Judges the recipes that fit the board, best first.
type Auditor {
  index: read Index,
  stock: read Stock,
  board: Board,
  limit: Limit,
  contenders: Contenders,
}

// `ways` has a recipe's pattern, and its mirror image if that's different.
fn Auditor.judge(edit self, ways: [PatternId]) -> Verdict {
  contests = ways.map(own => {
    Contest.new(@index, @stock, @board, own, @contenders.rivals_of(@stock, own))
  })

  var effort = Effort.new(@steps_for(contests))
  example = find_example(contests, edit effort) catch _ {
    for own in ways { @contenders.add(own) }
    return :undecided
  }

  if example is some(grid) {
    for own in ways { @contenders.add(own) }
    return :craftable(grid)
  }

  takers = find_takers(@index.patterns, contests, edit effort) catch _ { return :undecided }
  product = @index.patterns.made_by(ways[0]).product
  :taken(Takers {
    recipes: takers.map(taker => taker.recipe),
    is_harmless: takers.all(taker => taker.product == product),
  })
}

fn Auditor.steps_for(self, contests: [Contest]) -> Int {
  pass = contests.sum(contest => {
    (contest.rivals + [contest.own]).sum(pattern => steps_for(demand_of(@index.patterns, pattern)))
  })

  @limit.steps + @limit.passes * pass
}

fn find_example(contests: [Contest], edit effort: Effort) -> Grid? fails OutOfSteps {
  for contest in contests {
    if contest.grid_won_by(contest.own, edit effort) is some(grid) { return grid }
  }

  none
}

// Returns the rivals that win one of a recipe's grids, best first.
fn find_takers(
  patterns: Patterns,
  contests: [Contest],
  edit effort: Effort,
) -> List<Match> fails OutOfSteps {
  var winners = Map<Size, PatternId>()
  for contest in contests {
    for rival in contest.rivals {
      recipe = patterns.made_by(rival).recipe
      if not winners.has(recipe) and contest.grid_won_by(rival, edit effort) is not none {
        winners[recipe] = rival
      }
    }
  }

  winners.values().sorted().map(pattern => patterns.made_by(pattern))
}

fn lost_products(products: [Item], verdicts: [Verdict]) -> List<Item> {
  var kept = Set<Item>()
  for recipe, verdict in verdicts {
    if verdict is :craftable(_) | :undecided { kept.add(products[recipe]) }
  }

  var lost = products.filter(product => not kept.has(product))
  lost.sort_by(product => u32(product))
  lost.dedup()
  lost
}
