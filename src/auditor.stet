// Finds who wins each recipe's grids, with a limit on the work for each.

import ./board { Board }
import ./contest { Contest }
import ./craft { best_pattern, pattern_accepts }
import ./escape { Effort, OutOfSteps }
import ./grid { Grid, smallest_grid }
import ./index { Index }
import ./item_sets { Stock }
import ./numbering { Id }
import ./records { PatternId }
import ./regions { Region }
import ./rivals { Contenders, Rivals, demand_of }
import ./shapes { Shape }

// Each recipe gets this many steps, and enough more to go over its rivals this many times.
pub data Limit { steps: Int = 20_000_000, passes: Int = 100 }

pub type Finding =
  | wins(Grid)
  // The recipe wins nothing. For each recipe that wins any of its grids, this has one of those.
  | loses(List<Grid>)
  // It wins nothing, but the steps ran out before all of those were found.
  | loses_to_unknown
  | unknown

pub type Auditor {
  index: read Index,
  board: Board,
  limit: Limit,
  stock: Stock,
  contenders: Contenders,
  // A grid that each recipe wins, if one was found.
  examples: Map<Size, Grid> = Map(),
  // The findings for recipes that win nothing, which hold for their later copies too.
  losers: Map<Form, Finding> = Map(),
}

// A recipe's shapes and slots, in an order that doesn't depend on how it was written.
type Form = List<(Shape, List<Id>)>

pub fn Auditor.new(index: Index, board: Board, limit: Limit) -> Auditor {
  patterns = index.patterns
  Auditor { index, board, limit, stock: Stock.new(patterns), contenders: Contenders.new(patterns) }
}

// Call this for each recipe that fits the board, best first. `ways` has those of its patterns that
// do, so no other is ever a rival.
pub fn Auditor.examine(edit self, ways: [PatternId]) -> Finding {
  form = @form_of(ways)
  if @losers.get(form) is some(known) { return known }

  finding = @search(ways) catch _ { Finding.unknown }
  if finding is :wins(grid) { @examples[@recipe_of(ways[0])] = grid }
  match finding {
    :wins(_) | :unknown => for own in ways { @contenders.add(own) }
    :loses(_) | :loses_to_unknown => @losers[form] = finding
  }

  finding
}

fn Auditor.form_of(self, ways: [PatternId]) -> Form {
  form = ways.map(own => {
    demand = demand_of(@index.patterns, own)
    (
      @index.patterns.shape(own),
      if demand.is_shapeless { demand.slots.sorted() } else { demand.slots.list() },
    )
  })

  form.sorted()
}

fn Auditor.search(self, ways: [PatternId]) -> Finding fails OutOfSteps {
  var effort = Effort.new(@limit.steps), contests = List<Contest>()

  // Most recipes win the first grid that's tried, and then their rivals needn't be found.
  alone = Contest.new(@index, @stock, @board, ways[0], [])
  effort.allow(@limit.passes * alone.steps_per_pass())
  if alone.guess(ways[0], edit effort) is some(grid) { return :wins(grid) }

  for own in ways {
    rivals = @rivals_of(own)
    contest = Contest.new(@index, @stock, @board, own, rivals.patterns)
    effort.allow(@limit.passes * contest.steps_per_pass())
    if not rivals.is_covered and contest.grid_won_by(own, edit effort) is some(grid) {
      return :wins(grid)
    }

    contests.push(contest)
  }

  grids = @lost_grids(contests, edit effort) catch _ { return :loses_to_unknown }
  :loses(grids)
}

// If a pattern accepts only one grid, then whatever that crafts is the only rival that matters.
fn Auditor.rivals_of(self, own: PatternId) -> Rivals {
  demand = demand_of(@index.patterns, own)
  region = Region.of(@stock, demand.slots)
  if demand.is_shapeless or region.has_choice() { return @contenders.rivals_of(@stock, own) }

  cells = @index.patterns.shapes.cells(@index.patterns.shape(own))
  winner = best_pattern(@index, smallest_grid(cells, region.least_wanted()))
  is_covered = @recipe_of(winner) != @recipe_of(own)
  Rivals { patterns: if is_covered { [winner] } else { [] }, is_covered }
}

fn Auditor.lost_grids(self, contests: [Contest], edit effort: Effort) -> List<Grid>
    fails OutOfSteps {
  var by_winner = Map<Size, Grid>()
  for contest in contests {
    for rival in contest.rivals {
      recipe = @recipe_of(rival)
      if by_winner.has(recipe) { continue }
      if @examples.get(recipe) is some(grid) and pattern_accepts(@index, contest.own, grid) {
        by_winner[recipe] = grid
      } else if contest.grid_won_by(rival, edit effort) is some(grid) {
        by_winner[recipe] = grid
      }
    }
  }

  by_winner.values()
}

fn Auditor.recipe_of(self, pattern: PatternId) -> Size { @index.patterns.made_by(pattern).recipe }
