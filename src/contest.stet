// Works out who wins the grids that a pattern accepts.

import ./board { Board }
import ./escape { Branch, Effort, Goal, OutOfSteps, steps_for }
import ./grid { Cell, Grid }
import ./index { Index }
import ./item_sets { Stock }
import ./records { PatternId }
import ./regions { Demand, Region }
import ./rivals { demand_of }
import ./shapes { Shape, no_shape }

// A pattern that fits the board, and its rivals there, in order.
pub type Contest {
  index: read Index,
  stock: read Stock,
  pub readonly own: PatternId,
  pub readonly rivals: List<PatternId>,
  by_shape: Map<Shape, List<PatternId>>,
  // Where to put the items. If the pattern is shapeless, no shaped rival has these cells, unless
  // the rivals use every shape that fits the board.
  cells: List<Cell>,
  is_every_shape_used: Bool,
}

pub fn Contest.new(
  index: Index,
  stock: Stock,
  board: Board,
  own: PatternId,
  take rivals: List<PatternId>,
) -> Contest {
  (shape, shapes) = (index.patterns.shape(own), index.patterns.shapes)
  by_shape = rivals.group_by(rival => index.patterns.shape(rival))
  var cells = copy shapes.cells(shape), is_every_shape_used = false
  if shapes.is_shapeless(shape) {
    unused = board.find_shape(cells.size, found => not by_shape.has(shapes.find(found)))
    is_every_shape_used = unused is none
    cells = unused else board.find_shape(cells.size, _ => true) else panic("the pattern fits")
  }

  Contest { index, stock, own, rivals, by_shape, cells, is_every_shape_used }
}

// Returns the steps that it takes to compare the pattern and each of its rivals with a region.
pub fn Contest.steps_per_pass(self) -> Int {
  steps_for(@demand(@own)) + @rivals.sum(rival => steps_for(@demand(rival)))
}

// Does what `grid_won_by` does, but only by a few guesses, so none means nothing.
pub fn Contest.guess(self, winner: PatternId, edit effort: Effort) -> Grid? fails OutOfSteps {
  start = @branch(winner, is_any_order: false)
  @goal(winner, @fixed_shape(winner)).guess(start, 4 + @rivals.size / 64, edit effort)
}

// Returns a grid that the pattern accepts and that the winner's recipe wins. The winner is the
// pattern itself or a rival. None means that the winner's pattern wins no such grid.
pub fn Contest.grid_won_by(self, winner: PatternId, edit effort: Effort) -> Grid? fails OutOfSteps {
  if @guess(winner, edit effort) is some(grid) { return grid }
  (own, other) = (@demand(@own), @demand(winner))
  shape = @fixed_shape(winner)

  // Shapeless rivals take no notice of the order, so one order is enough to test them. A shaped one
  // would tell the cells apart, and then they'd have to be tested in every order.
  shapeless = @better_than(winner, no_shape)
  if own.is_shapeless or not shapeless.is_empty() {
    unordered = Branch {
      region: Region.of(@stock, own.slots),
      needed: [Demand { slots: other.slots, is_shapeless: true }],
      rivals: shapeless,
    }

    match @goal(winner, shape).search(unordered, edit effort) {
      :won(grid) => return grid
      :lost => return none
      :outranked => if shape is none and not @is_every_shape_used {
        panic("no rival has an unused shape")
      }
    }
  }

  if shape is some(only) { return @search_shape(winner, only, edit effort) }
  for each_shape, _ in @by_shape {
    if @index.patterns.shapes.is_shapeless(each_shape) { continue }
    if @search_shape(winner, each_shape, edit effort) is some(grid) { return grid }
  }

  none
}

fn Contest.search_shape(self, winner: PatternId, shape: Shape, edit effort: Effort) -> Grid?
    fails OutOfSteps {
  var branch = @branch(winner, is_any_order: true)
  branch.rivals = @better_than(winner, shape)
  match @goal(winner, shape).search(branch, edit effort) {
    :won(grid) => grid
    :lost => none
    :outranked => panic("the search had every rival")
  }
}

// Returns arrangements that both the pattern and the winner accept, with no rivals yet. If both are
// shapeless, `is_any_order` says whether to have the pattern's items in every order, or only one.
fn Contest.branch(self, winner: PatternId, is_any_order: Bool) -> Branch {
  (own, other) = (@demand(@own), @demand(winner))
  if own.is_shapeless and other.is_shapeless and is_any_order {
    needed: List<Demand> = if winner == @own { [own] } else { [own, other] }
    return Branch { region: Region.around(@stock, own.slots), needed, rivals: [] }
  }

  (first, second) = if other.is_shapeless { (own, other) } else { (other, own) }
  region = Region.of(@stock, first.slots)
  if second.is_shapeless and winner != @own {
    return Branch { region, needed: [second], rivals: [] }
  }

  shared = region.part_for(second) else panic("a rival shares a grid with the pattern")
  Branch { region: shared, needed: [], rivals: [] }
}

// Returns the shape that the pattern or the winner asks for, if either does.
fn Contest.fixed_shape(self, winner: PatternId) -> Shape? {
  [@own, winner]
    .map(pattern => @index.patterns.shape(pattern))
    .first_where(shape => not @index.patterns.shapes.is_shapeless(shape))
}

fn Contest.demand(self, pattern: PatternId) -> Demand { demand_of(@index.patterns, pattern) }

fn Contest.goal(self, winner: PatternId, shape: Shape?) -> Goal {
  Goal {
    index: @index,
    recipe: @index.patterns.made_by(winner).recipe,
    cells: if shape is some(given) { @index.patterns.shapes.cells(given) } else { @cells },
  }
}

// Returns the rivals that come before a pattern, and are shapeless or have this shape.
fn Contest.better_than(self, pattern: PatternId, shape: Shape) -> List<Demand> {
  var better = List<Demand>()
  for group in [@index.patterns.shapes.shapeless(@cells.size), shape] {
    for rival in @by_shape.get(group) else continue {
      if rival >= pattern { break }
      better.push(@demand(rival))
    }
  }

  better
}
