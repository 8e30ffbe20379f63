// Searches a region for an arrangement that some patterns accept, and that their rivals don't.
//
// That's as hard as satisfying a logical formula, and is done in the same way. The region is
// narrowed as far as it can be without a choice, and then cut in two.

import random { Rng }
import ./craft { best_pattern }
import ./grid { Cell, Grid, smallest_grid }
import ./index { Index }
import ./records { no_pattern }
import ./regions { Cut, Demand, Fit, Region }

pub data OutOfSteps {}

// The work that's left for one recipe. Its random numbers are the same on every run.
pub type Effort { steps_left: Int, rng: Rng }

pub fn Effort.new(steps: Int) -> Effort { Effort { steps_left: steps, rng: random.new(0) } }

pub fn Effort.allow(edit self, steps: Int) { @steps_left += steps }

fn Effort.spend(edit self, steps: Int) fails OutOfSteps {
  if steps > @steps_left { fail OutOfSteps {} }
  @steps_left -= steps
}

// A step compares a slot with a cell.
pub fn steps_for(demand: Demand) -> Int {
  if demand.is_shapeless { demand.slots.size * demand.slots.size } else { demand.slots.size }
}

fn Effort.fit(edit self, region: Region, demand: Demand) -> Fit fails OutOfSteps {
  fit = region.fit(demand)

  // A miss usually shows at the first slot.
  @spend(if fit is :misses { steps_for(demand) / demand.slots.size } else { steps_for(demand) })
  fit
}

// We want a grid that this recipe wins, with its items in these cells.
pub data Goal { index: read Index, recipe: Size, cells: [Cell] }

// The arrangements in a region that all of `needed` accept. Those are all shapeless, since a shaped
// pattern can narrow the region instead.
pub data Branch { region: Region, needed: List<Demand>, rivals: List<Demand> }

pub type Outcome =
  | won(Grid)
  // A rival accepts every arrangement.
  | lost
  // An arrangement escapes the rivals that were given, but some other one wins it.
  | outranked

// Crafts some of a branch's arrangements, in the hope that the rivals needn't be looked at. The
// attempts take turns between the least wanted items and random ones.
pub fn Goal.guess(self, branch: Branch, attempts: Int, edit effort: Effort) -> Grid?
    fails OutOfSteps {
  for attempt in 0..attempts {
    effort.spend(@cells.size + branch.needed.sum(demand => steps_for(demand)))
    part = branch.needed_part(edit effort.rng) else continue
    items = if attempt % 2 == 0 { part.least_wanted() } else { part.draw(edit effort.rng) }
    grid = smallest_grid(@cells, items)
    best = best_pattern(@index, grid)
    if best != no_pattern and @index.patterns.made_by(best).recipe == @recipe { return grid }
    if not branch.region.has_choice() { break }
  }

  none
}

pub fn Goal.search(self, take start: Branch, edit effort: Effort) -> Outcome fails OutOfSteps {
  var pending: List<Branch> = [start]
  while pending.pop() is some(next) {
    var branch = take next
    cuts = branch.narrow(edit effort) else continue
    if @guess(branch, 1, edit effort) is some(grid) { return :won(grid) }
    if cuts.is_empty() { return :outranked }
    if branch.region.keep_safe_items(branch.needed, branch.rivals) {
      pending.push(branch)
    } else {
      pending.append(branch.halves(cuts[0]))
    }
  }

  :lost
}

// Takes out the arrangements that a rival accepts, where that needs no choice, and forgets the
// patterns that no longer matter. Returns none if nothing is left, and otherwise the ways to cut
// what is, best first.
fn Branch.narrow(edit self, edit effort: Effort) -> List<Cut>? fails OutOfSteps {
  loop {
    var cuts = List<Cut>(), is_narrowed = false
    for rival in replace(edit @rivals, []) {
      match effort.fit(@region, rival) {
        :misses => continue
        :covers => return none
        :cuts(cut) if cut.open_count == 1 => {
          for cell in twins_of(cut.cell, @region, [rival]) { @region.drop(cell, cut.ingredient) }
          is_narrowed = true
        }
        :cuts(cut) => cuts.push(cut)
      }

      @rivals.push(rival)
    }

    if is_narrowed { continue }

    // The rival that accepts the most is the likeliest to be in the way.
    cuts.sort_by_int(cut => cut.rarity)
    for demand in replace(edit @needed, []) {
      match effort.fit(@region, demand) {
        :misses => return none
        :covers => {}
        :cuts(cut) => {
          cuts.push(cut)
          @needed.push(demand)
        }
      }
    }

    return cuts
  }
}

// Returns a random part of the region that all the needed patterns accept. With two of those, it
// may find none though there is one.
fn Branch.needed_part(self, edit rng: Rng) -> Region? {
  var part = copy @region
  for demand in @needed {
    slots = rng.sample(demand.slots, demand.slots.size)
    part = try part.part_for(Demand { slots, is_shapeless: true })
  }

  part
}

// In the first half the cell has one of some items, and in the second it doesn't. Nor do its twins
// there, since swapping the two would give an arrangement in the first half.
fn Branch.halves(take self, cut: Cut) -> List<Branch> {
  inside = @region.split_off(cut, twins_of(cut.cell, @region, @rivals), @rivals)
  [Branch { region: inside, needed: copy @needed, rivals: copy @rivals }, self]
}

// Returns a cell, and those whose items can be swapped with its own without these rivals noticing.
fn twins_of(cell: Int, region: Region, rivals: [Demand]) -> List<Int> {
  List.filled_by(region.cells.size, other => other).filter(other => {
    region.cells[other] == region.cells[cell]
      and rivals.all(rival => rival.is_shapeless or rival.slots[other] == rival.slots[cell])
  })
}
