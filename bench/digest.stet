// Boils a run's answers down to one number, so that two versions of the package can be compared.

import crafting { Cell, Conflict, Hint, Ingredient, Match }
import splitmix

pub data Digest { value: u64 = 0 }

fn Digest.add(edit self, numbers: [Int]) {
  for number in numbers {
    @value = splitmix.mix(@value +% u64.wrap(number) +% splitmix.increment)
  }
}

pub fn Digest.add_match(edit self, made: Match?) {
  if made is some(found) { @add([found.recipe, Int(found.product)]) } else { @add([-1]) }
}

pub fn Digest.add_hints(edit self, hints: [Hint]) {
  @add([hints.size])
  for hint in hints {
    @add([hint.recipe, Int(hint.product), hint.cell.x, hint.cell.y])
    match hint.change {
      :add(ingredient) => @add([0, number_of(ingredient)])
      :replace(ingredient) => @add([1, number_of(ingredient)])
      :remove => @add([2])
    }
  }
}

fn number_of(ingredient: Ingredient) -> Int {
  match ingredient {
    :item(item) => Int(item)
    :class(class) => -1 - Int(class)
  }
}

pub fn Digest.add_conflicts(edit self, conflicts: [Conflict]) {
  for conflict in conflicts {
    grid = conflict.grid
    @add([conflict.winner, conflict.loser, grid.width, grid.height])
    for y in 0..grid.height {
      for x in 0..grid.width {
        @add([grid.get(Cell { x, y }).map(item => Int(item)) else -1])
      }
    }
  }
}
