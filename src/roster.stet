// What an audit needs to know of the recipes as they were declared. The patterns can't tell it,
// since they leave out a recipe that needs an empty class.

import ./grid { Item }
import ./ingredients { Class, Classes }
import ./numbering { nothing }
import ./patterns { Patterns }
import ./recipes { Pattern, Recipe }
import ./rules { lacks }

// A recipe, by its position, and the first empty class that it needs.
pub data Shortage { recipe: Size, class: Class }

pub type Roster { pub readonly products: List<Item>, pub readonly shortages: List<Shortage> }

pub spec fn Roster.is_of(self, recipes: [Recipe], classes: Classes) -> Bool {
  @products.size == recipes.size
    and (every at, recipe in recipes { @products[at] == recipe.product })
    and every shortage in @shortages { shortage.is_in(recipes, classes) }
}

pub spec fn Shortage.is_in(self, recipes: [Recipe], classes: Classes) -> Bool {
  recipes.get(@recipe) is some(declared) and lacks(classes, declared.pattern, @class)
}

pub fn Roster.new(recipes: [Recipe], classes: Classes, patterns: Patterns) -> Roster {
  claim result.is_of(recipes, classes)

  Roster {
    products: recipes.map(recipe => recipe.product),
    shortages: if patterns.uses[nothing] == 0 { [] } else { shortages(recipes, classes, patterns) },
  }
}

// Only the recipes that have no pattern are read again, so that compiling stays quick.
fn shortages(recipes: [Recipe], classes: Classes, patterns: Patterns) -> List<Shortage> {
  claim every shortage in result { shortage.is_in(recipes, classes) }

  var has_pattern = List.filled(recipes.size, false), found = List<Shortage>()
  for (pattern, _, _) in patterns.walk() { has_pattern[patterns.made_by(pattern).recipe] = true }
  for position, recipe in recipes {
    if has_pattern[position] { continue }
    class = first_empty_class(recipe.pattern, classes) else panic("nothing else leaves one out")
    found.push(Shortage { recipe: position, class })
  }

  found
}

fn first_empty_class(pattern: Pattern, classes: Classes) -> Class? {
  claim if result is some(class) { lacks(classes, pattern, class) }

  for ingredient in pattern.ingredients() {
    if ingredient is :class(class) and not classes.can_supply(ingredient) { return class }
  }

  none
}
