# crafting
A Stet package that recognizes recipes on a crafting grid, even among tens of thousands. Give it a grid, and it returns the product, or the recipes that are one item away. It also lists the recipes that conflict, each pair with a grid that both accept.

Add it to your program with `stet add PATH/TO/THIS/FOLDER games/crafting`. It uses no ports.

```stet
import games/crafting { Book, Class, Classes, Grid, Item, Recipe }

// Items and classes are your game's own numbers.
const oak = Item(1)
const birch = Item(2)
const stick = Item(3)
const shovel = Item(4)
const torch = Item(5)
const wood = Class(1)

fn main() {
  var classes = Classes.new()
  classes.add(wood, [oak, birch])
  recipes = [
    Recipe { product: shovel, pattern: :shaped([[:class(wood)], [:item(stick)]]), priority: 1 },
    Recipe { product: torch, pattern: :shapeless([:item(birch), :item(stick)]) },
  ]

  book = Book.new(recipes, classes)
  grid = Grid.of_rows([[none, oak], [none, stick]])
  if book.craft(grid) is some(made) { Console.print("makes item {made.product}") }
  for hint in book.hints(grid) { Console.print("item {hint.product} is one item away") }
  for pair in book.conflicts() { Console.print("recipe {pair.winner} beats recipe {pair.loser}") }
}
```
```text
makes item 4
item 5 is one item away
recipe 0 beats recipe 1
```
demo/main.stet is a fuller program to start from: `stet build demo/main.stet -o tmp/demo && tmp/demo`.

## Calls
| Call | What it does |
|-|-|
| `Book.new(recipes, classes)` | Compiles the recipes, for grids of any size. It fails if a recipe has no ingredients, or uses a class that was never added. |
| `book.craft(grid)` | Returns the winning recipe and its product, or none. The highest priority wins, and then the earliest recipe. |
| `book.hints(grid)` | Lists the recipes that adding, replacing or removing one item would satisfy, best first, each with the cell and the change. Pass `limit: 10` for only the first ten. |
| `book.conflicts()` | Lists each pair of recipes that accept the same grid, with an example. |
| `book.each_conflict(visit)` | Gives those one at a time, and stops if `visit` fails. Use it if there may be millions. |
| `Grid.new(width, height)`, `Grid.of_rows(rows)` | Make a grid. `get` and `set` take a `Cell`, and panic if it's off the grid, which `contains` tests. |

Answers name a recipe by its position in your list, so you can keep its name or its yield beside it.

| Pattern | What it accepts |
|-|-|
| `:shaped(rows)` | That layout or its left-to-right mirror image, anywhere on the grid. `none` is an empty cell. |
| `:unmirrored(rows)` | That layout alone, anywhere on the grid. |
| `:shapeless(ingredients)` | One item for each ingredient, in any cells. |

## How it works
Shaped patterns are trimmed, mirrored and grouped by the cells that they fill, and shapeless ones by their number of ingredients. For each cell and item, a bitset has the group's patterns that accept the item there, in order of priority. A lookup intersects those, rarest item first, and a hint may miss in one of them. Shapeless candidates then go through bipartite matching. To find conflicts, each pattern is looked up as if it were a grid.

These times are for 50,000 made-up recipes over 20,000 items and 500 classes, on one core of a Xeon server. To repeat them, run `stet build bench/main.stet -o tmp/bench && tmp/bench 50000 3`.

| | 3 by 3 | 9 by 9 |
|-|-|-|
| Compiling | 0.2 s | 0.9 s |
| `craft`: median, and 99th percentile | 2 µs, 10 µs | 7 µs, 25 µs |
| First ten `hints` | 9 µs, 50 µs | 15 µs, 200 µs |
| All `hints` | 10 µs, 200 µs | 15 µs, 200 µs |
| All `conflicts` | 0.2 s | 0.7 s |

Recipes with no rare item take about five times as long to craft. Conflicts can take minutes if nearly every recipe has a class of all items, since the bitsets then rule out few of the shapeless ones.

## What's proved
These hold for every call that returns:
- When items are paired with a shapeless recipe's ingredients, no item goes to two ingredients, and each goes to one that accepts it. That the pairing is as large as possible is only tested.
- Recipes are ranked by priority, and then by their order in the list. That a search returns the best-ranked match is only tested.
- The item chosen for two ingredients in a conflict's example does for both, and one is found whenever there is one. Putting those items together into a grid is only tested.

The rest is tested against a slow, plain matcher (tests/plain.tests), on random books and on one of 30,000 recipes: that the product is right, that moving an arrangement never changes it, that every hint works and none is missing, and that every conflict is real and none is missing. Indexes and sums that aren't proved safe are checked at run time.
