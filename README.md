# crafting
A Stet package that recognizes recipes on a crafting grid, even among tens of thousands. Give it a grid, and it returns the product, or the recipes that are one item away. It also lists the recipes that conflict, each pair with a grid that both accept.

Add it to your program with `stet add PATH/TO/THIS/FOLDER games/crafting`. It uses no ports.

```stet
import games/crafting { Book, Class, Classes, Grid, Item, Recipe }

// Items and classes are your game's own numbers.
const oak = Item(1)
const birch = Item(2)
const stick = Item(3)
const shovel = Item(4)
const torch = Item(5)
const wood = Class(1)

fn main() {
  var classes = Classes.new()
  classes.add(wood, [oak, birch])
  recipes = [
    Recipe { product: shovel, pattern: :shaped([[:class(wood)], [:item(stick)]]), priority: 1 },
    Recipe { product: torch, pattern: :shapeless([:item(birch), :item(stick)]) },
  ]

  book = Book.new(recipes, classes)
  grid = Grid.of_rows([[none, oak], [none, stick]])
  if book.craft(grid) is some(made) { Console.print("makes item {made.product}") }
  for hint in book.hints(grid) { Console.print("item {hint.product} is one item away") }
  for pair in book.conflicts() { Console.print("recipe {pair.winner} beats recipe {pair.loser}") }
}
```
```text
makes item 4
item 5 is one item away
recipe 0 beats recipe 1
```
demo/main.stet is a fuller program to start from: `stet build demo/main.stet -o tmp/demo && tmp/demo`.

## Calls
| Call | What it does |
|-|-|
| `Book.new(recipes, classes)` | Compiles the recipes, for grids of any size. It fails if a recipe has no ingredients, or uses a class that was never added. |
| `book.craft(grid)` | Returns the winning recipe and its product, or none. The highest priority wins, and then the earliest recipe. |
| `book.hints(grid)` | Lists the recipes that adding, replacing or removing one item would satisfy, best first, each with the cell and the change. Pass `limit: 10` for only the first ten. |
| `book.conflicts()` | Lists each pair of recipes that accept the same grid, with an example. For thousands of recipes, it uses several cores. |
| `book.each_conflict(visit)` | Gives those one at a time, on one core, and stops if `visit` fails. Use it if there may be millions. |
| `Grid.new(width, height)`, `Grid.of_rows(rows)` | Make a grid. `get` and `set` take a `Cell`, and panic if it's off the grid, which `contains` tests. |

Answers name a recipe by its position in your list, so you can keep its name or its yield beside it.

| Pattern | What it accepts |
|-|-|
| `:shaped(rows)` | That layout or its left-to-right mirror image, anywhere on the grid. `none` is an empty cell. |
| `:unmirrored(rows)` | That layout alone, anywhere on the grid. |
| `:shapeless(ingredients)` | One item for each ingredient, in any cells. |

## How it works
Shaped patterns are trimmed, mirrored and grouped by the cells that they fill, and shapeless ones by their number of ingredients. Items are sorted into at most 128 kinds, by which of the book's common ingredients take them. For each cell and kind, a bitset has the group's patterns that accept it there, in order of priority. A lookup intersects those, and a hint may miss in one of them. A rare ingredient's bitset would be nearly empty, so it has a short list of patterns instead. Shapeless candidates then go through bipartite matching. To find conflicts, each pattern is looked up in bitsets of the others, 512 at a time.

## Speed
These times are for a made-up game of 50,000 recipes over 20,000 items and 500 classes, nearly all for a 3 by 3 grid, whose players lay out recipes one item at a time. They're from a shared Xeon server, where they vary by half or more. To repeat them, run `stet build bench/load.stet -o tmp/load && tmp/load 5`.

| | In all | Each |
|-|-|-|
| Compiling | 30 ms | |
| All 46,000 `conflicts` | 30 ms on four cores, 70 ms on one | |
| `craft`, for 2,000,000 grids | 340 ms | 0.17 µs |
| First ten `hints`, for 200,000 | 230 ms | 1.2 µs |
| All `hints`, for 20,000 | 70 ms | 3.6 µs |

That book takes under 10 MB, and listing its conflicts about as much again.

Other books are slower:
- If item numbers are far apart, and not counted up from near 0, a craft takes up to twice as long.
- If hundreds of items are each fairly popular, a craft takes about 1 µs and ten hints 15 µs. If all 50,000 recipes are also for a 9 by 9 grid, those are 8 µs and 60 µs. bench/main.stet times such books.
- Conflicts take seconds or more if thousands of shapeless recipes each have a class of all items, since the bitsets then rule out few of them.

## What's proved
These hold for every call that returns:
- Recipes are ranked by priority, and then by their order in the list. That a search returns the best-ranked match is only tested.
- When a shapeless recipe or its grid has more than 16 ingredients or items, the matcher that pairs them gives no item to two ingredients, and gives each only to one that passed the test of fitting. That test, and that the pairing is as large as possible, are only tested. Smaller recipes, which include all for a 3 by 3 grid, use a faster matcher. It isn't proved, and is tested to make the same pairs.
- `Classes.common_item` returns an item that does for both ingredients, and finds one whenever there is one. A conflict's example is made by a faster version, which is only tested to choose the same item.

The rest is tested against a slow, plain matcher (tests/plain.tests), on random books and on one of 30,000 recipes: that the product is right, that moving an arrangement never changes it, that every hint works and none is missing, and that every conflict is real and none is missing. Where several hints or examples would be right, tests/answers.tests checks that the same one is still chosen. Indexes and sums that aren't proved safe are checked at run time.
