# crafting
This Stet package recognizes recipes on a crafting grid, even in a game that has tens of thousands of them. Give it a grid, and within microseconds it returns the product, or the recipes that are one item away. It also lists the recipes that conflict, and audits a book of recipes for those that nobody can craft.

## Getting started
Add the package to your program with `stet add PATH/TO/THIS/FOLDER games/crafting`. It uses no ports. Then put this in src/main.stet, and run it with `stet run src/main.stet`.

```stet
import games/crafting { Book, Class, Classes, Grid, Item, Recipe }

// Items and classes are your game's own numbers.
const oak = Item(1)
const birch = Item(2)
const stick = Item(3)
const shovel = Item(4)
const torch = Item(5)
const wood = Class(1)

fn main() {
  var classes = Classes.new()
  classes.add(wood, [oak, birch])
  recipes = [
    Recipe { product: shovel, pattern: :shaped([[:class(wood)], [:item(stick)]]), priority: 1 },
    Recipe { product: torch, pattern: :shapeless([:item(birch), :item(stick)]) },
  ]

  book = Book.new(recipes, classes)
  grid = Grid.of_rows([[none, oak], [none, stick]])
  if book.craft(grid) is some(made) { Console.print("makes item {made.product}") }
  for hint in book.hints(grid) { Console.print("item {hint.product} is one item away") }
  for pair in book.conflicts() { Console.print("recipe {pair.winner} beats recipe {pair.loser}") }
  for item in book.audit(2, 1).lost_products { Console.print("item {item} is lost on 2 by 1") }
}
```
It prints:
```text
makes item 4
item 5 is one item away
recipe 0 beats recipe 1
item 4 is lost on 2 by 1
```
demo/main.stet is a fuller program. To try it, run `stet run demo/main.stet` in this folder.

## Recipes
A recipe has a product, a priority and one of four patterns.

| Pattern | What it accepts, anywhere on the grid |
|-|-|
| `:shaped(rows)` | It accepts that layout or its left-to-right mirror image, but never a turned one. |
| `:unmirrored(rows)` | It accepts that layout alone. |
| `:turnable(rows)` | It accepts that layout after any number of quarter turns, mirrored or not, which suits a pipe or a corner piece. |
| `:shapeless(ingredients)` | It accepts one item for each ingredient, in any cells. |

In a row, `none` is a cell that has to stay empty, and a short row ends in such cells. Empty rows and columns around a pattern mean nothing, while those inside it turn with it. A turnable recipe is still one recipe, so it never conflicts with itself, and lying as it was written gives it no advantage.

## Calls
Answers name a recipe by its position in your list.

| Call | What it does |
|-|-|
| `Book.new(recipes, classes)` | It compiles the recipes, for grids of any size. It fails if a recipe has no ingredients, or uses a class that was never added. |
| `Grid.new(width, height)`, `Grid.of_rows(rows)` | These make a grid. Its `get` and `set` take a `Cell`, and panic if that's off the grid, which `contains` tests. |
| `book.craft(grid)` | It returns the winning recipe and its product, or none. The highest priority wins, and then the earliest recipe. |
| `book.hints(grid)` | It lists the recipes that don't accept the grid, but would if one item were added, replaced or removed. Each comes once, best first, with the cell and the change. Pass `limit: 10` for only the first ten. |
| `book.conflicts()` | It lists each pair of recipes that accept the same grid, once, with an example that has no empty margin. It uses several cores for a large book. |
| `book.each_conflict(visit)` | It gives the conflicts one at a time, on one core, and stops if `visit` fails. Use it if there may be millions. |
| `book.audit(width, height)` | It gives each recipe a verdict for a grid of that size, and lists the products that nobody can craft there. |

### Audits
An audit's `verdicts` are in the order of your list, and each is the first of these that applies.

| Verdict | What it means |
|-|-|
| `:missing_class(class)` | The recipe needs this class, which is empty. If there are several, this is the first as they were declared, row by row. |
| `:too_large` | Its pattern, without empty margins, is wider or taller than the grid, or it's shapeless and has more ingredients than the grid has cells. A turnable pattern that fits only one way round is judged by the arrangements that fit. |
| `:craftable(example)` | It wins this arrangement, which fits the grid and has no empty margin. |
| `:taken(takers)` | Other recipes win every grid that it accepts. `takers.recipes` has each of those once, best first, and `takers.is_harmless` says whether they all have its product. |
| `:undecided` | The audit reached its limit of work before it found the recipe craftable, or found all its takers. It never guesses. |

`lost_products` lists each product for which no recipe is craftable or undecided, once, in order of item number. So an undecided recipe keeps its product off that list, even if only its takers are unknown. The same book and size give the same audit on any machine.

## What's proved
These hold for every book and every grid, in each call that returns. They're claims on the calls themselves, in src/book.stet, src/grid.stet and proved.stet.
- **The product is right.** `craft` returns a product exactly when some recipe accepts the grid, and it's that of the best such recipe.
- **One item never satisfies two ingredients,** in a product, a hint or a conflict's grid.
- **Moving an arrangement never changes its product,** within one grid or onto a grid of another size.
- **A turnable recipe that accepts an arrangement also accepts it turned or mirrored.** Another recipe may outrank it there.
- **Every hint works.** It can be followed, and its recipe then accepts the grid, though another may outrank it. It names that recipe's product, and there are no more hints than the limit.
- **Every conflict is real.** Both recipes accept its grid, and the winner outranks the loser. A third recipe may outrank both there. For `each_conflict`, the claim is on the helper that hands them over.
- **A recipe that's said to miss a class, or to be too large, accepts no grid of that size.** The class that's named is empty, and the recipe needs it.
- **The rest of an audit follows from its verdicts.** Each recipe has one, and a product is listed as lost exactly when none of its recipes is called craftable or undecided. A verdict is harmless exactly when the listed takers all have the recipe's product.
- **A grid holds what was put in it, and a book has the recipes and classes that it was given.** `Book.new` fails exactly when a recipe is faulty, and names the first such recipe and a fault that it really has.

What "accepts" and "outranks" mean is written in src/rules.stet, and no proof can show that it's what you meant. Nor is any call proved to return.

The searches behind conflicts and audits aren't proved, so what they find is checked on every call, and a mistake would panic. That covers the grid of each conflict, that a craftable recipe's example fits and crafts that very recipe, and that each taker wins a grid of that size which the taken recipe accepts. Some indexes, sums and inner steps are checked in the same way.

## What's only tested
- No hint, conflict or taker is left out, and `each_conflict` visits the same conflicts that `conflicts` lists.
- A taken recipe wins no grid. So where a recipe is taken, it's only tested that a lost product really can't be made, and that a harmless verdict really is harmless.
- Each list is in order and has no repeats, a limit keeps the first hints, and a recipe that already accepts the grid gets no hint.
- A verdict is the first that applies, the missing class is the first, examples have no empty margin, and an audit is repeatable.
- An audit decides the recipes of the tests' books, which include large classes, fallbacks and copies.
- Large books are quick. The scripts in test/ hold some of the times below to limits.

The tests in tests/ compare small random books with a slow, plain matcher, and their audits with trying every grid. Books of up to 30,000 recipes are compared with a faster judge. None of those uses src/rules.stet. Where several hints or examples would be right, digests check that the same one is still chosen.

## Speed
These times are for a made-up game of 50,000 recipes over 20,000 items and 500 classes, nearly all for a 3 by 3 grid. They're from a shared Xeon server, where they vary by half or more. To repeat them, run `stet build bench/throughput.stet -o tmp/throughput && tmp/throughput 5`.

| Call | Time | With every shaped recipe turnable |
|-|-|-|
| `Book.new` | 30 ms | 100 ms |
| `craft` | 0.17 µs | 0.25 µs |
| The first ten `hints` | 1.2 µs | 1.8 µs |
| All `hints` | 3.6 µs | 5.4 µs |
| `conflicts`, on four cores | 30 ms | 60 ms |
| `audit(3, 3)` | 200 ms | 300 ms |

That book takes under 10 MB, and its 46,000 conflicts take about as much again.

## Limits
Some unusual books are slower, and a few leave recipes undecided.

### Slower lookups
Each of these books has 50,000 recipes, unless it says otherwise.

| Book | `craft` | Ten `hints` |
|-|-|-|
| Item numbers are far apart, and not counted up from near 0. | up to 0.35 µs | |
| Hundreds of items are each fairly popular (bench/latency.stet). | 1 µs | 15 µs |
| Those recipes are all for a 9 by 9 grid. | 8 µs | 60 µs |
| Recipes ask for eight of 200 nested tiers, and one item. | 2 µs | 7 µs |
| Each of 5,000 items has ten of 100 *tags*, and shaped recipes ask for nine tags. | 10 µs | 30 µs |
| Those recipes are turnable. | 40 µs | 130 µs |
| Tags, tiers and other classes are mixed, with each item in up to 150. | up to 0.1 ms | up to 0.8 ms |
| 1,000 shapeless recipes fill a 9 by 9 grid with the same few ingredients, in different amounts. | 5 ms | 23 ms for all |

Without AVX-512, the books with many classes take up to twice as long.

### Slower conflicts
- If large classes have many of the same items, conflicts take from 0.3 s to a few seconds.
- If shapeless recipes each have a class of all items, every pair is compared. That takes 0.1 s for 5,000 of them, and from 7 to 35 s for 50,000.
- If thousands of classes each have nearly every item, both conflicts and audits take minutes. With 5,000 classes of "any other item", each takes from 70 to 170 s.

### Slower audits, and undecided recipes
An audit compares a recipe with its *rivals*, which are the better recipes that share a grid with it, less those that are known to win nothing. Each recipe gets 20,000,000 steps, plus enough to go over its rivals 100 times. A step compares one ingredient with one cell, however large its class is. A recipe that runs out of steps is undecided, which costs from one to several seconds.

- **Classes that cut across one another can make an audit take minutes, and leave recipes undecided, even in a small book.**
  - That happens to shaped recipes. Take 600 classes that each have a random eighth of 2,000 items, and recipes that each ask for two of them, side by side. 300 such recipes took a second, and 500 took 216 s, with 27 undecided. Over the 100 tags above, 1,000 hadn't finished after four minutes. Recipes that ask for nine tags are far easier, and 50,000 take 1.3 s, or 5 s if they're turnable.
  - It also happens to shapeless recipes that each mix several such classes. With nine ingredients from 66 colors, materials and forms, 6,000 recipes took 13 s, with one undecided, and 20,000 took 9 minutes, with 19. Over 40 classes that each have a random half of 2,000 items, 100 recipes took 40 s, with 28 undecided.
- **Copies take time.** The made-up game takes 1.3 s if it's declared twice. 25,000 turnable recipes over 16 items, declared twice, take 2 s, or 8 s over 16 classes whose items other recipes tell apart.
- **A copy can be undecided, even among classes that only nest.** Of small random books with nested classes and every recipe declared twice, 1 in 20,000 had an undecided recipe on 3 by 3, 2 in 500 on 4 by 4, and about 1 in 30 on 5 by 5 or 6 by 6. Among classes that overlap irregularly, 1 in 100 did on 3 by 3.
- **A fallback takes about a second, or up to 20 s if it has nine ingredients.** That's a recipe such as `any dye, any block`, after one for each pair or nearly each. It's decided in a book of up to 50,000 recipes.
- **Thousands of recipes that each have thousands of takers take minutes.** 4,000 shapeless recipes that all share grids, declared twice, take 160 s.
- **A taken recipe can be undecided if very many craftable rivals win none of its grids.** With nine ingredients, and as many takers again, 500 turnable rivals or 700 shapeless ones left it undecided, in about a second, while 400 of any sort didn't.
- **A recipe can be undecided if others only take it by a counting argument.** With 15 items on a 4 by 4 grid, and a recipe for each way to have one item in two cells, the recipe that takes any items was undecided, in 5 s. The same puzzle on 3 by 3 is solved.
- **A game of a million recipes takes 43 s,** or 85 s if its shaped recipes are turnable, with none undecided.

## Changing the package
AGENTS.md says how the package works, and where its code, tests and benchmarks are.
