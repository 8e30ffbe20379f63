# crafting
A Stet package that recognizes recipes on a crafting grid, even among tens of thousands. Give it a grid, and it returns the product, or the recipes that are one item away. It also lists the recipes that conflict, each pair with a grid that both accept, and audits a book for recipes that nobody can craft.

Add it to your program with `stet add PATH/TO/THIS/FOLDER games/crafting`. It uses no ports.

```stet
import games/crafting { Book, Class, Classes, Grid, Item, Recipe }

// Items and classes are your game's own numbers.
const oak = Item(1)
const birch = Item(2)
const stick = Item(3)
const shovel = Item(4)
const torch = Item(5)
const wood = Class(1)

fn main() {
  var classes = Classes.new()
  classes.add(wood, [oak, birch])
  recipes = [
    Recipe { product: shovel, pattern: :shaped([[:class(wood)], [:item(stick)]]), priority: 1 },
    Recipe { product: torch, pattern: :shapeless([:item(birch), :item(stick)]) },
  ]

  book = Book.new(recipes, classes)
  grid = Grid.of_rows([[none, oak], [none, stick]])
  if book.craft(grid) is some(made) { Console.print("makes item {made.product}") }
  for hint in book.hints(grid) { Console.print("item {hint.product} is one item away") }
  for pair in book.conflicts() { Console.print("recipe {pair.winner} beats recipe {pair.loser}") }
  for item in book.audit(2, 1).lost_products { Console.print("item {item} is lost on 2 by 1") }
}
```
```text
makes item 4
item 5 is one item away
recipe 0 beats recipe 1
item 4 is lost on 2 by 1
```
demo/main.stet is a fuller program to start from: `stet build demo/main.stet -o tmp/demo && tmp/demo`.

## Calls
| Call | What it does |
|-|-|
| `Book.new(recipes, classes)` | Compiles the recipes, for grids of any size. It fails if a recipe has no ingredients, or uses a class that was never added. |
| `book.craft(grid)` | Returns the winning recipe and its product, or none. The highest priority wins, and then the earliest recipe. |
| `book.hints(grid)` | Lists the recipes that adding, replacing or removing one item would satisfy, best first, each with the cell and the change. Pass `limit: 10` for only the first ten. |
| `book.conflicts()` | Lists each pair of recipes that accept the same grid, with an example. For thousands of recipes, it uses several cores. |
| `book.each_conflict(visit)` | Gives those one at a time, on one core, and stops if `visit` fails. Use it if there may be millions. |
| `book.audit(width, height)` | Gives each recipe a verdict for a grid of that size, and lists the products that nobody can craft there. |
| `Grid.new(width, height)`, `Grid.of_rows(rows)` | Make a grid. `get` and `set` take a `Cell`, and panic if it's off the grid, which `contains` tests. |

Answers name a recipe by its position in your list, so you can keep its name or its yield beside it.

| Pattern | What it accepts |
|-|-|
| `:shaped(rows)` | That layout or its left-to-right mirror image, anywhere on the grid. `none` is an empty cell. |
| `:unmirrored(rows)` | That layout alone, anywhere on the grid. |
| `:shapeless(ingredients)` | One item for each ingredient, in any cells. |
| `:turnable(rows)` | That layout as written or after one, two or three quarter turns, or the mirror image of any of those, anywhere on the grid. |

Use a turnable pattern for a thing that has no right way up, such as a pipe or a corner piece. `:turnable([[:item(oak), :item(stick)]])` accepts oak with a stick on any of its four sides, but not diagonally. Empty rows and columns around the pattern mean nothing, those inside it turn with it, and a short row ends in empty cells. It's one recipe, so it gets at most one hint, and one conflict with each other recipe. Lying the way that it was written gives it no advantage. Shaped and unmirrored patterns never turn.

## Auditing a book
`book.audit(width, height)` returns `verdicts`, with one for each recipe in the order of your list. Each is the first of these that applies.

| Verdict | What it means |
|-|-|
| `:missing_class(class)` | The recipe needs this class, which is empty. If there are several, it's the first, reading row by row. |
| `:too_large` | Its pattern, without empty margins, is wider or taller than the grid, both ways round if it's turnable. Or it's shapeless, and has more ingredients than the grid has cells. |
| `:craftable(example)` | It wins this arrangement, which fits the grid and has no empty margin. |
| `:taken(takers)` | Other recipes win every grid that it accepts. `takers.recipes` has exactly those that win one, best-ranked first, and `takers.is_harmless` says whether they all have its product. |
| `:undecided` | The limit below was reached before it was found craftable, or before all its takers were found. |

A turnable recipe that only fits one way round is judged by the arrangements that fit.

`lost_products` has each product for which no recipe is craftable or undecided, in order of item number. The same book and size give the same report on any machine.

### The limit
A recipe gets 20,000,000 steps, plus enough to go over its rivals 100 times. Its rivals are the better recipes that share a grid with it, less those that are known to win nothing. A step compares one ingredient with one cell, and counts the same however large the class is. Copies of a recipe that wins nothing are worked out once.

A fallback such as `any dye, any block`, after a recipe for each pair or for nearly each, is decided in a book of up to 50,000 recipes. That takes about a second, and up to 20 s if it has nine ingredients.

These can reach the limit, at a cost of one to several seconds for each undecided recipe:
- **Shapeless recipes that each mix several classes which cut across one another.** With 20,000 recipes of nine ingredients, over 66 colors, materials and forms, 19 were undecided, and the audit took 9 minutes. With 6,000, one was, in 13 s. With 100 recipes over 40 classes that each have a random half of 2,000 items, 28 were, in 40 s.
- **A copy, even among classes that only nest.** It wins nothing, but listing its takers can be a puzzle. Of small random books with nested classes and every recipe declared twice, 1 in 20,000 had an undecided recipe on 3 by 3, 2 in 500 on 4 by 4, and about 1 in 30 on 5 by 5 or 6 by 6. Among classes that overlap irregularly, 1 in 100 did on 3 by 3.
- **A taken recipe with very many craftable rivals that win none of its grids,** since each has to be ruled out. With nine ingredients, and as many takers again, 500 turnable rivals or 700 shapeless ones left it undecided, in about a second. 400 of any sort didn't.
- **A recipe that others only swallow by a counting argument.** With 15 items on a 4 by 4 grid, and a recipe for each way to have one item in two cells, the recipe that takes any items was undecided, in 5 s. The same puzzle on 3 by 3 is solved.

An undecided recipe keeps its product out of `lost_products`, even if it's known to win nothing and only its takers are unknown.

## How it works
Shaped patterns are trimmed, mirrored, turned if they're turnable, and grouped by the cells that they fill, and shapeless ones by their number of ingredients. Items are sorted into at most 128 kinds, by which of the book's common ingredients take them. For each cell and kind, a bitset has the group's patterns that accept it there, in order of priority. A lookup intersects those, and a hint may miss in one of them. A rare ingredient's bitset would be nearly empty, so it has a short list of patterns instead. Shapeless candidates then go through bipartite matching. If classes overlap in more ways than the kinds can tell apart, those lists grow long, and the book also gets a *sieve*. That has a byte for each slot of every pattern, and vector instructions test 512 patterns at a time against the classes of the grid's items. Each lookup uses whichever has less to do. To find conflicts, each pattern is looked up in bitsets of the others, 512 at a time.

An audit takes the recipes best first, and begins each by crafting a few likely grids, which settles most. Otherwise it finds the recipe's rivals, by its rarest ingredient or in a sieve. Then it gives each cell the set of items that it may hold, and narrows and splits those sets until a grid escapes the rivals or none is left. To list the takers, it asks the same of each rival, within the recipe's grids.

## Speed
These times are for a made-up game of 50,000 recipes over 20,000 items and 500 classes, nearly all for a 3 by 3 grid, whose players lay out recipes one item at a time. They're from a shared Xeon server, where they vary by half or more. To repeat them, run `stet build bench/throughput.stet -o tmp/throughput && tmp/throughput 5`.

| | In all | Each |
|-|-|-|
| Compiling | 30 ms | |
| All 46,000 `conflicts` | 30 ms on four cores, 70 ms on one | |
| `audit(3, 3)`, with none undecided | 200 ms | |
| `craft`, for 2,000,000 grids | 340 ms | 0.17 µs |
| First ten `hints`, for 200,000 | 230 ms | 1.2 µs |
| All `hints`, for 20,000 | 70 ms | 3.6 µs |

That book takes under 10 MB, and listing its conflicts about as much again.

Books of 50,000 recipes with many popular classes are slower, since a lookup scans the patterns of its shape. `sh test/lookups.sh` times these.

| Book | `craft` | First ten `hints` | `audit(3, 3)` |
|-|-|-|-|
| 5,000 items with ten of 100 tags each, and shaped recipes that ask for nine tags | 10 µs | 30 µs | 1.3 s |
| The same, turnable | 40 µs | 130 µs | 5 s |
| 200 tiers, and shaped recipes that ask for eight tiers and one item | 2 µs | 7 µs | 0.4 s |
| 24 random mixes of tags, tiers and other classes | up to 80 µs | 100 µs on average, and up to 0.8 ms | |

The slowest of those has 600 classes, with each item in 150. Without AVX-512, a scan takes up to twice as long. A book whose lists are just too short to get a sieve can take 0.1 ms for a craft, and 0.5 ms for ten hints.

These are slower too:
- A turnable recipe is stored once for each different way that it can lie, which is up to eight. If all the made-up game's shaped recipes are turnable (`tmp/throughput 5 turnable`), compiling takes 100 ms, conflicts 60 ms and an audit 300 ms, and crafts and hints take about half as long again.
- If item numbers are far apart, and not counted up from near 0, a craft takes up to twice as long.
- If hundreds of items are each fairly popular, a craft takes about 1 µs and ten hints 15 µs. If all 50,000 recipes are also for a 9 by 9 grid, those are 8 µs and 60 µs. bench/latency.stet times such books.
- If large classes have many of the same items, conflicts take from 0.3 s to a few seconds.
- If shapeless recipes each have a class of all items, every pair of them is compared. Conflicts take 0.1 s for 5,000 of those, and from 7 to 35 s for 50,000 recipes that all have such a class.
- Large shapeless recipes that have the same few ingredients, in different amounts, are tried one at a time. With 100 of those that fill a 9 by 9 grid, a craft takes 0.6 ms and hints 3 ms. With 1,000, those are 5 ms and 23 ms, and conflicts take 11 s.
- An audit spends its time on the recipes that are taken. With every recipe of the made-up game declared twice, it takes 1.3 s. With 25,000 turnable recipes over 16 items declared twice, it takes 2 s, or 8 s if they ask for 16 classes whose items other recipes tell apart. `sh test/audits.sh` times such books. A game of a million recipes takes 43 s, or 85 s if its shaped recipes are turnable, with none undecided.
- An audit takes minutes if thousands of recipes each have thousands of takers. With 4,000 shapeless recipes that all share grids, declared twice, it takes 160 s. It also does if many thousands of shapeless recipes each mix classes that cut across one another, as under "The limit".
- Conflicts and audits take minutes if thousands of classes each have nearly every item. With 5,000 classes of "any other item", each takes from 70 to 170 s.

## What's proved
These hold for every book and every grid, of any size, in each call that returns. They're claims on the calls themselves (src/book.stet, src/grid.stet and proved.stet), so they cover the tuned code that those run.
- **The product is right.** `craft` returns a product exactly when some recipe accepts the grid. It's that of the recipe with the highest priority among those that do, and then the earliest.
- **One item never satisfies two ingredients,** in a product, a hint or a conflict's grid. A shapeless recipe accepts a grid only if each ingredient has an item of its own that will do, with none left over. If there's such a pairing, `craft` finds it, however large the recipe is.
- **Moving an arrangement never changes its product,** within one grid or onto a grid of another size.
- **A turnable recipe that accepts an arrangement also accepts it turned or mirrored,** on a grid of any size that holds it. Another recipe may outrank it there.
- **Every hint works.** Its cell is on the grid, and is empty just if the hint adds an item. If it asks for an item, there's one that will do. After the change, with any such item, the hint's recipe accepts the grid, though another may outrank it. The product is that recipe's, and there are no more hints than the limit.
- **Every conflict is real.** Both recipes accept its grid, and the winner outranks the loser. A third recipe may outrank both there.
- **A craftable recipe's example crafts it.** The example fits the grid, and wherever you lay it out, `craft` returns that very recipe. That's checked on every call, by crafting each example before it's returned.
- **Each taker wins a grid that the taken recipe accepts,** within the size that you asked about. That's checked on every call too. The verdict is harmless exactly when the listed takers all have the recipe's product.
- **A recipe that's said to miss a class, or to be too large, accepts no grid of that size.** The class that's named is empty, and the recipe needs it.
- **The lost products follow from the verdicts.** There's a verdict for each recipe, and a product of the book is listed exactly when none of its recipes is called craftable or undecided.
- **A grid holds what was put in it.** A new one is empty, `set` changes just one cell, `get` returns what's there, and `of_rows` has just the rows' items.
- **A book is made of the recipes and classes that it was given.** `Book.new` fails exactly when a recipe has no ingredients or uses an undeclared class. It names the first such recipe, and a fault that it really has.

### Where the proofs stop
- What "accepts" and "outranks" mean is written in src/rules.stet, in terms of the recipes as you declared them, and of `Classes.accepts`. No proof can show that this is what you meant. The tests compare `craft` with a plain matcher that doesn't use that file.
- Nothing proves that a call returns. The loops aren't proved to end, and the prover assumes that code which a claim calls returns too.
- The hints, conflicts and takers that are listed are right. That none is missing is only tested.
- That a taken recipe wins no grid is only tested. So where a recipe is taken, it's only tested that a lost product really can't be made, and that a harmless verdict really is harmless.
- Nothing proves that an audit decides any recipe. An undecided one keeps its product out of `lost_products`, even if nobody can craft it.
- The conflicts that `each_conflict` visits are proved real too, but by a claim on the helper that hands them over, and not on the call itself.

### Checked at run time
Each of these panics if it's wrong, and so never gives a bad answer:
- The two recipes of a conflict are different, and do have items in common. The search for such pairs isn't proved, but making the example checks each one.
- Each grid that the audit's search finds fits, and is won by the recipe itself if it's an example, or else is accepted by it and won by another.
- A few steps that should always find something: an ingredient's number in a large pattern, the leftover of a shapeless hint, the next link in a large pairing, and the faulty recipe in a refused list.
- Indexes and sums that aren't proved safe.

### Only tested
Besides the gaps under "Where the proofs stop":
- Hints are best first, with one for each recipe, and none for a recipe that already accepts the grid or that nobody can make. A limit keeps the first ones.
- Conflicts are listed once and in order, and an example has no empty margin. `each_conflict` visits the same ones.
- Takers are listed once and in order. A verdict is the first that applies, the missing class is the first, an example has no empty margin, and the lost products are in order. A report is repeatable.
- Large classes, fallbacks and copies leave nothing undecided in the tests' books. Others may reach the limit, as "The limit" says.
- The times. The scripts in test/ hold large books with many classes, fallbacks or copies to limits.

Small random books, with all four kinds of pattern, are compared with a slow, plain matcher (tests/plain.tests). Larger ones have a judge (tests/judge.tests), which also works out every product, hint and conflict from the recipes alone, and is itself compared with the plain matcher. It checks all the conflicts of a book, and the product and all the hints of some grids:
- on books of 30,000, 20,000 and 1,000 recipes, and one of 8,000 that are mostly turnable (tests/large.tests);
- on odd books, which have several blocks of one shape, over 1,024 shapes, over 64 anchors on a grid, too many kinds of item, a sieve, or over 16 shapeless ingredients (src/book.tests). Each of those tests also checks that its book reaches that case.

Audits of small random books are compared with trying every grid (tests/exhaustive.tests), also with so few steps that they run out (src/audit.tests). The search is tested alone too, where no guess can help it (src/escape.tests). Large books have known answers, or are checked against their conflicts and their players' grids (tests/large_audits.tests, tests/hard_audits.tests and test/audits.sh).

Where several hints or examples would be right, digests in tests/answers.tests check that the same one is still chosen. Whether an answer is right doesn't rest on them, since the judge checks the same books.
