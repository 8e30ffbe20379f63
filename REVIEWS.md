# Reviews

## 2027-01-08, at bd1a835
I found no wrong product, hint, conflict or taker, and no panic. Both bugs are in `audit`: it can take minutes, and it can give up where NOTES.md says that it doesn't.

### What I tried
I called an optimized build through the public calls, and compared it with a model of my own, written from README.md and NOTES.md.
- 31,000 random books of up to 200 recipes, whose audits were compared with trying every grid, on grids from 0 by 3 to 3 by 3, 4 by 2 and 1 by 5.
- Those and 228 books of up to 5,000 recipes, for 125,000 crafts and lists of hints, with and without a limit. Books of up to 1,200 recipes also had `conflicts` and `each_conflict` compared.
- The books had all four kinds of pattern, margins, short rows, copies, ties, empty and overlapping classes, the lowest and highest priorities, and items 0 and 2^32 - 1.
- For time and panics: patterns of 50 by 50, a grid of 3,000 by 3,000, an audit of 2^56 by 2^56, and large books built from a known answer.

### Bug 1: an audit of 50,000 recipes takes minutes if they share a few items and many are taken
**Input.** There are no classes, and all priorities are 0. For i from 0 to 24,999, recipe i is a full 3 by 3 turnable pattern over 16 items, such as dyes. Its cell j, from 0 to 8 in reading order, has item `(i * 2654435761 / 16^j) % 16`. Declare that list twice, as when an add-on is loaded twice, and call `audit(3, 3)`.

**Right answer.** Each copy is taken by its original alone, and that should take seconds. SPEC.md is for tens of thousands of recipes, and README.md gives 2.5 s for its 50,000-recipe game declared twice. No recipe here has more than one rival, and `conflicts` finds all 25,000 pairs in under 5 s.

**What it did.** It took 124 s, and none was undecided. The list declared once takes 0.6 s. Other books show it too:

| Book | Audit |
|-|-|
| The same, with 6,250 or 12,500 recipes declared twice | 9 s or 30 s |
| The same 25,000 declared twice, but shaped | 10 s |
| 50,000 turnable recipes declared once, with 4 for both 16s | 177 s |

### Bug 2: a copy is undecided in a book of eight recipes, whose classes only nest
**Input.** Class A has items 0 to 63. Within it, B has 0 to 15, C has 32 to 47, and F has 52 to 55. D has 8 to 11, within B, and E has 40 to 43, within C. They're added in the order A to F. Priorities are 0, and each product is its recipe's position. Call `audit(3, 3)`.

```text
0 shapeless D A B D A B A C A
1 shapeless C 56 56 A C A A A C
2 shapeless E E 41 A A E A A A
3 shapeless A A A F F F A A A
4 turnable  A A E / E A E / A E E
5 shapeless D A A A A B B D A
6 turnable  A A A / A A A / E A A
7 turnable  A A A / A A A / E A A
```

**Right answer.** Recipe 7 is a copy of 6, so it's taken, and product 7 is lost. Its takers are 0, 1, 2, 3, 4 and 6: I crafted a grid for each, and 0 accepts every grid that 5 shares with it. NOTES.md says that copies never leave a recipe undecided, except among classes that overlap irregularly. Any two of these classes are apart, or one is inside the other.

**What it did.** Recipes 0 to 6 are craftable, 7 is `:undecided`, and `lost_products` is empty. It's rare on 3 by 3: of 113,000 random books with nested classes and each recipe declared twice, 7 had an undecided recipe. On grids from 4 by 4 to 9 by 9, 51 of 4,500 had one.

### For the owner to decide
- **May a plain fallback recipe reach the audit's limit?** Take 16 dyes and 800 blocks, a shaped recipe `dye block` for each pair, and last `any dye, any block`. That one is undecided, though all 12,800 take from it, so its product isn't listed as lost. With 700 blocks it's taken. With 1,000 blocks, all shapeless and the first pair left out, it's undecided though it's craftable. The stated count of steps allows this, but it's none of the books that README.md describes under "The limit".
- **Should a product be lost if its recipe plainly wins nothing, but its takers weren't all found?** Today that recipe is undecided, as README.md says, so a game that reads only `lost_products` misses it.
- **Are minutes acceptable where thousands of recipes each have thousands of takers?** Take a class of 4,000 items, and for each item a shapeless recipe of it and eight of the class. Declared once, they audit in 0.05 s. Declared twice they take 216 s, or 48 s if they're shaped. With 2,000 items, those are 27 s and 6 s.
- **NOTES.md's open question,** on rivals that are craftable but win none of a recipe's grids, starts at fewer than "thousands". With shapeless recipes of nine ingredients, 1,000 takers and 1,000 such rivals left a recipe undecided, and 500 of each didn't.

## 2027-01-08, at d0e6a07
The code is the same as in the review above, so I looked where that one didn't. I found no wrong answer and no panic. Both bugs are in speed: where recipes use many overlapping classes, a lookup takes milliseconds, and an audit minutes.

### What I tried
I added the package to a new project as README.md says, and called an optimized build from there. README.md's example prints what it shows, and the demo runs. The answers were compared with a model of my own.
- 20,000 audits, compared with trying every grid. They had up to 200 items and 120 classes, or recipes that fill grids of 16 to 20 cells, or hundreds of shaped recipes that crowd out a shapeless one. Every list of takers was exact, for over 2,000,000 taken recipes, and no recipe was undecided.
- 3,000 books of near copies, with up to 300 overlapping classes and scattered item numbers, on grids up to 6 by 6 and 12 by 1. I compared 75,000 crafts, the recipes that their hints name, with and without a limit, and the conflicts of over half the books. Eight threads that shared a book agreed.
- The times of crafts, hints, conflicts and audits, on about 60 large books. On this machine, bench/load.stet takes about half of README.md's times.

Below, `draw(n)` sets x to `x * 48271 % 2147483647` and returns `x % n`. Each book starts with x at 1. Priorities are 0, and each product is its recipe's position. A lookup's time is the mean of 200 grids, each of which lays out one of the recipes with random members of its classes.

### Bug 1: with 100 overlapping classes, a 3 by 3 lookup takes milliseconds, and an audit minutes
**Input.** There are 5,000 items with ten tags each, such as a color and a material. For each item from 0, and each g from 0 to 9, add the item to class `10 * g + draw(10)`. Then declare 50,000 full 3 by 3 patterns, whose cells in reading order each have class `draw(100)`.

**Right answer.** SPEC.md promises the product and the hints "within microseconds", for tens of thousands of small patterns that may include classes. NOTES.md excepts only large patterns. README.md's slowest times for shaped recipes are 8 µs and 60 µs, on 9 by 9, and it says that an audit spends its time on taken recipes. None is taken here, so that should take seconds.

**What it did.** These grids have almost no hints, so the time isn't spent on listing them. Each audit found every recipe craftable.

| Book | `craft` | `hints`, limit 10 | `audit(3, 3)` |
|-|-|-|-|
| 50,000 turnable | 3,400 µs | 25,000 µs | 311 s |
| 50,000 shaped | 900 µs | 6,100 µs | 80 s |
| The first 25,000, shaped | 460 µs | 3,100 µs | 15 s |
| The first 10,000, shaped | 190 µs | 1,300 µs | 2 s |

A recipe needn't have nine classes. With 50,000 shaped frames `a b a / b c b / a b a`, drawing a, b and c for each, a craft takes 570 µs and ten hints 2,500 µs.

### Bug 2: the first ten hints take milliseconds where classes nest, as tiers do
**Input.** For c from 0 to 199, class c has items `10 * c` to 1,999, as in "tier c or better". Recipe i, from 0 to 49,999, is a full shaped 3 by 3 pattern. Its center has item `2000 + i`, and its other cells in reading order each have class `draw(200)`. Call `hints(grid, limit: 10)`.

**Right answer.** It should take microseconds, as in bug 1. With ten tiers over 100 items it takes 1 µs, though those grids have even more hints to choose from.

**What it did.** It took 3,800 µs, while `craft` took 1 µs on the same grids.

### For the owner to decide
- **Is the audit's limit still acceptable if one audit takes over eight minutes?** Item i, from 0 to 9,599, has a color, a material and a form, which are the classes `i % 16`, `16 + i / 16 % 30` and `46 + i / 480`. Each of 20,000 shapeless recipes picks four classes by `draw(66)`, and then nine ingredients from those by `draw(4)`. `audit(3, 3)` took 515 s, with only 12 taken and 19 undecided. The first 5,000 took 9 s, with one undecided. README.md gives 1 to 6 s for each undecided recipe, and speaks of classes that overlap irregularly, which these don't.
- **May a book with no conflicts take over a minute to say so?** For each of 5,000 items, take a class of all the others, and an unmirrored recipe of that item beside that class. It compiles in 0.7 s, but `conflicts` and `audit(3, 3)` each take 72 s. With 2,500 items they take 6 s. NOTES.md allows an extreme book "seconds".
