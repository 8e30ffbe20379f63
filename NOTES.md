# Notes

## Open questions
None.

## Rules that must always hold
1. I get a product exactly when my grid holds some recipe's ingredients, laid out as it asks, and nothing else.
2. Moving my arrangement within the grid never changes its product.
3. One item never satisfies two ingredients.
4. When several recipes match, the declared priority decides.
5. If I follow a hint, its recipe accepts my grid, and no recipe that's one item away is left out.
6. Every reported conflict comes with a grid that both recipes really accept, and no conflict is left out.
7. If the audit calls a recipe craftable, then laying out its example on my grid crafts that very recipe.
8. If the audit says that a recipe can't be crafted, or that a product is lost, then no grid of that size makes it.
9. Every grid that a taken recipe accepts is won by one of its takers, and each taker wins at least one.
10. If a turnable recipe accepts my arrangement, it also accepts that arrangement turned or mirrored.

## Other rules
- "One item away" means adding, removing or replacing the item in one cell. Moving an item changes two cells, so it doesn't count. Nor does a recipe whose missing cell lies beyond the grid's edge.
- The higher priority wins, and a tie goes to the recipe that was declared first.
- For a shaped pattern only the left-to-right mirror image counts, and a recipe can opt out. Neither sort ever matches upside down or turned.
- A turnable pattern matches as written, after one, two or three quarter turns, and as the mirror image of any of those. There are no diagonal turns, and no turns without the mirror images.
- A turnable recipe is one recipe, with one position, product and priority. Lying as it was written gives it no advantage, and it never conflicts with itself.
- Every pair of recipes that shares a grid is a conflict, even if their priorities differ or their products are the same.
- Microseconds are promised only for small patterns, but however their classes overlap or nest. There's no limit on a recipe's size.
- An extreme book may take seconds to list its conflicts. Conflicts and audits may take minutes only in the books for which README.md says so, which the owner accepts.
- An add-on of 25,000 recipes that's loaded twice is audited within ten seconds, if each copy has few rivals.
- A cell holds one item or none. Stack sizes are the game's business.
- Empty rows and columns around a pattern mean nothing. Those inside it turn with it, and have to stay empty.
- A row that's shorter than the others ends in empty cells, in a pattern and in a grid.
- A class may be empty, as when an add-on is missing. A recipe that needs it is never matched, hinted at or in conflict.
- A recipe gets one hint, even if there are several ways to finish it, and none if it already accepts the grid. After a hint is followed, another recipe may still outrank the hinted one.
- A hint that adds an item to a shapeless recipe, or to an empty grid, names the first empty cell.
- A pair of recipes is one conflict, however many grids they share. Its example has no empty margin, and for two shapeless recipes it fits any square grid that has enough cells.
- An audit gives each recipe the first verdict that applies: missing class, too large, craftable or taken. Where its bounded work doesn't settle one of the last two, with all the takers, the verdict is undecided. It never guesses.
- The missing class is the first empty one, reading the recipe as declared, row by row.
- A pattern is too large if it's wider or taller than the grid, without its empty margins, and a shapeless one if it has more ingredients than the grid has cells. A turnable one is too large only if it fits neither as written nor on its side, and is otherwise judged by the ways that fit. Nothing fits a grid with no cells.
- A craftable recipe's example is any arrangement that it wins, has no empty margin, and fits the grid.
- A taken recipe's takers are those that win a grid that it accepts, each once, best-ranked first. That's harmless just if they all have its product.
- An undecided recipe can still be named as another's taker, if that one's search found a grid that it wins.
- A product is lost if none of its recipes is craftable or undecided, even if only the takers of an undecided one are unknown. Each is listed once, in order of item number.
- Large classes alone never leave a recipe undecided, and more copies of a recipe make it no likelier. A plain fallback is decided in a book of up to 50,000 recipes.
- A recipe may be undecided in the books that README.md lists under "The limit", which include a copy among nested classes. The owner accepts those, and the limit has no option.
- The same book and size give the same audit on any machine.
