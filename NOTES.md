# Notes

## Open questions
None.

## Rules that must always hold
1. I get a product exactly when my grid holds some recipe's ingredients, laid out as it asks, and nothing else.
2. Moving my arrangement within the grid never changes its product.
3. One item never satisfies two ingredients.
4. When several recipes match, the declared priority decides.
5. If I follow a hint, its recipe accepts my grid, and no recipe that's one item away is left out.
6. Every reported conflict comes with a grid that both recipes really accept, and no conflict is left out.
7. If the audit calls a recipe craftable, then laying out its example on my grid crafts that very recipe.
8. If the audit says that a recipe can't be crafted, or that a product is lost, then no grid of that size makes it.
9. Every grid that a taken recipe accepts is won by one of its takers, and each taker wins at least one.
10. If a turnable recipe accepts my arrangement, it also accepts that arrangement turned or mirrored.

## Other rules
- A cell holds one item or none. Stack sizes are the game's business.
- A grid's row that's shorter than the others ends in empty cells.
- A class may be empty, as when an add-on is missing. A recipe that needs it is never matched, hinted at or in conflict.
- Moving an item changes two cells, so it doesn't count as "one item away". Nor does a recipe whose missing cell lies beyond the grid's edge.
- A hint that adds an item to a shapeless recipe, or to an empty grid, names the first empty cell.
- Two recipes that share a grid conflict even if their priorities differ or their products are the same.
- The example for two shapeless recipes that conflict fits any square grid that has enough cells.
- An undecided recipe can still be named as another's taker, if that one's search found a grid that it wins.
- Large classes alone never leave a recipe undecided, and more copies of a recipe make it no likelier.
- There's no limit on a recipe's size. Microseconds are promised only for small patterns, but however their classes overlap or nest.
- An add-on of 25,000 recipes that's loaded twice is audited within ten seconds, if each copy has few rivals.
- Conflicts and audits may take minutes, and a recipe may be undecided, only in the books for which README.md says so. The owner accepts those, and the audit's limit has no option.
