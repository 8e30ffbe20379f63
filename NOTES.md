# Notes

## Open questions
SPEC.md leaves these open. Each is followed by what the package does today.
- **What is "one item away"?** Adding, removing or replacing the item in one cell. Moving an item changes two cells, so it doesn't count. Nor does a recipe whose missing cell lies beyond the grid's edge.
- **Who wins when priorities tie?** The recipe that was declared first. Otherwise the higher number wins.
- **Which mirror images count?** Left to right only, and a recipe can opt out. A pattern never matches upside down or rotated.
- **Which conflicts are accidents?** The package can't tell, so it lists every pair that shares a grid, even if their priorities differ or their products are the same.
- **Does "within microseconds" cover large shapeless recipes?** The spec speaks of small patterns, so there's no limit on a recipe's size, and no promise of speed for large ones. Many that differ only in their amounts, such as alloys on a 9 by 9 grid, take milliseconds. README.md has the times.
- **How long may listing the conflicts take?** Usually well under a second. But shapeless recipes that have a class of all items, or that differ only in their amounts, are compared pair by pair, so twice as many take four times as long. README.md has the times.

## Rules that must always hold
1. I get a product exactly when my grid holds some recipe's ingredients, laid out as it asks, and nothing else.
2. Moving my arrangement within the grid never changes its product.
3. One item never satisfies two ingredients.
4. When several recipes match, the declared priority decides.
5. If I follow a hint, its recipe accepts my grid, and no recipe that's one item away is left out.
6. Every reported conflict comes with a grid that both recipes really accept, and no conflict is left out.

## Other rules
- A cell holds one item or none. Stack sizes are the game's business.
- Empty rows and columns around a pattern mean nothing. Those inside it have to stay empty.
- A row that's shorter than the others ends in empty cells, in a pattern and in a grid.
- A class may be empty, as when an add-on is missing. A recipe that needs it is never matched, hinted at or in conflict.
- A recipe gets one hint, even if there are several ways to finish it, and none if it already accepts the grid. After a hint is followed, another recipe may still outrank the hinted one.
- A hint that adds an item to a shapeless recipe, or to an empty grid, names the first empty cell.
- A pair of recipes is one conflict, however many grids they share. Its example has no empty margin, and for two shapeless recipes it fits any square grid that has enough cells.
