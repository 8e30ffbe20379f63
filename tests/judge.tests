// Says what every answer should be, as the plain matcher does, but fast enough for a large book or
// a large recipe. It's written from the spec, and shares only the package's data types.

import crafting { Book, Cell, Class, Conflict, Grid, Hint, Ingredient, Item, Pattern }
import ./plain { Model, all_cells }

// Ingredients by their cells. For a grid these are all items, unless a hint has put a class there.
type Picture = Map<Cell, Ingredient>

// A shapeless recipe has no pictures.
type Form { ingredients: List<Ingredient>, pictures: List<Picture> }

pub type Judge {
  model: Model,
  members: Map<Class, Set<Item>> = Map(),
  forms: List<Form>,
  // The recipes that somebody can make, best first.
  ranked: List<Int>,
}

pub fn Judge.new(take model: Model) -> Judge {
  forms = model.recipes.map(recipe => form_of(recipe.pattern))
  ranked = List
    .filled_by(forms.size, recipe => recipe)
    .filter(recipe => forms[recipe].ingredients.all(wanted => can_supply(model, wanted)))
    .sorted_by(recipe => -model.recipes[recipe].priority)
  var judge = Judge { model, forms, ranked }
  for class, items in judge.model.classes { judge.members[class] = Set.of(items) }
  judge
}

fn can_supply(model: Model, ingredient: Ingredient) -> Bool {
  :class(class) = ingredient else return true
  not model.classes[class].is_empty()
}

fn form_of(pattern: Pattern) -> Form {
  match pattern {
    :shapeless(ingredients) => Form { ingredients, pictures: [] }
    :shaped(rows) | :unmirrored(rows) | :turnable(rows) => {
      var straight = Picture(), mirrored = Picture()
      for y, row in rows {
        for x, cell in row {
          wanted = cell else continue
          straight[Cell { x, y }] = wanted
          mirrored[Cell { x: -x, y }] = wanted
        }
      }

      var pictures: List<Picture> = [straight]
      if pattern is not :unmirrored(_) { pictures.push(mirrored) }
      if pattern is :turnable(_) {
        for at in 0..6 { pictures.push(quarter_turned(pictures[at])) }
      }

      Form { ingredients: straight.values(), pictures }
    }
  }
}

fn quarter_turned(picture: Picture) -> Picture {
  Map.of_pairs(picture.map((cell, wanted) => (Cell { x: cell.y, y: -cell.x }, wanted)))
}

fn picture_of(grid: Grid) -> Picture {
  var picture = Picture()
  for cell in all_cells(grid) {
    if grid.get(cell) is some(item) { picture[cell] = :item(item) }
  }

  picture
}

fn first_cell(picture: Picture) -> Cell {
  var first = Cell { x: 0, y: Int.max_value() }
  for cell, _ in picture {
    if (cell.y, cell.x) < (first.y, first.x) { first = cell }
  }

  first
}

fn moved(cell: Cell, from: Cell, to: Cell) -> Cell {
  Cell { x: cell.x - from.x + to.x, y: cell.y - from.y + to.y }
}

// A class on the grid only does for that very class, so then any of its members would.
fn Judge.allows(self, wanted: Ingredient, held: Ingredient) -> Bool {
  wanted == held or (wanted is :class(class) and held is :item(item) and @members[class].has(item))
}

// Returns whether two pictures of one size have the same shape, and fit in every cell.
fn lines_up(a: Picture, b: Picture, fits: fn(Ingredient, Ingredient) -> Bool) -> Bool {
  (from, to) = (first_cell(a), first_cell(b))
  a.all((cell, wanted) => b.get(moved(cell, from, to)) is some(other) and fits(wanted, other))
}

// Returns how many of the first list, at best, can't have a partner of their own in the second.
fn unpaired(a: [Ingredient], b: [Ingredient], fits: fn(Ingredient, Ingredient) -> Bool) -> Int {
  choices = a.map(wanted => List.filled_by(b.size, at => at).filter(at => fits(wanted, b[at])))
  var holders = List<Int?>.filled(b.size, none), count = 0
  for slot in 0..a.size {
    var tried = List.filled(b.size, false)
    if not find_partner(slot, choices, edit holders, edit tried) { count += 1 }
  }

  count
}

// Takes a partner who's free, or whose holder can find another.
fn find_partner(slot: Int, choices: [List<Int>], edit holders: [Int?], edit tried: [Bool]) -> Bool {
  for at in choices[slot] {
    if replace(edit tried[at], true) { continue }
    holder = holders[at]
    if holder is some(other) and not find_partner(other, choices, edit holders, edit tried) {
      continue
    }

    holders[at] = slot
    return true
  }

  false
}

fn Judge.accepts_picture(self, recipe: Int, held: Picture) -> Bool {
  form = @forms[recipe]
  if form.ingredients.size != held.size { return false }
  if form.pictures.is_empty() {
    return unpaired(form.ingredients, held.values(), (a, b) => @allows(a, b)) == 0
  }

  form.pictures.any(picture => lines_up(picture, held, (a, b) => @allows(a, b)))
}

pub fn Judge.accepts(self, recipe: Int, grid: Grid) -> Bool {
  @accepts_picture(recipe, picture_of(grid))
}

fn Judge.is_one_item_away(self, recipe: Int, grid: Grid, held: Picture) -> Bool {
  form = @forms[recipe]
  size = form.ingredients.size
  if (size - held.size).abs() > 1 or size > grid.width * grid.height { return false }
  if @accepts_picture(recipe, held) { return false }
  if held.is_empty() or size + held.size == 2 { return true }
  if form.pictures.is_empty() {
    return unpaired(form.ingredients, held.values(), (a, b) => @allows(a, b))
      == Int(size >= held.size)
  }

  // If just one cell differs, then one of the grid's first two items is where the recipe wants it.
  form.pictures.any(picture => held.keys()
    .first_items(2)
    .any(to => picture.any((from, _) => { @differs_in_one_cell(picture, from, to, grid, held) })))
}

fn Judge.differs_in_one_cell(
  self,
  picture: Picture,
  from: Cell,
  to: Cell,
  grid: Grid,
  held: Picture,
) -> Bool {
  var wrong = 0, covered = 0
  for cell, wanted in picture {
    place = moved(cell, from, to)
    covered += Int(held.has(place))
    wrong += Int(not (held.get(place) is some(item) and @allows(wanted, item)))
    if wrong > 1 or not grid.contains(place) { return false }
  }

  wrong + held.size - covered == 1
}

fn Judge.works(self, hint: Hint, grid: Grid, take held: Picture) -> Bool {
  if not grid.contains(hint.cell) or (hint.change is :add(_)) == held.has(hint.cell) {
    return false
  }

  match hint.change {
    :remove => _ = held.swap_remove(hint.cell)
    :add(wanted) | :replace(wanted) => held[hint.cell] = wanted
  }

  @accepts_picture(hint.recipe, held) and hint.product == @model.recipes[hint.recipe].product
}

// Checks the grid's product, and that its hints all work, are in order and leave nothing out.
pub fn Judge.check_grid(self, book: Book, grid: Grid) {
  held = picture_of(grid)
  best = @ranked.first_where(recipe => @accepts_picture(recipe, held))
  expect book.craft(grid).map(made => (Int(made.recipe), made.product))
    == best.map(recipe => (recipe, @model.recipes[recipe].product))

  hints = book.hints(grid)
  expect hints.map(hint => Int(hint.recipe))
    == @ranked.filter(recipe => @is_one_item_away(recipe, grid, held))
  for hint in hints { expect @works(hint, grid, held) }
  for limit in [1, 2, 10] { expect book.hints(grid, limit) == hints.first_items(limit) }
}

// Checks that these are all of the book's conflicts, in order, each with a grid that both accept.
pub fn Judge.check_conflicts(self, conflicts: [Conflict]) {
  expected = @conflicts()
  for at, conflict in conflicts {
    expect (Int(conflict.winner), Int(conflict.loser)) == expected.get(at)
    held = picture_of(conflict.grid)
    expect @accepts_picture(conflict.winner, held) and @accepts_picture(conflict.loser, held)

    // The example has no empty margin.
    (xs, ys) = (held.keys().map(cell => cell.x), held.keys().map(cell => cell.y))
    expect xs.min() == 0 and xs.max() == conflict.grid.width - 1
    expect ys.min() == 0 and ys.max() == conflict.grid.height - 1
  }

  expect expected.get(conflicts.size) is none
}

// Returns each winner and loser. To save trying every pair, a recipe is only compared with those of
// its size that overlap one of its ingredients, and that's the one that leaves the fewest.
fn Judge.conflicts(self) -> List<(Int, Int)> {
  overlaps = @overlaps()
  var users = Map<(Int, Ingredient), List<Int>>(), counts = Map<(Int, Ingredient), Int>()
  for rank, recipe in @ranked {
    ingredients = @forms[recipe].ingredients
    for wanted in Set.of(ingredients) {
      users.get_or_insert((ingredients.size, wanted), []).push(rank)
    }
  }

  for key, _ in users {
    counts[key] = overlaps[key.1].keys().sum(other => users.get((key.0, other))?.size else 0)
  }

  var pairs = List<(Int, Int)>()
  for rank, winner in @ranked {
    form = @forms[winner]
    size = form.ingredients.size
    rarest = form.ingredients.min_by(wanted => counts[(size, wanted)]) else continue
    var rivals = Set<Int>()
    for other in overlaps[rarest] {
      for later in users.get((size, other)) else continue {
        if later > rank { rivals.add(@ranked[later]) }
      }
    }

    for loser in rivals {
      if share_a_grid(form, @forms[loser], overlaps) { pairs.push((winner, loser)) }
    }
  }

  pairs.sorted()
}

fn share_a_grid(a: Form, b: Form, overlaps: Map<Ingredient, Set<Ingredient>>) -> Bool {
  if not a.ingredients.all(x => b.ingredients.any(y => overlaps[x].has(y))) { return false }
  if a.pictures.is_empty() or b.pictures.is_empty() {
    return unpaired(a.ingredients, b.ingredients, (x, y) => overlaps[x].has(y)) == 0
  }

  a.pictures.any(first => b.pictures.any(second => {
    lines_up(first, second, (x, y) => overlaps[x].has(y))
  }))
}

// Returns the recipes' ingredients, each with all those that it has an item in common with.
fn Judge.overlaps(self) -> Map<Ingredient, Set<Ingredient>> {
  var takers = Map<Item, List<Ingredient>>(), overlaps = Map<Ingredient, Set<Ingredient>>()
  for wanted in Set.of(@forms.flat_map(form => form.ingredients)) {
    for item in @model.items_for(wanted) { takers.get_or_insert(item, []).push(wanted) }
  }

  for _, alike in takers {
    for wanted in alike { overlaps.get_or_insert(wanted, Set()).extend(alike) }
  }

  overlaps
}
