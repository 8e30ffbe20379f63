import crafting { Book, Cell, Grid, Match, Pattern, Recipe }
import random
import ../bench/books/parts { make_turnable }
import ./pictures { book_of, classes, grid, ingredient, rows, shapeless }
import ./plain { all_cells, placements }
import ./worlds { any_grid, any_model, compiled }

fn accepts(pattern: Pattern, picture: Str) -> Bool {
  book_of([pattern]).craft(grid(picture)) is not none
}

test "a shaped recipe matches anywhere, and in a mirror, but not upside down or turned" {
  axe = Pattern.shaped(rows("WW/Ws/.s"))
  expect accepts(axe, each("ob/os/.s", ".oo/.bs/..s", "oo./so./s..", "..../..bb/..sb/..s./...."))
  expect not accepts(axe, each(".s/os/oo", "oss/oo.", "oc/os/.s", "oo/os/.s/s.", "oo/os", ""))
}

test "an unmirrored recipe tells left from right" {
  expect accepts(:unmirrored(rows("io")), ".io") and not accepts(:unmirrored(rows("io")), ".oi")
}

test "a gap has to stay empty, and a row doesn't wrap around the grid's edge" {
  expect accepts(:shaped(rows("i.i")), "i.i")
  expect not accepts(:shaped(rows("i.i")), each("ii.", "iii", "i..i", ".i./i.."))
}

test "the highest priority wins, and then the earliest recipe" {
  book = Book.new(
    [
      Recipe { product: 10, pattern: :shaped(rows("W")), priority: Int.min_value() },
      Recipe { product: 11, pattern: :shaped(rows("F")), priority: Int.max_value() },
      Recipe { product: 12, pattern: :shaped(rows("b")), priority: Int.max_value() },
    ],
    classes(),
  )
  expect book.craft(grid("b")) == Match { recipe: 1, product: 11 }
  expect book.craft(grid("o")) == Match { recipe: 0, product: 10 }
}

test "a shapeless recipe takes its items in any cells, with none left over" {
  expect accepts(shapeless("Wis"), each("ois", "s../.../b.i", "i/o/s"))
  expect not accepts(shapeless("Wis"), each("oi", "oiss", "cis"))
}

test "one item never satisfies two ingredients" {
  // Birch is both a wood and a fuel.
  expect not accepts(shapeless("WF"), each("b", "bs"))
  expect not accepts(shapeless("oos"), "oss")
  expect accepts(shapeless("WF"), "bb")
}

test "a class doesn't keep the only item that another ingredient can use" {
  expect accepts(shapeless(each("Wo", "oW")), each("ob", "bo"))
}

test "priority decides between a shaped recipe and a shapeless one" {
  (first, second) = each(
    (Pattern.shaped(rows("os")), shapeless("sW")),
    (shapeless("sW"), Pattern.shaped(rows("os"))),
  )
  (priority, winner) = each((-1, 0), (0, 0), (1, 1))
  book = Book.new(
    [Recipe { product: 10, pattern: first }, Recipe { product: 11, pattern: second, priority }],
    classes(),
  )
  expect book.craft(grid("os"))?.recipe == winner
}

test "a recipe may fill a 9 by 9 grid" {
  pattern = each(Pattern.shaped(rows("WWWWWWWWo/".repeat(9))), shapeless("WWWWWWWWo".repeat(9)))
  expect accepts(pattern, "obbbbbbbb/".repeat(9))
  expect not accepts(pattern, "obbbbbbbb/".repeat(8) + "bbbbbbbbb")
}

test "a faulty recipe is refused by its position" {
  fine = Pattern.shaped(rows("o"))
  expect book_of([
    fine,
    each(Pattern.shaped(rows("../..")), :unmirrored([]), :shapeless([]), :turnable(rows("../."))),
  ]) fails :no_ingredients(1)
  expect book_of([fine, fine, :shaped([[:class(5)]])]) fails :unknown_class(2, 5)
  expect "{crafting.Problem.unknown_class(2, 5)}" == "recipe 2 uses class 5, which wasn't declared"
}

test "an unknown class is refused in any sort of pattern, even after an empty class" {
  first = ingredient(each('o', 'E')) else panic("not a letter")
  expect book_of([
    each(
      Pattern.shapeless([first, :class(5)]),
      :shaped([[first, :class(5)]]),
      :unmirrored([[first], [], [], [:class(5)]]),
      :turnable([[first, :class(5)]]),
    ),
  ]) fails :unknown_class(0, 5)
}

test "of several faulty recipes, the first in the list is named, whatever its priority" {
  expect Book.new([
    Recipe { product: 0, pattern: :shapeless([:class(5)]), priority: each(-1, 0, 1) },
    Recipe { product: 0, pattern: :shapeless([]) },
  ]) fails :unknown_class(0, 5)
}

test "a book may be empty" { expect Book.new([]).craft(grid(each("", "..", "o"))) is none }

test "crafting agrees with the plain matcher" (seed: u32) {
  var rng = random.new(seed)
  model = any_model(edit rng, 30)
  book = compiled(model)
  for _ in 0..30 {
    arranged = any_grid(edit rng, model)
    expect book.craft(arranged) == model.craft(arranged)
  }
}

test "moving an arrangement never changes its product" (seed: u32) {
  var rng = random.new(seed)
  model = any_model(edit rng, 30)
  book = compiled(model)
  for _ in 0..10 {
    original = any_grid(edit rng, model)
    for shift in all_cells(Grid.new(7 - original.width, 6 - original.height)) {
      var moved = Grid.new(6, 5)
      for cell in all_cells(original) {
        moved.set(Cell { x: cell.x + shift.x, y: cell.y + shift.y }, original.get(cell))
      }

      expect book.craft(moved) == book.craft(original)
    }
  }
}

fn quarter_turned(original: Grid) -> Grid {
  var turned = Grid.new(original.height, original.width)
  for cell in all_cells(original) {
    turned.set(Cell { x: original.height - 1 - cell.y, y: cell.x }, original.get(cell))
  }

  turned
}

fn mirrored(original: Grid) -> Grid {
  var image = copy original
  for cell in all_cells(original) {
    image.set(Cell { x: original.width - 1 - cell.x, y: cell.y }, original.get(cell))
  }

  image
}

test "where every shape is turnable, turning or mirroring never changes a product" (seed: u32) {
  var rng = random.new(seed)
  var model = any_model(edit rng, 30, max_side: 2 + rng.below(3))
  make_turnable(edit model.recipes, _ => true)
  book = compiled(model)
  for _ in 0..30 {
    original = any_grid(edit rng, model)
    expect book.craft(quarter_turned(original)) == book.craft(original)
    expect book.craft(mirrored(original)) == book.craft(original)
  }
}

// A grid of up to 3 by 3 is stored and searched in another way than a larger one.
test "an arrangement has one product, wherever it is on a grid of any size" (seed: u32) {
  set_time_limit(120s)
  var rng = random.new(seed)
  model = any_model(edit rng, 30, max_side: 2 + rng.below(2))
  book = compiled(model)
  for _ in 0..10 {
    original = any_grid(edit rng, model)
    expected = model.craft(original)
    for size in 0..16 {
      for moved in placements(original, 1 + size % 4, 1 + size / 4) {
        expect book.craft(moved) == expected
      }
    }
  }
}

// Returns a 3 by 3 picture that has the letters in order, in the cells that the mask's bits pick.
fn picture_of(mask: Int, letters: Str) -> Text {
  var picture = "", used = 0
  for at in 0..9 {
    if at == 3 or at == 6 { picture.add("/") }
    is_filled = ((mask >> at) & 1) == 1
    picture.add(if is_filled { letters[used..used + 1] } else { "." })
    used += Int(is_filled)
  }

  picture
}

test "each of the 400 shapes is told from the others, wherever it is on a 3 by 3 grid" {
  set_time_limit(120s)
  letters = each("ooooooooo", "abcdefghi")
  masks = List.filled_by(511, n => n + 1)
  book = book_of(masks.map(mask => Pattern.unmirrored(rows(picture_of(mask, letters)))))
  pictures = masks.map(mask => grid(picture_of(mask, letters)))
  for picture in pictures {
    // Each position of a shape was declared as a recipe, so the first of those wins.
    places = placements(picture, 3, 3)
    expect book.craft(picture)?.recipe == pictures.find_where(other => places.has(other))
  }
}
