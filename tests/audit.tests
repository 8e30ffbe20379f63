import crafting { Audit, Book, Cell, Class, Classes, Item, Pattern, Recipe }
import ./pictures { classes, grid, rows, shaped, shapeless, taken, turnable }

const gem = Class('E')

fn makes(product: Item, take pattern: Pattern, priority: Int = 0) -> Recipe {
  Recipe { product, pattern, priority }
}

fn audit(recipes: [Recipe], width: Size = 3, height: Size = 3) -> Audit {
  Book.new(recipes, classes()).audit(width, height)
}

test "a recipe may miss a class, or be too large" {
  recipes = [
    makes(13, shaped("oEo")),
    makes(12, shaped("o.o")),
    makes(11, shapeless("sssss")),
    makes(12, shaped(".../..b")),
  ]

  small = audit(recipes, 2, 2)
  expect small.verdicts == [:missing_class(gem), :too_large, :too_large, :craftable(grid("b"))]
  expect small.lost_products == [11, 13]
  expect audit(recipes, 0, 3) == Audit {
    verdicts: [:missing_class(gem), :too_large, :too_large, :too_large],
    lost_products: [11, 12, 13],
  }
}

test "the missing class is the first empty one, as the recipe was declared" {
  var declared = classes()
  for class in "DG".bytes { declared.add(Class(u32(class)), []) }
  pattern = each(shaped("WEG/D"), shaped("W...E/D"), :unmirrored(rows(".E/G")), shapeless("oEDG"))
  expect Book.new([makes(1, shaped("G")), makes(1, pattern, priority: 1)], declared)
      .audit(1, 1).verdicts
    == [:missing_class(Class('G')), :missing_class(gem)]
}

test "a pattern has to fit without its margins, and a shapeless one needs a cell for each item" {
  (width, height) = (each(0..8), each(0..8))
  book = [shaped("..../..o/.b.s"), shaped("...../o...b"), shaped("o///b"), shapeless("oooooo")]
  verdicts = audit(book.map(pattern => makes(1, pattern)), width, height).verdicts
  expect verdicts.map(verdict => verdict is not :too_large) == [
    width >= 3 and height >= 2,
    width >= 5 and height >= 1,
    width >= 1 and height >= 4,
    width * height >= 6,
  ]
}

test "an empty book has an empty audit" {
  expect audit([]) == Audit { verdicts: [], lost_products: [] }
}

test "a class is craftable with the item that a better recipe leaves" {
  found = audit([makes(10, shaped("o/s")), makes(11, shaped("W/s"))])
  expect found.verdicts == [:craftable(grid("o/s")), :craftable(grid("b/s"))]
  expect found.lost_products.is_empty()
}

test "a recipe may be craftable only as its mirror image" {
  expect audit([makes(10, :unmirrored(rows("os"))), makes(11, shaped("os"))]).verdicts[1]
    == :craftable(grid("so"))
}

test "a shapeless recipe may be craftable only in an odd placing" {
  recipes = [makes(10, shaped("os")), makes(11, shapeless("os"))]
  expect audit(recipes, 3, 1).verdicts[1] is :craftable(example)
    and [grid("o.s"), grid("s.o")].has(example)

  upright = audit(recipes, 1, 2)
  expect upright.verdicts is [:too_large, :craftable(_)] and upright.lost_products == [10]
}

test "one item doesn't count twice for a rival" {
  expect audit([makes(10, shapeless("Wo")), makes(11, shapeless("WW"))]).verdicts[1]
    == :craftable(grid("bb"))
}

test "a higher priority takes an earlier recipe" {
  found = audit([makes(10, shaped("o/s")), makes(11, shaped("W/s"), priority: 1)])
  expect found.verdicts[0] == taken([1]) and found.lost_products == [10]
}

test "takers are those that win, best first, and are harmless if they make the same" {
  found = audit([
    makes(10, shaped("o")),
    makes(11, shaped("o")),
    makes(10, shapeless("o")),
    makes(12, shaped("b"), priority: 5),
    makes(10, shapeless("W")),
  ])

  expect found.verdicts
    == [:craftable(grid("o")), taken([0]), taken([0], true), :craftable(grid("b")), taken([3, 0])]
  expect found.lost_products == [11]
}

test "two recipes may take a mirror image each" {
  found = audit([
    makes(10, :unmirrored(rows("os"))),
    makes(11, shaped("os")),
    makes(12, :unmirrored(rows("so")), priority: 1),
  ])

  expect found.verdicts[1] == taken([2, 0])
}

test "a shapeless recipe is taken if the grid has no room for another placing" {
  found = audit([makes(10, shaped("os")), makes(11, shapeless("os"))], 2, 1)
  expect found.verdicts[1] == taken([0]) and found.lost_products == [11]
}

test "two shapeless recipes may swallow a third" {
  found = audit([
    makes(10, shapeless("Wo")),
    makes(11, shapeless("WW")),
    makes(12, shapeless("bb"), priority: 1),
  ])

  expect found.verdicts[1] == taken([2, 0])
}

// B is any block, and L and H are the low and the high ones.
fn blocks(last_high: Int = 1000) -> Classes {
  var all = Classes.new()
  for (name, first, last) in [('B', 1, 1000), ('L', 1, 500), ('H', 501, last_high)] {
    all.add(Class(u32(name)), List.filled_by(last - first + 1, n => Item(u32(first + n))))
  }

  all
}

test "two halves of a large class take it, unless they leave an item" {
  recipes = [
    makes(10, shaped("BBB/BLB/BBB")),
    makes(11, shaped("BBB/BHB/BBB")),
    makes(12, each(shaped("BBB/BBB/BBB"), shapeless("BBBBBBBBB"))),
  ]

  expect Book.new(recipes, blocks()).audit(3, 3).verdicts[2] == taken([0, 1])
  expect Book.new(recipes, blocks(999)).audit(3, 3).verdicts[2] is :craftable(example)
    and example.get(Cell { x: 1, y: 1 }) == 1000
}

test "the first of many copies takes the others" {
  found = Book.new(List.filled(2000, makes(10, shapeless("BBBBBBBBB"))), blocks()).audit(3, 3)
  expect found.verdicts[0] is :craftable(_) and found.lost_products.is_empty()
  expect found.verdicts[1..] == List.filled(1999, taken([0], true))
}

test "a recipe that may be mirrored is no copy of one that may not" {
  one_way = makes(10, :unmirrored(rows("os")))
  expect audit([one_way, one_way, makes(10, shaped("os"))]).verdicts[1..]
    == [taken([0], true), :craftable(grid("so"))]
}

test "a turnable pattern is too large only if it fits neither way round" {
  (width, height) = (each(0..6), each(0..6))
  expect (audit([makes(1, turnable("...../.o..s/.b"))], width, height).verdicts[0] is :too_large)
    == (min(width, height) < 2 or max(width, height) < 4)
}

test "a turnable recipe's missing class is the first as it was written" {
  var declared = classes()
  declared.add(Class('G'), [])
  expect Book.new([makes(1, turnable(".E/G"))], declared).audit(1, 1).verdicts
    == [:missing_class(gem)]
}

test "a turnable recipe is taken if it only fits the way that another wins" {
  recipes = [makes(10, shaped("os")), makes(11, turnable(each("os", "s/o")))]
  expect audit(recipes, 2, 1).verdicts[1] == taken([0])
  expect audit(recipes, 2, 2).verdicts[1] is :craftable(example)
    and [grid("o/s"), grid("s/o")].has(example)
}

test "a turnable recipe only takes grids in the ways that fit" {
  recipes = [makes(10, shaped("os")), makes(11, turnable("o/s")), makes(12, shapeless("os"))]
  expect audit(recipes, 2, 1).verdicts[2] == taken([0])
  expect audit(recipes, 1, 2).verdicts[2] == taken([1])
  expect audit(recipes, 2, 2).verdicts[2] is :craftable(_)
}

test "the copies that a turnable recipe replaces take it, and it takes them" {
  copies = ["os", "o/s", "s/o"].map(picture => makes(10, shaped(picture)))
  one = makes(10, turnable("os"))
  expect audit(copies + [one]).verdicts[3] == taken([0, 1, 2], true)
  expect audit([one] + copies).verdicts[1..] == List.filled(3, taken([0], true))
}
