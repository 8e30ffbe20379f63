import crafting { Audit, Book, Class, Item, Pattern, Recipe, Verdict }
import ./pictures { classes, rows, shapeless }

const gem = Class('E')

fn shaped(picture: Str) -> Pattern { :shaped(rows(picture)) }

fn makes(product: Item, take pattern: Pattern, priority: Int = 0) -> Recipe {
  Recipe { product, pattern, priority }
}

fn audit(recipes: [Recipe], width: Size = 3, height: Size = 3) -> Audit {
  Book.new(recipes, classes()).audit(width, height)
}

test "a recipe may miss a class, or be too large" {
  recipes = [
    makes(13, shaped("oEo")),
    makes(12, shaped("o.o")),
    makes(11, shapeless("sssss")),
    makes(12, shaped(".../..b")),
  ]

  small = audit(recipes, 2, 2)
  expect small.verdicts[..3] == [:missing_class(gem), :too_large, :too_large]
  expect small.lost_products == [11, 13]
  expect audit(recipes, 0, 3) == Audit {
    verdicts: [:missing_class(gem), :too_large, :too_large, :too_large],
    lost_products: [11, 12, 13],
  }
}

test "the missing class is the first empty one, as the recipe was declared" {
  var declared = classes()
  for class in "DG".bytes { declared.add(Class(u32(class)), []) }
  pattern = each(shaped("WEG/D"), shaped("W...E/D"), :unmirrored(rows(".E/G")), shapeless("oEDG"))
  expect Book.new([makes(1, shaped("G")), makes(1, pattern, priority: 1)], declared)
      .audit(1, 1).verdicts
    == [:missing_class(Class('G')), :missing_class(gem)]
}

test "a pattern has to fit without its margins, and a shapeless one needs a cell for each item" {
  (width, height) = (each(0..8), each(0..8))
  book = [shaped("..../..o/.b.s"), shaped("...../o...b"), shaped("o///b"), shapeless("oooooo")]
  verdicts = audit(book.map(pattern => makes(1, pattern)), width, height).verdicts
  expect verdicts.map(verdict => verdict is not :too_large) == [
    width >= 3 and height >= 2,
    width >= 5 and height >= 1,
    width >= 1 and height >= 4,
    width * height >= 6,
  ]
}

test "an empty book has an empty audit" {
  expect audit([]) == Audit { verdicts: [], lost_products: [] }
}
