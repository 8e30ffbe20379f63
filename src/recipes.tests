const iron = Ingredient.item(1)
const wood = Ingredient.class(1)

test "empty rows and columns around a pattern are dropped, and those inside it are kept" {
  expect layouts(:unmirrored([[], [none, iron, none, wood, none], [], [none, none, wood], [none]]))
    == [
      Layout {
        cells: [Cell { x: 0, y: 0 }, Cell { x: 2, y: 0 }, Cell { x: 1, y: 2 }],
        ingredients: [iron, wood, wood],
      },
    ]
}

test "a short row is mirrored across the whole pattern" {
  expect layouts(:shaped([[iron, wood], [wood]]))
    == layouts(:unmirrored([[iron, wood], [wood]]))
      + layouts(:unmirrored([[wood, iron], [none, wood]]))
}

expect layouts(:shaped([[iron, wood, iron]])).size == 1
expect layouts(:shaped([[iron, wood]])).size == 2
expect layouts(:turnable([[iron]])).size == 1
expect layouts(:turnable([[iron, wood, iron]])).size == 2
expect layouts(:turnable([[iron, wood]])).size == 4
expect layouts(:turnable([[iron, wood], [iron]])).size == 8
expect layouts(:shapeless([iron, wood])).is_empty()
expect Pattern.shaped([[none, wood], [iron, wood]]).ingredients() == [wood, iron, wood]
