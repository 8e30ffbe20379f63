fn sample() -> Classes {
  var classes = Classes.new()
  classes.add(0, [1, 2])
  classes.add(0, [2, 3])
  classes.add(1, [4, 3])
  classes.add(2, [4])
  classes.add(3, [])
  classes
}

test "a class grows when it's added again, and has each item once" {
  expect sample().items_for(:class(0)) == [1, 2, 3]
}

test "an empty class is declared, but supplies nothing" {
  expect sample().is_declared(3) and not sample().can_supply(:class(3))
  expect not sample().is_declared(4) and not sample().can_supply(:class(4))
  expect sample().can_supply(:class(2)) and sample().can_supply(:item(99))
}

test "two ingredients have a common item exactly when their items overlap" {
  classes = sample()
  ingredients: List<Ingredient> = [
    :item(1),
    :item(4),
    :class(0),
    :class(1),
    :class(2),
    :class(3),
    :class(4),
  ]
  for a in ingredients {
    for b in ingredients {
      both = classes.items_for(a).filter(item => classes.items_for(b).has(item))
      match classes.common_item(a, b) {
        some(item) => expect both.has(item)
        none => expect both.is_empty()
      }
    }
  }
}
