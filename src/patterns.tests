import ./fixtures { compile_patterns }
import ./recipes { Pattern, layouts }

fn stored_layouts(patterns: Patterns) -> List<(List<Cell>, List<Ingredient>)> {
  var found = List<(List<Cell>, List<Ingredient>)>()
  for (_, shape, slots) in patterns.walk() {
    found.push((patterns.shapes.cells(shape), slots.map(id => patterns.numbering.originals[id])))
  }

  found
}

test "a shaped pattern has a record for each layout, whether or not it lies in the frame" {
  set_time_limit(120s)
  width = each(2, 3, 4)
  choices: [Ingredient?; 3] = [none, :item(1), :item(2)]
  for number in 1..3.pow(9) by 7 {
    cells = List.filled_by(9, at => choices[number / 3.pow(at) % 3])
    pattern = Pattern.shaped(cells.chunks(width).map(row => row.list()))
    expect stored_layouts(compile_patterns([pattern]))
      == layouts(pattern).map(layout => (layout.cells, layout.ingredients))
  }
}

test "a shapeless pattern starts with its least popular ingredient" {
  patterns =
    compile_patterns([:shapeless([:item(1), :item(3), :item(2)]), :unmirrored([[:item(1)]])])
  expect stored_layouts(patterns)[0].1 == [:item(3), :item(2), :item(1)]
  for (pattern, shape, _) in patterns.walk() {
    expect (shape == 2) == (patterns.made_by(pattern).recipe == 1)
  }
}

test "each recipe is visited once, with all of its ways" {
  pair: List<List<Ingredient?>> = [[:item(1), :item(2)]]
  patterns =
    compile_patterns([:turnable(pair), :shapeless([:item(1)]), :unmirrored(pair), :shaped(pair)])
  var visits = List<List<PatternId>>()
  patterns.each_recipe(ways => visits.push(ways))
  expect visits.map(ways => ways.size) == [4, 1, 1, 2]
  expect visits.flatten() == patterns.walk().map(((pattern, _, _)) => pattern)
}
