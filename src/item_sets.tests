import random
import ./fixtures { compile_patterns }
import ./ingredients { Classes }

// Members are spread over many words, with gaps between them.
fn spread(numbers: [u8], step: Int) -> List<Int> {
  Set.of(numbers.map(number => Int(number) * step)).keys().sorted()
}

test "sets agree with plain lists" (first: List<u8>, second: List<u8>, shared: List<u8>) {
  step = each(1, 7, 100)
  (xs, ys) = (spread(first + shared, step), spread(second + shared, step))
  (a, b) = (ItemSet.of(xs.reversed() + xs), ItemSet.of(ys))
  common = xs.filter(x => ys.has(x))
  expect a.members() == xs and a.size == xs.size
  expect a.intersection(b) == ItemSet.of(common) and a.common_count(b) == common.size
  expect a.difference(b) == ItemSet.of(xs.filter(x => not ys.has(x)))
  expect a.meets(b) == not common.is_empty() and not a.difference(b).meets(b)
  expect a.is_within(b) == (common == xs) and a.intersection(b).is_within(b)
}

test "every member can be drawn, and nothing else" {
  var rng = random.new(1)
  set = ItemSet.of([3, 4, 63, 64, 1000])
  expect set.lowest() == 3
  expect ItemSet.of(List.filled_by(200, _ => set.draw(edit rng))) == set
}

test "items that no recipe tells apart are one member, and the least wanted come first" {
  var classes = Classes.new()
  classes.add(0, List.filled_by(1000, n => Item(u32(n))))
  classes.add(1, [1, 2])
  patterns = compile_patterns([:shapeless([:class(0), :item(0)])], classes)
  stock = Stock.new(patterns)
  class = patterns.numbering.find(:class(0)) else panic("it was declared")
  expect stock.sets[class].members().map(member => stock.items[member]) == [1, 0]
}
