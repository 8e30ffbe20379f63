type Number = Int where 0 <= it < capacity

fn bits_of(numbers: [Number]) -> Bits {
  var bits = Bits.empty()
  for number in numbers {
    bits.summary |= u64(1) << (number / 64)
    bits.words[number / 64] |= u64(1) << (number % 64)
  }

  // Nothing may read a word that the summary leaves out.
  for at in ones(~bits.summary) { bits.words[at] = 0xdead_beef }
  bits
}

fn drained(take bits: Bits) -> List<Number> {
  var numbers = List<Number>()
  while bits.pop_first() is some(number) { numbers.push(number) }
  numbers
}

test "fill gives exactly the numbers below its count" {
  count = each(1, 63, 64, 65, 128, 4095, 4096)
  var bits = bits_of([4000])
  bits.fill(count)
  expect drained(bits) == List<Number>.filled_by(count, number => number)
}

test "intersecting and uniting agree with a Set" (
  a: List<Number>,
  b: List<Number>,
  both: List<Number>,
) {
  var common = bits_of(a + both), either = bits_of(a + both)
  common.intersect(bits_of(b + both))
  either.unite(bits_of(b + both))
  expected = Set.of(a + both).intersection(Set.of(b + both))
  expect common.is_empty() == expected.is_empty()
  expect common.has_at_most(2) == (expected.size <= 2)
  expect (a + b + both).all(number => common.has(number) == expected.has(number))
  expect drained(common) == expected.keys().sorted()
  expect drained(either) == Set.of(a + b + both).keys().sorted()
}

test "a packed bitset reads back, and other keys are empty" (
  sets: List<List<Number>>,
  before: List<Number>,
) {
  var packed = PackedBits.new(), everything = Bits.empty()
  everything.fill(capacity)
  for position, numbers in sets {
    for number in numbers.sorted() { packed.append(u32(2 * position + 1), number) }
  }

  for key in 0..=2 * sets.size {
    var out = bits_of(before), expected = Set.of(before)
    packed.add_to(edit out, u32(key), everything)
    if key % 2 == 1 { expected.extend(sets[key / 2]) }
    expect drained(out) == expected.keys().sorted()
  }
}
