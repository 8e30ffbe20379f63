test "grouping gives each list its own items, in order" (entries: List<(u8, Int)>) {
  grouped = Lists<Int>.grouped(7, entries.map(((number, item)) => (u32(number % 7), item)))
  var pushed = Lists<Int>.new()
  for number in 0..7 {
    expected = entries.filter(entry => entry.0 % 7 == number).map(entry => entry.1)
    pushed.push(expected)
    expect grouped.at(number) == expected
  }

  expect pushed == grouped and grouped.count() == 7
}
