test "every shape on the board is offered, and no other" {
  board = Board { width: each(1..=4), height: each(1..=3) }
  area = board.width * board.height
  for count in 1..=area {
    var expected = Set<List<Cell>>(), offered = Set<List<Cell>>()
    for mask in 0..1 << area {
      filled = List.filled_by(area, at => at).filter(at => ((mask >> at) & 1) == 1)
      cells = filled.map(at => Cell { x: at % board.width, y: at / board.width })
      if cells.size == count and cells.any(cell => cell.x == 0) and cells[0].y == 0 {
        expected.add(cells)
      }
    }

    found = board.find_shape(count, cells => {
      offered.add(cells)
      false
    })

    expect found is none and offered == expected
  }
}

test "a huge board's shapes are found at once" {
  board = Board { width: Size.largest(), height: Size.largest() }
  expect board.find_shape(1, _ => false) is none
  expect board.find_shape(2, cells => cells[1].x > 1) == [Cell { x: 0, y: 0 }, Cell { x: 2, y: 0 }]
}
