fn squares_with(start: Dance, occupant: Occupant) -> List<Square> {
  var squares = List<Square>()
  for row in 0..3 {
    for column in 0..19 {
      square = Square { column, row }
      if start.crowd.at(square) == occupant { squares.push(square) }
    }
  }

  squares
}

test "every train starts level, full and with room to dance" (number: u32) {
  start = train(number)
  expect (start.turn, start.ground(:you)) == (1, 0)
  expect start.ending() is none
  expect Occupant.all.map(occupant => squares_with(start, occupant).size) == [37, 4, 4, 4, 4, 4]
  expect squares_with(start, :luggage).all(square => square.row != 1)
  expect 3 <= start.bends.count(bend => bend is not none) <= 4
}

test "a train's number decides it" {
  expect train(7) == train(7)
  expect train(7) != train(8)
}
