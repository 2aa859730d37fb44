fn squares_with(start: Dance, occupant: Occupant) -> List<Square> {
  var squares = List<Square>()
  for row in 0..3 {
    for column in 0..19 {
      square = Square { column, row }
      if start.crowd.at(square) == occupant { squares.push(square) }
    }
  }

  squares
}

test "every train starts level, full and with room to dance" (number: u32) {
  start = train(number)
  expect (start.turn, start.ground(:you)) == (1, 0)
  expect start.ending() is none
  expect Occupant.all.map(occupant => squares_with(start, occupant).size) == [37, 4, 4, 4, 4, 4]
  expect squares_with(start, :luggage).all(square => square.row != 1)
  expect 3 <= start.bends.count(bend => bend is not none) <= 4
}

test "every train has four steps to start with, and is within a pace after six turns" {
  start = train(u32(each(0..30)))
  expect start.legal_steps().size >= 4
  expect -1 <= search.score(start, 6) <= 1
}

test "the bends take turns between the sides" (number: u32) {
  sides = train(number).bends.filter_map(bend => bend)
  for index in 1..sides.size { expect sides[index] != sides[index - 1] }
}

test "a train's number decides it" {
  expect train(7) == train(7)
  expect train(7) != train(8)
}
