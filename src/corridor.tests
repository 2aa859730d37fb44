test "four quarter turns come back round" {
  direction = each(Direction.all)
  start = Square { column: 4, row: 1 }
  expect direction.opposite().opposite() == direction
  expect start.toward(direction).toward(direction.opposite()) == start
}

test "there's no floor outside the corridor" {
  (column, row) = each((-1, 0), (19, 0), (0, -1), (0, 3))
  expect not Crowd.new().is_clear(Square { column, row })
}

test "a passenger who moves leaves clear floor behind" {
  from = Square { column: 18, row: 2 }
  var crowd = Crowd.new()
  crowd.place(from, :nun)
  crowd.move_passenger(from, from.toward(:up))
  expect crowd.is_clear(from)
  expect crowd.at(Square { column: 18, row: 1 }) == :nun
}
