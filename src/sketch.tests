// Lets a test draw a position, and compare one with a drawing. A sketch is three rows with spaces
// between them. Its first column is `left`, and the rest of the corridor is clear.
import ./corridor { Crowd, Direction, Occupant, Square, Windows }
import ./couple { Couple, Foot }
import ./dance { Bends, Dance, Turn }

pub fn sketched(
  sketch: Str,
  your_foot: Foot = :left,
  turn: Turn = 1,
  left: Int = 7,
  bend: Windows? = none,
) -> Dance {
  var crowd = Crowd.new(), dancers = Map<Char, Square>()
  for row, line in sketch.words().list() {
    for offset, symbol in line.char_list() {
      square = Square { column: left + offset, row }
      match Occupant.all.first_where(occupant => occupant.symbol == symbol) {
        some(occupant) => crowd.place(square, occupant)
        none => dancers[symbol] = square
      }
    }
  }

  your_square = dancers.get('Y') else panic("the sketch has no Y")
  your_facing = Direction.all.first_where(way => dancers.get('P') == your_square.toward(way))
    else panic("the sketch has no P beside Y")
  var bends: Bends = [none; dance.turns]
  if bend is not none { bends[turn - 1] = bend }
  Dance(crowd, Couple { your_square, your_facing, your_foot }, bends, turn)
}

// Draws the five columns from 7 to 11.
pub fn sketch_of(position: Dance) -> Text {
  var sketch = ""
  for row in 0..3 {
    for column in 7..=11 {
      square = Square { column, row }
      sketch.push_char(match position.couple.dancer_at(square) {
        some(:you) => 'Y'
        some(:partner) => 'P'
        none => position.crowd.at(square)?.symbol else panic("the square is inside")
      })
    }

    if row < 2 { sketch.add(" ") }
  }

  sketch
}
