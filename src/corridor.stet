// The corridor's floor, and the crowd that stands on it.

pub const length = 19
pub const width = 3

// These are directions in the drawn corridor, which has the observation deck on the left.
pub table Direction | columns: Int | rows: Int {
  up                | 0            | -1
  dining            | 1            | 0
  down              | 0            | 1
  deck              | -1           | 0
}

pub table Direction.clockwise(self) -> Direction {
  :up     => :dining
  :dining => :down
  :down   => :deck
  :deck   => :up
}

pub fn Direction.opposite(self) -> Direction { @clockwise().clockwise() }

// There are windows along both sides.
pub table Windows | direction: Direction {
  top             | :up
  bottom          | :down
}

// A square may lie outside the corridor, as the end of an illegal step can.
pub data Square { column: Int, row: Int }

// This is inline so that each caller shows that its own sums can't overflow.
pub inline fn Square.toward(self, direction: Direction, distance: Int = 1) -> Square {
  Square { column: @column + direction.columns * distance, row: @row + direction.rows * distance }
}

pub fn Square.is_inside(self) -> Bool { 0 <= @column < length and 0 <= @row < width }

// A passenger's `preferred` direction is the first that they try when they're nudged.
pub table Occupant | symbol: Char | preferred: Direction? {
  floor            | '.'          | none
  luggage          | '#'          | none
  cook             | 'c'          | :dining
  tourist          | 't'          | :deck
  nun              | 'n'          | :up
  major            | 'm'          | :down
}

pub fn Occupant.is_passenger(self) -> Bool { @preferred is not none }

pub type Passenger = Occupant where it.is_passenger()

// Everything in the corridor but the couple.
pub type Crowd { cells: [Occupant; length * width] }

pub fn Crowd.new() -> Crowd { Crowd { cells: [Occupant.floor; length * width] } }

fn index(square: Square) -> Int {
  require square.is_inside()

  square.row * length + square.column
}

// Returns none outside the corridor.
pub fn Crowd.at(self, square: Square) -> Occupant? {
  claim (result is not none) == (0 <= square.column < 19 and 0 <= square.row < 3)

  if square.is_inside() { @cells[index(square)] } else { none }
}

pub fn Crowd.is_clear(self, square: Square) -> Bool {
  claim if result { 0 <= square.column < 19 and 0 <= square.row < 3 }

  @at(square) == :floor
}

pub fn Crowd.has_passenger(self, square: Square) -> Bool {
  @at(square) is some(occupant) and occupant.is_passenger()
}

pub fn Crowd.place(edit self, square: Square, occupant: Occupant) {
  require @is_clear(square)

  @cells[index(square)] = occupant
}

// Nobody has vanished or appeared, and the luggage is where it was.
pub spec fn Crowd.is_rearranged_from(self, before: Crowd) -> Bool {
  (every kind: Occupant { @cells.count_of(kind) == before.cells.count_of(kind) })
    and every i in 0..length * width { (@cells[i] == :luggage) == (before.cells[i] == :luggage) }
}

// Whoever stood at `from` is now at `to`, and nobody else has moved.
pub spec fn Crowd.is_moved_from(self, before: Crowd, from: Square, to: Square) -> Bool {
  @at(from) == :floor and @at(to) == before.at(from) and every square: Square {
    if square != from and square != to { @at(square) == before.at(square) }
  }
}

pub fn Crowd.move_passenger(edit self, from: Square, to: Square) {
  require @has_passenger(from), @is_clear(to)
  claim @is_rearranged_from(old self)
  claim every square: Square {
    if square != to and (old self).is_clear(square) { @is_clear(square) }
  }

  claim @is_moved_from(old self, from, to)

  @cells.swap(index(from), index(to))
}
