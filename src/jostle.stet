// The ways that the crowd gets moved about.
import ./corridor { Crowd, Direction, Occupant, Passenger, Square, Windows }
import ./couple { Couple, Dancer, Step }

pub data Nudge { passenger: Passenger, from: Square, direction: Direction }

fn is_vacant(square: Square, crowd: Crowd, couple: Couple) -> Bool {
  // The claims below use this too, so a slip here would otherwise change them along with the code.
  claim result
    == (crowd.at(square) == :floor and every dancer: Dancer { couple.square(dancer) != square })

  crowd.is_clear(square) and couple.dancer_at(square) is none
}

pub spec fn is_possible(nudge: Nudge, crowd: Crowd, couple: Couple) -> Bool {
  crowd.has_passenger(nudge.from) and is_vacant(nudge.from.toward(nudge.direction), crowd, couple)
}

// The ways that each passenger tries to move, in order, as help describes them.
table described_ways(occupant: Occupant) -> [Direction; 4]? {
  :cook              => [:dining, :down, :deck, :up]
  :tourist           => [:deck, :up, :dining, :down]
  :nun               => [:up, :dining, :down, :deck]
  :major             => [:down, :deck, :up, :dining]
  :floor or :luggage => none
}

// The nudge of whoever is at `from`, if that's a passenger who has room.
spec fn first_way_out(from: Square, crowd: Crowd, couple: Couple) -> Nudge? {
  passenger = try crowd.at(from)
  ways = try described_ways(passenger)
  direction = try ways.first_where(way => is_vacant(from.toward(way), crowd, couple))
  Nudge { passenger, from, direction }
}

// The square that's as far from `origin` as `to` is from `from`, in the same direction.
spec fn offset(origin: Square, from: Square, to: Square) -> Square {
  Square { column: origin.column + to.column - from.column, row: origin.row + to.row - from.row }
}

// The nudge that help describes, in terms of the squares that the dancers leave and land on.
pub spec fn described_nudge(step: Step, leader: Dancer, before: Couple, crowd: Crowd) -> Nudge? {
  if step is not (:pivot | :giro | :ocho) { return none }
  after = before.after(step, leader)
  swinger = if step is :pivot { leader.other() } else { leader }
  (start, landing) = (before.square(swinger), after.square(swinger))
  center = before.square(swinger.other())
  swung_past = offset(landing, center, start)
  far_side = offset(landing, start, center)
  behind = offset(landing, center, landing)
  first_way_out(swung_past, crowd, after)
    else first_way_out(far_side, crowd, after)
    else first_way_out(behind, crowd, after)
}

// A passenger tries their preferred direction, and then the others, clockwise.
fn nudge_at(from: Square, crowd: Crowd, couple: Couple) -> Nudge? {
  claim if result is some(nudge) { is_possible(nudge, crowd, couple) }
  claim result == first_way_out(from, crowd, couple)

  passenger = try crowd.at(from)
  var direction = try passenger.preferred
  for _ in Direction.all {
    if is_vacant(from.toward(direction), crowd, couple) {
      return Nudge { passenger, from, direction }
    }

    direction = direction.clockwise()
  }

  none
}

// A pivot nudges the first passenger who has room, of those next to where the swinging dancer
// lands: the one who was swung past, the one on the far side, or the one at the dancer's back.
pub fn nudge_by(step: Step, leader: Dancer, before: Couple, crowd: Crowd) -> Nudge? {
  require before.your_square.is_inside()
  claim if result is some(nudge) { is_possible(nudge, crowd, before.after(step, leader)) }
  claim result == described_nudge(step, leader, before, crowd)

  swinger = try step.swinger(leader)
  after = before.after(step, leader)
  landing = after.square(swinger)
  far_side = before.facing(swinger)

  // These three directions lead to the squares that help describes.
  spec start = before.square(swinger)
  spec center = before.square(swinger.other())
  prove landing.toward(far_side.opposite()) == offset(landing, center, start)
  prove landing.toward(far_side) == offset(landing, start, center)
  prove landing.toward(after.facing(swinger).opposite()) == offset(landing, center, landing)

  for direction in [far_side.opposite(), far_side, after.facing(swinger).opposite()] {
    if nudge_at(landing.toward(direction), crowd, after) is some(nudge) { return nudge }
  }

  none
}

// The square of a column that's `distance` rows from these windows.
spec fn from_windows(windows: Windows, column: Int, distance: Int) -> Square {
  Square { column, row: if windows is :top { distance } else { 2 - distance } }
}

// Whether a bend carries a passenger from this column's middle row to the windows.
spec fn leaves_middle(crowd: Crowd, couple: Couple, windows: Windows, column: Int) -> Bool {
  crowd.has_passenger(from_windows(windows, column, 1))
    and is_vacant(from_windows(windows, column, 0), crowd, couple)
}

// Whether the next square toward the windows is clear of the crowd, or its passenger sways too.
spec fn has_room(crowd: Crowd, couple: Couple, windows: Windows, square: Square) -> Bool {
  near = from_windows(windows, square.column, 0)
  middle = from_windows(windows, square.column, 1)
  if square == near { return false }
  if square == middle { return crowd.is_clear(near) }
  crowd.is_clear(middle) or leaves_middle(crowd, couple, windows, square.column)
}

// Where a bend leaves the couple.
pub spec fn swayed_couple(crowd: Crowd, couple: Couple, windows: Windows) -> Couple {
  is_carried = has_room(crowd, couple, windows, couple.square(:you))
    and has_room(crowd, couple, windows, couple.square(:partner))
  if is_carried { couple.slid(windows.direction) } else { couple }
}

// Whether each passenger who has room is one square nearer the windows in `after`, and everyone
// else is where they were.
pub spec fn is_swayed(after: Crowd, crowd: Crowd, couple: Couple, windows: Windows) -> Bool {
  every column in 0..corridor.length { is_column_swayed(after, crowd, couple, windows, column) }
}

spec fn is_column_swayed(
  after: Crowd,
  crowd: Crowd,
  couple: Couple,
  windows: Windows,
  column: Int,
) -> Bool {
  near = from_windows(windows, column, 0)
  middle = from_windows(windows, column, 1)
  far = from_windows(windows, column, 2)
  middle_moves = leaves_middle(crowd, couple, windows, column)
  far_moves = crowd.has_passenger(far)
    and has_room(crowd, couple, windows, far)
    and swayed_couple(crowd, couple, windows).dancer_at(middle) is none
  after.at(near) == crowd.at(if middle_moves { middle } else { near })
    and after.at(middle)
      == (if far_moves { crowd.at(far) } else if middle_moves { :floor } else { crowd.at(middle) })
    and after.at(far) == (if far_moves { :floor } else { crowd.at(far) })
}

// What's on a square once the passengers in one row have tried to sway.
spec fn after_row(
  crowd: Crowd,
  couple: Couple,
  windows: Windows,
  row: Int,
  square: Square,
) -> Occupant? {
  from = Square { column: square.column, row }
  to = Square { column: square.column, row: row + windows.direction.rows }
  if not crowd.has_passenger(from) or not is_vacant(to, crowd, couple) { return crowd.at(square) }
  if square == from { :floor } else if square == to { crowd.at(from) } else { crowd.at(square) }
}

// Sways whoever is in one row. The row that they'd enter has to have settled.
fn sway_row(edit crowd: Crowd, edit couple: Couple, windows: Windows, row: Int) {
  require couple.fits(crowd), 0 <= row < corridor.width
  claim couple.fits(crowd) and crowd.is_rearranged_from(old crowd)
  spec slid = (old couple).slid(windows.direction)
  spec was_in_row = (old couple).square(:you).row == row or (old couple).square(:partner).row == row
  claim couple == if was_in_row and slid.fits(old crowd) { slid } else { old couple }
  claim every square: Square {
    crowd.at(square) == after_row(old crowd, couple, windows, row, square)
  }

  swayed = couple.slid(windows.direction)
  is_in_row = couple.square(:you).row == row or couple.square(:partner).row == row
  if is_in_row and swayed.fits(crowd) { couple = swayed }

  for column in 0..corridor.length {
    invariant every square: Square {
      crowd.at(square)
        == if square.column < column {
          after_row(old crowd, couple, windows, row, square)
        } else {
          (old crowd).at(square)
        }
    }

    from = Square { column, row }
    to = from.toward(windows.direction)
    if crowd.has_passenger(from) and is_vacant(to, crowd, couple) { crowd.move_passenger(from, to) }
  }
}

// Everyone who has room slides one square toward the windows, nearest first, so that a queue moves
// together. The couple slides as one, or not at all.
pub fn sway(edit crowd: Crowd, edit couple: Couple, windows: Windows) {
  require couple.fits(crowd)
  claim couple.fits(crowd) and crowd.is_rearranged_from(old crowd)
  claim couple == swayed_couple(old crowd, old couple, windows)
  claim is_swayed(crowd, old crowd, old couple, windows)

  // A bend gives nobody any ground, and leaves the weight where it was.
  claim couple.your_square.column == (old couple).your_square.column
  claim couple.your_facing == (old couple).your_facing
    and couple.your_foot == (old couple).your_foot

  sway_row(edit crowd, edit couple, windows, 1)
  spec halfway = crowd
  sway_row(edit crowd, edit couple, windows, if windows is :top { 2 } else { 0 })

  prove couple == swayed_couple(old crowd, old couple, windows)

  // Each column is followed through the two passes. The first settles the square by the windows.
  prove every column in 0..corridor.length {
    is_column_swayed(crowd, old crowd, old couple, windows, column)
  } by {
    spec near = from_windows(windows, column, 0)
    spec middle = from_windows(windows, column, 1)
    spec far = from_windows(windows, column, 2)
    spec moves = leaves_middle(old crowd, old couple, windows, column)
    prove halfway.at(near) == (old crowd).at(if moves { middle } else { near })
    prove halfway.at(middle) == (if moves { :floor } else { (old crowd).at(middle) })
    prove halfway.at(far) == (old crowd).at(far)
  }
}
