// The ways that the crowd gets moved about.
import ./corridor { Crowd, Direction, Occupant, Square, Windows }
import ./couple { Couple, Dancer, Step }

pub data Nudge { passenger: Occupant, from: Square, direction: Direction }

fn is_vacant(square: Square, crowd: Crowd, couple: Couple) -> Bool {
  crowd.is_clear(square) and couple.dancer_at(square) is none
}

pub spec fn is_possible(nudge: Nudge, crowd: Crowd, couple: Couple) -> Bool {
  crowd.has_passenger(nudge.from) and is_vacant(nudge.from.toward(nudge.direction), crowd, couple)
}

// A passenger tries their preferred direction, and then the others, clockwise.
fn nudge_at(from: Square, crowd: Crowd, couple: Couple) -> Nudge? {
  claim if result is some(nudge) { is_possible(nudge, crowd, couple) }

  passenger = try crowd.at(from)
  var direction = try passenger.preferred
  for _ in Direction.all {
    if is_vacant(from.toward(direction), crowd, couple) {
      return Nudge { passenger, from, direction }
    }

    direction = direction.clockwise()
  }

  none
}

// A pivot nudges the first passenger who has room, of those next to where the swinging dancer
// lands: the one who was swung past, the one on the far side, or the one at the dancer's back.
pub fn nudge_by(step: Step, leader: Dancer, before: Couple, crowd: Crowd) -> Nudge? {
  claim if result is some(nudge) { is_possible(nudge, crowd, before.after(step, leader)) }

  swinger = try step.swinger(leader)
  after = before.after(step, leader)
  landing = after.square(swinger)
  far_side = before.facing(swinger)
  for direction in [far_side.opposite(), far_side, after.facing(swinger).opposite()] {
    if nudge_at(landing.toward(direction), crowd, after) is some(nudge) { return nudge }
  }

  none
}

// Everyone who has room slides one square toward the windows, nearest first, so that a queue moves
// together. The couple slides as one, or not at all.
pub fn sway(edit crowd: Crowd, edit couple: Couple, windows: Windows) {
  require couple.fits(crowd)
  claim couple.fits(crowd) and crowd.is_rearranged_from(old crowd)

  // A bend gives nobody any ground, and leaves the weight where it was.
  claim couple == old couple or couple == (old couple).slid(windows.direction)
  claim couple.your_square.column == (old couple).your_square.column
  claim couple.your_facing == (old couple).your_facing
    and couple.your_foot == (old couple).your_foot

  rows = if windows is :top { [1, 2] } else { [1, 0] }
  swayed = couple.slid(windows.direction)
  for row in rows {
    // By now the row that the couple would enter has settled.
    is_in_row = couple.square(:you).row == row or couple.square(:partner).row == row
    if is_in_row and swayed.fits(crowd) { couple = swayed }

    for column in 0..corridor.length {
      from = Square { column, row }
      to = from.toward(windows.direction)
      if crowd.has_passenger(from) and is_vacant(to, crowd, couple) {
        crowd.move_passenger(from, to)
      }
    }
  }
}
