// The ways that the crowd gets moved about.
import ./corridor { Crowd, Direction, Occupant, Square }
import ./couple { Couple, Dancer, Step }

pub data Nudge { passenger: Occupant, from: Square, direction: Direction }

fn is_vacant(square: Square, crowd: Crowd, couple: Couple) -> Bool {
  crowd.is_clear(square) and couple.dancer_at(square) is none
}

// A passenger tries their preferred direction, and then the others, clockwise.
fn nudge_at(from: Square, crowd: Crowd, couple: Couple) -> Nudge? {
  passenger = try crowd.at(from)
  var direction = try passenger.preferred
  for _ in Direction.all {
    if is_vacant(from.toward(direction), crowd, couple) {
      return Nudge { passenger, from, direction }
    }

    direction = direction.clockwise()
  }

  none
}

// A pivot nudges the first passenger who has room, of those next to where the swinging dancer
// lands: the one who was swung past, the one on the far side, or the one at the dancer's back.
pub fn nudge_by(step: Step, leader: Dancer, before: Couple, crowd: Crowd) -> Nudge? {
  swinger = try step.swinger(leader)
  after = before.after(step, leader)
  landing = after.square(swinger)
  far_side = before.facing(swinger)
  for direction in [far_side.opposite(), far_side, after.facing(swinger).opposite()] {
    if nudge_at(landing.toward(direction), crowd, after) is some(nudge) { return nudge }
  }

  none
}
