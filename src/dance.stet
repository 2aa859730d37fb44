// The rules of the dance. A Dance is the whole position, and both dancers can see all of it.
import ./corridor { Crowd }
import ./couple { Couple, Dancer, Step }
import ./jostle { Nudge }

pub const turns = 16
pub const start_column = corridor.length / 2

// The turn after the last is the arrival at the station.
pub type Turn = Int where 1 <= it <= turns + 1

pub type Ending = forfeit(loser: Dancer) | station(winner: Dancer?)

pub type Dance { pub readonly crowd: Crowd, pub readonly couple: Couple, pub readonly turn: Turn }

fn fits(couple: Couple, crowd: Crowd) -> Bool {
  crowd.is_clear(couple.square(:you)) and crowd.is_clear(couple.square(:partner))
}

pub fn Dance.new(crowd: Crowd, couple: Couple, turn: Turn = 1) -> Dance {
  require fits(couple, crowd)

  Dance { crowd, couple, turn }
}

pub fn Dance.leader(self) -> Dancer {
  if @turn % 2 == 1 { :you } else { :partner }
}

pub fn Dance.is_at_station(self) -> Bool { @turn > turns }

// The ground that a dancer has gained, in paces. A pace is one of the two moving by one column.
pub fn Dance.ground(self, dancer: Dancer) -> Int {
  toward_dining = @couple.square(:you).column + @couple.square(:partner).column - 2 * start_column
  if dancer is :you { toward_dining } else { -toward_dining }
}

// A run only passes over squares that the couple starts or ends on, so its landing is enough too.
pub fn Dance.is_legal(self, step: Step) -> Bool { fits(@couple.after(step, @leader()), @crowd) }

pub fn Dance.legal_steps(self) -> List<Step> { Step.all.filter(step => @is_legal(step)) }

// Returns none while the dance goes on.
pub fn Dance.ending(self) -> Ending? {
  if @is_at_station() {
    ground = @ground(:you)
    return :station(if ground > 0 { :you } else if ground < 0 { :partner } else { none })
  }

  if Step.all.count(step => @is_legal(step)) < 2 { :forfeit(@leader()) } else { none }
}

pub fn Dance.nudge_by(self, step: Step) -> Nudge? {
  jostle.nudge_by(step, @leader(), @couple, @crowd)
}

pub fn Dance.after(self, step: Step) -> Dance {
  require not @is_at_station(), @is_legal(step)

  var crowd = @crowd
  if @nudge_by(step) is some(nudge) {
    crowd.move_passenger(nudge.from, nudge.from.toward(nudge.direction))
  }

  Dance { crowd, couple: @couple.after(step, @leader()), turn: @turn + 1 }
}
