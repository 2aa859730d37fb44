// The rules of the dance. A Dance is the whole position, and both dancers can see all of it.
import ./corridor { Crowd, Direction, Windows }
import ./couple { Couple, Dancer, Offer, Step }
import ./jostle { Nudge }

pub const turns = 16
pub const start_column = corridor.length / 2

// The turn after the last is the arrival at the station.
pub type Turn = Int where 1 <= it <= turns + 1

// For each turn, the windows that a bend sways everyone toward once its step is danced.
pub type Bends = [Windows?; turns]

pub type Ending = forfeit(loser: Dancer) | station(winner: Dancer?)

pub type Dance {
  pub readonly crowd: Crowd,
  pub readonly couple: Couple,
  pub readonly turn: Turn,
  pub readonly bends: Bends,
}
  // Both dancers are always on clear floor.
  claim @crowd.is_clear(@couple.square(:you)) and @crowd.is_clear(@couple.square(:partner))

pub fn Dance.new(crowd: Crowd, couple: Couple, bends: Bends, turn: Turn = 1) -> Dance {
  require couple.fits(crowd)

  Dance { crowd, couple, turn, bends }
}

pub fn Dance.leader(self) -> Dancer {
  claim if @turn == 1 { result is :you }

  if @turn % 2 == 1 { :you } else { :partner }
}

pub fn Dance.is_at_station(self) -> Bool { @turn > turns }

// The ground that a dancer has gained, in paces. A pace is one of the two moving by one column.
pub fn Dance.ground(self, dancer: Dancer) -> Int {
  toward_dining = @couple.square(:you).column + @couple.square(:partner).column - 2 * start_column
  if dancer is :you { toward_dining } else { -toward_dining }
}

// A run only passes over squares that the couple starts or ends on, so its landing is enough too.
pub fn Dance.is_legal(self, step: Step) -> Bool {
  claim result == every dancer: Dancer {
    @crowd.at(@couple.after(step, @leader()).square(dancer)) == :floor
  }

  @couple.after(step, @leader()).fits(@crowd)
}

pub fn Dance.legal_steps(self) -> List<Step> { Step.all.filter(step => @is_legal(step)) }

pub fn Dance.can_dance(self, step: Step) -> Bool { not @is_at_station() and @is_legal(step) }

pub fn Dance.allows(self, offer: Offer) -> Bool {
  @can_dance(offer.first) and @can_dance(offer.second)
}

// Returns none while the dance goes on.
pub fn Dance.ending(self) -> Ending? {
  spec can_offer = any first in Step.all {
    any second in Step.all { first != second and @is_legal(first) and @is_legal(second) }
  }

  spec columns = @couple.square(:you).column + @couple.square(:partner).column
  claim if @turn <= 16 {
    result == if can_offer { none } else { :forfeit(@leader()) }
  }

  claim (result == :station(:you)) == (@turn > 16 and columns > 18)
  claim (result == :station(:partner)) == (@turn > 16 and columns < 18)
  claim (result == :station(none)) == (@turn > 16 and columns == 18)

  if @is_at_station() {
    ground = @ground(:you)
    return :station(if ground > 0 { :you } else if ground < 0 { :partner } else { none })
  }

  if Step.all.count(step => @is_legal(step)) < 2 { :forfeit(@leader()) } else { none }
}

pub fn Dance.nudge_by(self, step: Step) -> Nudge? {
  claim result == jostle.described_nudge(step, @leader(), @couple, @crowd)

  jostle.nudge_by(step, @leader(), @couple, @crowd)
}

// The crowd once this step is danced, before any bend.
fn Dance.nudged_crowd(self, step: Step) -> Crowd {
  claim match @nudge_by(step) {
    some(nudge) => result.is_moved_from(@crowd, nudge.from, nudge.from.toward(nudge.direction))
    none => result == @crowd
  }

  var crowd = @crowd
  if @nudge_by(step) is some(nudge) {
    crowd.move_passenger(nudge.from, nudge.from.toward(nudge.direction))
  }

  crowd
}

pub fn Dance.bend_after(self, turn: Int) -> Windows? {
  require 1 <= turn <= turns

  @bends[turn - 1]
}

pub fn Dance.after(self, step: Step) -> Dance {
  require @can_dance(step)
  claim result.turn == @turn + 1 and result.leader() != @leader() and result.bends == @bends
  claim result.crowd.is_rearranged_from(@crowd)

  // The chosen step happens. A bend may then slide the couple a row, but it gives no ground.
  spec stepped = @couple.after(step, @leader())
  claim result.couple == stepped
    or (@bends[@turn - 1] is some(windows) and result.couple == stepped.slid(windows.direction))
  claim every dancer: Dancer {
    result.couple.square(dancer).column == stepped.square(dancer).column
  }

  // The nudge comes first and then the bend, and nothing else moves anyone.
  spec nudged = @nudged_crowd(step)
  claim match @bends[@turn - 1] {
    some(windows) => result.couple == jostle.swayed_couple(nudged, stepped, windows)
      and jostle.is_swayed(result.crowd, nudged, stepped, windows)
    none => result.couple == stepped and result.crowd == nudged
  }

  var crowd = @nudged_crowd(step), couple = @couple.after(step, @leader())
  if @bend_after(@turn) is some(windows) { jostle.sway(edit crowd, edit couple, windows) }

  Dance { crowd, couple, turn: @turn + 1, bends: @bends }
}

// `sways_couple` is false if the couple had no room.
pub data Bend { direction: Direction, sways_couple: Bool }

// What happens in a turn besides its step, in the order that it happens.
pub data Jostling { nudge: Nudge?, bend: Bend? }

pub fn Dance.jostling(self, step: Step) -> Jostling {
  require @can_dance(step)

  nudge = @nudge_by(step)
  windows = @bend_after(@turn) else return Jostling { nudge, bend: none }
  sways_couple = @after(step).couple != @couple.after(step, @leader())
  Jostling { nudge, bend: Bend { direction: windows.direction, sways_couple } }
}
