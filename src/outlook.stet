// How the dance ends for the player, if both dancers play perfectly to the very end.
import ./couple { Offer, Step }
import ./dance { Dance, Ending }

pub table Outlook | worth: Int {
  loss            | -1
  draw            | 0
  win             | 1
}

pub table of_ending(ending: Ending) -> Outlook {
  :forfeit(:partner) or :station(some(:you)) => :win
  :station(none)                             => :draw
  :forfeit(:you) or :station(some(:partner)) => :loss
}

// Many sequences of steps lead to the same position, so this remembers what it has settled. The
// partner's search doesn't, and can take over ten seconds to reach the station from turn 1.
pub type Solver { settled: Map<(Dance, Outlook), Bool> }

pub fn Solver.new() -> Solver { Solver { settled: Map() } }

// Whether the player can be sure of `goal` or better. The player wants that and the partner
// doesn't, and a leader has their way if two steps suit them.
fn Solver.assures(edit self, position: Dance, goal: Outlook) -> Bool {
  decreases dance.turns + 1 - position.turn

  if position.ending() is some(ending) { return of_ending(ending).worth >= goal.worth }
  if @settled.get((position, goal)) is some(is_assured) { return is_assured }

  is_wanted = position.leader() is :you
  steps = position.legal_steps()
  var suitable = 0
  for tried, step in steps {
    if suitable == 2 or suitable + steps.size - tried < 2 { break }
    if @assures(position.after(step), goal) == is_wanted { suitable += 1 }
  }

  is_assured = (suitable == 2) == is_wanted
  @settled[(position, goal)] = is_assured
  is_assured
}

// The outlook before the leader has made an offer.
pub fn Solver.outlook(edit self, position: Dance) -> Outlook {
  if @assures(position, :win) { return :win }
  if @assures(position, :draw) { :draw } else { :loss }
}

// The outlook once this offer stands.
pub fn Solver.outlook_of_offer(edit self, position: Dance, offer: Offer) -> Outlook {
  require position.allows(offer)

  first = @outlook(position.after(offer.first))
  second = @outlook(position.after(offer.second))
  (worse, better) = if first.worth < second.worth { (first, second) } else { (second, first) }
  if position.leader() is :you { worse } else { better }
}
