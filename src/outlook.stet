// How the dance ends for the player, if both dancers play perfectly to the very end.
import ./couple { Offer, Step }
import ./dance { Dance, Ending }

pub table Outlook | worth: Int {
  loss            | -1
  draw            | 0
  win             | 1
}

pub table of_ending(ending: Ending) -> Outlook {
  :forfeit(:partner) or :station(some(:you)) => :win
  :station(none)                             => :draw
  :forfeit(:you) or :station(some(:partner)) => :loss
}

// Whether the player can be sure of `goal` or better, however the partner plays. On the player's
// lead, that takes two steps that both assure it. On the partner's, there mustn't be two that
// don't.
pub spec fn is_assured(position: Dance, goal: Outlook) -> Bool {
  decreases (dance.turns + 1 - position.turn, 2)

  match position.ending() {
    some(:forfeit(loser)) => loser is :partner or goal is :loss
    some(:station(some(winner))) => winner is :you or goal is :loss
    some(:station(none)) => goal is not :win
    none if position.leader() is :you => suiting(position, Step.all, goal) >= 2
    none => suiting(position, Step.all, goal) < 2
  }
}

// A legal step suits the player as leader if it assures `goal`, and the partner if it doesn't.
pub spec fn suits_leader(position: Dance, step: Step, goal: Outlook) -> Bool {
  decreases (dance.turns + 1 - position.turn, 0)

  position.can_dance(step) and is_assured(position.after(step), goal) == (position.leader() is :you)
}

pub spec fn suiting(position: Dance, steps: [Step], goal: Outlook) -> Int {
  decreases (dance.turns + 1 - position.turn, 1)

  steps.count(step => suits_leader(position, step, goal))
}

// The outlook: the best result that the player can be sure of.
pub spec fn perfect(position: Dance) -> Outlook {
  if is_assured(position, :win) {
    :win
  } else if is_assured(position, :draw) {
    :draw
  } else {
    :loss
  }
}

// The outlook once an offer stands. The follower takes the step that's better for them.
pub spec fn perfect_after_offer(position: Dance, offer: Offer) -> Outlook {
  (first, second) = (perfect(position.after(offer.first)), perfect(position.after(offer.second)))
  wanted: Outlook = if position.leader() is :you { :loss } else { :win }
  if first == wanted or second == wanted { wanted } else if first == second { first } else { :draw }
}

// Many sequences of steps lead to the same position, so this remembers what it has settled. The
// partner's search doesn't, and can take over ten seconds to reach the station from turn 1.
pub type Solver { settled: Map<(Dance, Outlook), Bool> }
  claim every question, answer in @settled { answer == is_assured(question.0, question.1) }

pub fn Solver.new() -> Solver { Solver { settled: Map() } }

// This stops as soon as two steps suit the leader, or too few are left for that.
fn Solver.assures(edit self, position: Dance, goal: Outlook) -> Bool {
  decreases dance.turns + 1 - position.turn
  claim result == is_assured(position, goal)

  if position.ending() is some(ending) { return of_ending(ending).worth >= goal.worth }
  if @settled.get((position, goal)) is some(answer) { return answer }

  is_wanted = position.leader() is :you
  steps = position.legal_steps()
  var suitable = 0
  proof only_legal_steps_suit(position, Step.all, goal)
  for tried, step in steps {
    invariant suitable == suiting(position, steps[..tried], goal) and suitable <= 2

    proof untried_steps(position, steps, tried, goal)
    if suitable == 2 or suitable + steps.size - tried < 2 { break }
    prove suits_leader(position, step, goal)
      == (is_assured(position.after(step), goal) == is_wanted)
    if @assures(position.after(step), goal) == is_wanted { suitable += 1 }
  }

  answer = (suitable == 2) == is_wanted
  @settled[(position, goal)] = answer
  answer
}

// The outlook before the leader has made an offer.
pub fn Solver.outlook(edit self, position: Dance) -> Outlook {
  claim result == perfect(position)

  if @assures(position, :win) { return :win }
  if @assures(position, :draw) { :draw } else { :loss }
}

// The outlook once this offer stands.
pub fn Solver.outlook_of_offer(edit self, position: Dance, offer: Offer) -> Outlook {
  require position.allows(offer)
  claim result == perfect_after_offer(position, offer)

  first = @outlook(position.after(offer.first))
  second = @outlook(position.after(offer.second))
  (worse, better) = if first.worth < second.worth { (first, second) } else { (second, first) }
  if position.leader() is :you { worse } else { better }
}

proof fn untried_steps(position: Dance, steps: [Step], tried: Int, goal: Outlook) {
  require 0 <= tried <= steps.size

  spec so_far = suiting(position, steps[..tried], goal)
  claim so_far <= suiting(position, steps, goal) <= so_far + steps.size - tried
  claim if tried < steps.size {
    suiting(position, steps[..tried + 1], goal)
      == so_far + Int(suits_leader(position, steps[tried], goal))
  }
}

proof fn only_legal_steps_suit(position: Dance, steps: [Step], goal: Outlook) {
  claim suiting(position, steps.filter(step => position.is_legal(step)), goal)
    == suiting(position, steps, goal)
}

// Whoever can be sure of a win can be sure of a draw or better.
proof fn a_win_covers_a_draw(position: Dance) {
  decreases dance.turns + 1 - position.turn
  claim if is_assured(position, :win) { is_assured(position, :draw) }

  spec harder: Outlook = if position.leader() is :you { :win } else { :draw }
  spec easier: Outlook = if position.leader() is :you { :draw } else { :win }
  prove every step in Step.all {
    if suits_leader(position, step, harder) { suits_leader(position, step, easier) }
  } by {
    a_win_covers_a_draw(position.after(step))
  }

  more_steps_suit(position, Step.all, harder, easier)
}

proof fn more_steps_suit(position: Dance, steps: [Step], harder: Outlook, easier: Outlook) {
  require every step in steps {
    if suits_leader(position, step, harder) { suits_leader(position, step, easier) }
  }

  claim suiting(position, steps, harder) <= suiting(position, steps, easier)
}

proof fn assured_up_to_outlook(position: Dance, goal: Outlook) {
  require goal is not :loss
  claim is_assured(position, goal) == (perfect(position).worth >= goal.worth)

  a_win_covers_a_draw(position)
}

proof fn takes_two_steps(position: Dance, offer: Offer, goal: Outlook) {
  require position.allows(offer)

  spec both_suit =
    suits_leader(position, offer.first, goal) and suits_leader(position, offer.second, goal)

  require every step in Step.all {
    if not offer.has(step) and suits_leader(position, step, goal) { both_suit }
  }

  claim is_assured(position, goal) == (both_suit == (position.leader() is :you))

  prove (suiting(position, Step.all, goal) >= 2) == both_suit
}

// The player keeps the outlook by an offer that leaves out no better step.
pub proof fn two_best_keep_outlook(position: Dance, offer: Offer) {
  require position.leader() is :you, position.allows(offer)
  require every step in Step.all {
    if position.is_legal(step) and not offer.has(step) {
      perfect(position.after(step)).worth <= perfect_after_offer(position, offer).worth
    }
  }

  claim perfect_after_offer(position, offer) == perfect(position)

  spec offered = perfect_after_offer(position, offer)
  prove every goal: Outlook {
    if goal is not :loss { is_assured(position, goal) == (offered.worth >= goal.worth) }
  } by {
    prove every step: Step {
      if position.is_legal(step) {
        suits_leader(position, step, goal) == (perfect(position.after(step)).worth >= goal.worth)
      }
    } by {
      assured_up_to_outlook(position.after(step), goal)
    }

    prove (suits_leader(position, offer.first, goal) and suits_leader(position, offer.second, goal))
      == (offered.worth >= goal.worth)
    takes_two_steps(position, offer, goal)
  }
}

// No offer of the partner's leaves the player worse off than the outlook.
pub proof fn no_offer_beats_outlook(position: Dance, offer: Offer) {
  require position.leader() is :partner, position.allows(offer)
  claim perfect_after_offer(position, offer).worth >= perfect(position).worth

  prove every goal: Outlook {
    if not is_assured(position.after(offer.first), goal)
        and not is_assured(position.after(offer.second), goal) {
      not is_assured(position, goal)
    }
  } by {
    takes_two_steps(position, offer, goal)
  }
}
