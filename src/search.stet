// Looks ahead through offers and choices. A follower takes whichever offered step is worse for the
// leader, so a position is worth what the leader's second-best step is worth.
import ./couple { Step }
import ./dance { Dance }

// Any win outranks any amount of ground.
const station_win = 100
const forfeit_win = 200
pub const unbeatable = 1000

// What a position is worth to its leader, without looking ahead. A forfeit is better the sooner
// it's won, and the later it's lost.
pub fn appraise(position: Dance) -> Int {
  spec columns = position.couple.square(:you).column + position.couple.square(:partner).column
  spec gained = if position.leader() is :you { columns - 18 } else { 18 - columns }
  claim result == match position.ending() {
    none | some(:station(none)) => gained
    some(:station(some(winner))) => gained + if winner == position.leader() { 100 } else { -100 }
    some(:forfeit(_)) => position.turn - 200
  }

  // Nobody can gain more than 18 paces, so ground is never mistaken for a win or a loss.
  claim (result > 18) == (position.ending() == :station(position.leader()))
  claim (result < -18)
    == (position.ending() == :station(position.leader().other())
      or position.ending() == :forfeit(position.leader()))
  claim -unbeatable < result < unbeatable

  ground = position.ground(position.leader())
  match position.ending() {
    none => ground
    some(:station(_)) => ground + station_win * ground.sign()
    some(:forfeit(_)) => position.turn - forfeit_win
  }
}

// Whether the leader can be sure of an appraisal of at least `target`, `depth` turns ahead, however
// the other dancer plays. That takes two legal steps that both secure it.
pub spec fn can_secure(position: Dance, depth: Int, target: Int) -> Bool {
  decreases (depth, 1)

  if depth <= 0 or position.ending() is not none { return appraise(position) >= target }
  securing(position, Step.all, depth, target) >= 2
}

// Counts the legal steps after which the other dancer, who then leads, can't beat `-target`.
pub spec fn securing(position: Dance, steps: [Step], depth: Int, target: Int) -> Int {
  decreases (depth, 0)

  if depth <= 0 or position.is_at_station() { return 0 }
  steps.count(
    step => position.is_legal(step) and not can_secure(position.after(step), depth - 1, 1 - target)
  )
}

// Whatever the leader can be sure of after `step`, they can be sure of after `other` too. `depth`
// counts the step's own turn.
pub spec fn is_no_better(position: Dance, step: Step, other: Step, depth: Int) -> Bool {
  every target in 1 - unbeatable..=unbeatable {
    if not can_secure(position.after(step), depth - 1, 1 - target) {
      not can_secure(position.after(other), depth - 1, 1 - target)
    }
  }
}

// What a position is worth to its leader, `depth` turns ahead.
pub fn score(position: Dance, depth: Size) -> Int {
  claim every target in 1 - unbeatable..=unbeatable {
    (result >= target) == can_secure(position, depth, target)
  }

  // So that range of targets is wide enough to settle the score exactly.
  claim -unbeatable < result < unbeatable

  score_between(position, depth, -unbeatable, unbeatable)
}

// What it's worth to the leader if this step happens, where `depth` counts the step's own turn.
pub fn score_step(position: Dance, step: Step, depth: Size) -> Int {
  require position.can_dance(step), depth >= 1
  claim -unbeatable < result < unbeatable
  claim every target in 1 - unbeatable..=unbeatable {
    (result >= target) == not can_secure(position.after(step), depth - 1, 1 - target)
  }

  -score(position.after(step), depth - 1)
}

// This is alpha-beta pruning, on the second-best step. A score outside `low..=high` can't change
// the caller's decision, so all that's reported of one is which side it falls on.
fn score_between(position: Dance, depth: Size, low: Int, high: Int) -> Int {
  require -unbeatable <= low < high <= unbeatable
  decreases dance.turns + 1 - position.turn
  claim every target in low + 1..=high { (result >= target) == can_secure(position, depth, target) }
  claim -unbeatable < result < unbeatable

  if depth == 0 or position.ending() is not none { return appraise(position) }

  proof takes_two_steps(position, depth)
  var best = low, second = low
  for tried, step in Step.all {
    invariant every target in low + 1..=high {
      (best >= target) == (securing(position, Step.all[..tried], depth, target) >= 1)
        and (second >= target) == (securing(position, Step.all[..tried], depth, target) >= 2)
    }

    invariant low <= second <= best < unbeatable and second < high
    invariant {
      legal = Step.all[..tried].count(earlier => position.is_legal(earlier))
      (legal < 1 or best > -unbeatable) and (legal < 2 or second > -unbeatable)
    }

    if not position.is_legal(step) { continue }
    worth = -score_between(position.after(step), depth - 1, -high, -second)
    second = max(second, min(best, worth))
    best = max(best, worth)
    if second >= high {
      prove every target in low + 1..=high {
        securing(position, Step.all[..tried + 1], depth, target) >= 2
      }

      prove every target in low + 1..=high { securing(position, Step.all, depth, target) >= 2 } by {
        more_steps_secure_more(position, Step.all, tried + 1, depth, target)
      }

      return second
    }
  }

  second
}

proof fn takes_two_steps(position: Dance, depth: Int) {
  require depth >= 1, position.ending() is none
  claim Step.all.count(step => position.is_legal(step)) >= 2
  claim every target: Int {
    can_secure(position, depth, target) == (securing(position, Step.all, depth, target) >= 2)
  }
}

proof fn more_steps_secure_more(
  position: Dance,
  steps: [Step],
  tried: Int,
  depth: Int,
  target: Int,
) {
  require 0 <= tried <= steps.size
  claim securing(position, steps[..tried], depth, target)
    <= securing(position, steps, depth, target)
}
