// Looks ahead through offers and choices. A follower takes whichever offered step is worse for the
// leader, so a position is worth what the leader's second-best step is worth.
import ./couple { Step }
import ./dance { Dance }

// Any win outranks any amount of ground.
const station_win = 100
const forfeit_win = 200
pub const unbeatable = 1000

// What a position is worth to its leader, without looking ahead. A forfeit is better the sooner
// it's won, and the later it's lost.
pub fn appraise(position: Dance) -> Int {
  ground = position.ground(position.leader())
  match position.ending() {
    none => ground
    some(:station(_)) => ground + station_win * ground.sign()
    some(:forfeit(_)) => position.turn - forfeit_win
  }
}

// What a position is worth to its leader, `depth` turns ahead.
pub fn score(position: Dance, depth: Size) -> Int {
  score_between(position, depth, -unbeatable, unbeatable)
}

// What it's worth to the leader if this step happens, where `depth` counts the step's own turn.
pub fn score_step(position: Dance, step: Step, depth: Size) -> Int {
  require depth >= 1

  -score(position.after(step), depth - 1)
}

// This is alpha-beta pruning, on the second-best step. A score outside `low..=high` can't change
// the caller's decision, so all that's reported of one is which side it falls on.
fn score_between(position: Dance, depth: Size, low: Int, high: Int) -> Int {
  if depth == 0 or position.ending() is not none { return appraise(position) }

  var best = low, second = low
  for step in Step.all {
    if not position.is_legal(step) { continue }
    worth = -score_between(position.after(step), depth - 1, -high, -second)
    second = max(second, min(best, worth))
    best = max(best, worth)
    if second >= high { return second }
  }

  second
}
