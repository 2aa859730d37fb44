// Imagines steps from the present position, without dancing them.
import ./couple { Step }
import ./dance { Dance }
import ./game { Game }
import ./refusal { Refusal }

// Where these steps lead, or none if one of them is past the ending, illegal or unoffered.
spec fn destination(game: Game, steps: [Step]) -> Dance? {
  step = steps.last() else return game.position
  before = try destination(game, steps[..steps.size - 1])
  is_offered = steps.size > 1 or (game.partners_offer()?.has(step) else true)
  if before.ending() is none and before.is_legal(step) and is_offered {
    before.after(step)
  } else {
    none
  }
}

// Returns the present position, and then the one after each step.
pub fn positions(game: Game, steps: [Step]) -> List<Dance> {
  claim succeeds == every count in 0..=steps.size { destination(game, steps[..count]) is not none }
  claim if succeeds {
    result.size == steps.size + 1
      and every count in 0..=steps.size { result[count] == destination(game, steps[..count]) }
  }

  var reached: List<Dance> = [game.position]
  for index, step in steps {
    invariant reached.size == index + 1
    invariant every count in 0..=index { reached[count] == destination(game, steps[..count]) }

    prove steps[..index + 1][..index] == steps[..index]
    spec next = destination(game, steps[..index + 1])
    position = reached[index]
    prove next is none or next == position.after(step)
    turn = position.turn
    if position.ending() is some(ending) { fail Refusal.cannot_try(step, turn, :ended(ending)) }
    if not position.is_legal(step) { fail Refusal.cannot_try(step, turn, :illegal) }
    if index == 0 and game.partners_offer() is some(offer) and not offer.has(step) {
      fail Refusal.cannot_try(step, turn, :not_offered)
    }

    reached.push(position.after(step))
  }

  reached
}
