// Imagines steps from the present position, without dancing them.
import ./couple { Step }
import ./dance { Dance, Ending }
import ./game { Game }

pub type Obstacle = ended(Ending) | illegal | not_offered

pub data Misstep { step: Step, turn: Int, obstacle: Obstacle }

// Returns the present position, and then the one after each step.
pub fn positions(game: Game, steps: [Step]) -> List<Dance> {
  var reached: List<Dance> = [game.position]
  for index, step in steps {
    position = reached[index]
    turn = position.turn
    if position.ending() is some(ending) { fail Misstep { step, turn, obstacle: :ended(ending) } }
    if not position.is_legal(step) { fail Misstep { step, turn, obstacle: :illegal } }
    if index == 0 and game.partners_offer() is some(offer) and not offer.has(step) {
      fail Misstep { step, turn, obstacle: :not_offered }
    }

    reached.push(position.after(step))
  }

  reached
}
