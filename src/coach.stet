// Advises the player. It isn't told the partner's skill or plan, so neither affects the advice.
import ./couple { Offer, Step }
import ./dance { Dance }
import ./outlook { Outlook, Solver }
import ./partner { Skill }
import ./search

// What the player can expect if this step happens. The score is a regular's, from the player's
// side.
pub data Prospect { step: Step, outlook: Outlook, score: Int }

pub type Advice = offer(Offer) | choice(Step)

// Advice is shown as the player would type it.
pub Advice is Shown {
  fn text(self) -> Text {
    match self {
      :offer(offer) => "{offer.first} {offer.second}"
      :choice(step) => "{step}"
    }
  }
}

pub data Hint { prospects: List<Prospect>, outlook: Outlook, advice: Advice }

fn prospect(edit solver: Solver, position: Dance, step: Step) -> Prospect {
  require position.can_dance(step)

  for_leader = search.score_step(position, step, Skill.regular.depth)
  score = if position.leader() is :you { for_leader } else { -for_leader }
  Prospect { step, outlook: solver.outlook(position.after(step)), score }
}

// The higher that a step ranks, the better it is for the player.
fn Prospect.rank(self) -> (Int, Int, Int) { (@outlook.worth, @score, -Int(@step)) }

pub fn hint_for_offer(edit solver: Solver, position: Dance) -> Hint {
  require position.leader() is :you, position.ending() is none

  var prospects = List<Prospect>()
  for step in position.legal_steps() { prospects.push(prospect(edit solver, position, step)) }

  best = prospects.max_by(entry => entry.rank()) else panic("there's a legal step")
  others = prospects.filter(entry => entry.step != best.step)
  lesser = others.max_by(entry => entry.rank()) else panic("there's a second legal step")
  advice = Advice.offer(Offer { first: best.step, second: lesser.step }.in_usual_order())
  Hint { prospects, outlook: lesser.outlook, advice }
}

pub fn hint_for_choice(edit solver: Solver, position: Dance, offer: Offer) -> Hint {
  require position.leader() is :partner, position.allows(offer)

  listed = offer.in_usual_order()
  first = prospect(edit solver, position, listed.first)
  second = prospect(edit solver, position, listed.second)
  best = if first.rank() > second.rank() { first } else { second }
  Hint { prospects: [first, second], outlook: best.outlook, advice: :choice(best.step) }
}
