// Advises the player. It isn't told the partner's skill or plan, so neither affects the advice.
import ./couple { Offer, Step }
import ./dance { Dance }
import ./exchange { Exchange, Line }
import ./outlook { Outlook, Solver }
import ./partner { Skill }
import ./rating { Rating }
import ./search

// What the player can expect if this step happens. The score is a regular's, from the player's
// side.
pub data Prospect { step: Step, outlook: Outlook, score: Int }

pub type Advice = offer(Offer) | choice(Step)

// Advice is shown as the player would type it.
pub Advice is Shown {
  fn text(self) -> Text {
    match self {
      :offer(offer) => "{offer.first} {offer.second}"
      :choice(step) => "{step}"
    }
  }
}

pub data Hint { prospects: List<Prospect>, outlook: Outlook, advice: Advice }

// How a step ranks for the player: by its outlook, then by its score five turns ahead, and then by
// the usual order.
spec fn described_rank(position: Dance, step: Step) -> (Int, Int, Int) {
  score = search.score_step(position, step, 5)
  (
    outlook.perfect(position.after(step)).worth,
    if position.turn % 2 == 1 { score } else { -score },
    -Int(step),
  )
}

// Both steps are legal, and rank above every other step that is.
pub spec fn is_best_offer(position: Dance, offer: Offer) -> Bool {
  position.allows(offer) and every step in Step.all {
    if position.is_legal(step) and not offer.has(step) {
      described_rank(position, step) < described_rank(position, offer.first)
        and described_rank(position, step) < described_rank(position, offer.second)
    }
  }
}

pub spec fn is_best_choice(position: Dance, offer: Offer, step: Step) -> Bool {
  offer.has(step)
    and described_rank(position, offer.other_than(step)) < described_rank(position, step)
}

// The hint lists just these steps, each with the outlook after it.
spec fn lists(hint: Hint, position: Dance, steps: [Step]) -> Bool {
  hint.prospects.size == steps.size and every i in 0..steps.size {
    hint.prospects[i].step == steps[i]
      and hint.prospects[i].outlook == outlook.perfect(position.after(steps[i]))
  }
}

// All that a hint has to say, given the partner's offer, or none on the player's lead.
pub spec fn is_right(hint: Hint, position: Dance, offered: Offer?) -> Bool {
  match (offered, hint.advice) {
    (none, :offer(offer)) => is_best_offer(position, offer)
      and Int(offer.first) < Int(offer.second)
      and hint.outlook == outlook.perfect(position)
      and lists(hint, position, position.legal_steps())
    (some(offer), :choice(step)) => is_best_choice(position, offer, step)
      and hint.outlook == outlook.perfect_after_offer(position, offer)
      and lists(hint, position, [offer.in_usual_order().first, offer.in_usual_order().second])
    else => false
  }
}

fn prospect(edit solver: Solver, position: Dance, step: Step) -> Prospect {
  require position.can_dance(step)
  claim result.step == step and result.outlook == outlook.perfect(position.after(step))
  claim result.rating().rank() == described_rank(position, step)

  for_leader = search.score_step(position, step, Skill.regular.depth)
  score = if position.leader() is :you { for_leader } else { -for_leader }
  Prospect { step, outlook: solver.outlook(position.after(step)), score }
}

fn Prospect.rating(self) -> Rating {
  Rating { step: @step, worth: @outlook.worth, tiebreak: @score }
}

pub fn hint_for_offer(edit solver: Solver, position: Dance) -> Hint {
  require position.leader() is :you, position.ending() is none
  claim is_right(result, position, none)

  steps = position.legal_steps()
  prove steps.size >= 2 and steps[0] != steps[1]
  var prospects = List<Prospect>()
  for index, step in steps {
    invariant prospects.size == index
    invariant every i in 0..index {
      prospects[i].step == steps[i]
        and prospects[i].outlook == outlook.perfect(position.after(steps[i]))
        and prospects[i].rating().rank() == described_rank(position, steps[i])
    }

    prospects.push(prospect(edit solver, position, step))
  }

  ratings = prospects.map(entry => entry.rating())
  prove ratings.size == steps.size
  prove every i in 0..steps.size {
    ratings[i].step == steps[i] and ratings[i].rank() == described_rank(position, steps[i])
  }

  prove every rated in ratings {
    position.is_legal(rated.step) and rated.rank() == described_rank(position, rated.step)
  }

  picked = rating.two_best(ratings)
  offer = picked.offer()
  prove every i in 0..steps.size {
    if not offer.has(steps[i]) { described_rank(position, steps[i]) < picked.lesser.rank() }
  }

  proof best_offer_keeps_outlook(position, offer)
  Hint { prospects, outlook: solver.outlook_of_offer(position, offer), advice: :offer(offer) }
}

pub fn hint_for_choice(edit solver: Solver, position: Dance, offer: Offer) -> Hint {
  require position.leader() is :partner, position.allows(offer)
  claim is_right(result, position, offer)

  listed = offer.in_usual_order()
  first = prospect(edit solver, position, listed.first)
  second = prospect(edit solver, position, listed.second)
  best = if first.rating().rank() > second.rating().rank() { first } else { second }
  Hint { prospects: [first, second], outlook: best.outlook, advice: :choice(best.step) }
}

proof fn best_offer_keeps_outlook(position: Dance, offer: Offer) {
  require position.leader() is :you, is_best_offer(position, offer)
  claim outlook.perfect_after_offer(position, offer) == outlook.perfect(position)

  outlook.two_best_keep_outlook(position, offer)
}

// The player's part in this turn is what a hint advises. The partner's part can be anything legal.
pub spec fn follows_hint(exchange: Exchange) -> Bool {
  match exchange.before.leader() {
    :you => is_best_offer(exchange.before, exchange.offer)
    :partner => is_best_choice(exchange.before, exchange.offer, exchange.taken)
  }
}

// The outlook that a hint gives on this turn.
pub spec fn hinted_outlook(exchange: Exchange) -> Outlook {
  match exchange.before.leader() {
    :you => outlook.perfect(exchange.before)
    :partner => outlook.perfect_after_offer(exchange.before, exchange.offer)
  }
}

// Following every hint from some turn on never ends worse than the outlook given on that turn.
pub proof fn hints_keep_their_promise(line: Line, from: Int) {
  require line.is_unbroken(), 0 <= from < line.exchanges.size
  require every i in from..line.exchanges.size { follows_hint(line.exchanges[i]) }
  decreases line.exchanges.size - from
  claim if line.end.ending() is some(ending) {
    outlook.of_ending(ending).worth >= hinted_outlook(line.exchanges[from]).worth
  }

  one_hint_keeps_its_promise(line.exchanges[from])
  if from + 1 < line.exchanges.size {
    one_hint_keeps_its_promise(line.exchanges[from + 1])
    hints_keep_their_promise(line, from + 1)
  }
}

proof fn one_hint_keeps_its_promise(exchange: Exchange) {
  require follows_hint(exchange)
  claim hinted_outlook(exchange).worth >= outlook.perfect(exchange.before).worth
  claim outlook.perfect(exchange.after()).worth >= hinted_outlook(exchange).worth

  if exchange.before.leader() is :you {
    best_offer_keeps_outlook(exchange.before, exchange.offer)
  } else {
    outlook.no_offer_beats_outlook(exchange.before, exchange.offer)
  }
}
