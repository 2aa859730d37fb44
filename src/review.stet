// Finds the decisions that changed a dance's outlook.
import ./coach { Advice }
import ./dance { Dance }
import ./outlook { Outlook, Solver }
import ./partner { Exchange }

pub type Decision = offer | choice

// The player's slips come with what a hint would have advised.
pub type Blame = you(better: Advice) | partner

pub data Slip { turn: Int, decision: Decision, blame: Blame, from: Outlook, to: Outlook }

pub data Review { start: Outlook, slips: List<Slip> }

fn slip_in_offer(edit solver: Solver, exchange: Exchange) -> Slip? {
  position = exchange.before
  from = solver.outlook(position)
  to = solver.outlook_of_offer(position, exchange.offer)
  if from == to { return none }

  blame: Blame = match position.leader() {
    :you => :you(coach.hint_for_offer(edit solver, position).advice)
    :partner => :partner
  }

  Slip { turn: position.turn, decision: :offer, blame, from, to }
}

fn slip_in_choice(edit solver: Solver, exchange: Exchange) -> Slip? {
  position = exchange.before
  from = solver.outlook_of_offer(position, exchange.offer)
  to = solver.outlook(exchange.after())
  if from == to { return none }

  blame: Blame = match position.leader() {
    :you => :partner
    :partner => :you(coach.hint_for_choice(edit solver, position, exchange.offer).advice)
  }

  Slip { turn: position.turn, decision: :choice, blame, from, to }
}

// Reviews the turns that led to `end`.
pub fn of_dance(exchanges: [Exchange], end: Dance) -> Review {
  var solver = Solver(), slips = List<Slip>()
  for exchange in exchanges {
    if slip_in_offer(edit solver, exchange) is some(slip) { slips.push(slip) }
    if slip_in_choice(edit solver, exchange) is some(slip) { slips.push(slip) }
  }

  Review { start: solver.outlook(exchanges.first()?.before else end), slips }
}
