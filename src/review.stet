// Finds the decisions that changed a dance's outlook.
import ./coach { Advice }
import ./dance { Dance }
import ./exchange { Exchange }
import ./outlook { Outlook, Solver }

pub type Decision = offer | choice

// The player's slips come with what a hint would have advised.
pub type Blame = you(better: Advice) | partner

pub data Slip { turn: Int, decision: Decision, blame: Blame, from: Outlook, to: Outlook }

pub data Review { start: Outlook, slips: List<Slip> }

// A decision's turn and kind, and the outlooks before and after it.
type Change = (Int, Decision, Outlook, Outlook)

spec fn Slip.change(self) -> Change { (@turn, @decision, @from, @to) }

// This is empty if the decision left the outlook as it was.
spec fn changes(exchange: Exchange, decision: Decision) -> [Change] {
  offered = outlook.perfect_after_offer(exchange.before, exchange.offer)
  (from, to) = match decision {
    :offer => (outlook.perfect(exchange.before), offered)
    :choice => (offered, outlook.perfect(exchange.after()))
  }

  if from == to { [] } else { [(exchange.before.turn, decision, from, to)] }
}

spec fn all_changes(exchanges: [Exchange]) -> [Change] {
  last = exchanges.last() else return []
  all_changes(exchanges[..exchanges.size - 1]) + changes(last, :offer) + changes(last, :choice)
}

// The slip is put down to whoever made it, and the player's has the advice of a hint on its turn.
spec fn is_blamed(slip: Slip, exchange: Exchange) -> Bool {
  position = exchange.before
  slip.turn == position.turn and match (position.leader(), slip.decision, slip.blame) {
    (:you, :offer, :you(:offer(better))) => coach.is_best_offer(position, better)
    (:partner, :choice, :you(:choice(better))) =>
      coach.is_best_choice(position, exchange.offer, better)
    (:you, :choice, :partner) | (:partner, :offer, :partner) => true
    else => false
  }
}

spec fn is_found(found: Slip?, exchange: Exchange, decision: Decision) -> Bool {
  slip = found else return changes(exchange, decision).is_empty()
  changes(exchange, decision) == [slip.change()] and is_blamed(slip, exchange)
}

fn slip_in_offer(edit solver: Solver, exchange: Exchange) -> Slip? {
  claim is_found(result, exchange, :offer)

  position = exchange.before
  from = solver.outlook(position)
  to = solver.outlook_of_offer(position, exchange.offer)
  if from == to { return none }

  blame: Blame = match position.leader() {
    :you => :you(coach.hint_for_offer(edit solver, position).advice)
    :partner => :partner
  }

  Slip { turn: position.turn, decision: :offer, blame, from, to }
}

fn slip_in_choice(edit solver: Solver, exchange: Exchange) -> Slip? {
  claim is_found(result, exchange, :choice)

  position = exchange.before
  from = solver.outlook_of_offer(position, exchange.offer)
  to = solver.outlook(exchange.after())
  if from == to { return none }

  blame: Blame = match position.leader() {
    :you => :partner
    :partner => :you(coach.hint_for_choice(edit solver, position, exchange.offer).advice)
  }

  Slip { turn: position.turn, decision: :choice, blame, from, to }
}

// Reviews the turns that led to `end`.
pub fn of_dance(exchanges: [Exchange], end: Dance) -> Review {
  claim result.start == outlook.perfect(exchanges.first()?.before else end)
  claim result.slips.map(slip => slip.change()) == all_changes(exchanges)
  claim every slip in result.slips {
    any exchange in exchanges { is_blamed(slip, exchange) }
  }

  var solver = Solver(), slips = List<Slip>()
  for index, exchange in exchanges {
    invariant slips.map(slip => slip.change()) == all_changes(exchanges[..index])

    if slip_in_offer(edit solver, exchange) is some(slip) { slips.push(slip) }
    if slip_in_choice(edit solver, exchange) is some(slip) { slips.push(slip) }
  }

  Review { start: solver.outlook(exchanges.first()?.before else end), slips }
}
