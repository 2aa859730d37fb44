// The computer's decisions. It's given the position and nothing else, and it uses no chance.
import ./couple { Offer, Step }
import ./dance { Dance }
import ./search

// `depth` is how many turns the partner looks ahead, counting the one in which it chooses.
pub table Skill | depth: Size {
  novice        | 2
  regular       | 5
  maestro       | 10
}

// One whole turn.
pub type Exchange {
  pub readonly before: Dance,
  pub readonly offer: Offer,
  pub readonly taken: Step,
}
  claim @before.allows(@offer) and @offer.has(@taken)

pub fn Exchange.new(before: Dance, offer: Offer, taken: Step) -> Exchange {
  proved require before.allows(offer), offer.has(taken)

  Exchange { before, offer, taken }
}

pub fn Exchange.after(self) -> Dance { @before.after(@taken) }

// A sequence of turns, each of which starts where the one before it ends.
pub data Line { exchanges: List<Exchange>, end: Dance }

pub spec fn is_unbroken(line: Line) -> Bool {
  line.exchanges.size >= 1
    and (every i in 1..line.exchanges.size {
      line.exchanges[i].before == line.exchanges[i - 1].after()
    })
    and line.end == line.exchanges[line.exchanges.size - 1].after()
}

// The partner thinks once a round, when you offer. The line that it `chose` begins with its choice,
// and goes on with its own next offer. `declined` is what it foresaw after your other step.
pub data Plan { chose: Line, declined: Line }

// The higher that a step ranks, the better it is for the leader. Of two that come to the same in
// the end, the better is the one that gains ground sooner.
fn rank(position: Dance, step: Step, depth: Size) -> (Int, Int) {
  claim result.0 == search.score_step(position, step, depth)

  (search.score_step(position, step, depth), position.after(step).ground(position.leader()))
}

// The step that's better for the follower.
pub fn best_choice(position: Dance, offer: Offer, depth: Size) -> Step {
  require position.allows(offer), depth >= 1
  claim offer.has(result)
  claim search.score_step(position, result, depth)
    <= search.score_step(position, offer.other_than(result), depth)

  is_second_better = rank(position, offer.second, depth) < rank(position, offer.first, depth)
  if is_second_better { offer.second } else { offer.first }
}

// The leader offers the two best steps, and the follower takes the lesser.
pub fn best_exchange(position: Dance, depth: Size) -> Exchange {
  require position.ending() is none, depth >= 1
  claim result.before == position

  // No step that's left out would be better for the leader than the one that's taken.
  claim every step in Step.all {
    if position.is_legal(step) and not result.offer.has(step) {
      search.score_step(position, step, depth) <= search.score_step(position, result.taken, depth)
    }
  }

  claim search.score_step(position, result.taken, depth)
    <= search.score_step(position, result.offer.other_than(result.taken), depth)

  ranked = position.legal_steps().map(step => (step, rank(position, step, depth)))

  prove every entry in ranked { entry.1 == rank(position, entry.0, depth) }
  prove every step in Step.all {
    if position.is_legal(step) { ranked.has((step, rank(position, step, depth))) }
  }

  (best, best_rank) = ranked.max_by(((_, worth)) => worth) else panic("there's a legal step")
  others = ranked.filter(((step, _)) => step != best)
  (lesser, lesser_rank) =
    others.max_by(((_, worth)) => worth) else panic("there's a second legal step")
  prove best_rank == rank(position, best, depth) and lesser_rank == rank(position, lesser, depth)
  prove lesser_rank.0 <= best_rank.0
  prove every entry in others { entry.1.0 <= lesser_rank.0 }
  prove every step in Step.all {
    if position.is_legal(step) and step != best { others.has((step, rank(position, step, depth))) }
  }

  // They're offered in the usual order, which doesn't give away the one that the leader hopes for.
  (first, second) = if Int(best) < Int(lesser) { (best, lesser) } else { (lesser, best) }
  Exchange(position, Offer { first, second }, lesser)
}

// Follows the best play of both dancers, for `depth` turns in all or until the dance ends.
fn foresee(opening: Exchange, depth: Size) -> Line {
  claim result.exchanges.first() == opening
  claim is_unbroken(result)
  claim result.exchanges.size >= depth or result.end.ending() is not none

  var line = Line { exchanges: [opening], end: opening.after() }
  for remaining in reverse 1..depth {
    if line.end.ending() is not none { break }
    exchange = best_exchange(line.end, remaining)
    line.end = exchange.after()
    line.exchanges.push(exchange)
  }

  line
}

pub fn plan(position: Dance, offer: Offer, skill: Skill) -> Plan uses nothing {
  require position.allows(offer)
  claim is_unbroken(result.chose)
  claim result.chose.exchanges[0].before == position and result.chose.exchanges[0].offer == offer
  claim search.score_step(position, result.chose.exchanges[0].taken, skill.depth)
    <= search.score_step(position, offer.other_than(result.chose.exchanges[0].taken), skill.depth)
  claim result.chose.exchanges.size >= 2 or result.chose.end.ending() is not none

  taken = best_choice(position, offer, skill.depth)
  Plan {
    chose: foresee(Exchange(position, offer, taken), skill.depth),
    declined: foresee(Exchange(position, offer, offer.other_than(taken)), skill.depth),
  }
}
