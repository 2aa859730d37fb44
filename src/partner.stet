// The computer's decisions. It's given the position and nothing else, and it uses no chance.
import ./couple { Offer, Step }
import ./dance { Dance }
import ./exchange { Exchange, Line }
import ./rating { Rating }
import ./search

// `depth` is how many turns the partner looks ahead, counting the one in which it chooses.
pub table Skill | depth: Size {
  novice        | 2
  regular       | 5
  maestro       | 10
}

// The depths that README.md promises. Claims use these, so a slip in the table above breaks them.
pub table promised_depth(skill: Skill) -> Size {
  :novice  => 2
  :regular => 5
  :maestro => 10
}

// Looking `depth` turns ahead, no step that's left out would be better for the leader than the one
// that's taken, and the one that's taken is the better of the two for the follower.
pub spec fn is_best_play(exchange: Exchange, depth: Int) -> Bool {
  (position, offer, taken) = (exchange.before, exchange.offer, exchange.taken)
  search.is_no_better(position, taken, offer.other_than(taken), depth) and every step in Step.all {
    if position.is_legal(step) and not offer.has(step) {
      search.is_no_better(position, step, taken, depth)
    }
  }
}

// The line lasts `depth` turns, unless the dance ends first. Each turn after the first is best
// play, looking as far as the last of those turns.
pub spec fn is_foreseen(line: Line, depth: Size) -> Bool {
  line.is_unbroken()
    and line.exchanges.size <= depth
    and (line.exchanges.size == depth or line.end.ending() is not none)
    and every i in 1..line.exchanges.size { is_best_play(line.exchanges[i], depth - i) }
}

// The partner thinks once a round, when you offer. The line that it `chose` begins with its choice,
// and goes on with its own next offer. `declined` is what it foresaw after your other step.
// `skill` is the one that it thought with, which may have been changed since.
pub data Plan { skill: Skill, chose: Line, declined: Line }

// Rates a step for the leader. Of two that come to the same in the end, the better is the one that
// gains ground sooner.
fn rate(position: Dance, step: Step, depth: Size) -> Rating {
  require position.can_dance(step), depth >= 1
  claim result.step == step and result.worth == search.score_step(position, step, depth)

  Rating {
    step,
    worth: search.score_step(position, step, depth),
    tiebreak: position.after(step).ground(position.leader()),
  }
}

// The step that's better for the follower, or the one that's named first if they're rated the same.
pub fn best_choice(position: Dance, offer: Offer, depth: Size) -> Step {
  require position.allows(offer), depth >= 1
  claim offer.has(result)
  claim search.is_no_better(position, result, offer.other_than(result), depth)

  (first, second) = (rate(position, offer.first, depth), rate(position, offer.second, depth))
  is_second_better = (second.worth, second.tiebreak) < (first.worth, first.tiebreak)
  if is_second_better { offer.second } else { offer.first }
}

// The leader offers the two best steps, and the follower takes the lesser.
pub fn best_exchange(position: Dance, depth: Size) -> Exchange {
  require position.ending() is none, depth >= 1
  claim result.before == position
  claim is_best_play(result, depth)

  steps = position.legal_steps()
  prove steps.size >= 2 and steps[0] != steps[1]
  ratings = steps.map(step => rate(position, step, depth))
  prove ratings.size == steps.size
  prove every i in 0..steps.size {
    ratings[i].step == steps[i] and ratings[i].worth == search.score_step(position, steps[i], depth)
  }

  prove every rated in ratings {
    position.is_legal(rated.step) and rated.worth == search.score_step(position, rated.step, depth)
  }

  picked = rating.two_best(ratings)
  spec best = picked.best.step
  lesser = picked.lesser.step
  prove search.score_step(position, lesser, depth) <= search.score_step(position, best, depth)
  prove search.is_no_better(position, lesser, best, depth)
  prove every i in 0..steps.size {
    if steps[i] != best { search.is_no_better(position, steps[i], lesser, depth) }
  }

  Exchange(position, picked.offer(), lesser)
}

// Follows the best play of both dancers, for `depth` turns in all or until the dance ends.
fn foresee(opening: Exchange, depth: Size) -> Line {
  require depth >= 1
  claim result.exchanges.first() == opening
  claim is_foreseen(result, depth)

  var line = Line { exchanges: [opening], end: opening.after() }
  for remaining in reverse 1..depth {
    invariant line.exchanges.size == depth - remaining + 1
    invariant every i in 1..line.exchanges.size { is_best_play(line.exchanges[i], depth - i) }

    if line.end.ending() is not none { break }
    exchange = best_exchange(line.end, remaining)
    line.end = exchange.after()
    line.exchanges.push(exchange)
  }

  line
}

pub fn plan(position: Dance, offer: Offer, skill: Skill) -> Plan uses nothing {
  require position.allows(offer)
  claim result.skill == skill
  spec depth = promised_depth(skill)
  claim is_foreseen(result.chose, depth) and is_foreseen(result.declined, depth)
  spec chosen = result.chose.exchanges[0]
  spec declined = result.declined.exchanges[0]
  claim chosen.before == position and chosen.offer == offer
  claim declined.before == position and declined.taken == offer.other_than(chosen.taken)
  claim search.is_no_better(position, chosen.taken, declined.taken, depth)

  taken = best_choice(position, offer, skill.depth)
  Plan {
    skill,
    chose: foresee(Exchange(position, offer, taken), skill.depth),
    declined: foresee(Exchange(position, offer, offer.other_than(taken)), skill.depth),
  }
}
