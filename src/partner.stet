// The computer's decisions. It's given the position and nothing else, and it uses no chance.
import ./couple { Offer, Step }
import ./dance { Dance }
import ./search

// `depth` is how many turns the partner looks ahead, counting the one in which it chooses.
pub table Skill | depth: Size {
  novice        | 2
  regular       | 5
  maestro       | 10
}

// The depths that README.md promises. Claims use these, so a slip in the table above breaks them.
pub table promised_depth(skill: Skill) -> Size {
  :novice  => 2
  :regular => 5
  :maestro => 10
}

// One whole turn.
pub type Exchange {
  pub readonly before: Dance,
  pub readonly offer: Offer,
  pub readonly taken: Step,
}
  claim @before.allows(@offer)
  claim @taken == @offer.first or @taken == @offer.second

pub fn Exchange.new(before: Dance, offer: Offer, taken: Step) -> Exchange {
  proved require before.allows(offer), offer.has(taken)

  Exchange { before, offer, taken }
}

pub fn Exchange.after(self) -> Dance { @before.after(@taken) }

// A sequence of turns, each of which starts where the one before it ends.
pub data Line { exchanges: List<Exchange>, end: Dance }

pub spec fn is_unbroken(line: Line) -> Bool {
  line.exchanges.size >= 1
    and (every i in 1..line.exchanges.size {
      line.exchanges[i].before == line.exchanges[i - 1].after()
    })
    and line.end == line.exchanges[line.exchanges.size - 1].after()
}

// Looking `depth` turns ahead, no step that's left out would be better for the leader than the one
// that's taken, and the one that's taken is the better of the two for the follower.
pub spec fn is_best_play(exchange: Exchange, depth: Int) -> Bool {
  (position, offer, taken) = (exchange.before, exchange.offer, exchange.taken)
  search.is_no_better(position, taken, offer.other_than(taken), depth) and every step in Step.all {
    if position.is_legal(step) and not offer.has(step) {
      search.is_no_better(position, step, taken, depth)
    }
  }
}

// The line lasts `depth` turns, unless the dance ends first. Each turn after the first is best
// play, looking as far as the last of those turns.
pub spec fn is_foreseen(line: Line, depth: Size) -> Bool {
  is_unbroken(line)
    and line.exchanges.size <= depth
    and (line.exchanges.size == depth or line.end.ending() is not none)
    and every i in 1..line.exchanges.size { is_best_play(line.exchanges[i], depth - i) }
}

// The partner thinks once a round, when you offer. The line that it `chose` begins with its choice,
// and goes on with its own next offer. `declined` is what it foresaw after your other step.
// `skill` is the one that it thought with, which may have been changed since.
pub data Plan { skill: Skill, chose: Line, declined: Line }

// The higher that a step ranks, the better it is for the leader. Of two that come to the same in
// the end, the better is the one that gains ground sooner.
type Rank = (Int, Int)

fn rank(position: Dance, step: Step, depth: Size) -> Rank {
  require position.can_dance(step), depth >= 1
  claim result.0 == search.score_step(position, step, depth)

  (search.score_step(position, step, depth), position.after(step).ground(position.leader()))
}

// The step that's better for the follower.
pub fn best_choice(position: Dance, offer: Offer, depth: Size) -> Step {
  require position.allows(offer), depth >= 1
  claim offer.has(result)
  claim search.is_no_better(position, result, offer.other_than(result), depth)

  is_second_better = rank(position, offer.second, depth) < rank(position, offer.first, depth)
  if is_second_better { offer.second } else { offer.first }
}

// The two entries that rank highest, with the better one first.
fn two_best(ranked: [(Step, Rank)]) -> ((Step, Rank), (Step, Rank)) {
  require ranked.size >= 2, ranked[0].0 != ranked[1].0
  claim ranked.has(result.0) and ranked.has(result.1) and result.0.0 != result.1.0
  claim result.1.1.0 <= result.0.1.0
  claim every entry in ranked {
    if entry.0 != result.0.0 { entry.1.0 <= result.1.1.0 }
  }

  best = ranked.max_by(((_, worth)) => worth) else panic("there's a legal step")
  others = ranked.filter(((step, _)) => step != best.0)
  lesser = others.max_by(((_, worth)) => worth) else panic("there's a second legal step")
  (best, lesser)
}

// The leader offers the two best steps, and the follower takes the lesser.
pub fn best_exchange(position: Dance, depth: Size) -> Exchange {
  require position.ending() is none, depth >= 1
  claim result.before == position
  claim is_best_play(result, depth)

  steps = position.legal_steps()
  ranked = steps.map(step => (step, rank(position, step, depth)))
  prove every entry in ranked {
    position.is_legal(entry.0) and entry.1 == rank(position, entry.0, depth)
  }

  ((best, _), (lesser, _)) = two_best(ranked)
  prove search.is_no_better(position, lesser, best, depth)
  prove every entry in ranked {
    if entry.0 != best { search.is_no_better(position, entry.0, lesser, depth) }
  }

  prove every i in 0..steps.size {
    if steps[i] != best { search.is_no_better(position, steps[i], lesser, depth) }
  }

  // They're offered in the usual order, which doesn't give away the one that the leader hopes for.
  (first, second) = if Int(best) < Int(lesser) { (best, lesser) } else { (lesser, best) }
  Exchange(position, Offer { first, second }, lesser)
}

// Follows the best play of both dancers, for `depth` turns in all or until the dance ends.
fn foresee(opening: Exchange, depth: Size) -> Line {
  require depth >= 1
  claim result.exchanges.first() == opening
  claim is_foreseen(result, depth)

  var line = Line { exchanges: [opening], end: opening.after() }
  for remaining in reverse 1..depth {
    invariant line.exchanges.size == depth - remaining + 1
    invariant every i in 1..line.exchanges.size { is_best_play(line.exchanges[i], depth - i) }

    if line.end.ending() is not none { break }
    exchange = best_exchange(line.end, remaining)
    line.end = exchange.after()
    line.exchanges.push(exchange)
  }

  line
}

pub fn plan(position: Dance, offer: Offer, skill: Skill) -> Plan uses nothing {
  require position.allows(offer)
  claim result.skill == skill
  spec depth = promised_depth(skill)
  claim is_foreseen(result.chose, depth) and is_foreseen(result.declined, depth)
  spec chosen = result.chose.exchanges[0]
  spec declined = result.declined.exchanges[0]
  claim chosen.before == position and chosen.offer == offer
  claim declined.before == position and declined.taken == offer.other_than(chosen.taken)
  claim search.is_no_better(position, chosen.taken, declined.taken, depth)

  taken = best_choice(position, offer, skill.depth)
  Plan {
    skill,
    chose: foresee(Exchange(position, offer, taken), skill.depth),
    declined: foresee(Exchange(position, offer, offer.other_than(taken)), skill.depth),
  }
}
