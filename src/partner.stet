// The computer's decisions. It's given the position and nothing else, and it uses no chance.
import ./couple { Offer, Step }
import ./dance { Dance }
import ./search

// `depth` is how many turns the partner looks ahead, counting the one in which it chooses.
pub table Skill | depth: Size {
  novice        | 2
  regular       | 5
  maestro       | 10
}

// One whole turn.
pub data Exchange { before: Dance, offer: Offer, taken: Step }

pub fn Exchange.after(self) -> Dance { @before.after(@taken) }

// A sequence of turns, each of which starts where the one before it ends.
pub data Line { exchanges: List<Exchange>, end: Dance }

// The partner thinks once a round, when you offer. The line that it `chose` begins with its choice,
// and goes on with its own next offer. `declined` is what it foresaw after your other step.
pub data Plan { chose: Line, declined: Line }

// The higher that a step ranks, the better it is for the leader. Of two that come to the same in
// the end, the better is the one that gains ground sooner.
fn rank(position: Dance, step: Step, depth: Size) -> (Int, Int) {
  (search.score_step(position, step, depth), position.after(step).ground(position.leader()))
}

// The step that's better for the follower.
pub fn best_choice(position: Dance, offer: Offer, depth: Size) -> Step {
  require position.allows(offer), depth >= 1

  is_second_better = rank(position, offer.second, depth) < rank(position, offer.first, depth)
  if is_second_better { offer.second } else { offer.first }
}

// The leader offers the two best steps, and the follower takes the lesser.
pub fn best_exchange(position: Dance, depth: Size) -> Exchange {
  require position.ending() is none, depth >= 1

  var ranked = position.legal_steps().map(step => (rank(position, step, depth), Int(step)))
  ranked.sort()
  [.., (_, lesser), (_, best)] = ranked else panic("a dance that goes on has two legal steps")

  // They're offered in the usual order, which doesn't give away the one that the leader hopes for.
  offer = Offer { first: Step.all[min(best, lesser)], second: Step.all[max(best, lesser)] }
  Exchange { before: position, offer, taken: Step.all[lesser] }
}

// Follows the best play of both dancers, for `depth` turns in all or until the dance ends.
fn foresee(opening: Exchange, depth: Size) -> Line {
  var line = Line { exchanges: [opening], end: opening.after() }
  for remaining in reverse 1..depth {
    if line.end.ending() is not none { break }
    exchange = best_exchange(line.end, remaining)
    line.end = exchange.after()
    line.exchanges.push(exchange)
  }

  line
}

pub fn plan(position: Dance, offer: Offer, skill: Skill) -> Plan {
  require position.allows(offer)

  taken = best_choice(position, offer, skill.depth)
  Plan {
    chose: foresee(Exchange { before: position, offer, taken }, skill.depth),
    declined: foresee(
      Exchange { before: position, offer, taken: offer.other_than(taken) },
      skill.depth,
    ),
  }
}
