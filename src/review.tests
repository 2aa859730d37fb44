import random
import ./rehearsal { rehearse, stumble }
import ./search

// The outlook, by the partner's own search.
fn plain_worth(position: Dance) -> Int {
  search.score(position, 16).sign() * (if position.turn % 2 == 1 { 1 } else { -1 })
}

test "a review agrees with a plain search, and with the hints that were on offer at the time" {
  number = u32(each(0..40))
  var game = copy rehearse(number, :novice).games.get(8) else return
  var rng = random.new(number), exchanges = List<Exchange>()
  var expected = List<(Int, Decision, Blame, Int, Int)>()
  start = plain_worth(game.position)
  while game.position.ending() is none {
    before = game.position
    yours = Blame.you(game.hint().advice)
    exchange = stumble(edit game, edit rng)
    first = plain_worth(before.after(exchange.offer.first))
    second = plain_worth(before.after(exchange.offer.second))
    (leader, follower, offered) = if before.turn % 2 == 1 {
      (yours, Blame.partner, min(first, second))
    } else {
      (Blame.partner, yours, max(first, second))
    }

    expected.push((before.turn, :offer, leader, plain_worth(before), offered))
    expected.push((before.turn, :choice, follower, offered, plain_worth(game.position)))
    exchanges.push(exchange)
  }

  found = of_dance(exchanges, game.position)
  expect found.start.worth == start
  expect found.slips.map(
    slip => (slip.turn, slip.decision, slip.blame, slip.from.worth, slip.to.worth)
  ) == expected.filter(entry => entry.3 != entry.4)
}
