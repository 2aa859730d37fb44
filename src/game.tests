import random
import ./corridor { Occupant, Square }
import ./deal
import ./rehearsal { play_well, stumble }
import ./sketch { sketched }

test "a move that's out of turn, illegal or not on offer changes nothing" {
  var game = Game(sketched("..... .YP.c ....."), :novice)
  start = game
  expect game.follow(:walk) fails :not_your_choice
  expect game.lead(Offer { first: :walk, second: :run }) fails :illegal(:run)
  expect game.lead(Offer { first: :run, second: :walk }) fails :illegal(:run)
  expect game == start

  _ = game.lead(Offer { first: :walk, second: :side })
  offer = game.partners_offer() else panic("it's the partner's lead")
  other = Step.all.first_where(step => not offer.has(step)) else panic("there are seven steps")
  waiting = game
  expect game.lead(offer) fails :not_your_lead
  expect game.follow(other) fails :not_offered(_)
  expect game == waiting
}

test "nobody moves after a forfeit" {
  var game = Game(sketched(".nn.. .YPc. ....."), :novice)
  expect game.lead(Offer { first: :ocho, second: :walk }) fails :dance_is_over
  expect game.follow(:ocho) fails :dance_is_over
}

fn squares() -> List<Square> {
  List.filled_by(57, index => Square { column: index % 19, row: index / 19 })
}

fn census(position: Dance) -> List<Int> {
  Occupant.all.map(occupant => squares().count(square => position.crowd.at(square) == occupant))
}

fn luggage(position: Dance) -> List<Square> {
  squares().filter(square => position.crowd.at(square) == :luggage)
}

test "a whole dance keeps the rules, whatever the player does" (number: u32, luck: u32) {
  start = deal.train(number)
  var game = Game(start, :novice), rng = random.new(luck)
  while game.position.ending() is none {
    before = game.position
    exchange = stumble(edit game, edit rng)
    expect before.allows(exchange.offer) and exchange.offer.has(exchange.taken)
    expect game.position == before.after(exchange.taken)
    expect game.position.leader() == before.leader().other()
    expect game.position.couple.fits(game.position.crowd)
    expect (census(game.position), luggage(game.position)) == (census(start), luggage(start))
  }
}

// Plays a whole dance for a player who looks only at the turn in hand.
fn short_sighted_dance(number: u32, skill: Skill) -> Dance {
  var game = Game(deal.train(number), skill)
  while game.position.ending() is none { _ = play_well(edit game, 1) }
  game.position
}

test "looking ahead wins most dances" {
  var wins = 0
  for number in 0..40 {
    ending = short_sighted_dance(u32(number), :regular).ending()
    if ending is some(:forfeit(:you) | :station(some(:partner))) { wins += 1 }
  }

  expect wins >= 28
}

test "a maestro's own offer is its best over the nine turns that are left of its ten" {
  var game = Game(deal.train(u32(each(0..20))), :maestro)
  _ = play_well(edit game, 4)
  offer = game.partners_offer() else return
  worth = min(
    search.score_step(game.position, offer.first, 9),
    search.score_step(game.position, offer.second, 9),
  )
  expect worth == search.score(game.position, 9)
}

test "a new skill leaves the offer that's been made, and is used for the next plan" {
  (first, second) = (each(Skill.all), each(Skill.all))
  var game = Game(deal.train(1), first)
  _ = game.lead(Offer { first: :giro, second: :back })
  var changed = game.with_skill(second)
  expect (changed.position, changed.plan) == (game.position, game.plan)
  expect changed.partners_offer() == game.partners_offer()

  _ = play_well(edit changed, 2)
  var fresh = Game(changed.position, second)
  expect play_well(edit changed, 2) == play_well(edit fresh, 2)
  expect changed == fresh
}
