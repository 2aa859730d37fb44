// Plays dances by chance, for the tests that look at every turn of one.
import random { Rng }
import ./couple { Offer }
import ./deal
import ./exchange { Exchange }
import ./game { Game }
import ./partner { Skill }

// Plays the player's turn by chance.
pub fn stumble(edit game: Game, edit rng: Rng) -> Exchange {
  if game.partners_offer() is some(offer) {
    return game.follow(if rng.chance(0.5) { offer.first } else { offer.second })
  }

  steps = rng.sample(game.position.legal_steps(), 2)
  game.lead(Offer { first: steps[0], second: steps[1] })
}

// Plays the player's turn well, by looking `depth` turns ahead.
pub fn play_well(edit game: Game, depth: Size) -> Exchange {
  match game.partners_offer() {
    some(offer) => game.follow(partner.best_choice(game.position, offer, depth))
    none => game.lead(partner.best_exchange(game.position, depth).offer)
  }
}

// One whole dance. `games` has the game before each of the exchanges, and then the one at the end.
pub data Rehearsal { games: List<Game>, exchanges: List<Exchange> }

// A player who only stumbled would soon forfeit, so this one mostly plays well, and often reaches
// the station.
pub fn rehearse(number: u32, skill: Skill) -> Rehearsal {
  var game = Game(deal.train(number), skill), rng = random.new(number)
  var rehearsal = Rehearsal { games: [game], exchanges: [] }
  while game.position.ending() is none {
    exchange = if rng.chance(0.2) { stumble(edit game, edit rng) } else { play_well(edit game, 2) }
    rehearsal.exchanges.push(exchange)
    rehearsal.games.push(game)
  }

  rehearsal
}

test "rehearsals reach every kind of ending" {
  endings =
    List.filled_by(40, number => rehearse(u32(number), :novice).games.last()?.position.ending())
  expect endings.has(:forfeit(:you)) and endings.has(:forfeit(:partner))
  expect endings.has(:station(:you)) and endings.has(:station(:partner))
  expect endings.has(:station(none))
}
