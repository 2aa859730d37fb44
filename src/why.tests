import ./couple { Offer, Step }
import ./deal
import ./partner { Skill }
import ./rehearsal { rehearse }
import ./sketch { sketched }

// Train 1's first turn, after which the partner offers the giro or the ocho.
fn after_first_offer() -> Game {
  var game = Game(deal.train(1), :regular)
  _ = game.lead(Offer { first: :side, second: :back })
  game
}

test "why prints each foreseen turn, where it ends, and what was turned down" {
  expect explain(after_first_offer()).join("\n") == """
    Your partner murmurs, "This is what I foresaw on turn 1:
       turn 1: you offer side or back, I take the side      me 2 ahead
       turn 2: I offer giro or ocho, you take the giro      me 3 ahead
                 which nudges the tourist toward the deck
       turn 3: you offer back or ocho, I take the ocho      me 4 ahead
                 which nudges the tourist toward the top windows
       turn 4: I offer giro or ocho, you take the ocho      me 3 ahead
                 and the bend sways us toward the top windows
       turn 5: you offer walk or back, I take the walk      me 1 ahead
           +============================v============================+
           | .  c  t  .  n  .  t  #  .  .  .  c  n  m  .  m  #  t  # |
    DECK < | .  .  c  .  .  .  .  . [Y][P] c  n  .  .  .  t  .  m  n | > DINING
           | .  .  m  .  .  #  .  .  .  .  .  .  .  .  .  .  .  .  . |
           +============================^============================+
    That ends with me 1 ahead after turn 5.
    Had I taken the back, I saw it end with you 1 ahead after turn 5:
      back, ocho, ocho, walk, ocho."
    """
}

test "the partner offers what it foresaw, and owns up if you choose otherwise" {
  step = each(Step.giro, Step.ocho)
  var game = after_first_offer()
  expect game.partners_offer() == Offer { first: :giro, second: :ocho }
  _ = game.follow(step)
  expect explain(game).has("But you surprised me on turn 2.") == (step == :ocho)
}

test "a foreseen forfeit is named" {
  var game = Game(deal.train(2), :maestro)
  _ = game.lead(Offer { first: :side, second: :pivot })
  expect explain(game).has("That ends with you forfeiting on turn 5.")
}

test "why doesn't say that a bend sways a couple who have no room" {
  var game = Game(sketched("..... ..... .YP..", bend: :bottom), :novice)
  _ = game.lead(Offer { first: :walk, second: :run })
  expect explain(game)[2].trim() == "and we have no room to sway toward the bottom windows"
}

// The lines that should tell of one turn, with single spaces between their words.
fn expected_turn(exchange: Exchange) -> List<Text> {
  (before, offer, taken) = (exchange.before, exchange.offer, exchange.taken)
  after = before.after(taken)
  (offers, takes) = if before.turn % 2 == 1 { ("you", "I") } else { ("I", "you") }
  action = "{offers} offer {offer.first} or {offer.second}, {takes} take the {taken}"
  var lines: List<Text> = ["turn {before.turn}: {action} {expected_standing(after)}"]
  if before.nudge_by(taken) is some(nudge) {
    lines.push("which nudges the {nudge.passenger} {view.toward(nudge.direction)}")
  }

  if before.bends[before.turn - 1] is some(windows) {
    row = before.couple.after(taken, before.leader()).square(:you).row
    lines.push(match after.couple.square(:you).row - row {
      -1 => "and the bend sways us toward the top windows"
      1 => "and the bend sways us toward the bottom windows"
      else => "and we have no room to sway toward the {windows} windows"
    })
  }

  lines
}

fn expected_standing(position: Dance) -> Text {
  paces = position.couple.square(:you).column + position.couple.square(:partner).column - 18
  if paces == 0 { "level" } else { "{if paces > 0 { "you" } else { "me" }} {paces.abs()} ahead" }
}

fn expected_outcome(end: Dance) -> Text {
  who = expected_standing(end)
  if end.turn == 17 {
    return "{if who == "level" { "a draw" } else { who }} at the station"
  }

  if end.legal_steps().size < 2 {
    return "{if end.turn % 2 == 1 { "you" } else { "me" }} forfeiting on turn {end.turn}"
  }

  "{if who == "level" { "us level" } else { who }} after turn {end.turn - 1}"
}

fn squeezed(lines: [Text]) -> List<Text> { lines.map(line => line.words().list().join(" ")) }

test "whenever it's asked, why tells the whole plan behind the partner's last moves" {
  games = rehearse(u32(each(0..20)), each(Skill.novice, Skill.regular)).games
  for turns_danced in 1..games.size {
    // The partner last thought on the player's latest lead.
    turn = turns_danced - (turns_danced + 1) % 2
    plan = games[turn].plan else panic("the player has led")
    expect plan.chose.exchanges[0].before == games[turn - 1].position
    expect plan.chose.exchanges[0].after() == games[turn].position
    expect games[turn].partners_offer() == plan.chose.exchanges.get(1)?.offer

    var expected: List<Text> = ["Your partner murmurs, \"This is what I foresaw on turn {turn}:"]
    for exchange in plan.chose.exchanges { expected.append(expected_turn(exchange)) }
    expected.append(squeezed(view.drawing(plan.chose.end)))
    expected.push("That ends with {expected_outcome(plan.chose.end)}.")
    if turns_danced > turn and games[turns_danced].position != plan.chose.exchanges[1].after() {
      expected.push("But you surprised me on turn {turns_danced}.")
    }

    declined = plan.declined.exchanges.map(exchange => exchange.taken.name)
    ending = expected_outcome(plan.declined.end)
    expected.push("Had I taken the {declined[0]}, I saw it end with {ending}:")
    expected.push("{declined.join(", ")}.\"")

    lines = explain(games[turns_danced])
    expect squeezed(lines) == expected
    expect lines.all(line => line.size <= 80)
  }
}
