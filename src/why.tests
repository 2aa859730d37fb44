import ./couple { Offer, Step }
import ./deal

// Train 1's first turn, after which the partner offers the giro or the ocho.
fn after_first_offer() -> Game {
  var game = Game(deal.train(1), :regular)
  _ = game.lead(Offer { first: :side, second: :back })
  game
}

test "why prints each foreseen turn, where it ends, and what was turned down" {
  expect explain(after_first_offer()).join("\n") == """
    Your partner murmurs, "This is what I foresaw on turn 1:
       turn 1: you offer side or back, I take the side      me 2 ahead
       turn 2: I offer giro or ocho, you take the giro      me 3 ahead
                 which nudges the tourist toward the deck
       turn 3: you offer back or ocho, I take the ocho      me 4 ahead
                 which nudges the tourist toward the top windows
       turn 4: I offer giro or ocho, you take the ocho      me 3 ahead
                 and the bend sways us toward the top windows
       turn 5: you offer walk or back, I take the walk      me 1 ahead
           +============================v============================+
           | .  c  t  .  n  .  t  #  .  .  .  c  n  m  .  m  #  t  # |
    DECK < | .  .  c  .  .  .  .  . [Y][P] c  n  .  .  .  t  .  m  n | > DINING
           | .  .  m  .  .  #  .  .  .  .  .  .  .  .  .  .  .  .  . |
           +============================^============================+
    That ends with me 1 ahead after turn 5.
    Had I taken the back, I saw it end with you 1 ahead after turn 5:
      back, ocho, ocho, walk, ocho."
    """
}

test "the partner offers what it foresaw, and owns up if you choose otherwise" {
  step = each(Step.giro, Step.ocho)
  var game = after_first_offer()
  expect game.partners_offer() == Offer { first: :giro, second: :ocho }
  _ = game.follow(step)
  expect explain(game).has("But you surprised me on turn 2.") == (step == :ocho)
}

test "a foreseen forfeit is named" {
  var game = Game(deal.train(2), :maestro)
  _ = game.lead(Offer { first: :side, second: :pivot })
  expect explain(game).has("That ends with you forfeiting on turn 5.")
}
