import ./deal
import ./rehearsal { rehearse }
import ./search
import ./sketch { sketched }

test "a finished dance's outlook is its result" {
  (sketch, turn, expected) = each(
    (".nn.. .YPc. .....", 1, Outlook.loss),
    ("..... .PYc. .nn..", 2, Outlook.win),
    ("..... ..YP. .....", 17, Outlook.win),
    ("..... .YP.. .....", 17, Outlook.loss),
    ("..P.. ..Y.. .....", 17, Outlook.draw),
  )

  var solver = Solver()
  position = sketched(sketch, turn: dance.Turn(turn))
  expect position.ending() is not none and solver.outlook(position) == expected
}

test "the outlook is what the partner's search finds, if that goes on to the station" {
  var solver = Solver()
  for game in rehearse(u32(each(0..40)), :novice).games {
    position = game.position
    if position.turn < 8 { continue }
    for_leader = search.score(position, 17 - position.turn).sign()
    for_you = if position.leader() is :you { for_leader } else { -for_leader }
    expect solver.outlook(position).worth == for_you
  }
}

test "an offer stands, even if the leader had a better one" {
  // On the last turn, the partner's walk and run lose ground for you, and its back step gains it.
  position = sketched("..... ..YP. .....", turn: 16)
  var solver = Solver()
  expect solver.outlook(position) == :loss
  expect solver.outlook_of_offer(position, Offer { first: :walk, second: :run }) == :loss
  expect solver.outlook_of_offer(position, Offer { first: :walk, second: :back }) == :win
}

test "one winning step isn't a win, since the partner takes the other" {
  start = deal.train(1)
  var solver = Solver()
  expect solver.outlook(start.after(:ocho)) == :win and solver.outlook(start) == :draw
  expect solver.outlook_of_offer(start, Offer { first: :ocho, second: :back }) == :loss
}
