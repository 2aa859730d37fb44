import ./corridor { Occupant }
import ./exchange { Exchange }
import ./rehearsal { Rehearsal, rehearse }
import ./sketch { sketched }
import ./typing { after_typing }
import ./view

fn dancing(sketch: Str, skill: Skill = :novice) -> Session {
  Session { train: 0, history: History(Game(sketched(sketch), skill)) }
}

test "a mistake or a question is answered, and costs no turn" {
  (line, reply) = each(
    ("waltz", "That's not a step or a command. Type help to see them all."),
    ("walk", "It's your lead, so name two steps."),
    ("walk w", "An offer is two different steps, and a choice is one."),
    ("w s b", "An offer is two different steps, and a choice is one."),
    ("why", "\"I haven't had to decide anything yet. Make me an offer.\""),
    ("again", "One doesn't leave in the middle of a tango."),
    ("walk run", "The run wouldn't bring you both onto clear floor."),
  )

  var session = dancing("..... .YP.c .....")
  before = session
  expect session.answer(line) == [reply]
  expect session == before
}

test "on your partner's lead too, a mistake costs no turn" {
  var session = after_typing(["side back"])
  expect session.prompt() == "Choose giro or ocho. (Or ask why.)"
  before = session
  (line, reply) = each(
    ("giro ocho", "It's your partner's lead, so name just one step."),
    ("walk", "Your partner didn't offer the walk."),
    ("giro please", "That's not a step or a command. Type help to see them all."),
  )

  expect session.answer(line) == [reply]
  expect session == before
}

test "look shows the scene again, and a blank line says nothing" {
  var session = Session(1, :novice)
  before = session
  expect session.answer("look") == before.opening()[2..]
  expect session.answer(" ") == []
  expect session == before
}

test "a nudge is told after the choice" {
  var session = dancing("..c.. .YP.. .....")
  expect session.answer("pivot walk").first_items(2) == [
    "You offer pivot or walk. Your partner takes the pivot.",
    "The cook saves the soup, and staggers toward the dining car.",
  ]

  expect session.prompt().starts_with("Choose ")
}

test "each move is told, and followed by the scene that it led to" {
  var session = Session(1, :regular)
  led = session.answer("s b")
  expect led
    == ["You offer side or back. Your partner takes the side.", ""]
      + narration.scene(session.game())
  followed = session.answer("o")
  expect followed == ["You take the ocho.", ""] + narration.scene(session.game())
}

test "of two offered steps that rank the same, the partner takes the one named first" {
  var session = Session(2, :regular)
  expect session.answer("side back")[0].ends_with("Your partner takes the side.")
  expect session.prompt() == "Choose walk or giro. (Or ask why.)"
  _ = session.answer("undo")
  expect session.answer("back side")[0].ends_with("Your partner takes the back.")
  expect session.prompt() == "Choose side or ocho. (Or ask why.)"
}

test "the usual order settles a tie in the partner's offer" {
  // The side is its best step, and the pivot and the giro tie for second.
  var session = Session(13, :regular)
  expect session.answer("side pivot")[0].ends_with("Your partner takes the side.")
  expect session.prompt() == "Choose side or pivot. (Or ask why.)"
}

test "a comma counts as a space, except on a line about the partner" {
  var session = Session(1, :regular)
  expect session.answer("or") == [] and session.answer(",") == []
  expect session == Session(1, :regular)
  _ = session.answer("giro,back")
  expect session.answer("giro").any(line => line.starts_with("Turn 3 of 16."))
  expect session.answer("undo, 02")[0] == "You retrace your steps to turn 2."
  expect session.answer("hint,").last() == "Outlook: draw. Advice: giro."
  expect session.answer(each("partner,", ",partner", ", partner novice", "partner,novice"))
    == ["After partner, name one skill: novice, regular or maestro."]
}

test "neither choice is a surprise if a bend brings both to the same place" {
  var session = after_typing(["side back", "ocho", "walk giro"])
  expect session.prompt() == "Choose side or back. (Or ask why.)"
  step = each("side", "back")
  expect session.answer(step)[0] == "You take the {step}."
  expect not session.answer("why").any(line => line.contains("surprise"))
}

// What the player types for this turn.
fn typed_move(exchange: Exchange) -> Text {
  if exchange.before.leader() is :you { "{exchange.offer}" } else { "{exchange.taken}" }
}

test "a typed dance is the game's own, and why tells of it on every turn" {
  number = u32(each(0..10))
  var session = Session(number, :novice)
  Rehearsal { games, exchanges } = rehearse(number, :novice)
  for index, game in games[1..] {
    _ = session.answer(typed_move(exchanges[index]))
    expect session.game() == game
    expect session.answer("why") == why.explain(game)
  }
}

test "an undo to any turn brings back the session as it was, apart from the count of help" {
  number = u32(each(0..10))
  var session = Session(number, :novice), earlier = List<Session>()
  for exchange in rehearse(number, :novice).exchanges {
    earlier.push(session)
    _ = session.answer(typed_move(exchange))
  }

  finished = session
  for index, then in reverse earlier {
    var jumped = copy finished
    expected = ["You retrace your steps to turn {index + 1}.", ""] + narration.scene(then.game())
    expect jumped.answer("undo {index + 1}") == expected
    expect session.answer("undo") == expected
    expect jumped == Session { ..then, aids: [:undo] }
    expect session == Session { ..then, aids: List.filled(earlier.size - index, Aid.undo) }
  }
}

test "on any turn, partner changes the skill and nothing else, and an undo leaves it" {
  (number, first) = (u32(each(0..4)), each(Skill.all))
  var session = Session(number, first)
  Rehearsal { games, exchanges } = rehearse(number, first)
  for index, game in games {
    if index > 0 { _ = session.answer(typed_move(exchanges[index - 1])) }
    for skill in Skill.all {
      var changed = copy session
      _ = changed.answer("partner {skill}")
      expect changed.answer("partner") == ["Your partner is a {skill}."]
      expect changed.prompt() == session.prompt()
      expect changed.answer("look") == session.answer("look")
      expect changed.answer("why") == session.answer("why")
      expect changed.game() == game.with_skill(skill)
      expect changed.history.past == session.history.past
      expect changed == Session { ..session, history: changed.history }

      for earlier in reverse games[..index] {
        _ = changed.answer("undo")
        expect changed.game() == earlier.with_skill(skill)
      }
    }
  }
}

test "a forfeit says what was left, and who wins" {
  expect dancing(".nn.. .YPc. .....").opening().last_items(2) == [
    "You lead, but the ocho is the only legal step.",
    "You forfeit, and are towed off to admire the scenery. Your partner wins.",
  ]
}

test "whatever is typed, the answer fits in 80 columns" (train: u32, lines: List<(Step?, Step)>) {
  var session = Session(train, :novice)
  for (first, second) in lines {
    answer = session.answer("{first?.name else ""} {second}") + session.answer("why")
    expect answer.all(line => line.size <= 80)
  }
}

test "again boards the next train, with the same partner" {
  skill = each(Skill.all)
  var session = dancing(".nn.. .YPc. .....", skill)
  expect session.answer("again")[0] == "Train 1, with a {skill} for a partner."
  expect session == Session(1, skill)
}

test "after the highest train comes train 0" {
  var session = after_typing(["side back"], train: 4294967295)
  expect session.answer("giro").any(line => line.starts_with("You forfeit"))
  expect session.answer("again")[0] == "Train 0, with a regular for a partner."
}

test "help gives each step's beats and each passenger's letter and way, in 80 columns" {
  var session = dancing("..... .YP.. .....")
  lines = session.answer("help")
  expect lines.all(line => line.size <= 80) and help.welcome.lines().all(line => line.size <= 80)
  for step in Step.all {
    expect lines.any(line => line.starts_with("  {step.name.pad_end(6)} {step.beats} beat"))
  }

  for passenger in Occupant.all.filter(occupant => occupant.is_passenger()) {
    way = view.toward(passenger.preferred else panic("a passenger has a way"))
    expect lines.any(line => line.contains("{passenger.symbol}  {passenger}"))
    expect lines.any(line => line.words().list().join(" ").contains("{passenger} {way}"))
  }
}
