// These tests take lessons as a player would, by typing and reading.
import ./help
import ./partner { Skill }
import ./rehearsal { Rehearsal, rehearse }
import ./session { Session }
import ./sketch { sketched }
import ./typing { after_typing, losing_moves }

fn lost_dance() -> Session { after_typing(losing_moves) }

test "a hint on your lead gives the outlook after each legal step, and advises two" {
  var session = Session(1, :regular)
  expect session.answer("hint") == [
    "side: draw",
    "back: loss",
    "pivot: draw",
    "giro: draw",
    "ocho: win",
    "Outlook: draw. Advice: giro ocho.",
  ]
}

test "a hint on your partner's lead keeps to the offer, and advises one step" {
  var session = after_typing(["giro back"])
  expect session.answer("hint") == ["side: loss", "giro: draw", "Outlook: draw. Advice: giro."]
}

test "the usual order settles a tie in a hint, whoever the partner is" {
  var session = Session(14, each(Skill.all))
  expect session.answer("hint") == [
    "side: loss",
    "pivot: win",
    "giro: loss",
    "ocho: loss",
    "Outlook: loss. Advice: side pivot.",
  ]
}

test "a hint makes use of the partner's slip" {
  var session = after_typing(["ocho pivot"])
  expect session.answer("hint").last() == "Outlook: win. Advice: pivot."
}

test "following the hints wins train 35" {
  var session = Session(35, :regular), answer = List<Text>()
  for advice in [
    "pivot ocho", "walk", "walk side", "walk", "walk side", "walk", "walk side", "walk",
    "side pivot",
  ] {
    expect session.answer("hint").last() == "Outlook: win. Advice: {advice}."
    answer = session.answer(advice)
  }

  expect answer.last_items(2) == [
    "Your partner forfeits with a bow, and will be paying for dinner. You win!",
    "Helped by 9 hints and 0 undos.",
  ]

  expect session.answer("hint") == ["This dance is over."]
  expect session.answer("review") == ["At the start: a win.", "You made no slip."]
}

test "following the hints loses train 232 to a maestro, with no slip" {
  var session = Session(232, :maestro), answer = List<Text>()
  for advice in [
    "side back", "ocho", "walk giro", "ocho", "walk giro", "ocho", "giro ocho", "walk",
  ] {
    expect session.answer("hint").last() == "Outlook: loss. Advice: {advice}."
    answer = session.answer(advice)
  }

  expect answer.last_items(3) == [
    "You lead, but no step is legal.",
    "You forfeit, and are towed off to admire the scenery. Your partner wins.",
    "Helped by 8 hints and 0 undos.",
  ]

  expect session.answer("review") == ["At the start: a loss.", "You made no slip."]
}

test "a hint is refused once the dance is over" {
  var session = lost_dance()
  expect session.answer("hint") == ["This dance is over."]
  expect session == lost_dance()
}

const nothing_to_undo = "Nothing has been danced on this train, so there's nothing to undo."

test "an undo brings back the partner's offer and why, even after the ending" {
  var session = lost_dance()
  expect session.answer("undo")[2].starts_with("Turn 4 of 16.")
  expect session.prompt() == "Choose side or back. (Or ask why.)"

  expect session.answer("undo")[2].starts_with("Turn 3 of 16.")
  expect session.answer("why")[0].ends_with("what I foresaw on turn 1:")
  expect session.answer("why").has("But you surprised me on turn 2.")

  expect session.answer("undo 2")[2].starts_with("Turn 2 of 16.")
  expect session.prompt() == "Choose side or giro. (Or ask why.)"
  expect not session.answer("why").any(line => line.contains("surprised"))

  expect session.answer("undo 1")[2].starts_with("Turn 1 of 16.")
  expect session.answer("why") == ["\"I haven't had to decide anything yet. Make me an offer.\""]
  expect session.answer("undo") == [nothing_to_undo]
}

test "an undo to a turn that hasn't been danced is refused" {
  var session = after_typing(losing_moves + ["undo", "undo"])
  before = session
  for turn in [3, 0, 17] {
    expect session.answer("undo {turn}")
      == ["Turn {turn} hasn't been danced. The latest was turn 2."]
  }

  for rest in ["x", "-1", "+1", "1.0", "1 2", "99999999999999999999999"] {
    expect session.answer("undo {rest}")
      == ["Type undo by itself, or with the number of a turn that's been danced."]
  }

  expect session == before
}

test "an undo never reaches the previous train" {
  var session = lost_dance()
  _ = session.answer("again")
  expect session.answer(each("undo", "undo 1")) == [nothing_to_undo]
  expect session == Session(2, :regular)
}

test "the verdict counts the hints and undos that weren't refused, until the next train" {
  (typed, help) = each(
    ("undo; undo; undo 3; undo x; undo 2; undo 1; undo", "0 hints and 4 undos"),
    ("hint; undo 1", "0 hints and 1 undo"),
    ("undo; hint; undo 1", "1 hint and 2 undos"),
    ("undo; hint; hint; undo 1", "2 hints and 2 undos"),
  )

  var session = lost_dance()
  verdict = session.answer("look")
  expect not verdict.join(" ").contains("Helped")
  for line in typed.split(';').list() + losing_moves[..3] {
    expect not session.answer(line).join(" ").contains("Helped")
  }

  helped = verdict + ["Helped by {help}."]
  expect session.answer(losing_moves[3]).last_items(helped.size) == helped
  expect session.answer("look") == helped
  _ = session.answer("again")
  expect session == Session(2, :regular)
}

test "a review lists each slip in order, and leaves out undone turns" {
  expected: List<Text> = [
    "At the start: a draw.",
    "turn 1: your offer turned a draw into a loss. Better: giro ocho.",
    "turn 1: your partner's choice turned a loss into a draw.",
    "turn 2: your choice turned a draw into a loss. Better: giro.",
  ]

  var session = lost_dance()
  expect session.answer("review") == expected
  expect session == lost_dance()
  for line in ["undo 1", "ocho pivot", "pivot", "undo 1"] + losing_moves {
    _ = session.answer(line)
  }

  expect session.answer("review") == expected
}

test "a review is refused until the dance is over, and again once the ending is undone" {
  var session = each(Session(1, :regular), lost_dance())
  _ = session.answer("undo")
  before = session
  expect session.answer("review") == ["A review has to wait until the dance is over."]
  expect session == before
}

test "a partner's slip is listed, and isn't one of yours" {
  var session = after_typing(["ocho pivot"])
  while session.answer("hint").join(" ").cut_text("Advice: ") is (_, some(advice)) {
    _ = session.answer(advice.trim_suffix("."))
  }

  expect session.answer("review") == [
    "At the start: a draw.",
    "turn 2: your partner's offer turned a draw into a win.",
    "You made no slip.",
  ]
}

test "try tells each imagined turn, and pictures every step that's legal after them" {
  var session = Session(1, :regular)
  expect session.answer(each("try giro side giro", "try g s g")).join("\n") == """
    You close your eyes, and imagine:
    ~ turn 1: you lead the giro. You're 1 pace behind.
    ~ turn 2: your partner leads the side. You're 1 pace behind.
    ~ turn 3: you lead the giro. You're level.
    ~   That nudges the cook toward the dining car.
    ~
    ~ Turn 4 of 16. You're level.
    ~        +============================v============================+
    ~        | .  c  t  .  .  .  .  #  .  .  .  c  n  m  .  m  #  t  # |
    ~ DECK < | .  .  c  .  n  .  .  .  . [P] .  n  .  .  .  .  .  m  . | > DINING
    ~        | .  .  m  .  .  #  .  t  . [Y] .  c  .  .  .  t  .  .  n |
    ~        +============================^============================+
    ~ Bends: THIS TURN top, turn 9 bottom, turn 13 top.
    ~ Your partner leads. Your left foot is free, toward the deck.
    ~
    ~ side -2         back -2         pivot -1        giro -1         ocho +1
    ~ . # P . . c n   . # P . . c n   . # Y P . c n   . # . . . c n   . # . . . c n
    ~ . t Y . . n .   . t Y . . n .   . t . . . n .   t . P Y . n .   . t . Y P n c
    ~ . . . . . c .   . . . . . c .   . . . . . c .   . . . . . c .   . . . . . . .
    ~ YOU FORFEIT     YOU FORFEIT     frees left      frees right     frees right
    ~                                                 nudges tourist  nudges cook
    That was only imagined. You're still on turn 1.
    """
  expect session == Session(1, :regular)
}

test "try tells of a bend and an ending" {
  // The back step lands by the top windows. The side step lands a row lower, and is swayed there.
  (last, effect) = each(("s", "you sway"), ("b", "you have no room to sway"))
  var session = Session(1, :regular)
  lines = session.answer("try g s g {last}")
  expect lines[6] == "~   In the bend, {effect} toward the top windows."
  expect lines[8..13] == lost_dance().opening()[2..7].map(line => "~ {line}")
  expect lines[13] == "~ You would forfeit on turn 5, since the ocho is the only legal step."
  expect session.answer("look") == Session(1, :regular).opening()[2..]
}

test "try says which step can't be danced, on which turn, and why" {
  (turns_danced, line, reason) = each(
    (0, "try giro walk", "walk on turn 2: it isn't legal there"),
    (0, "try run giro", "run on turn 1: it isn't legal there"),
    (0, "try ocho ocho", "ocho on turn 2: your partner has forfeited by then"),
    (1, "try pivot", "pivot on turn 2: it's legal, but wasn't offered"),
    (1, "try walk", "walk on turn 2: it isn't legal there"),
    (4, "try side", "side on turn 5: you have forfeited by then"),
  )

  var session = after_typing(losing_moves[..turns_danced])
  before = session
  expect session.answer(line) == ["You can't try the {reason}."]
  expect session == before
}

test "try is refused without steps, or with anything else" {
  var session = Session(1, :regular)
  expect session.answer(each("try", "try , or", "try giro waltz", "try 2", "try hint"))
    == ["After try, name one or more steps and nothing else, as in try walk side."]
  expect session == Session(1, :regular)
}

// The lines that should tell of a turn that was really danced.
fn expected_turn(before: Dance, step: Step, after: Dance) -> List<Text> {
  leads = if before.turn % 2 == 1 { "you lead" } else { "your partner leads" }
  var lines: List<Text> = ["turn {before.turn}: {leads} the {step}. {view.standing(after)}"]
  if before.nudge_by(step) is some(nudge) {
    lines.push("  That nudges the {nudge.passenger} {view.toward(nudge.direction)}.")
  }

  if before.bends[before.turn - 1] is some(windows) {
    row = before.couple.after(step, before.leader()).square(:you).row
    lines.push(match after.couple.square(:you).row - row {
      -1 => "  In the bend, you sway toward the top windows."
      1 => "  In the bend, you sway toward the bottom windows."
      else => "  In the bend, you have no room to sway toward the {windows} windows."
    })
  }

  lines
}

fn expected_scene(end: Dance) -> List<Text> {
  if end.turn == 17 {
    result =
      ["Your partner would win", "It would be a draw", "You would win"][end.ground(:you).sign() + 1]
    return view.drawing(end) + ["{result} at the station."]
  }

  if end.legal_steps().size >= 2 { return narration.decision(end, end.legal_steps()) }
  who = if end.turn % 2 == 1 { "You" } else { "Your partner" }
  view.drawing(end) + ["{who} would forfeit on turn {end.turn}, since {narration.shortage(end)}."]
}

test "from any turn of a dance to any later one, try shows what really happened" {
  Rehearsal { games, exchanges } = rehearse(u32(each(0..40)), :novice)
  steps = exchanges.map(exchange => exchange.taken)
  for from in 0..steps.size {
    var turns = List<Text>()
    for last in from..steps.size {
      end = games[last + 1].position
      turns.append(expected_turn(games[last].position, steps[last], end))
      lines = imagine(games[from], steps[from..last + 1])
      expect lines[1..lines.size - 1]
        == (turns + [""] + expected_scene(end)).map(line => copy "~ {line}".trim_end())
      expect lines.all(line => line.size <= 80)
    }

    expect imagine(games[from], steps[from..] + [Step.side]) fails :cannot_try(_, _, :ended(_))
  }
}

test "try stops at the station" {
  game = Game(sketched("..... .YP.. .....", turn: 15), :novice)
  answer = imagine(game, [:walk, :walk, :pivot]) catch reason { [reason.message()] }
  expect answer == ["You can't try the pivot on turn 17: the train is at the station by then."]
}

test "help explains the lessons, and the welcome and the closing prompt name them" {
  var session = lost_dance()
  for name in ["try", "hint", "undo", "review"] {
    expect session.answer("help").any(line => line.starts_with("  {name} "))
  }

  expect help.welcome.words().has("try") and help.welcome.words().has("hint")
  expect session.prompt() == "Type review, undo, again, why or quit."
}
