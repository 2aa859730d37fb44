// These tests take lessons as a player would, by typing and reading.
import ./partner { Skill }
import ./session { Session }

// Train 1 with a regular, once these lines have been typed.
fn after_typing(lines: [Str]) -> Session {
  var session = Session(1, :regular)
  for line in lines { _ = session.answer(line) }
  session
}

// The player forfeits on turn 5.
fn lost_dance() -> Session { after_typing(["giro back", "side", "giro ocho", "side"]) }

test "a hint on your lead gives the outlook after each legal step, and advises two" {
  var session = Session(1, :regular)
  expect session.answer("hint") == [
    "side: draw",
    "back: loss",
    "pivot: draw",
    "giro: draw",
    "ocho: win",
    "Outlook: draw. Advice: giro ocho.",
  ]
}

test "a hint on your partner's lead keeps to the offer, and advises one step" {
  var session = after_typing(["giro back"])
  expect session.answer("hint") == ["side: loss", "giro: draw", "Outlook: draw. Advice: giro."]
}

test "the usual order settles a tie in a hint, whoever the partner is" {
  var session = Session(14, each(Skill.all))
  expect session.answer("hint") == [
    "side: loss",
    "pivot: win",
    "giro: loss",
    "ocho: loss",
    "Outlook: loss. Advice: side pivot.",
  ]
}

test "a hint makes use of the partner's slip" {
  var session = after_typing(["ocho pivot"])
  expect session.answer("hint").last() == "Outlook: win. Advice: pivot."
}

test "following the hints wins train 35" {
  var session = Session(35, :regular), answer = List<Text>()
  for advice in [
    "pivot ocho", "walk", "walk side", "walk", "walk side", "walk", "walk side", "walk",
    "side pivot",
  ] {
    expect session.answer("hint").last() == "Outlook: win. Advice: {advice}."
    answer = session.answer(advice)
  }

  expect answer.last_items(2) == [
    "Your partner forfeits with a bow, and will be paying for dinner. You win!",
    "Helped by 9 hints and 0 undos.",
  ]

  expect session.answer("hint") == ["This dance is over."]
  expect session.answer("review") == ["At the start: a win.", "You made no slip."]
}

test "a hint is refused once the dance is over" {
  var session = lost_dance()
  expect session.answer("hint") == ["This dance is over."]
  expect session == lost_dance()
}

const nothing_to_undo = "Nothing has been danced on this train, so there's nothing to undo."

test "an undo brings back the partner's offer and why, even after the ending" {
  var session = lost_dance()
  expect session.answer("undo")[2].starts_with("Turn 4 of 16.")
  expect session.prompt() == "Choose side or back. (Or ask why.)"

  expect session.answer("undo")[2].starts_with("Turn 3 of 16.")
  expect session.answer("why")[0].ends_with("what I foresaw on turn 1:")
  expect session.answer("why").has("But you surprised me on turn 2.")

  expect session.answer("undo 2")[2].starts_with("Turn 2 of 16.")
  expect session.prompt() == "Choose side or giro. (Or ask why.)"
  expect not session.answer("why").any(line => line.contains("surprised"))

  expect session.answer("undo 1")[2].starts_with("Turn 1 of 16.")
  expect session.answer("why") == ["\"I haven't had to decide anything yet. Make me an offer.\""]
  expect session.answer("undo") == [nothing_to_undo]
}

test "an undo to a turn that hasn't been danced is refused" {
  var session = after_typing(["giro back", "side", "giro ocho", "side", "undo", "undo"])
  before = session
  for turn in [3, 0, 17] {
    expect session.answer("undo {turn}")
      == ["Turn {turn} hasn't been danced. The latest was turn 2."]
  }

  for rest in ["x", "-1", "+1", "1.0", "1 2", "99999999999999999999999"] {
    expect session.answer("undo {rest}")
      == ["Type undo by itself, or with the number of a turn that's been danced."]
  }

  expect session == before
}

test "an undo never reaches the previous train" {
  var session = lost_dance()
  _ = session.answer("again")
  expect session.answer(each("undo", "undo 1")) == [nothing_to_undo]
  expect session == Session(2, :regular)
}

test "the verdict counts the hints and undos that weren't refused, until the next train" {
  (typed, help) = each(
    ("undo; undo; undo 3; undo x; undo 2; undo 1; undo", "0 hints and 4 undos"),
    ("hint; undo 1", "0 hints and 1 undo"),
    ("undo; hint; undo 1", "1 hint and 2 undos"),
    ("undo; hint; hint; undo 1", "2 hints and 2 undos"),
  )

  var session = lost_dance()
  verdict = session.answer("look")
  expect not verdict.join(" ").contains("Helped")
  for line in "{typed}; giro back; side; giro ocho".split(';') {
    expect not session.answer(line).join(" ").contains("Helped")
  }

  helped = verdict + ["Helped by {help}."]
  expect session.answer("side").last_items(helped.size) == helped
  expect session.answer("look") == helped
  _ = session.answer("again")
  expect session == Session(2, :regular)
}

test "a review lists each slip in order, and leaves out undone turns" {
  expected: List<Text> = [
    "At the start: a draw.",
    "turn 1: your offer turned a draw into a loss. Better: giro ocho.",
    "turn 1: your partner's choice turned a loss into a draw.",
    "turn 2: your choice turned a draw into a loss. Better: giro.",
  ]

  var session = lost_dance()
  expect session.answer("review") == expected
  expect session == lost_dance()
  for line in [
    "undo 1", "ocho pivot", "pivot", "undo 1", "giro back", "side", "giro ocho", "side",
  ] {
    _ = session.answer(line)
  }

  expect session.answer("review") == expected
}

test "a review is refused until the dance is over, and again once the ending is undone" {
  var session = each(Session(1, :regular), lost_dance())
  _ = session.answer("undo")
  before = session
  expect session.answer("review") == ["A review has to wait until the dance is over."]
  expect session == before
}

test "a partner's slip is listed, and isn't one of yours" {
  var session = after_typing(["ocho pivot"])
  while session.answer("hint").join(" ").cut_text("Advice: ") is (_, some(advice)) {
    _ = session.answer(advice.trim_suffix("."))
  }

  expect session.answer("review") == [
    "At the start: a draw.",
    "turn 2: your partner's offer turned a draw into a win.",
    "You made no slip.",
  ]
}
