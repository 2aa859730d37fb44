// These tests change partners as a player would, by typing and reading.
import ./partner { Skill }
import ./session { Session }
import ./typing { after_typing, losing_moves }

// The step that the partner takes from this offer, and then the two that it offers.
fn respond(edit session: Session, offer: Str) -> Text {
  (_, taken) = session.answer(offer)[0].cut_text("Your partner takes the ")
  "{taken else panic("the offer is legal")} {session.prompt().trim_suffix(" (Or ask why.)")}"
}

fn foreseen_turns(edit session: Session) -> List<Int> {
  session.answer("why")
    .filter_map(line => (try line.trim().strip_prefix("turn ")).cut(':').0.to_int())
}

test "asking for the skill, or naming the present one, changes nothing" {
  var session = Session(1, :regular)
  expect session.answer("partner") == ["Your partner is a regular."]
  expect session.answer("partner regular") == ["Your partner is already a regular."]
  expect session == Session(1, :regular)
  expect respond(edit session, "giro back") == "giro. Choose side or giro."
}

test "a regular who becomes a novice chooses, offers and explains as one" {
  var session = Session(1, :regular)
  scene = session.answer("look")
  expect session.answer("  Partner   NOVICE ") == ["Your partner now dances as a novice."]
  expect session.answer("look") == scene
  expect respond(edit session, "giro back") == "back. Choose pivot or ocho."
  expect foreseen_turns(edit session) == [1, 2]
  expect session.answer("why").has("That ends with me 1 ahead after turn 2.")
}

test "a change before the first offer is the same as starting with that partner" {
  skill = each(Skill.all)
  expect after_typing(["hint", "partner {each(Skill.all)}", "partner {skill}"], each(Skill.all))
    == after_typing(["hint"], skill)
}

test "a novice who becomes a maestro in mid-dance looks ten turns ahead" {
  var unchanged = after_typing(["giro back", "ocho"], :novice)
  var session = copy unchanged
  expect session.answer("partner maestro") == ["Your partner now dances as a maestro."]
  expect respond(edit session, "walk ocho") == "ocho. Choose side or ocho."
  expect foreseen_turns(edit session) == [3, 4, 5, 6, 7, 8, 9, 10, 11, 12]
  expect respond(edit unchanged, "walk ocho") == "walk. Choose walk or side."
}

test "the latest of several changes is the one that counts" {
  var session = after_typing(["giro back", "giro", "partner maestro", "partner novice"])
  expect respond(edit session, "giro ocho") == "ocho. Choose walk or run."
  var unchanged = after_typing(["giro back", "giro"])
  expect respond(edit unchanged, "giro ocho") == "giro. Choose side or pivot."
}

test "a change on the partner's lead leaves its offer, the hint and why, until your next offer" {
  var session = after_typing(["giro back"])
  (hint, why) = (session.answer("hint"), session.answer("why"))
  _ = session.answer("partner novice")
  expect session.prompt() == "Choose side or giro. (Or ask why.)"
  expect session.answer("hint") == hint and session.answer("why") == why

  _ = session.answer("giro")
  expect foreseen_turns(edit session) == [1, 2, 3, 4, 5]
  expect respond(edit session, "giro ocho") == "ocho. Choose walk or run."
  expect foreseen_turns(edit session) == [3, 4]
}

test "anything but one whole skill after partner is refused" {
  var session = Session(1, :regular)
  for rest in [
    "m", "expert", "10", "novice maestro", "novice novice", "or novice", "novice,", ",",
  ] {
    expect session.answer("partner {rest}")
      == ["After partner, name one skill: novice, regular or maestro."]
  }

  for line in ["p novice", "maestro", "partnernovice"] {
    expect session.answer(line) == ["That's not a step or a command. Type help to see them all."]
  }

  expect session.answer("partner") == ["Your partner is a regular."]
  expect session == Session(1, :regular)
}

test "a change isn't help, and lasts to the next train" {
  var session = after_typing(["partner regular"] + losing_moves[..3], :novice)
  expect session.answer(losing_moves[3]).last()
    == "You forfeit, and are towed off to admire the scenery. Your partner wins."
  expect session.answer("partner maestro") == ["Your partner now dances as a maestro."]
  expect session.answer("again")[0] == "Train 2, with a maestro for a partner."
  expect session == Session(2, :maestro)
}

test "an undo leaves the skill as it is" {
  var session = after_typing(losing_moves + ["partner novice", "undo 1"])
  expect session.answer("partner") == ["Your partner is a novice."]
  expect respond(edit session, "giro back") == "back. Choose pivot or ocho."
}

test "an undo to the partner's lead is as if the skill had been changed there" {
  var undone = after_typing(losing_moves + ["partner novice", "undo 2"])
  var direct = after_typing(["giro back", "partner novice"])
  for line in ["look", "why", "giro", "why", "giro ocho", "why"] {
    expect undone.answer(line) == direct.answer(line)
  }
}

test "an undo brings back an offer and a why of the old skill, until you offer again" {
  var session = after_typing(["back giro", "partner maestro", "pivot", "undo"], :novice, train: 3)
  expect session.prompt() == "Choose back or pivot. (Or ask why.)"
  expect foreseen_turns(edit session) == [1, 2]

  _ = session.answer("undo")
  expect respond(edit session, "back giro") == "giro. Choose walk or back."
  expect session.answer("hint").last() == "Outlook: loss. Advice: walk."
}

test "help explains the command, and how far each skill looks" {
  var session = Session(1, :regular)
  help = session.answer("help").join("\n")
  expect help.contains("\n  partner  ") and Skill.all.all(skill => help.contains("partner {skill}"))
  expect help.contains("A novice looks 2 turns ahead, a regular 5 and a maestro 10.")
}
