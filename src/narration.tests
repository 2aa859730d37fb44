// These tests read the screen as a player would, and compare it with the game behind it.
import ./corridor { Windows }
import ./couple { Foot, Offer, Step }
import ./dance { Bends, Turn }
import ./rehearsal { rehearse }
import ./sketch { sketch_of, sketched }

fn read_bends(line: Str, turn: Int) -> Bends {
  var bends: Bends = [none; 16]
  if line == "No more bends." { return bends }
  for bend in line.trim_prefix("Bends: ").trim_suffix(".").split_text(", ") {
    [_, number, side] = bend.words().list() else panic("a bend is three words")
    when = if number == "TURN" { turn } else { number.to_int() else panic("a turn is a number") }
    bends[when - 1] = Windows.from_name(side) else panic("a bend names its windows")
  }

  bends
}

// Works out the position from the top of a scene, and from nothing else.
fn read_position(lines: [Text]) -> Dance {
  turn = lines[0].words().get(1)?.to_int() else panic("the heading has the turn")
  rows =
    lines[2..5].map(line => List.filled_by(19, column => "{Char(line[9 + 3 * column])}").join(""))
  your_foot = Foot.all.first_where(foot => lines[7].contains("Your {foot} foot is free"))
    else panic("the scene names no foot")
  drawn = sketched(rows.join(" "), your_foot, left: 0)
  Dance(drawn.crowd, drawn.couple, read_bends(lines[6], turn), Turn(turn))
}

test "the screen shows all that the partner knows, including every bend to come" {
  for game in rehearse(u32(each(0..40)), :novice).games {
    position = game.position
    if position.ending() is not none { continue }
    seen = read_position(scene(game))
    expect (seen.turn, seen.crowd, seen.couple) == (position.turn, position.crowd, position.couple)
    expect seen.bends[position.turn - 1..] == position.bends[position.turn - 1..]
  }
}

test "the screen says who leads, who's ahead, and which side is free" {
  for game in rehearse(u32(each(0..40)), :novice).games {
    position = game.position
    if position.ending() is not none { continue }
    lines = scene(game)
    (you, partner) = (position.couple.square(:you), position.couple.square(:partner))
    paces = you.column + partner.column - 18
    expect lines[0].ends_with(match paces {
      0 => "You're level."
      1 => "You're 1 pace ahead."
      -1 => "You're 1 pace behind."
      else => "You're {paces.abs()} paces {if paces > 0 { "ahead" } else { "behind" }}."
    })

    expect lines[7].starts_with(
      if position.turn % 2 == 1 { "You lead." } else { "Your partner leads." }
    )

    // The side step goes to the free side.
    aside = position.couple.after(:side, position.leader()).square(:you)
    expect lines[7].ends_with(match (aside.column - you.column, aside.row - you.row) {
      (1, _) => "toward the dining car."
      (-1, _) => "toward the deck."
      (_, 1) => "toward the bottom windows."
      else => "toward the top windows."
    })
  }
}

// Cuts the bottom of a scene into its pictures, each of which is a list of lines.
fn read_cards(lines: [Text]) -> List<List<Text>> {
  var cards = List<List<Text>>()
  for band in lines[9..].split_where(line => line.is_empty()) {
    for left in 0..band[0].size by 16 {
      card = band.map(line => copy line.pad_end(80)[left..left + 16].trim_end())
      cards.push(card.filter(line => not line.is_empty()))
    }
  }

  cards
}

fn expected_card(position: Dance, step: Step) -> List<Text> {
  next = position.after(step)
  gain = next.ground(:you) - position.ground(:you)
  var lines: List<Text> = ["{step} {if gain > 0 { "+" } else { "" }}{gain}"]

  // The picture is cut from the drawing that the player would see next, and is blank past its ends.
  leftmost = min(position.couple.square(:you).column, position.couple.square(:partner).column)
  for row in view.drawing(next)[1..4] {
    squares = List.filled_by(7, offset => leftmost - 3 + offset).map(column => {
      if 0 <= column < 19 { "{Char(row[9 + 3 * column])}" } else { " " }
    })

    lines.push(squares.join(" ").trim_end())
  }

  lines.push(
    if next.turn == 17 {
      "station next"
    } else if next.legal_steps().size >= 2 {
      "frees {next.couple.your_foot}"
    } else if position.leader() is :you {
      "P FORFEITS"
    } else {
      "YOU FORFEIT"
    }
  )

  if position.nudge_by(step) is some(nudge) { lines.push("nudges {nudge.passenger}") }
  lines
}

test "each step that you could name has a true picture, and is in the prompt" {
  for game in rehearse(u32(each(0..40)), :novice).games {
    position = game.position
    if position.ending() is not none { continue }
    steps = Step.all.filter(step => game.partners_offer()?.has(step) else position.is_legal(step))
    expect read_cards(scene(game)) == steps.map(step => expected_card(position, step))

    names = steps.map(step => step.name)
    expect prompt(game) == match position.leader() {
      :you => "Offer two of: {names.join(", ")}."
      :partner => "Choose {names.join(" or ")}. (Or ask why.)"
    }
  }
}

test "all seven steps are pictured when they're all legal" {
  game = Game(sketched("..... .YP.. ....."), :novice)
  expect read_cards(scene(game)).map(card => card[0])
    == ["walk +2", "run +4", "side 0", "back -2", "pivot -1", "giro +1", "ocho +1"]
}

// The turn in which `step` is taken, from an offer of that or the side step.
fn turn_with(position: Dance, step: Step) -> Exchange {
  offer = Offer { first: :side, second: step }
  if not position.allows(offer) { panic("the sketch has room for both steps") }
  Exchange(position, offer, step)
}

test "a plain turn is told in one line, which says who took what" {
  expect exchange(turn_with(sketched("..... .YP.. ....."), :run))
    == ["You offer side or run. Your partner takes the run."]
  expect exchange(turn_with(sketched("..... .YP.. .....", turn: 2), :walk))
    == ["You take the walk."]
}

test "a bend is told with the windows that everyone swayed toward" {
  (windows, after, words) = each(
    (Windows.top, "cPY.. ..... .....", "toward the top windows"),
    (Windows.bottom, "..... ..... cPY..", "toward the bottom windows"),
  )

  danced = turn_with(sketched("..... c.PY. .....", turn: 3, bend: windows), :walk)
  expect sketch_of(danced.after()) == after
  expect exchange(danced)[1..] == ["A bend! Everyone who has room sways {words}."]
}

test "a nudge is told with who moved, and which way they really went" {
  (before, after, words) = each(
    ("..... .YP.. .c...", "..... ..P.. c.Y..", "cook saves the soup, and staggers toward the deck"),
    (
      "..... .YP.. .n...",
      "..... .nP.. ..Y..",
      "nun forgives you both, and glides toward the top windows",
    ),
    (
      "..... .YP.. ...t.",
      "..... ..Pt. ..Y..",
      "tourist takes your picture, backing toward the top windows",
    ),
    (
      "..... .YP#. ...m.",
      "..... ..P#. ..Y.m",
      "major harrumphs, and retreats toward the dining car",
    ),
  )

  danced = turn_with(sketched(before), :ocho)
  expect sketch_of(danced.after()) == after
  expect exchange(danced)[1..] == ["The {words}."]
}

test "every dance ends with its last position and the right verdict" {
  game = rehearse(u32(each(0..40)), :novice).games.last() else panic("a dance has an end")
  position = game.position
  ground = position.ground(:you)
  left = position.legal_steps()
  shortage = if left is [step] { "the {step} is the only legal step" } else { "no step is legal" }
  arrival = "The train pulls into the station. {view.standing(position)}"
  (reason, verdict) = if position.turn == 17 {
    (
      arrival,
      if ground > 0 {
        "You win!"
      } else if ground < 0 {
        "Your partner wins."
      } else {
        "It's a draw."
      },
    )
  } else if position.turn % 2 == 1 {
    ("You lead, but {shortage}.", "Your partner wins.")
  } else {
    ("Your partner leads, but {shortage}.", "You win!")
  }

  lines = scene(game)
  expect lines[..6] == view.drawing(position) + [reason]
  expect lines.size == 7 and lines[6].ends_with(verdict)
  expect prompt(game) == "Type review, undo, again, why or quit."
}

test "the station says who has gained ground" {
  (sketch, verdict) = each(
    ("..... ..YP. .....", "You win!"),
    ("..... .YP.. .....", "Your partner wins."),
    ("..P.. ..Y.. .....", "It's a draw."),
  )

  expect scene(Game(sketched(sketch, turn: 17), :novice)).join("\n").ends_with(verdict)
}
