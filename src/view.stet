// Draws the corridor, and shows where each step would lead. Nothing is wider than 80 columns.
import ./corridor { Direction, Square }
import ./couple { Step }
import ./dance { Dance }

const card_width = 16
const card_height = corridor.width + 3  // There's a heading above the picture, and two notes below.
const cards_per_row = 5

// A step and its nudge stay within this many columns of the couple's leftmost one.
const card_reach = 3

pub table toward(direction: Direction) -> Str {
  :up     => "toward the top windows"
  :dining => "toward the dining car"
  :down   => "toward the bottom windows"
  :deck   => "toward the deck"
}

pub fn signed(number: Int) -> Text {
  if number > 0 { "+{number}" } else { "{number}" }
}

fn symbol(position: Dance, square: Square) -> Char {
  match position.couple.dancer_at(square) {
    some(:you) => 'Y'
    some(:partner) => 'P'
    none => position.crowd.at(square)?.symbol else ' '
  }
}

fn drawn_row(position: Dance, row: Int) -> Text {
  var text = ""
  for column in 0..corridor.length {
    square = Square { column, row }
    is_dancer = position.couple.dancer_at(square) is not none
    shown = symbol(position, square)
    text.add(if is_dancer { "[{shown}]" } else { " {shown} " })
  }

  text
}

// The marks in the walls show the column where the dance began.
pub fn drawing(position: Dance) -> List<Text> {
  windows = "===".repeat(dance.start_column)
  [
    "       +{windows}=v={windows}+",
    "       |{drawn_row(position, 0)}|",
    "DECK < |{drawn_row(position, 1)}| > DINING",
    "       |{drawn_row(position, 2)}|",
    "       +{windows}=^={windows}+",
  ]
}

// Who is ahead, in the game's own voice, where "you" is the player.
pub fn standing(position: Dance) -> Text {
  ground = position.ground(:you)
  paces = ground.abs().with_noun("pace", "paces")
  if ground > 0 { return "You're {paces} ahead." }
  if ground < 0 { return "You're {paces} behind." }
  "You're level."
}

fn bends_to_come(position: Dance) -> Text {
  var bends = List<Text>()
  for turn in position.turn..=dance.turns {
    if position.bend_after(turn) is some(windows) {
      bends.push("{if turn == position.turn { "THIS TURN" } else { "turn {turn}" }} {windows}")
    }
  }

  if bends.is_empty() { "No more bends." } else { "Bends: {bends.join(", ")}." }
}

pub fn overview(position: Dance) -> List<Text> {
  heading = "Turn {position.turn} of {dance.turns}. {standing(position)}"
  [heading] + drawing(position) + [bends_to_come(position)]
}

// Shows the couple's surroundings once the step, its nudge and any bend are over.
fn card(position: Dance, step: Step) -> List<Text> {
  require position.can_dance(step)
  claim result.size == card_height

  next = position.after(step)
  middle = min(position.couple.square(:you).column, position.couple.square(:partner).column)
  var lines: List<Text> = ["{step} {signed(next.ground(:you) - position.ground(:you))}"]
  for row in 0..corridor.width {
    var text = ""
    for column in middle - card_reach..=middle + card_reach {
      text.add("{symbol(next, Square { column, row })} ")
    }

    lines.push(text)
  }

  lines.push(match next.ending() {
    none => "frees {next.couple.free_foot(:you)}"
    some(:station(_)) => "station next"
    some(:forfeit(:you)) => "YOU FORFEIT"
    some(:forfeit(:partner)) => "P FORFEITS"
  })

  lines.push(if position.nudge_by(step) is some(nudge) { "nudges {nudge.passenger}" } else { "" })
  lines
}

// Lays out a card for each step, side by side. A blank line goes above each row of cards.
pub fn cards(position: Dance, steps: [Step]) -> List<Text> {
  require steps.all(step => position.can_dance(step))

  var lines = List<Text>()
  for group in steps.chunks(cards_per_row) {
    lines.push("")
    row = group.map(step => card(position, step))
    for index in 0..card_height {
      line = row.map(card_lines => card_lines[index].pad_end(card_width)).join("")
      if not line.is_blank() { lines.push(line.trim_end()) }
    }
  }

  lines
}
