// Puts the lessons into words.
import ./coach { Hint }
import ./couple { Step }
import ./dance { Dance }
import ./daydream
import ./game { Game }
import ./narration
import ./review { Review, Slip }
import ./view

// The commands that a verdict owns up to.
pub type Aid = hint | undo

pub fn helped_by(aids: [Aid]) -> Text {
  hints = aids.count(aid => aid is :hint).with_noun("hint", "hints")
  undos = aids.count(aid => aid is :undo).with_noun("undo", "undos")
  "Helped by {hints} and {undos}."
}

pub fn hint(given: Hint) -> List<Text> {
  given.prospects.map(prospect => "{prospect.step}: {prospect.outlook}")
    + ["Outlook: {given.outlook}. Advice: {given.advice}."]
}

pub fn retraced_to(turn: Int) -> Text { "You retrace your steps to turn {turn}." }

fn describe(slip: Slip) -> Text {
  change = "{slip.decision} turned a {slip.from} into a {slip.to}"
  match slip.blame {
    :you(better) => "turn {slip.turn}: your {change}. Better: {better}."
    :partner => "turn {slip.turn}: your partner's {change}."
  }
}

pub fn findings(found: Review) -> List<Text> {
  var lines = ["At the start: a {found.start}."] + found.slips.map(describe)
  if found.slips.all(slip => slip.blame is :partner) { lines.push("You made no slip.") }
  lines
}

fn imagined_turn(before: Dance, step: Step) -> List<Text> {
  require before.can_dance(step)

  leads = if before.leader() is :you { "you lead" } else { "your partner leads" }
  var lines: List<Text> = [
    "turn {before.turn}: {leads} the {step}. {view.standing(before.after(step))}",
  ]

  jostling = before.jostling(step)
  if jostling.nudge is some(nudge) {
    lines.push("  That nudges the {nudge.passenger} {view.toward(nudge.direction)}.")
  }

  if jostling.bend is some(bend) {
    effect = if bend.sways_couple { "you sway" } else { "you have no room to sway" }
    lines.push("  In the bend, {effect} {view.toward(bend.direction)}.")
  }

  lines
}

fn imagined_scene(end: Dance) -> List<Text> {
  ending = end.ending() else return narration.decision(end, end.legal_steps())
  verdict = match ending {
    :forfeit(:you) => "You would forfeit on turn {end.turn}, since {narration.shortage(end)}."
    :forfeit(:partner) =>
      "Your partner would forfeit on turn {end.turn}, since {narration.shortage(end)}."
    :station(some(:you)) => "You would win at the station."
    :station(some(:partner)) => "Your partner would win at the station."
    :station(none) => "It would be a draw at the station."
  }

  view.drawing(end) + [verdict]
}

// Each line is marked, so that no part of a long answer can be taken for the real dance.
pub fn imagine(game: Game, steps: [Step]) -> List<Text> {
  positions = daydream.positions(game, steps)
  var lines = List<Text>()
  for index, step in steps { lines.append(imagined_turn(positions[index], step)) }
  lines.append([""] + imagined_scene(positions[steps.size]))

  ["You close your eyes, and imagine:"]
    + lines.map(line => if line.is_empty() { "~" } else { "~ {line}" })
    + ["That was only imagined. You're still on turn {game.position.turn}."]
}
