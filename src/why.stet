// The partner's account of its plan. It prints what was kept from the search, and searches no more.
import ./dance { Dance }
import ./exchange { Exchange, Line }
import ./game { Game }
import ./view

fn describe(exchange: Exchange) -> List<Text> {
  before = exchange.before
  (offers, takes) = match before.leader() {
    :you => ("you offer", "I take")
    :partner => ("I offer", "you take")
  }

  turn = "turn {before.turn}:".pad_start(10)
  action = "{offers} {exchange.offer}, {takes} the {exchange.taken}".pad_end(44)
  var lines: List<Text> = ["{turn} {action} {standing(exchange.after())}"]
  indent = " ".repeat(turn.size + 3)
  jostling = before.jostling(exchange.taken)
  if jostling.nudge is some(nudge) {
    lines.push("{indent}which nudges the {nudge.passenger} {view.toward(nudge.direction)}")
  }

  if jostling.bend is some(bend) {
    effect = if bend.sways_couple { "the bend sways us" } else { "we have no room to sway" }
    lines.push("{indent}and {effect} {view.toward(bend.direction)}")
  }

  lines
}

fn standing(position: Dance) -> Text {
  ground = position.ground(:you)
  if ground > 0 {
    "you {ground} ahead"
  } else if ground < 0 {
    "me {-ground} ahead"
  } else {
    "level"
  }
}

fn outcome(line: Line) -> Text {
  end = line.end
  match end.ending() {
    none if end.ground(:you) == 0 => "us level after turn {end.turn - 1}"
    none => "{standing(end)} after turn {end.turn - 1}"
    some(:station(none)) => "a draw at the station"
    some(:station(_)) => "{standing(end)} at the station"
    some(:forfeit(:you)) => "you forfeiting on turn {end.turn}"
    some(:forfeit(:partner)) => "me forfeiting on turn {end.turn}"
  }
}

pub fn explain(game: Game) -> List<Text> {
  plan = game.plan else return ["\"I haven't had to decide anything yet. Make me an offer.\""]
  turn = plan.chose.exchanges[0].before.turn
  var lines: List<Text> = ["Your partner murmurs, \"This is what I foresaw on turn {turn}:"]
  for exchange in plan.chose.exchanges { lines.append(describe(exchange)) }
  lines.append(view.drawing(plan.chose.end))
  lines.push("That ends with {outcome(plan.chose)}.")

  if plan.chose.exchanges.get(1) is some(own_lead)
      and game.position.turn > own_lead.before.turn
      and game.position != own_lead.after() {
    lines.push("But you surprised me on turn {own_lead.before.turn}.")
  }

  declined = plan.declined.exchanges
  lines.push("Had I taken the {declined[0].taken}, I saw it end with {outcome(plan.declined)}:")
  lines.push("  {declined.map(exchange => exchange.taken.name).join(", ")}.\"")
  lines
}
