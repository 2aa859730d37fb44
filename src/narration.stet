// Tells what has happened, and what the player can do next.
import ./corridor { Passenger }
import ./couple { Step }
import ./dance { Dance, Ending }
import ./exchange { Exchange }
import ./game { Game }
import ./partner { Skill }
import ./view

pub const farewell = "Thank you for the dance."

pub fn boarding(train: u32, skill: Skill) -> Text { "Train {train}, with a {skill} for a partner." }

pub fn present_skill(skill: Skill) -> Text { "Your partner is a {skill}." }

pub fn skill_change(from: Skill, to: Skill) -> Text {
  if from == to { "Your partner is already a {to}." } else { "Your partner now dances as a {to}." }
}

fn reaction(passenger: Passenger) -> Str {
  match passenger {
    :cook => "saves the soup, and staggers"
    :tourist => "takes your picture, backing"
    :nun => "forgives you both, and glides"
    :major => "harrumphs, and retreats"
    :floor | :luggage => panic("only a passenger is nudged")
  }
}

pub fn exchange(danced: Exchange) -> List<Text> {
  before = danced.before
  var lines: List<Text> = [
    match before.leader() {
      :you => "You offer {danced.offer}. Your partner takes the {danced.taken}."
      :partner => "You take the {danced.taken}."
    },
  ]

  jostling = before.jostling(danced.taken)
  if jostling.nudge is some(nudge) {
    lines.push("The {nudge.passenger} {reaction(nudge.passenger)} {view.toward(nudge.direction)}.")
  }

  if jostling.bend is some(bend) {
    lines.push("A bend! Everyone who has room sways {view.toward(bend.direction)}.")
  }

  lines
}

fn ending(position: Dance, how: Ending) -> List<Text> {
  match how {
    :forfeit(loser) => [
      "{if loser is :you { "You lead" } else { "Your partner leads" }}, but {shortage(position)}.",
      if loser is :you {
        "You forfeit, and are towed off to admire the scenery. Your partner wins."
      } else {
        "Your partner forfeits with a bow, and will be paying for dinner. You win!"
      },
    ]
    :station(winner) => [
      "The train pulls into the station. {view.standing(position)}",
      match winner {
        some(:you) => "A table for two, and the soup is still hot. You win!"
        some(:partner) => "The view is magnificent, and you're starving. Your partner wins."
        none => "All that passion, and you're just where you began. It's a draw."
      },
    ]
  }
}

pub fn shortage(position: Dance) -> Text {
  match position.legal_steps().first() {
    some(step) => "the {step} is the only legal step"
    none => "no step is legal"
  }
}

// Everything that the player needs for the next decision.
pub fn scene(game: Game) -> List<Text> {
  position = game.position
  if position.ending() is some(how) { return view.drawing(position) + ending(position, how) }

  match game.partners_offer() {
    some(offer) => decision(position, [offer.first, offer.second])
    none => decision(position, position.legal_steps())
  }
}

// A position in mid-dance, with a picture of each of these steps.
pub fn decision(position: Dance, steps: [Step]) -> List<Text> {
  require steps.all(step => position.can_dance(step))

  couple = position.couple
  lead = if position.leader() is :you { "You lead." } else { "Your partner leads." }
  foot = "Your {couple.free_foot(:you)} foot is free, {view.toward(couple.free_side())}."
  view.overview(position) + ["{lead} {foot}"] + view.cards(position, steps)
}

pub fn prompt(game: Game) -> Text {
  if game.position.ending() is not none { return "Type review, undo, again, why or quit." }
  if game.partners_offer() is some(offer) { return "Choose {offer}. (Or ask why.)" }
  "Offer two of: {game.position.legal_steps().map(step => step.name).join(", ")}."
}
