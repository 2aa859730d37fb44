// Puts the lessons into words.
import ./coach { Hint }
import ./review { Review, Slip }

// The commands that a verdict owns up to.
pub type Aid = hint | undo

pub fn helped_by(aids: [Aid]) -> Text {
  hints = aids.count(aid => aid is :hint).with_noun("hint", "hints")
  undos = aids.count(aid => aid is :undo).with_noun("undo", "undos")
  "Helped by {hints} and {undos}."
}

pub fn hint(given: Hint) -> List<Text> {
  given.prospects.map(prospect => "{prospect.step}: {prospect.outlook}")
    + ["Outlook: {given.outlook}. Advice: {given.advice}."]
}

fn describe(slip: Slip) -> Text {
  change = "{slip.decision} turned a {slip.from} into a {slip.to}"
  match slip.blame {
    :you(better) => "turn {slip.turn}: your {change}. Better: {better}."
    :partner => "turn {slip.turn}: your partner's {change}."
  }
}

pub fn findings(found: Review) -> List<Text> {
  var lines = ["At the start: a {found.start}."] + found.slips.map(describe)
  if found.slips.all(slip => slip.blame is :partner) { lines.push("You made no slip.") }
  lines
}
