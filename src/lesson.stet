// Puts the lessons into words.
import ./coach { Hint }

// The commands that a verdict owns up to.
pub type Aid = hint | undo

pub fn helped_by(aids: [Aid]) -> Text {
  hints = aids.count(aid => aid is :hint).with_noun("hint", "hints")
  undos = aids.count(aid => aid is :undo).with_noun("undo", "undos")
  "Helped by {hints} and {undos}."
}

pub fn hint(given: Hint) -> List<Text> {
  given.prospects.map(prospect => "{prospect.step}: {prospect.outlook}")
    + ["Outlook: {given.outlook}. Advice: {given.advice}."]
}
