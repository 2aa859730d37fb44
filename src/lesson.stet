// Puts the lessons into words.
import ./coach { Hint }

pub fn hint(given: Hint) -> List<Text> {
  given.prospects.map(prospect => "{prospect.step}: {prospect.outlook}")
    + ["Outlook: {given.outlook}. Advice: {given.advice}."]
}
