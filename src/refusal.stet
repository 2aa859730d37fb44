// Every reason for refusing a line, and the words for each. Whoever finds the reason fails with it,
// and `Session.answer` tells the player.
import ./couple { Step }
import ./dance { Ending }

pub type Refusal =
  // The line can't be read.
  | unknown_command
  | malformed_try
  | malformed_undo
  | malformed_partner
  // The steps aren't a move that the player can make.
  | neither_offer_nor_choice
  | not_your_lead
  | not_your_choice
  | illegal(Step)
  | not_offered(Step)
  // It's the wrong time.
  | dance_is_over
  | too_soon_to_review
  | too_soon_to_leave
  // A lesson can't reach the turn that it's asked for.
  | nothing_to_undo
  | not_danced(turn: Int, latest: Int)
  | cannot_try(step: Step, turn: Int, obstacle: Obstacle)

// What stops a step from being imagined.
pub type Obstacle = ended(Ending) | illegal | not_offered

pub fn Refusal.message(self) -> Text {
  match self {
    :unknown_command => "That's not a step or a command. Type help to see them all."
    :malformed_try => "After try, name one or more steps and nothing else, as in try walk side."
    :malformed_undo => "Type undo by itself, or with the number of a turn that's been danced."
    :malformed_partner => "After partner, name one skill: novice, regular or maestro."
    :neither_offer_nor_choice => "An offer is two different steps, and a choice is one."
    :not_your_lead => "It's your partner's lead, so name just one step."
    :not_your_choice => "It's your lead, so name two steps."
    :illegal(step) => "The {step} wouldn't bring you both onto clear floor."
    :not_offered(step) => "Your partner didn't offer the {step}."
    :dance_is_over => "This dance is over."
    :too_soon_to_review => "A review has to wait until the dance is over."
    :too_soon_to_leave => "One doesn't leave in the middle of a tango."
    :nothing_to_undo => "Nothing has been danced on this train, so there's nothing to undo."
    :not_danced(turn, latest) => "Turn {turn} hasn't been danced. The latest was turn {latest}."
    :cannot_try(step, turn, obstacle) =>
      "You can't try the {step} on turn {turn}: {describe(obstacle)}."
  }
}

table describe(obstacle: Obstacle) -> Str {
  :illegal                   => "it isn't legal there"
  :not_offered               => "it's legal, but wasn't offered"
  :ended(:forfeit(:you))     => "you have forfeited by then"
  :ended(:forfeit(:partner)) => "your partner has forfeited by then"
  :ended(:station(_))        => "the train is at the station by then"
}
