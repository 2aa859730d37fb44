// The turns of one dance between the player and the partner.
import ./couple { Offer, Step }
import ./dance { Dance }
import ./partner { Exchange, Plan, Skill }

pub type Refusal =
  | dance_is_over
  | not_your_lead
  | not_your_choice
  | illegal(Step)
  | not_offered(Step)

pub type Game {
  pub readonly position: Dance,
  pub readonly skill: Skill,
  pub readonly plan: Plan?,  // The plan behind the partner's latest choice and offer.
}

pub fn Game.new(position: Dance, skill: Skill) -> Game {
  require position.leader() is :you

  Game { position, skill, plan: none }
}

// Returns none unless it's the partner's lead.
pub fn Game.partners_offer(self) -> Offer? {
  if @position.leader() is :you or @position.ending() is not none { return none }
  plan = @plan else panic("the partner plans before it leads")
  plan.chose.exchanges[1].offer
}

// The player offers, and the partner chooses.
pub fn Game.lead(edit self, offer: Offer) -> Exchange {
  if @position.ending() is not none { fail Refusal.dance_is_over }
  if @position.leader() is :partner { fail Refusal.not_your_lead }
  if not @position.is_legal(offer.first) { fail Refusal.illegal(offer.first) }
  if not @position.is_legal(offer.second) { fail Refusal.illegal(offer.second) }

  plan = partner.plan(@position, offer, @skill)
  exchange = plan.chose.exchanges[0]
  @position = exchange.after()
  @plan = plan
  exchange
}

// The player chooses from the partner's offer.
pub fn Game.follow(edit self, step: Step) -> Exchange {
  if @position.ending() is not none { fail Refusal.dance_is_over }
  offer = @partners_offer() else fail Refusal.not_your_choice
  if not offer.has(step) { fail Refusal.not_offered(step) }

  exchange = Exchange { before: @position, offer, taken: step }
  @position = exchange.after()
  exchange
}
