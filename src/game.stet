// The turns of one dance between the player and the partner.
import ./coach { Hint }
import ./couple { Offer, Step }
import ./dance { Dance }
import ./exchange { Exchange }
import ./outlook { Solver }
import ./partner { Plan, Skill }
import ./refusal { Refusal }
import ./search

pub type Game {
  pub readonly position: Dance,
  pub readonly skill: Skill,  // The skill for the partner's next plan.
  pub readonly plan: Plan?,   // The plan behind the partner's latest choice and offer.
}
  claim if @plan is some(plan) {
    partner.is_foreseen(plan.chose, partner.promised_depth(plan.skill))
      and partner.is_foreseen(plan.declined, partner.promised_depth(plan.skill))
  }

  // When the partner leads, its plan has an offer for this very position.
  claim if @position.leader() is :partner and @position.ending() is none {
    @plan is some(plan)
      and plan.chose.exchanges.size >= 2
      and plan.chose.exchanges[1].before == @position
  }

pub fn Game.new(position: Dance, skill: Skill) -> Game {
  require position.leader() is :you
  claim result.position == position and result.skill == skill and result.plan is none

  Game { position, skill, plan: none }
}

// The plan is kept, since the partner has acted on it: its offer stands, and `why` tells of it.
pub fn Game.with_skill(take self, skill: Skill) -> Game {
  claim result.skill == skill and result.position == @position and result.plan == @plan
  claim result.partners_offer() == @partners_offer()

  // Before the first offer, it's the same as having started with that partner.
  claim if @plan is none and @position.leader() is :you { result == Game(@position, skill) }

  Game { ..self, skill }
}

// Returns none unless it's the partner's lead.
pub fn Game.partners_offer(self) -> Offer? {
  claim (result is not none) == (@position.leader() is :partner and @position.ending() is none)
  claim if result is some(offer) { @position.allows(offer) }

  // It's the offer that `why` shows.
  claim if result is some(offer) {
    @plan is some(plan) and offer == plan.chose.exchanges[1].offer
  }

  // No step that's left out is better for the partner than either of these. One of the turns that
  // its plan's skill promises went on the choice that it has just made.
  spec depth = partner.promised_depth(@plan?.skill else @skill) - 1
  claim every step in Step.all {
    if result is some(offer) and @position.is_legal(step) and not offer.has(step) {
      search.is_no_better(@position, step, offer.first, depth)
        and search.is_no_better(@position, step, offer.second, depth)
    }
  }

  if @position.leader() is :you or @position.ending() is not none { return none }
  plan = @plan else panic("the partner plans before it leads")
  plan.chose.exchanges[1].offer
}

pub fn Game.hint(self) -> Hint {
  claim succeeds == (@position.ending() is none)
  claim if succeeds { coach.is_right(result, @position, @partners_offer()) }

  if @position.ending() is not none { fail Refusal.dance_is_over }
  var solver = Solver()
  match @partners_offer() {
    some(offer) => coach.hint_for_choice(edit solver, @position, offer)
    none => coach.hint_for_offer(edit solver, @position)
  }
}

// The player offers, and the partner chooses.
pub fn Game.lead(edit self, offer: Offer) -> Exchange {
  spec before = old @position
  claim succeeds == (before.leader() is :you and before.allows(offer))
  claim if succeeds {
    offer.has(result.taken) and @position == before.after(result.taken)
  }

  claim if succeeds { result.before == before and result.offer == offer }
  claim if fails { self == old self }

  // The partner never takes the step that its search says is better for the player.
  spec depth = partner.promised_depth(old @skill)
  claim if succeeds {
    search.is_no_better(before, result.taken, offer.other_than(result.taken), depth)
  }

  // The plan that's kept for `why` is the one that it acted on.
  claim @skill == old @skill
  claim if succeeds {
    @plan == partner.plan(before, offer, @skill) and @plan?.chose.exchanges[0] == result
  }

  if @position.ending() is not none { fail Refusal.dance_is_over }
  if @position.leader() is :partner { fail Refusal.not_your_lead }
  if not @position.is_legal(offer.first) { fail Refusal.illegal(offer.first) }
  if not @position.is_legal(offer.second) { fail Refusal.illegal(offer.second) }

  plan = partner.plan(@position, offer, @skill)
  exchange = plan.chose.exchanges[0]
  @position = exchange.after()
  @plan = plan
  exchange
}

// The player chooses from the partner's offer.
pub fn Game.follow(edit self, step: Step) -> Exchange {
  claim succeeds == ((old self).partners_offer() is some(offered) and offered.has(step))
  claim if succeeds {
    @position == (old @position).after(step) and result.taken == step
  }

  claim if succeeds {
    result.before == old @position and result.offer == (old self).partners_offer()
  }

  claim if fails { self == old self }
  claim @plan == old @plan and @skill == old @skill

  if @position.ending() is not none { fail Refusal.dance_is_over }
  offer = @partners_offer() else fail Refusal.not_your_choice
  if not offer.has(step) { fail Refusal.not_offered(step) }

  exchange = Exchange(@position, offer, step)
  @position = exchange.after()
  exchange
}
