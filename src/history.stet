// The game on one train, and the turns that led to it.
import ./couple { Offer, Step }
import ./exchange { Exchange }
import ./game { Game }
import ./partner { Skill }
import ./refusal { Refusal }

// The whole game is kept, so an undo brings back the partner's plan along with the position.
pub data Danced { before: Game, exchange: Exchange }

pub type History {
  pub readonly game: Game,
  pub readonly past: List<Danced>,  // In order, without any turns that were undone.
}
  // The past runs from turn 1 to the present, and each turn starts where the last one ended.
  claim @game.position.turn == @past.size + 1
  claim every i, danced in @past {
    danced.before.position.turn == i + 1
      and danced.exchange.before == danced.before.position
      and danced.exchange.after()
        == (if i + 1 < @past.size { @past[i + 1].before.position } else { @game.position })
  }

pub fn History.new(take game: Game) -> History {
  require game.position.turn == 1
  claim result.game == old game and result.past.is_empty()

  History { game, past: [] }
}

pub fn History.exchanges(self) -> List<Exchange> { @past.map(danced => danced.exchange) }

// Whether these steps are a legal offer on the player's lead, or a choice from the partner's offer.
pub spec fn is_move(game: Game, steps: [Step]) -> Bool {
  position = game.position
  match steps {
    [step] => game.partners_offer() is some(offer) and offer.has(step)
    [first, second] => position.leader() is :you
      and not position.is_at_station()
      and first != second
      and position.is_legal(first)
      and position.is_legal(second)
    else => false
  }
}

// A move dances one of its steps. The partner's plan for an offer decides which step that is, and
// is kept for `why` until the next offer.
spec fn is_played(after: Game, before: Game, steps: [Step]) -> Bool {
  is_planned = match steps {
    [first, second] => after.plan is some(plan)
      and plan == partner.plan(before.position, Offer { first, second }, before.skill)
      and after.position == plan.chose.exchanges[0].after()
    else => after.plan == before.plan
  }

  is_planned
    and after.skill == before.skill
    and any step in steps { after.position == before.position.after(step) }
}

// The move is played, and is added to the past with the game before it and the offer that was made.
pub spec fn History.is_advanced_from(self, before: History, steps: [Step]) -> Bool {
  danced = @past.last() else return false
  offer = danced.exchange.offer
  is_played(@game, before.game, steps)
    and @past[..@past.size - 1] == before.past
    and danced.before == before.game
    and match steps {
      [step] => offer == before.game.partners_offer() and danced.exchange.taken == step
      else => steps == [offer.first, offer.second]
    }
}

// Dances a turn, with the player's offer of two steps or choice of one.
pub fn History.advance(edit self, steps: [Step]) -> Exchange {
  claim succeeds == is_move(old @game, steps)
  claim if succeeds { @is_advanced_from(old self, steps) } else { self == old self }

  before = @game
  exchange = match steps {
    [step] => @game.follow(step)
    [first, second] if first != second => @game.lead(Offer { first, second })
    else => fail Refusal.neither_offer_nor_choice
  }

  @past.push(Danced { before, exchange })
  exchange
}

// The turn that an undo returns to, or none if that turn hasn't been danced.
pub spec fn turn_to_undo(game: Game, named: Int?) -> Int? {
  turn = named else (game.position.turn - 1)
  if 1 <= turn < game.position.turn { turn } else { none }
}

// The game is as it was on that turn, apart from the skill, and the later turns are forgotten.
pub spec fn History.is_undone_from(self, before: History, turn: Int) -> Bool {
  danced = before.past.get(turn - 1) else return false
  @game == danced.before.with_skill(before.game.skill)
    and @game.position.turn == turn
    and @past == before.past[..turn - 1]
}

// Returns to the start of the turn that's named, or else of the latest one.
pub fn History.undo(edit self, named: Int?) {
  claim match turn_to_undo(old @game, named) {
    some(target) => succeeds and @is_undone_from(old self, target)
    none => fails and self == old self
  }

  if @past.is_empty() { fail Refusal.nothing_to_undo }
  turn = named else @past.size
  if not 1 <= turn <= @past.size { fail Refusal.not_danced(turn, @past.size) }

  @game = @past[turn - 1].before.with_skill(@game.skill)
  @past.truncate(turn - 1)
}

// This is `before` with that skill, and with no other change.
pub spec fn History.is_reskilled_from(self, before: History, skill: Skill) -> Bool {
  @game == before.game.with_skill(skill) and @past == before.past
}

pub fn History.set_skill(edit self, skill: Skill) {
  claim @is_reskilled_from(old self, skill)

  @game = @game.with_skill(skill)
}
