// Answers each line that the player types. It uses no ports.
import ./command { Command }
import ./couple { Offer, Step }
import ./deal
import ./game { Game }
import ./help
import ./lesson { Aid }
import ./narration
import ./partner { Exchange, Skill }
import ./refusal { Refusal }
import ./review
import ./why

// The whole game is kept, so an undo brings back the partner's plan along with the position.
// Only the skill stays as it is.
data Danced { before: Game, exchange: Exchange }

pub type Session {
  train: u32,
  game: Game,
  past: List<Danced> = [],  // This train's turns, in order, without any that were undone.
  aids: List<Aid> = [],     // An undo adds to these, and takes none back.
  pub readonly has_quit: Bool = false,
}
  // The past runs from turn 1 to the present, and each turn starts where the last one ended.
  claim @game.position.turn == @past.size + 1
  claim every i, danced in @past {
    danced.before.position.turn == i + 1
      and danced.exchange.before == danced.before.position
      and danced.exchange.after()
        == (if i + 1 < @past.size { @past[i + 1].before.position } else { @game.position })
  }

pub fn Session.new(train: u32, skill: Skill) -> Session {
  claim result.train == train and result.game == Game(deal.train(train), skill)
  claim result.past.is_empty() and result.aids.is_empty()

  Session { train, game: Game(deal.train(train), skill) }
}

pub fn Session.opening(self) -> List<Text> {
  ["Train {@train}, with a {@game.skill} for a partner.", ""] + @scene()
}

fn Session.scene(self) -> List<Text> {
  var lines = narration.scene(@game)
  if @game.position.ending() is not none and not @aids.is_empty() {
    lines.push(lesson.helped_by(@aids))
  }

  lines
}

pub fn Session.prompt(self) -> Text { narration.prompt(@game) }

// Whether these steps are a legal offer on the player's lead, or a choice from the partner's offer.
spec fn is_move(game: Game, steps: [Step]) -> Bool {
  position = game.position
  match steps {
    [step] => game.partners_offer() is some(offer) and offer.has(step)
    [first, second] => position.leader() is :you
      and not position.is_at_station()
      and first != second
      and position.is_legal(first)
      and position.is_legal(second)
    else => false
  }
}

// A move dances one of its steps, and anything else leaves the game as it was. The partner's plan
// for an offer decides which step that is, and is kept for `why` until the next offer.
spec fn is_answered(after: Game, before: Game, steps: [Step]) -> Bool {
  if not is_move(before, steps) { return after == before }
  is_planned = match steps {
    [first, second] => after.plan is some(plan)
      and plan == partner.plan(before.position, Offer { first, second }, before.skill)
      and after.position == plan.chose.exchanges[0].after()
    else => after.plan == before.plan
  }

  is_planned
    and after.skill == before.skill
    and any step in steps { after.position == before.position.after(step) }
}

// A move is added to the past, with the game before it and the offer that was made.
spec fn is_recorded(after: Session, before: Session, steps: [Step]) -> Bool {
  if not is_move(before.game, steps) { return after.past == before.past }
  danced = after.past.last() else return false
  offer = danced.exchange.offer
  after.past[..after.past.size - 1] == before.past
    and danced.before == before.game
    and match steps {
      [step] => offer == before.game.partners_offer() and danced.exchange.taken == step
      else => steps == [offer.first, offer.second]
    }
}

pub fn Session.answer(edit self, line: Str) -> List<Text> {
  // A line that can't be read counts as a blank one, which changes nothing.
  spec typed = command.parse(line) catch _ { Command.steps([]) }
  spec before = old @game
  claim match typed {
    :steps(steps) => is_answered(@game, before, steps)
    :undo(turn) if (old @past).get((turn else (old @past).size) - 1) is some(danced) =>
      @game == danced.before.with_skill(before.skill)
    :partner(some(skill)) => @game == before.with_skill(skill)
    :keyword(:again) if before.position.ending() is not none =>
      @game == Game(deal.train(old @train +% 1), before.skill)
    else => @game == before
  }

  // Nothing else is kept, so only the count of help can tell that a turn was undone.
  claim match typed {
    :steps(steps) => is_recorded(self, old self, steps) and @aids == old @aids
    :undo(turn) if 1 <= (turn else before.position.turn - 1) < before.position.turn =>
      @game.position.turn == (turn else before.position.turn - 1)
        and @past == (old @past)[..@game.position.turn - 1]
        and @aids == old @aids + [Aid.undo]
    :keyword(:hint) if before.position.ending() is none =>
      @past == old @past and @aids == old @aids + [Aid.hint]
    :keyword(:again) if before.position.ending() is not none =>
      @past.is_empty() and @aids.is_empty()
    else => @past == old @past and @aids == old @aids
  }

  // Changing partners costs no turn, moves nobody and withdraws no offer.
  claim if typed is :partner(_) {
    @game.position == before.position and @game.partners_offer() == before.partners_offer()
  }

  // The skill lasts until another is named.
  claim @game.skill == match typed {
    :partner(some(skill)) => skill
    else => before.skill
  }

  // On a train that's just been boarded, it's the same as having boarded with that partner.
  claim if typed is :partner(some(skill)) and before == Game(deal.train(old @train), before.skill) {
    self == Session { ..old self, game: Game(deal.train(old @train), skill) }
  }

  claim @train == old @train or typed == :keyword(:again)
  claim if @has_quit { old @has_quit or typed == :keyword(:quit) }

  @obey(command.parse(line)) catch reason { [reason.message()] }
}

fn Session.obey(edit self, typed: Command) -> List<Text> {
  match typed {
    :steps(steps) => @dance(steps)
    :imagine(steps) => lesson.imagine(@game, steps)
    :undo(turn) => @undo(turn else @past.size)
    :partner(none) => ["Your partner is a {@game.skill}."]
    :partner(some(skill)) => @change_partner(skill)
    :keyword(:why) => why.explain(@game)
    :keyword(:hint) => @hint()
    :keyword(:review) => @review()
    :keyword(:look) => @scene()
    :keyword(:again) => @board_next_train()
    :keyword(:help) => help.rules.lines().map(rule => copy rule)
    :keyword(:quit) => {
      @has_quit = true
      ["Thank you for the dance."]
    }
  }
}

fn Session.board_next_train(edit self) -> List<Text> {
  if @game.position.ending() is none { fail Refusal.too_soon_to_leave }
  self = Session(@train +% 1, @game.skill)  // After the highest number comes 0.
  @opening()
}

fn Session.change_partner(edit self, skill: Skill) -> List<Text> {
  if skill == @game.skill { return ["Your partner is already a {skill}."] }
  @game = @game.with_skill(skill)
  ["Your partner now dances as a {skill}."]
}

fn Session.hint(edit self) -> List<Text> {
  given = @game.hint()
  @aids.push(:hint)
  lesson.hint(given)
}

fn Session.undo(edit self, turn: Int) -> List<Text> {
  if @past.is_empty() { fail Refusal.nothing_to_undo }
  if not 1 <= turn <= @past.size { fail Refusal.not_danced(turn, @past.size) }

  @game = @past[turn - 1].before.with_skill(@game.skill)
  @past.truncate(turn - 1)
  @aids.push(:undo)
  ["You retrace your steps to turn {turn}.", ""] + @scene()
}

fn Session.review(self) -> List<Text> {
  if @game.position.ending() is none { fail Refusal.too_soon_to_review }
  lesson.findings(review.of_dance(@past.map(danced => danced.exchange), @game.position))
}

fn Session.dance(edit self, steps: [Step]) -> List<Text> {
  claim is_answered(@game, old @game, steps)
  claim is_recorded(self, old self, steps) and @aids == old @aids and @train == old @train

  before = @game
  exchange = match steps {
    [] => return []
    [step] => @game.follow(step)
    [first, second] if first != second => @game.lead(Offer { first, second })
    else => fail Refusal.neither_offer_nor_choice
  }

  @past.push(Danced { before, exchange })
  narration.exchange(exchange) + [""] + @scene()
}
