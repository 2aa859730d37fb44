// Carries out each line that the player types. Other modules word the answers. It uses no ports.
import ./command { Command }
import ./couple { Step }
import ./deal
import ./game { Game }
import ./help
import ./history { History }
import ./lesson { Aid }
import ./narration
import ./partner { Skill }
import ./refusal { Refusal }
import ./review
import ./why

pub type Session {
  train: u32,
  history: History,
  aids: List<Aid> = [],  // An undo adds to these, and takes none back.
  pub readonly has_quit: Bool = false,
}

pub fn Session.new(train: u32, skill: Skill) -> Session {
  claim result.train == train and result.history == History(Game(deal.train(train), skill))
  claim result.aids.is_empty() and not result.has_quit

  Session { train, history: History(Game(deal.train(train), skill)) }
}

fn Session.game(self) -> read Game { @history.game }

pub fn Session.opening(self) -> List<Text> {
  [narration.boarding(@train, @game().skill), ""] + @scene()
}

fn Session.scene(self) -> List<Text> {
  var lines = narration.scene(@game())
  if @game().position.ending() is not none and not @aids.is_empty() {
    lines.push(lesson.helped_by(@aids))
  }

  lines
}

pub fn Session.prompt(self) -> Text { narration.prompt(@game()) }

// All that a command may do to a session.
spec fn is_obeyed(after: Session, before: Session, typed: Command) -> Bool {
  is_over = before.game().position.ending() is not none
  match typed {
    :steps(steps) if history.is_move(before.game(), steps) =>
      after.history.is_advanced_from(before.history, steps) and stays_aboard(after, before, [])
    :undo(named) if history.turn_to_undo(before.game(), named) is some(turn) =>
      after.history.is_undone_from(before.history, turn) and stays_aboard(after, before, [:undo])
    :partner(some(skill)) =>
      after.history.is_reskilled_from(before.history, skill) and stays_aboard(after, before, [])
    :keyword(:hint) if not is_over =>
      after.history == before.history and stays_aboard(after, before, [:hint])
    :keyword(:again) if is_over => after == Session(before.train +% 1, before.game().skill)
    :keyword(:quit) => after == Session { ..before, has_quit: true }
    else => after == before
  }
}

// The player hasn't changed trains or quit, and has had just these aids more.
spec fn stays_aboard(after: Session, before: Session, new_aids: [Aid]) -> Bool {
  after.train == before.train
    and after.has_quit == before.has_quit
    and after.aids == before.aids + new_aids
}

pub fn Session.answer(edit self, line: Str) -> List<Text> {
  claim is_obeyed(self, old self, command.parse(line)) catch _ { self == old self }

  @obey(command.parse(line)) catch reason { [reason.message()] }
}

fn Session.obey(edit self, typed: Command) -> List<Text> {
  claim is_obeyed(self, old self, typed)

  match typed {
    :steps([]) => []
    :steps(steps) => @dance(steps)
    :imagine(steps) => lesson.imagine(@game(), steps)
    :undo(turn) => @undo(turn)
    :partner(none) => [narration.present_skill(@game().skill)]
    :partner(some(skill)) => @change_partner(skill)
    :keyword(:why) => why.explain(@game())
    :keyword(:hint) => @hint()
    :keyword(:review) => @review()
    :keyword(:look) => @scene()
    :keyword(:again) => @board_next_train()
    :keyword(:help) => help.rules.lines().map(rule => copy rule)
    :keyword(:quit) => {
      @has_quit = true
      [narration.farewell]
    }
  }
}

fn Session.board_next_train(edit self) -> List<Text> {
  if @game().position.ending() is none { fail Refusal.too_soon_to_leave }
  self = Session(@train +% 1, @game().skill)  // After the highest number comes 0.
  @opening()
}

fn Session.change_partner(edit self, skill: Skill) -> List<Text> {
  previous = @game().skill
  @history.set_skill(skill)
  [narration.skill_change(previous, skill)]
}

fn Session.hint(edit self) -> List<Text> {
  given = @game().hint()
  @aids.push(:hint)
  lesson.hint(given)
}

fn Session.undo(edit self, turn: Int?) -> List<Text> {
  @history.undo(turn)
  @aids.push(:undo)
  [lesson.retraced_to(@game().position.turn), ""] + @scene()
}

fn Session.review(self) -> List<Text> {
  if @game().position.ending() is none { fail Refusal.too_soon_to_review }
  lesson.findings(review.of_dance(@history.exchanges(), @game().position))
}

fn Session.dance(edit self, steps: [Step]) -> List<Text> {
  exchange = @history.advance(steps)
  narration.exchange(exchange) + [""] + @scene()
}
