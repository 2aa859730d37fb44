// Answers each line that the player types. It uses no ports.
import ./command
import ./couple { Offer, Step }
import ./deal
import ./game { Game }
import ./help
import ./narration
import ./partner { Skill }
import ./why

pub type Session { train: u32, game: Game, pub readonly has_quit: Bool = false }

pub fn Session.new(train: u32, skill: Skill) -> Session {
  Session { train, game: Game(deal.train(train), skill) }
}

pub fn Session.opening(self) -> List<Text> {
  ["Train {@train}, with a {@game.skill} for a partner.", ""] + narration.scene(@game)
}

pub fn Session.prompt(self) -> Text { narration.prompt(@game) }

pub fn Session.answer(edit self, line: Str) -> List<Text> {
  match command.parse(line) {
    :steps(steps) => @dance(steps) catch reason { [narration.refusal(reason)] }
    :keyword(:why) => why.explain(@game)
    :keyword(:look) => narration.scene(@game)
    :keyword(:again) => @board_next_train()
    :keyword(:help) => help.rules.lines().map(rule => copy rule)
    :keyword(:quit) => {
      @has_quit = true
      ["Thank you for the dance."]
    }
    :unknown => ["That's not a step or a command. Type help to see them all."]
  }
}

fn Session.board_next_train(edit self) -> List<Text> {
  if @game.position.ending() is none { return ["One doesn't leave in the middle of a tango."] }
  self = Session(@train +% 1, @game.skill)  // After the highest number comes 0.
  @opening()
}

fn Session.dance(edit self, steps: [Step]) -> List<Text> {
  exchange = match steps {
    [] => return []
    [step] => @game.follow(step)
    [first, second] if first != second => @game.lead(Offer { first, second })
    else => return ["An offer is two different steps, and a choice is one."]
  }

  narration.exchange(exchange) + [""] + narration.scene(@game)
}
