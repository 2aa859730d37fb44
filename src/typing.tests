// Sets up a session as a player would, by typing.
import ./partner { Skill }
import ./session { Session }

// On train 1 with a regular, the player forfeits on turn 5.
pub const losing_moves: List<Str> = ["giro back", "side", "giro ocho", "side"]

pub fn after_typing(lines: [Str], skill: Skill = :regular, train: u32 = 1) -> Session {
  var session = Session(train, skill)
  for line in lines { _ = session.answer(line) }
  session
}
