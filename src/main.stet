// Tango to the Dining Car. This module reads and prints lines, and the session does the rest.
must not panic

import cli
import io
import system
import ./help
import ./partner { Skill }
import ./session { Session }

// Dance down a packed train corridor with a partner who wants the other end of it.
data Options {
  train: u32?,                // which corridor to dance in; the same number gives the same one
  partner: Skill = :regular,  // how far ahead your partner looks
}

Options is cli.Cli { train as "-t --train NUMBER", partner as "-p --partner" }

// A number that's picked for the player is short enough to remember.
const picked_trains = 100_000

fn print_lines(lines: [Text]) {
  for line in lines { Console.print(line) }
}

fn play(edit session: Session) {
  print_lines([help.welcome, ""])
  print_lines(session.opening())
  while not session.has_quit {
    print_lines(["", session.prompt()])
    line = io.read_stdin_line(system.no_limit) else return
    print_lines(session.answer(line.utf8_lossy()))
  }
}

fn main() -> u8 {
  options = cli.read<Options>("tango") catch e { return cli.report(e) }
  var session = Session(options.train else u32(Random.below(picked_trains)), options.partner)
  play(edit session) catch e { return io.report(2, "tango: {e}") }
  0
}
