// These tests run the real main on a simulated machine.
import server/scenarios { becomes_true, run_command, start_command }

fn with_program(scene: fn()) { scenarios.run(main, autostart: false, scene) }

test "each line is answered before the next is read" with scenarios {
  with_program(() => {
    process = start_command("--train 1", has_terminal: true)
    expect becomes_true(1s, () => process.terminal_output().contains("Offer two of: side, back"))
    process.type_text("side back\n")
    expect becomes_true(1s, () => process.terminal_output().contains("Choose "))
    process.type_text("quit\n")
    expect process.wait_for_exit(1s) == 0
  })
}

test "the end of the input ends the game, and nothing is read after quit" with scenarios {
  with_program(() => {
    expect run_command("", input: "").exit_code == 0
    expect run_command("", input: "quit\nlook\n").stdout.ends_with("Thank you for the dance.\n")
  })
}

test "the options choose the train and the partner, who is a regular by default" with scenarios {
  (options, skill, turns) =
    each(("--partner novice", "novice", 2), ("", "regular", 5), ("-p maestro", "maestro", 10))

  with_program(() => {
    lines = run_command("--train 1 {options}", input: "side back\nwhy\n").stdout.lines()
    expect lines.has("Train 1, with a {skill} for a partner.")
    expect lines.count(line => line.trim().starts_with("turn ")) == turns
  })
}

test "the train is picked by chance, and its number brings the same one back" with scenarios {
  with_program(() => {
    openings = List.filled_by(5, _ => run_command("").stdout)
    expect Set.of(openings).size > 1
    for opening in openings {
      heading = opening.lines().first_where(line => line.starts_with("Train "))
      number = heading?.words().get(1) else panic("the opening names the train")
      expect run_command("--train {number.trim_suffix(",")}").stdout == opening
    }
  })
}

test "each answer is printed whole, and then the next prompt" with scenarios {
  typed = ["side back", "why", "waltz", "", "ocho", "help", "look"]
  var session = Session(1, :regular)
  var expected = [help.welcome, ""] + session.opening() + ["", session.prompt()]
  for line in typed {
    expected.append(session.answer(line) + ["", session.prompt()])
  }

  with_program(() => {
    printed = run_command("--train 1", input: typed.join("\r\n")).stdout
    expect printed == "{expected.join("\n")}\n"
  })
}

test "a wrong option is refused" with scenarios {
  with_program(() => {
    expect run_command("--train -1").exit_code == 2
    expect run_command("--partner nobody").exit_code == 2
  })
}
