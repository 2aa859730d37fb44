// These tests run the real main on a simulated machine.
import server/scenarios { becomes_true, run_command, start_command }

fn with_program(scene: fn()) { scenarios.run(main, autostart: false, scene) }

test "each line is answered before the next is read" with scenarios {
  with_program(() => {
    process = start_command("--train 1", has_terminal: true)
    expect becomes_true(1s, () => process.terminal_output().contains("Offer two of: side, back"))
    process.type_text("side back\n")
    expect becomes_true(1s, () => process.terminal_output().contains("Choose "))
    process.type_text("quit\n")
    expect process.wait_for_exit(1s) == 0
  })
}

test "the end of the input ends the game, and nothing is read after quit" with scenarios {
  with_program(() => {
    expect run_command("", input: "").exit_code == 0
    expect run_command("", input: "quit\nlook\n").stdout.ends_with("Thank you for the dance.\n")
  })
}

test "a wrong option is refused" with scenarios {
  with_program(() => {
    expect run_command("--train -1").exit_code == 2
    expect run_command("--partner nobody").exit_code == 2
  })
}
