// These tests run the real main on a simulated machine. The recorded games are in games/.
import server/scenarios { CommandResult, run_command }

// Returns what the game prints after its opening.
fn replies(input: Str) -> Text {
  played = run_command("--seed 1", input: input)
  expect played.exit_code == 0 and played.stderr == ""
  played.stdout.strip_prefix(Game(1).opening() + "\n\n") else panic("the opening comes first")
}

test "each part of the plan is confirmed, and a mistake leaves it alone" with scenarios {
  scenarios.run(main, autostart: false, () => {
    expect replies("lineup d a c\n\nmix 3 tops train\r\ninspect wrap sand\nlineup bo bo\nplan")
      == """
        Lineup: Dev > Ada > Cleo (wages 190)

        Mix: 3 tops, 1 train

        Inspect: after sand, wrap

        Bo can't stand in two places.

        The plan
          Lineup: Dev > Ada > Cleo (wages 190)
          Fill: none
          Mix: 3 tops, 1 train
          Inspect: after sand, wrap\n\n
        """
  })
}

test "main prints the opening and then each answer, with a blank line after each" with scenarios {
  typed: List<Text> = [
    "help",
    "toys",
    "lineup dev ada effie cleo bo",
    "limit effie sand",
    "fill 2 1",
    "mix 3 tops 1 train",
    "inspect sand wrap",
    "plan",
    "run",
    "orders",
    "crew",
    "report",
    "defects",
    "card 4",
    "watch 10:30",
    "dance",
    "quit",
  ]
  var game = Game(7), printed = game.opening() + "\n\n"
  for line in typed {
    printed += (game.answer(line) else panic("the line isn't blank")) + "\n\n"
  }

  scenarios.run(main, autostart: false, () => {
    expect run_command("--seed 7", input: typed.join("\n")) == CommandResult { stdout: printed }
  })
}

test "nothing is read after quit" with scenarios {
  scenarios.run(main, autostart: false, () => {
    expect replies("quit\nrun\n")
      == "You lock up with 0 coins. To play this season again: --seed 1\n\n"
  })
}

test "there's no eighth shift" with scenarios {
  scenarios.run(main, autostart: false, () => {
    printed = replies("run\n".repeat(8))
    expect printed.count("Report on day") == 7
    expect printed.contains("[   ] Marta quietly takes back her keys.")
    expect printed.ends_with("The workshop has closed for the holiday. Look around, or quit.\n\n")
  })
}

test "a seed repeats a game, and has to be a number" with scenarios {
  scenarios.run(main, autostart: false, () => {
    first = run_command("--seed 5", input: "run\n")
    expect first == run_command("--seed 5", input: "run\n")

    refused = run_command("--seed holly", input: "run\n")
    expect refused.exit_code == 2 and refused.stdout == "" and refused.stderr.contains("integer")
  })
}
