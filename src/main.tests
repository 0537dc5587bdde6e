// These tests run the real main on a simulated machine.
import server/scenarios { CommandResult, run_command }

// Returns what the game prints after its opening.
fn replies(input: Str) -> Text {
  played = run_command("--seed 1", input: input)
  expect played.exit_code == 0 and played.stderr == ""
  played.stdout.strip_prefix(Game(1).opening() + "\n\n") else panic("the opening comes first")
}

test "each part of the plan is confirmed, and a mistake leaves it alone" with scenarios {
  scenarios.run(main, autostart: false, () => {
    expect replies("lineup d a c\n\nmix 3 tops train\r\ninspect wrap sand\nlineup bo bo\nplan")
      == """
        Lineup: Dev > Ada > Cleo (wages 190)

        Mix: 3 tops, 1 train

        Inspect: after sand, wrap

        Bo can't stand in two places.

        The plan
          Lineup: Dev > Ada > Cleo (wages 190)
          Fill: none
          Mix: 3 tops, 1 train
          Inspect: after sand, wrap\n\n
        """
  })
}

test "main prints the opening and then each answer, with a blank line after each" with scenarios {
  typed: List<Text> = [
    "help",
    "toys",
    "lineup dev ada effie cleo bo",
    "limit effie sand",
    "fill 2 1",
    "mix 3 tops 1 train",
    "inspect sand wrap",
    "plan",
    "run",
    "orders",
    "crew",
    "report",
    "defects",
    "card 4",
    "watch 10:30",
    "dance",
    "quit",
  ]
  var game = Game(7), printed = game.opening() + "\n\n"
  for line in typed {
    printed += (game.answer(line) else panic("the line isn't blank")) + "\n\n"
  }

  scenarios.run(main, autostart: false, () => {
    expect run_command("--seed 7", input: typed.join("\n")) == CommandResult { stdout: printed }
  })
}

test "nothing is read after quit" with scenarios {
  scenarios.run(main, autostart: false, () => {
    expect replies("quit\nrun\n")
      == "You lock up with 0 coins. To play this season again: --seed 1\n\n"
  })
}

test "there's no eighth shift" with scenarios {
  scenarios.run(main, autostart: false, () => {
    printed = replies("run\n".repeat(8))
    expect printed.count("Report on day") == 7
    expect printed.contains("[   ] Marta quietly takes back her keys.")
    expect printed.ends_with("The workshop has closed for the holiday. Look around, or quit.\n\n")
  })
}

test "a seed repeats a game, and has to be a number" with scenarios {
  scenarios.run(main, autostart: false, () => {
    first = run_command("--seed 5", input: "run\n")
    expect first == run_command("--seed 5", input: "run\n")

    refused = run_command("--seed holly", input: "run\n")
    expect refused.exit_code == 2 and refused.stdout == "" and refused.stderr.contains("integer")
  })
}

// Compares the paragraphs after the opening that begin with one of `topics`.
fn expect_game(seed: Int, typed: Str, topics: [Text], printed: Str) {
  played = run_command("--seed {seed}", input: typed)
  expect played.exit_code == 0 and played.stderr == ""
  (_, some(replies)) = played.stdout.cut_text("Inspect: none\n\n") else panic("the plan is shown")
  shown = replies.split_text("\n\n").filter(part => topics.any(topic => part.starts_with(topic)))
  expect shown.join("\n\n") == printed
}

test "a whole season of fill all ties with Marta" with scenarios {
  typed = "lineup dev ada effie cleo bo\ninspect wrap\nfill all\nrun\nrun\nrun\nrun\nrun\nrun\nrun\nfill 3\nquit\n"
  printed = """
    === Day 2 of 7: 277 coins ===

    === Day 3 of 7: 1044 coins ===

    === Day 4 of 7: 1844 coins ===

    === Day 5 of 7: 3006 coins ===

    === Day 6 of 7: 3774 coins ===

    === Day 7 of 7: 4585 coins ===

    === The season is over: 5609 coins, against Marta's 5609 ===

      You filled 11 of 14 orders, and 430 good toys went out.
      Left on the shelf: nothing

      [** ] Marta counts the cash box twice, and looks a little worried.

    The workshop has closed for the holiday. Look around, or quit.
    """
  topics: List<Text> = ["===", "  You filled", "  [", "The workshop"]
  scenarios.run(main, autostart: false, () => expect_game(7, typed, topics, printed))
}

test "one limit can beat Marta, and none can be set after the season" with scenarios {
  typed = "lineup dev ada effie cleo bo\nfill all\ninspect wrap\nlimit cleo paint\nrun\nrun\nrun\nrun\nrun\nrun\nrun\nlimit ada saw\nlimit none\nlimit ada\nplan\nquit\n"
  printed = """
    Limit: Cleo to paint

    === Day 2 of 7: 277 coins ===

    === Day 3 of 7: 1038 coins ===

    === Day 4 of 7: 1838 coins ===

    === Day 5 of 7: 3000 coins ===

    === Day 6 of 7: 3792 coins ===

    === Day 7 of 7: 4748 coins ===

    === The season is over: 5801 coins, against Marta's 5609 ===

      [***] Marta hangs up her apron. The workshop is yours.

    The workshop has closed for the holiday. Look around, or quit.

    The workshop has closed for the holiday. Look around, or quit.

    Give each worker and a bench, as in: limit bo sand (or: limit none)
    """
  topics: List<Text> = ["Limit", "===", "  [", "The workshop", "Give"]
  scenarios.run(main, autostart: false, () => expect_game(7, typed, topics, printed))
}
