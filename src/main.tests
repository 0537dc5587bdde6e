// These tests run the real main on a simulated machine.
import server/scenarios { run_command }

// Returns what the game prints after its opening.
fn replies(input: Str) -> Text {
  played = run_command("--seed 1", input: input)
  expect played.exit_code == 0 and played.stderr == ""
  played.stdout.strip_prefix(Game(1).opening() + "\n\n") else panic("the opening comes first")
}

test "each part of the plan is confirmed, and a mistake leaves it alone" with scenarios {
  scenarios.run(main, autostart: false, () => {
    expect replies("lineup d a c\n\nmix 3 tops train\r\ninspect wrap sand\nlineup bo bo\nplan")
      == """
        Lineup: Dev > Ada > Cleo (wages 190)

        Mix: 3 tops, 1 train

        Inspect: after sand, wrap

        Bo can't stand in two places.

        The plan
          Lineup: Dev > Ada > Cleo (wages 190)
          Fill: none
          Mix: 3 tops, 1 train
          Inspect: after sand, wrap\n\n
        """
  })
}

test "nothing is read after quit" with scenarios {
  scenarios.run(main, autostart: false, () => {
    expect replies("quit\nrun\n")
      == "You lock up with 0 coins. To play this season again: --seed 1\n\n"
  })
}

test "there's no eighth shift" with scenarios {
  scenarios.run(main, autostart: false, () => {
    printed = replies("run\n".repeat(8))
    expect printed.count("Report on day") == 7
    expect printed.contains("[   ] Marta quietly takes back her keys.")
    expect printed.ends_with("The workshop has closed for the holiday. Look around, or quit.\n\n")
  })
}

test "a seed repeats a game, and has to be a number" with scenarios {
  scenarios.run(main, autostart: false, () => {
    first = run_command("--seed 5", input: "run\n")
    expect first == run_command("--seed 5", input: "run\n")
    expect run_command("--seed holly").exit_code == 2
  })
}

// Compares the paragraphs after the opening that begin with one of `topics`.
fn expect_game(seed: Int, typed: Str, topics: [Text], printed: Str) {
  played = run_command("--seed {seed}", input: typed)
  expect played.exit_code == 0 and played.stderr == ""
  (_, some(replies)) = played.stdout.cut_text("Inspect: none\n\n") else panic("the plan is shown")
  shown = replies.split_text("\n\n").filter(part => topics.any(topic => part.starts_with(topic)))
  expect shown.join("\n\n") == printed
}

test "a list is confirmed or refused, and a refusal leaves it alone" with scenarios {
  typed = "fill 3, 1 4\nplan\nfill\nfill tops\nfill all 2\nfill 9 2 9\nfill 1 7\nfill 0\nplan\nFILL ALL\nfill none\nquit\n"
  printed = """
    Fill: 3, 1, 4

    The plan
      Lineup: Ada > Bo > Cleo > Dev > Effie (wages 350)
      Fill: 3, 1, 4
      Mix: 1 top, 1 boat, 1 horse, 1 train
      Inspect: none

    Give the orders' numbers, as in: fill 3 1 (or: fill all, fill none)

    Give the orders' numbers, as in: fill 3 1 (or: fill all, fill none)

    Give the orders' numbers, as in: fill 3 1 (or: fill all, fill none)

    The list names order 9 twice.

    The open orders are numbered 1 to 6.

    The open orders are numbered 1 to 6.

    The plan
      Lineup: Ada > Bo > Cleo > Dev > Effie (wages 350)
      Fill: 3, 1, 4
      Mix: 1 top, 1 boat, 1 horse, 1 train
      Inspect: none

    Fill: all

    Fill: none
    """
  topics: List<Text> = ["Fill", "Give", "The list", "The open", "The plan"]
  scenarios.run(main, autostart: false, () => expect_game(1, typed, topics, printed))
}

test "fill all replaces scrapped toys, and then moves on to tomorrow's orders" with scenarios {
  typed = "lineup dev ada effie cleo bo\ninspect sand wrap\nfill all\nrun\nquit\n"
  printed = """
    Toys started, by what they were for
                                    started  short
      Order 1, Holly Lane School         26      .
      Order 2, Pemberton's Store         25      .
      Order 3, The Corner Toyshop        10     15
      Order 4, The Children's Ward        .     32
      Order 5, The Winter Market          .     65
      Order 6, The Station Kiosk          .     20
      The mix                             .      .

    Coins
      Holly Lane School: all 24 tops, with the bonus     350
      Pemberton's Store: all 19 horses, with the bonus   578
      Wages                                             -350
      Wood                                              -212
      The day's profit                                   366

    Orders (paid by the toy, and the bonus is for a whole order on its day)
      #  due      for                  order      to make  pays  bonus
      3  tonight  The Corner Toyshop   22 trains       15   638    260
      4  tonight  The Children's Ward  32 tops         32   320    130
      5  day 3    The Winter Market    65 tops         65   650    140
      6  day 3    The Station Kiosk    20 horses       20   440    100
      7  day 4    The Grand Hotel      38 boats        38   608    190
      8  day 4    The Village Fair     30 horses       30   660    220
      On the shelf: 7 trains
    """
  topics: List<Text> = ["Toys started", "Coins", "Orders"]
  scenarios.run(main, autostart: false, () => expect_game(1, typed, topics, printed))
}

test "returned toys aren't replaced, and the mix takes over when no order is short" with scenarios {
  typed = "lineup dev ada effie cleo bo\nfill 2 1\nmix 1 boats\nrun\nfill 1\nquit\n"
  printed = """
    Toys started, by what they were for
                                  started  short
      Order 2, Pemberton's Store       19      8
      Order 1, Holly Lane School       24      2
      The mix                          25      .

    Coins
      Holly Lane School: 22 of 24 tops     220
      Pemberton's Store: 11 of 19 horses   242
      Wages                               -350
      Wood                                -199
      Apologies for returned toys         -260
      The day's profit                    -347

    The plan
      Lineup: Dev > Ada > Effie > Cleo > Bo (wages 350)
      Fill: none
      Mix: 1 boat
      Inspect: none

    The open orders are numbered 3 to 8.
    """
  topics: List<Text> = ["Toys started", "Coins", "The plan", "The open"]
  scenarios.run(main, autostart: false, () => expect_game(1, typed, topics, printed))
}

test "a later order that's listed keeps its toys from tonight's" with scenarios {
  typed = "lineup dev ada effie cleo bo\ninspect wrap\nfill 4 2\nmix 1 tops 3 boats\nrun\nfill none\norders\nreport\nquit\n"
  printed = """
    Fill: 4, 2

    Toys started, by what they were for
                                    started  short
      Order 4, The Children's Ward       38      .
      Order 2, Pemberton's Store         25      .
      The mix                             6      .

    Coins
      Holly Lane School: 2 of 24 tops                     20
      Pemberton's Store: all 19 horses, with the bonus   578
      Wages                                             -350
      Wood                                              -192
      The day's profit                                    56

    Orders (paid by the toy, and the bonus is for a whole order on its day)
      #  due      for                  order      to make  pays  bonus
      3  tonight  The Corner Toyshop   22 trains       22   638    260
      4  tonight  The Children's Ward  32 tops          .   320    130
      5  day 3    The Winter Market    65 tops         65   650    140
      6  day 3    The Station Kiosk    20 horses       20   440    100
      7  day 4    The Grand Hotel      38 boats        34   608    190
      8  day 4    The Village Fair     30 horses       30   660    220
      On the shelf: 32 tops, 4 boats

    Fill: none

    Orders (paid by the toy, and the bonus is for a whole order on its day)
      #  due      for                  order      to make  pays  bonus
      3  tonight  The Corner Toyshop   22 trains       22   638    260
      4  tonight  The Children's Ward  32 tops          .   320    130
      5  day 3    The Winter Market    65 tops         65   650    140
      6  day 3    The Station Kiosk    20 horses       20   440    100
      7  day 4    The Grand Hotel      38 boats        34   608    190
      8  day 4    The Village Fair     30 horses       30   660    220
      On the shelf: 32 tops, 4 boats

    Toys started, by what they were for
                                    started  short
      Order 4, The Children's Ward       38      .
      Order 2, Pemberton's Store         25      .
      The mix                             6      .

    Coins
      Holly Lane School: 2 of 24 tops                     20
      Pemberton's Store: all 19 horses, with the bonus   578
      Wages                                             -350
      Wood                                              -192
      The day's profit                                    56
    """
  topics: List<Text> = ["Toys started", "Coins", "Orders", "Fill"]
  scenarios.run(main, autostart: false, () => expect_game(1, typed, topics, printed))
}

test "an order stays on the list until it has gone out" with scenarios {
  typed = "lineup dev\ninspect wrap\nfill 3 1\nrun\nrun\nquit\n"
  printed = """
    Toys started, by what they were for
                                   started  short
      Order 3, The Corner Toyshop        7     19
      Order 1, Holly Lane School         .     22
      The mix                            .      .

    Coins
      Holly Lane School: 0 of 22 tops      0
      Pemberton's Store: 0 of 16 trains    0
      Wages                              -30
      Wood                               -21
      The day's profit                   -51

    The plan
      Lineup: Dev (wages 30)
      Fill: 3
      Mix: 1 top, 1 boat, 1 horse, 1 train
      Inspect: after wrap

    Toys started, by what they were for
                                   started  short
      Order 3, The Corner Toyshop        8     12
      The mix                            .      .

    Coins
      The Corner Toyshop: 13 of 25 boats   208
      The Children's Ward: 0 of 19 trains    0
      Wages                                -30
      Wood                                 -24
      The day's profit                     154

    The plan
      Lineup: Dev (wages 30)
      Fill: none
      Mix: 1 top, 1 boat, 1 horse, 1 train
      Inspect: after wrap
    """
  topics: List<Text> = ["Toys started", "Coins", "The plan"]
  scenarios.run(main, autostart: false, () => expect_game(6, typed, topics, printed))
}

test "a new list shares the shelf out afresh" with scenarios {
  typed = "lineup dev ada effie cleo bo\ninspect wrap\nmix 1 tops\nrun\nfill 5\norders\nfill 4 3\nrun\nquit\n"
  printed = """
    Orders (paid by the toy, and the bonus is for a whole order on its day)
      #  due      for                  order      to make  pays  bonus
      3  tonight  The Corner Toyshop   22 trains       22   638    260
      4  tonight  The Children's Ward  32 tops          .   320    130
      5  day 3    The Winter Market    65 tops         44   650    140
      6  day 3    The Station Kiosk    20 horses       20   440    100
      7  day 4    The Grand Hotel      38 boats        38   608    190
      8  day 4    The Village Fair     30 horses       30   660    220
      On the shelf: 53 tops

    Fill: 5

    Orders (paid by the toy, and the bonus is for a whole order on its day)
      #  due      for                  order      to make  pays  bonus
      3  tonight  The Corner Toyshop   22 trains       22   638    260
      4  tonight  The Children's Ward  32 tops         32   320    130
      5  day 3    The Winter Market    65 tops         12   650    140
      6  day 3    The Station Kiosk    20 horses       20   440    100
      7  day 4    The Grand Hotel      38 boats        38   608    190
      8  day 4    The Village Fair     30 horses       30   660    220
      On the shelf: 53 tops

    Fill: 4, 3

    Toys started, by what they were for
                                    started  short
      Order 4, The Children's Ward        .      .
      Order 3, The Corner Toyshop        35      .
      The mix                            24      .

    Orders (paid by the toy, and the bonus is for a whole order on its day)
      #   due      for                   order      to make  pays  bonus
      5   tonight  The Winter Market     65 tops         22   650    140
      6   tonight  The Station Kiosk     20 horses       20   440    100
      7   day 4    The Grand Hotel       38 boats        38   608    190
      8   day 4    The Village Fair      30 horses       30   660    220
      9   day 5    The Lighthouse Shop   35 boats        35   560    240
      10  day 5    Miss Finch's Nursery  30 trains       30   870    440
      On the shelf: 43 tops
    """
  topics: List<Text> = ["Toys started", "Orders", "Fill"]
  scenarios.run(main, autostart: false, () => expect_game(1, typed, topics, printed))
}

test "a whole season of fill all ties with Marta" with scenarios {
  typed = "lineup dev ada effie cleo bo\ninspect wrap\nfill all\nrun\nrun\nrun\nrun\nrun\nrun\nrun\nfill 3\nquit\n"
  printed = """
    === Day 2 of 7: 277 coins ===

    === Day 3 of 7: 1044 coins ===

    === Day 4 of 7: 1844 coins ===

    === Day 5 of 7: 3006 coins ===

    === Day 6 of 7: 3774 coins ===

    === Day 7 of 7: 4585 coins ===

    === The season is over: 5609 coins, against Marta's 5609 ===

      You filled 11 of 14 orders, and 430 good toys went out.
      Left on the shelf: nothing

      [** ] Marta counts the cash box twice, and looks a little worried.

    The workshop has closed for the holiday. Look around, or quit.
    """
  topics: List<Text> = ["===", "  You filled", "  [", "The workshop"]
  scenarios.run(main, autostart: false, () => expect_game(7, typed, topics, printed))
}
