// These tests run the real main on a simulated machine.
import server/scenarios { CommandResult, run_command }

// Returns what the game prints after its opening.
fn replies(input: Str) -> Text {
  played = run_command("--seed 1", input: input)
  expect played.exit_code == 0 and played.stderr == ""
  played.stdout.strip_prefix(Game(1).opening() + "\n\n") else panic("the opening comes first")
}

test "each part of the plan is confirmed, and a mistake leaves it alone" with scenarios {
  scenarios.run(main, autostart: false, () => {
    expect replies("lineup d a c\n\nmix 3 tops train\r\ninspect wrap sand\nlineup bo bo\nplan")
      == """
        Lineup: Dev > Ada > Cleo (wages 190)

        Mix: 3 tops, 1 train

        Inspect: after sand, wrap

        Bo can't stand in two places.

        The plan
          Lineup: Dev > Ada > Cleo (wages 190)
          Fill: none
          Mix: 3 tops, 1 train
          Inspect: after sand, wrap\n\n
        """
  })
}

test "main prints the opening and then each answer, with a blank line after each" with scenarios {
  typed: List<Text> = [
    "help",
    "toys",
    "lineup dev ada effie cleo bo",
    "limit effie sand",
    "fill 2 1",
    "mix 3 tops 1 train",
    "inspect sand wrap",
    "plan",
    "run",
    "orders",
    "crew",
    "report",
    "defects",
    "card 4",
    "watch 10:30",
    "dance",
    "quit",
  ]
  var game = Game(7), printed = game.opening() + "\n\n"
  for line in typed {
    printed += (game.answer(line) else panic("the line isn't blank")) + "\n\n"
  }

  scenarios.run(main, autostart: false, () => {
    expect run_command("--seed 7", input: typed.join("\n")) == CommandResult { stdout: printed }
  })
}

test "nothing is read after quit" with scenarios {
  scenarios.run(main, autostart: false, () => {
    expect replies("quit\nrun\n")
      == "You lock up with 0 coins. To play this season again: --seed 1\n\n"
  })
}

test "there's no eighth shift" with scenarios {
  scenarios.run(main, autostart: false, () => {
    printed = replies("run\n".repeat(8))
    expect printed.count("Report on day") == 7
    expect printed.contains("[   ] Marta quietly takes back her keys.")
    expect printed.ends_with("The workshop has closed for the holiday. Look around, or quit.\n\n")
  })
}

test "a seed repeats a game, and has to be a number" with scenarios {
  scenarios.run(main, autostart: false, () => {
    first = run_command("--seed 5", input: "run\n")
    expect first == run_command("--seed 5", input: "run\n")

    refused = run_command("--seed holly", input: "run\n")
    expect refused.exit_code == 2 and refused.stdout == "" and refused.stderr.contains("integer")
  })
}

// Compares the paragraphs after the opening that begin with one of `topics`.
fn expect_game(seed: Int, typed: Str, topics: [Text], printed: Str) {
  played = run_command("--seed {seed}", input: typed)
  expect played.exit_code == 0 and played.stderr == ""
  (_, some(replies)) = played.stdout.cut_text("Inspect: none\n\n") else panic("the plan is shown")
  shown = replies.split_text("\n\n").filter(part => topics.any(topic => part.starts_with(topic)))
  expect shown.join("\n\n") == printed
}

test "fill all replaces scrapped toys, and then moves on to tomorrow's orders" with scenarios {
  typed = "lineup dev ada effie cleo bo\ninspect sand wrap\nfill all\nrun\nquit\n"
  printed = """
    Toys started, by what they were for
                                    started  short
      Order 1, Holly Lane School         26      .
      Order 2, Pemberton's Store         25      .
      Order 3, The Corner Toyshop        10     15
      Order 4, The Children's Ward        .     32
      Order 5, The Winter Market          .     65
      Order 6, The Station Kiosk          .     20
      The mix                             .      .

    Coins
      Holly Lane School: all 24 tops, with the bonus     350
      Pemberton's Store: all 19 horses, with the bonus   578
      Wages                                             -350
      Wood                                              -212
      The day's profit                                   366

    Orders (paid by the toy, and the bonus is for a whole order on its day)
      #  due      for                  order      to make  pays  bonus
      3  tonight  The Corner Toyshop   22 trains       15   638    260
      4  tonight  The Children's Ward  32 tops         32   320    130
      5  day 3    The Winter Market    65 tops         65   650    140
      6  day 3    The Station Kiosk    20 horses       20   440    100
      7  day 4    The Grand Hotel      38 boats        38   608    190
      8  day 4    The Village Fair     30 horses       30   660    220
      On the shelf: 7 trains
    """
  topics: List<Text> = ["Toys started", "Coins", "Orders"]
  scenarios.run(main, autostart: false, () => expect_game(1, typed, topics, printed))
}

test "returned toys aren't replaced, and the mix takes over when no order is short" with scenarios {
  typed = "lineup dev ada effie cleo bo\nfill 2 1\nmix 1 boats\nrun\nfill 1\nquit\n"
  printed = """
    Toys started, by what they were for
                                  started  short
      Order 2, Pemberton's Store       19      8
      Order 1, Holly Lane School       24      2
      The mix                          25      .

    Coins
      Holly Lane School: 22 of 24 tops     220
      Pemberton's Store: 11 of 19 horses   242
      Wages                               -350
      Wood                                -199
      Apologies for returned toys         -260
      The day's profit                    -347

    The plan
      Lineup: Dev > Ada > Effie > Cleo > Bo (wages 350)
      Fill: none
      Mix: 1 boat
      Inspect: none

    The open orders are numbered 3 to 8.
    """
  topics: List<Text> = ["Toys started", "Coins", "The plan", "The open"]
  scenarios.run(main, autostart: false, () => expect_game(1, typed, topics, printed))
}

test "a later order that's listed keeps its toys from tonight's" with scenarios {
  typed = "lineup dev ada effie cleo bo\ninspect wrap\nfill 4 2\nmix 1 tops 3 boats\nrun\nfill none\norders\nreport\nquit\n"
  printed = """
    Fill: 4, 2

    Toys started, by what they were for
                                    started  short
      Order 4, The Children's Ward       38      .
      Order 2, Pemberton's Store         25      .
      The mix                             6      .

    Coins
      Holly Lane School: 2 of 24 tops                     20
      Pemberton's Store: all 19 horses, with the bonus   578
      Wages                                             -350
      Wood                                              -192
      The day's profit                                    56

    Orders (paid by the toy, and the bonus is for a whole order on its day)
      #  due      for                  order      to make  pays  bonus
      3  tonight  The Corner Toyshop   22 trains       22   638    260
      4  tonight  The Children's Ward  32 tops          .   320    130
      5  day 3    The Winter Market    65 tops         65   650    140
      6  day 3    The Station Kiosk    20 horses       20   440    100
      7  day 4    The Grand Hotel      38 boats        34   608    190
      8  day 4    The Village Fair     30 horses       30   660    220
      On the shelf: 32 tops, 4 boats

    Fill: none

    Orders (paid by the toy, and the bonus is for a whole order on its day)
      #  due      for                  order      to make  pays  bonus
      3  tonight  The Corner Toyshop   22 trains       22   638    260
      4  tonight  The Children's Ward  32 tops          .   320    130
      5  day 3    The Winter Market    65 tops         65   650    140
      6  day 3    The Station Kiosk    20 horses       20   440    100
      7  day 4    The Grand Hotel      38 boats        34   608    190
      8  day 4    The Village Fair     30 horses       30   660    220
      On the shelf: 32 tops, 4 boats

    Toys started, by what they were for
                                    started  short
      Order 4, The Children's Ward       38      .
      Order 2, Pemberton's Store         25      .
      The mix                             6      .

    Coins
      Holly Lane School: 2 of 24 tops                     20
      Pemberton's Store: all 19 horses, with the bonus   578
      Wages                                             -350
      Wood                                              -192
      The day's profit                                    56
    """
  topics: List<Text> = ["Toys started", "Coins", "Orders", "Fill"]
  scenarios.run(main, autostart: false, () => expect_game(1, typed, topics, printed))
}

test "an order stays on the list until it has gone out" with scenarios {
  typed = "lineup dev\ninspect wrap\nfill 3 1\nrun\nrun\nquit\n"
  printed = """
    Toys started, by what they were for
                                   started  short
      Order 3, The Corner Toyshop        7     19
      Order 1, Holly Lane School         .     22
      The mix                            .      .

    Coins
      Holly Lane School: 0 of 22 tops      0
      Pemberton's Store: 0 of 16 trains    0
      Wages                              -30
      Wood                               -21
      The day's profit                   -51

    The plan
      Lineup: Dev (wages 30)
      Fill: 3
      Mix: 1 top, 1 boat, 1 horse, 1 train
      Inspect: after wrap

    Toys started, by what they were for
                                   started  short
      Order 3, The Corner Toyshop        8     12
      The mix                            .      .

    Coins
      The Corner Toyshop: 13 of 25 boats   208
      The Children's Ward: 0 of 19 trains    0
      Wages                                -30
      Wood                                 -24
      The day's profit                     154

    The plan
      Lineup: Dev (wages 30)
      Fill: none
      Mix: 1 top, 1 boat, 1 horse, 1 train
      Inspect: after wrap
    """
  topics: List<Text> = ["Toys started", "Coins", "The plan"]
  scenarios.run(main, autostart: false, () => expect_game(6, typed, topics, printed))
}

test "a new list shares the shelf out afresh" with scenarios {
  typed = "lineup dev ada effie cleo bo\ninspect wrap\nmix 1 tops\nrun\nfill 5\norders\nfill 4 3\nrun\nquit\n"
  printed = """
    Orders (paid by the toy, and the bonus is for a whole order on its day)
      #  due      for                  order      to make  pays  bonus
      3  tonight  The Corner Toyshop   22 trains       22   638    260
      4  tonight  The Children's Ward  32 tops          .   320    130
      5  day 3    The Winter Market    65 tops         44   650    140
      6  day 3    The Station Kiosk    20 horses       20   440    100
      7  day 4    The Grand Hotel      38 boats        38   608    190
      8  day 4    The Village Fair     30 horses       30   660    220
      On the shelf: 53 tops

    Fill: 5

    Orders (paid by the toy, and the bonus is for a whole order on its day)
      #  due      for                  order      to make  pays  bonus
      3  tonight  The Corner Toyshop   22 trains       22   638    260
      4  tonight  The Children's Ward  32 tops         32   320    130
      5  day 3    The Winter Market    65 tops         12   650    140
      6  day 3    The Station Kiosk    20 horses       20   440    100
      7  day 4    The Grand Hotel      38 boats        38   608    190
      8  day 4    The Village Fair     30 horses       30   660    220
      On the shelf: 53 tops

    Fill: 4, 3

    Toys started, by what they were for
                                    started  short
      Order 4, The Children's Ward        .      .
      Order 3, The Corner Toyshop        35      .
      The mix                            24      .

    Orders (paid by the toy, and the bonus is for a whole order on its day)
      #   due      for                   order      to make  pays  bonus
      5   tonight  The Winter Market     65 tops         22   650    140
      6   tonight  The Station Kiosk     20 horses       20   440    100
      7   day 4    The Grand Hotel       38 boats        38   608    190
      8   day 4    The Village Fair      30 horses       30   660    220
      9   day 5    The Lighthouse Shop   35 boats        35   560    240
      10  day 5    Miss Finch's Nursery  30 trains       30   870    440
      On the shelf: 43 tops
    """
  topics: List<Text> = ["Toys started", "Orders", "Fill"]
  scenarios.run(main, autostart: false, () => expect_game(1, typed, topics, printed))
}

test "a whole season of fill all ties with Marta" with scenarios {
  typed = "lineup dev ada effie cleo bo\ninspect wrap\nfill all\nrun\nrun\nrun\nrun\nrun\nrun\nrun\nfill 3\nquit\n"
  printed = """
    === Day 2 of 7: 277 coins ===

    === Day 3 of 7: 1044 coins ===

    === Day 4 of 7: 1844 coins ===

    === Day 5 of 7: 3006 coins ===

    === Day 6 of 7: 3774 coins ===

    === Day 7 of 7: 4585 coins ===

    === The season is over: 5609 coins, against Marta's 5609 ===

      You filled 11 of 14 orders, and 430 good toys went out.
      Left on the shelf: nothing

      [** ] Marta counts the cash box twice, and looks a little worried.

    The workshop has closed for the holiday. Look around, or quit.
    """
  topics: List<Text> = ["===", "  You filled", "  [", "The workshop"]
  scenarios.run(main, autostart: false, () => expect_game(7, typed, topics, printed))
}

test "a limit keeps Effie to the first four steps, day after day" with scenarios {
  typed = "lineup dev ada effie cleo bo\nfill all\ninspect wrap\nlimit effie sand\nplan\nrun\nrun\n"
  printed = """
    Limit: Effie to sand

    Who learned what (pace this morning + gain, at the steps that they worked on)
               saw  carve  drill   sand   glue  paint    oil   wrap
      Dev     30+1      .      .      .      .      .      .      .
      Ada    42+10   42+1      .      .      .      .      .      .
      Effie  60+20  60+52  60+36   60+8      .      .      .      .
      Cleo    75+0   75+8   75+5  75+37  151+2  151+2   75+1      .
      Bo      99+0   99+1   99+0  199+1  199+1  99+36  99+40  99+35

    === Day 2 of 7: 366 coins ===

    Who learned what (pace this morning + gain, at the steps that they worked on)
               saw   carve  drill    sand   glue   paint     oil    wrap
      Dev     31+2    30+0      .       .      .       .       .       .
      Ada     52+7    43+2      .       .      .       .       .       .
      Effie  80+17  112+12  96+13    68+9      .       .       .       .
      Cleo    75+2    83+3   80+2  112+18  153+1   153+2    76+1       .
      Bo      99+2   100+0   99+3   200+0  200+0  135+20  139+24  134+21

    === Day 3 of 7: 1130 coins ===
    """
  topics: List<Text> = ["Limit", "Who learned", "===", "Marta says"]
  scenarios.run(main, autostart: false, () => expect_game(1, typed, topics, printed))
}

test "a toy is inspected at the limit, and then scrapped or held" with scenarios {
  typed = "lineup bo cleo ada\ninspect carve wrap\nfill 2 1\nlimit bo carve cleo paint\nrun\ndefects\ncard 2\nwatch 08:00\nlimit none\nreport\n"
  printed = """
    Limit: Bo to carve, Cleo to paint

    Handoffs, by where they happened
                  saw  carve  drill  sand  glue  paint  oil  wrap  total
      Bo > Cleo     .     20      .     .     .      .    .     .     20
      Cleo > Ada    .      .      .     .     .     21    .     .     21

    Minutes spent
            making  inspecting  walking  waiting  tidying  waited most at
      Bo       146          33        4      302       28           carve
      Cleo     370           2       15      113       14           paint
      Ada      471          35        9        .        .               .

    Defects (for one toy's story, type card and its number)
      train #4   09:22  Bo left a split in the grain at carve  scrapped after carve
      train #5   10:22  Ada left a dent at wrap                scrapped after wrap
      train #6   10:08  Cleo left an off-centre hole at drill  scrapped after wrap
      train #9   11:19  Cleo left an off-centre hole at drill  scrapped after wrap
      train #9   11:25  Cleo left a splinter at sand           scrapped after wrap
      train #15  13:16  Bo left a crooked cut at saw           scrapped after carve
      train #16  13:34  Cleo left an off-centre hole at drill  scrapped after wrap

    Job card for train #2, in minutes' worth of work
             saw  carve  drill  sand  glue  paint   oil  wrap
      Cleo  5.00   3.00   7.00  4.00  7.00   6.00     .     .
      Ada      .      .      .     .     .      .  4.00  4.00

      09:16  Ada took over from Cleo at paint, 100% done
      Outcome: a good toy

    Limit: none

    Handoffs, by where they happened
                  saw  carve  drill  sand  glue  paint  oil  wrap  total
      Bo > Cleo     .     20      .     .     .      .    .     .     20
      Cleo > Ada    .      .      .     .     .     21    .     .     21

    Minutes spent
            making  inspecting  walking  waiting  tidying  waited most at
      Bo       146          33        4      302       28           carve
      Cleo     370           2       15      113       14           paint
      Ada      471          35        9        .        .               .
    """
  topics: List<Text> = [
    "Limit", "Handoffs", "Minutes", "Defects (", "Job card", "  09:", "Marta says",
  ]
  scenarios.run(main, autostart: false, () => expect_game(4, typed, topics, printed))
}

test "a limit only quiets Marta once its worker is in the lineup" with scenarios {
  typed =
    "lineup bo cleo ada\nlimit dev saw\nrun\nlineup dev bo cleo ada\nreport\nrun\nwatch 12:00\n"
  printed = """
    Lineup: Bo > Cleo > Ada (wages 270)

    Limit: Dev to saw

    --- Report on day 1: the last toy came off at 16:29 ---

    Marta says
      Bo waited 136 minutes. Quick hands are wasted behind slow ones like Ada's.
      9 toys came back. Inspecting after wrap would have caught them all.

    Lineup: Dev > Bo > Cleo > Ada (wages 300)

    --- Report on day 1: the last toy came off at 16:29 ---

    Marta says
      Bo waited 136 minutes. Quick hands are wasted behind slow ones like Ada's.
      9 toys came back. Inspecting after wrap would have caught them all.

    --- Report on day 2: the last toy came off at 16:37 ---

    Marta says
      5 toys came back. Inspecting after wrap would have caught them all.
    """
  topics: List<Text> = ["Limit", "Lineup", "---", "Marta says"]
  scenarios.run(main, autostart: false, () => expect_game(5, typed, topics, printed))
}

test "a toy is held at a limit where it needs no work, even after the bell" with scenarios {
  typed = "lineup cleo effie bo\nlimit cleo wrap effie drill\nmix 1 top\nrun\ncard 5\nwatch 15:50\n"
  printed = """
    Limit: Cleo to wrap, Effie to drill

    Minutes spent
             making  inspecting  walking  waiting  tidying  waited most at
      Cleo      458           .       15       12       12             saw
      Effie      41           .       12      438        6           drill
      Bo        434           .       63        .        .               .

    Marta says
      11 toys came back. Inspecting after wrap would have caught them all.

      08:32  Effie took over from Cleo at carve, 82% done
      08:41  Bo took over from Effie at drill, on the way past
      Outcome: a good toy

    B7 is Bo with toy 7, b is Bo empty-handed, ! is waiting and ? is inspecting.
             saw  carve  drill   sand  glue  paint  oil  wrap
      15:50  .    C65    E64!    .     .     .      B63  .
      15:51  .    C65    E64!    .     .     b      .    .
      15:52  C66  .      E65!    B64   .     .      .    .
      15:53  C66  .      E65!    B64   .     .      .    .
      15:54  C66  .      E65!    .     .     B64    .    .
      15:55  .    C66    E65!    .     .     B64    .    .
      15:56  .    C66    E65!    .     .     .      B64  .
      15:57  .    C66    E65!    .     .     .      .    B64
      15:58  .    C66    E65!    b     .     .      .    .
      15:59  C67  .      E66!    B65   .     .      .    .
      16:00  C67  .      E66!    B65   .     .      .    .
      16:01  C67  .      E66!    .     .     B65    .    .
      16:02  .    C67    E66!    .     .     B65    .    .
      16:03  .    C67    E66!    .     .     .      B65  .
      16:04  .    C67    E66!    .     .     .      .    b
      16:05  .    .      c E67!  B66   .     .      .    .
      16:06  .    .      c E67!  B66   .     .      .    .
      16:07  .    .      c E67!  .     .     B66    .    .
      16:08  .    .      c E67!  .     .     B66    .    .
      16:09  .    .      c E67!  .     .     B66    .    .
      16:10  .    .      c E67!  .     .     .      B66  .
      16:11  .    .      c E67!  .     .     b      .    .
      16:12  .    .      c e     B67   .     .      .    .
      16:13  .    .      c e     B67   .     .      .    .
      16:14  .    .      c e     .     .     B67    .    .
      16:15  .    .      c e     .     .     B67    .    .
      16:16  .    .      c e     .     .     .      B67  .
      16:17  .    .      c e     .     .     .      .    B67
    """
  topics: List<Text> = ["Limit", "Minutes", "Marta says", "  08:", "B7 is"]
  scenarios.run(main, autostart: false, () => expect_game(6, typed, topics, printed))
}

test "one limit can beat Marta, and none can be set after the season" with scenarios {
  typed = "lineup dev ada effie cleo bo\nfill all\ninspect wrap\nlimit cleo paint\nrun\nrun\nrun\nrun\nrun\nrun\nrun\nlimit ada saw\nlimit none\nlimit ada\nplan\nquit\n"
  printed = """
    Limit: Cleo to paint

    === Day 2 of 7: 277 coins ===

    === Day 3 of 7: 1038 coins ===

    === Day 4 of 7: 1838 coins ===

    === Day 5 of 7: 3000 coins ===

    === Day 6 of 7: 3792 coins ===

    === Day 7 of 7: 4748 coins ===

    === The season is over: 5801 coins, against Marta's 5609 ===

      [***] Marta hangs up her apron. The workshop is yours.

    The workshop has closed for the holiday. Look around, or quit.

    The workshop has closed for the holiday. Look around, or quit.

    Give each worker and a bench, as in: limit bo sand (or: limit none)
    """
  topics: List<Text> = ["Limit", "===", "  [", "The workshop", "Give"]
  scenarios.run(main, autostart: false, () => expect_game(7, typed, topics, printed))
}

test "Marta sends the player to wrap when toys come back" with scenarios {
  typed = "lineup dev ada effie cleo bo\nfill all\nrun\n"
  printed = """
    Marta says
      Dev waited 455 minutes. Fewer workers, or toys of a like size, would jam less.
      13 toys came back. Inspecting after wrap would have caught them all.

    === Day 2 of 7: -334 coins ===
    """
  topics: List<Text> = ["Marta says", "==="]
  scenarios.run(main, autostart: false, () => expect_game(1, typed, topics, printed))
}

test "she does so whatever else is inspected, and a new plan doesn't change it" with scenarios {
  typed = "lineup dev ada effie cleo bo\nfill all\ninspect paint\nrun\ninspect wrap\nreport\n"
  printed = """
    Marta says
      Dev waited 426 minutes. Fewer workers, or toys of a like size, would jam less.
      7 toys came back. Inspecting after wrap would have caught them all.

    === Day 2 of 7: -122 coins ===

    Marta says
      Dev waited 426 minutes. Fewer workers, or toys of a like size, would jam less.
      7 toys came back. Inspecting after wrap would have caught them all.
    """
  topics: List<Text> = ["Marta says", "==="]
  scenarios.run(main, autostart: false, () => expect_game(1, typed, topics, printed))
}

test "three returned toys are worth a remark" with scenarios {
  typed = "lineup ada cleo\nfill all\nrun\n"
  printed = """
    Marta says
      3 toys came back. Inspecting after wrap would have caught them all.

    === Day 2 of 7: 136 coins ===
    """
  topics: List<Text> = ["Marta says", "==="]
  scenarios.run(main, autostart: false, () => expect_game(2, typed, topics, printed))
}

test "two returned toys aren't" with scenarios {
  typed = "lineup ada cleo\nfill all\nrun\n"
  printed = """
    Toys
              good  scrapped  returned
      boats     20         .         2
      trains     7         .         .

    === Day 2 of 7: 223 coins ===
    """
  topics: List<Text> = ["Toys\n", "Marta says", "==="]
  scenarios.run(main, autostart: false, () => expect_game(4, typed, topics, printed))
}

test "Marta doesn't call Dev quick and Ada slow in her own lineup" with scenarios {
  typed = "lineup dev ada effie cleo bo\nfill all\ninspect wrap\nrun\n"
  printed = """
    Marta says
      Dev waited 246 minutes. Fewer workers, or toys of a like size, would jam less.

    === Day 2 of 7: 451 coins ===
    """
  topics: List<Text> = ["Marta says", "==="]
  scenarios.run(main, autostart: false, () => expect_game(6, typed, topics, printed))
}

test "nor in another lineup, where she asks just for fewer workers to make tops" with scenarios {
  typed = "lineup dev ada bo cleo\nmix 1 tops\ninspect wrap\nrun\n"
  printed = """
    Marta says
      Dev waited 167 minutes. Fewer workers would jam less.

    === Day 2 of 7: -460 coins ===
    """
  topics: List<Text> = ["Marta says", "==="]
  scenarios.run(main, autostart: false, () => expect_game(10, typed, topics, printed))
}

test "of two whom she ranks slower, she names the one who lost more time" with scenarios {
  typed = "lineup dev cleo bo effie ada\nfill all\ninspect wrap\nrun\n"
  printed = """
    Marta says
      Bo waited 161 minutes. Quick hands are wasted behind slow ones like Ada's.

    === Day 2 of 7: 239 coins ===
    """
  topics: List<Text> = ["Marta says", "==="]
  scenarios.run(main, autostart: false, () => expect_game(5, typed, topics, printed))
}

test "run refuses a last worker's limit, and one of wrap keeps Marta quiet" with scenarios {
  typed = "lineup ada cleo\nlimit cleo paint\nrun\nlineup cleo ada\nlimit ada wrap\nrun\n"
  printed = """
    Limit: Cleo to paint

    Cleo is last in the lineup, so no toy could get past paint. Change the limit or the lineup.

    Limit: Ada to wrap

    Minutes spent
            making  inspecting  walking  waiting  tidying  waited most at
      Cleo     298           .       13      184        2           drill
      Ada      486           .       12        .        .               .

    === Day 2 of 7: -106 coins ===
    """
  topics: List<Text> = ["Limit", "Cleo is", "Minutes", "Marta says", "==="]
  scenarios.run(main, autostart: false, () => expect_game(3, typed, topics, printed))
}
