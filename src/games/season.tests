// Recorded games that last a whole season, with one for each verdict.
import ../helpers { Player, paragraph }

const closed = "The workshop has closed for the holiday. Look around, or quit."

// Runs the first six days, and checks how many coins there are after each.
fn Player.expect_six_days(edit self, coins: [Int; 6]) {
  for index, total in coins {
    expect paragraph(@say("run"), "===") == "=== Day {index + 2} of 7: {total} coins ==="
  }
}

test "a season of nothing but trains ends in debt, with no stars" {
  var player = Player.against_marta(3)
  player.type_lines(["lineup bo", "mix 1 trains"])
  player.expect_six_days([-171, -702, -1071, -1446, -1148, -915])
  last = player.say("run")
  expect last.ends_with("""
    === The season is over: -1447 coins, against Marta's 6761 ===

      You filled 2 of 14 orders, and 45 good toys went out.
      Left on the shelf: 37 trains

      [   ] Marta quietly takes back her keys.

    Type crew to see how far everyone has come, or quit.
    """)

  for line in ["run", "lineup ada", "mix 1 tops", "inspect wrap", "orders"] {
    expect player.say(line) == closed
  }

  expect player.say("plan") == """
    The plan
      Lineup: Bo (wages 110)
      Fill: none
      Mix: 1 train
      Inspect: none
    """
  expect last.starts_with(player.say("report") + "\n\n=== The season is over")
  expect player.say("card 1").starts_with("Job card for train #1,")
  expect player.say("quit") == "You lock up with -1447 coins. To play this season again: --seed 3"
}

test "a season with three workers earns one star, and the other two learn nothing" {
  var player = Player.against_marta(2)
  player.type_lines(["lineup effie cleo bo", "inspect wrap", "fill all"])
  player.expect_six_days([507, 1423, 2487, 3223, 3942, 4799])
  expect player.say("run").contains("""
    === The season is over: 5587 coins, against Marta's 6994 ===

      You filled 10 of 14 orders, and 448 good toys went out.
      Left on the shelf: nothing

      [*  ] Marta nods: the workshop will see another winter.
    """)
  expect paragraph(player.say("crew"), "Pace") == """
    Pace at each step (100 is standard)
             saw  carve  drill  sand  glue  paint  oil  wrap
      Ada     76     76     76    76    42     42   42    42
      Bo     106    108    102   116   154    215  215   195
      Cleo    82    157    157   158   148    115   77    75
      Dev     30     30     30    30    30     60   60    30
      Effie  134    132    122    82    60     60   60    60
    """
}

test "a season of Marta's own plan ties with her, for two stars" {
  var player = Player.against_marta(7)
  player.type_lines(["lineup dev ada effie cleo bo", "inspect wrap", "fill all"])
  player.expect_six_days([277, 1044, 1844, 3006, 3774, 4585])
  expect player.say("run").contains("""
    === The season is over: 5609 coins, against Marta's 5609 ===

      You filled 11 of 14 orders, and 430 good toys went out.
      Left on the shelf: nothing

      [** ] Marta counts the cash box twice, and looks a little worried.
    """)
  expect player.say("fill 3") == closed
}

test "one limit can beat Marta, for three stars, and none can be set after the season" {
  var player = Player.against_marta(7)
  player.type_lines(["lineup dev ada effie cleo bo", "fill all", "inspect wrap"])
  expect player.say("limit cleo paint") == "Limit: Cleo to paint"
  player.expect_six_days([277, 1038, 1838, 3000, 3792, 4748])
  last = player.say("run")
  expect paragraph(last, "===") == "=== The season is over: 5801 coins, against Marta's 5609 ==="
  expect paragraph(last, "  [") == "  [***] Marta hangs up her apron. The workshop is yours."

  expect player.say("limit ada saw") == closed and player.say("limit none") == closed
  expect player.say("limit ada")
    == "Give each worker and a bench, as in: limit bo sand (or: limit none)"
  expect player.say("plan").contains("\n  Limit: Cleo to paint\n")
}
