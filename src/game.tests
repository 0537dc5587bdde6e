// What each command does to the game, and when it's refused.
import ./helpers { Player }

// Returns a game in which Marta's score is made up, since playing her season would take most of a
// test's time. It's here, and not in helpers.tests, because it sets private fields.
pub fn quick_game(seed: Int) -> Game { Game { seed, season: Season(seed), martas_coins: 3000 } }

fn opening_plan_with(limit_line: Str) -> Text {
  """
    The plan
      Lineup: Ada > Bo > Cleo > Dev > Effie (wages 350)
      {limit_line}
      Fill: none
      Mix: 1 top, 1 boat, 1 horse, 1 train
      Inspect: none
    """
}

test "every command gets an answer, whatever the plan and the seed" (
  seed: Int,
  changes: List<Change>,
  typed: List<Command>,
) {
  set_time_limit(120s)

  var game = quick_game(seed)
  planning = changes.map(change => Command.change(change))
  for command in planning + typed + [:run, :show(:defects), :card(1), :watch(0)] {
    answer = game.obey(command) catch refusal { refusal.message }
    expect not answer.is_blank()
  }
}

test "there's nothing to look back at before the first shift" {
  var player = Player(1)
  expect player.say(each("report", "defects", "card 1", "watch")) == "Run a shift first."
}

test "the last shift can still be studied after the season, but the plan is closed" {
  var player = Player(1), last = ""
  for _ in 0..7 { last = player.say("run") }
  expect last.starts_with(player.say("report"))
  expect player.say("card 999").starts_with("The last shift's toys are")
  for line in [
    "lineup bo", "limit bo saw", "limit none", "fill all", "fill none", "fill 99", "mix top",
    "inspect saw", "orders", "run",
  ] {
    expect player.say(line) == "The workshop has closed for the holiday. Look around, or quit."
  }

  // A mistake in the list itself is pointed out first.
  expect player.say("fill 9 9") == "The list names order 9 twice."
  expect player.say("limit bo saw bo saw") == "Bo can't have two limits."
}

test "the lineup, the mix and the inspections are confirmed, and a mistake leaves them alone" {
  var player = Player(2)
  expect player.say("LINEUP e, C b") == "Lineup: Effie > Cleo > Bo (wages 260)"
  expect player.game.answer("") is none and player.game.answer(" , ") is none
  expect player.say("mix ho 3 to 0 b") == "Mix: 3 tops, 1 horse"
  expect player.say("inspect w san wrap") == "Inspect: after sand, wrap"

  // commands.tests has the words of these refusals.
  for mistake in [
    "dance", "run 3", "lineup", "lineup ada bo a", "mix 0 tops", "mix tops 2", "mix 1000 tops",
    "mix 2 t", "mix 1 top 2 tops", "mix none", "inspect",
  ] {
    expect commands.parse(mistake) fails Refusal { .. }
    _ = player.say(mistake)
  }

  expect player.say("plan") == """
    The plan
      Lineup: Effie > Cleo > Bo (wages 260)
      Fill: none
      Mix: 3 tops, 1 horse
      Inspect: after sand, wrap
    """
  expect player.say("inspect none") == "Inspect: none"
}

test "a list is confirmed or refused, and a refusal leaves it alone" {
  var player = Player(1)
  expect player.say("fill 3, 1 4") == "Fill: 3, 1, 4"
  plan = player.say("plan")
  expect plan == """
    The plan
      Lineup: Ada > Bo > Cleo > Dev > Effie (wages 350)
      Fill: 3, 1, 4
      Mix: 1 top, 1 boat, 1 horse, 1 train
      Inspect: none
    """

  usage = "Give the orders' numbers, as in: fill 3 1 (or: fill all, fill none)"
  for line in ["fill", "fill tops", "fill all 2"] { expect player.say(line) == usage }
  expect player.say("fill 9 2 9") == "The list names order 9 twice."
  expect player.say("fill 1 7") == "The open orders are numbered 1 to 6."
  expect player.say("fill 0") == "The open orders are numbered 1 to 6."
  expect player.say("plan") == plan

  expect player.say("FILL ALL") == "Fill: all"
  expect player.say("fill none") == "Fill: none"
}

test "only open orders can be listed, and each drops off once it has gone out" {
  var player = Player(1)
  expect player.say("fill 3 1 6") == "Fill: 3, 1, 6"
  expect player.say(each("fill 1 7", "fill 0", "fill -1")) == "The open orders are numbered 1 to 6."
  expect player.say("run").contains("Fill: 3, 6\n")
  expect player.say("fill 2") == "The open orders are numbered 3 to 8."
  expect player.say("run").contains("Fill: 6\n")
  expect player.say("run").contains("Fill: none\n")
  expect player.say("fill all") == "Fill: all" and player.say("run").contains("Fill: all\n")
}

test "changing the list doesn't change the last report" {
  var player = Player(1)
  player.type_lines(["fill 4 2", "run"])
  report = player.say("report")
  expect report.contains("Order 4, The Children's Ward")
  expect player.say(each("fill none", "fill all", "fill 5 4")).starts_with("Fill:")
  expect player.say("report") == report
}

test "limits are confirmed in alphabetical order, and replace the old ones" {
  var player = Player(2)
  expect player.say("limit dev saw bo sand") == "Limit: Bo to sand, Dev to saw"
  expect player.say("plan") == opening_plan_with("Limit: Bo to sand, Dev to saw")
  expect player.say("LIMIT C, gl") == "Limit: Cleo to glue"
  expect player.say("plan") == opening_plan_with("Limit: Cleo to glue")
  expect player.say("limit none") == "Limit: none"
  expect player.say("plan") == """
    The plan
      Lineup: Ada > Bo > Cleo > Dev > Effie (wages 350)
      Fill: none
      Mix: 1 top, 1 boat, 1 horse, 1 train
      Inspect: none
    """
}

test "a mistake in a limit is explained, and leaves the old ones alone" {
  var player = Player(3)
  expect player.say("limit bo glue") == "Limit: Bo to glue"

  usage = "Give each worker and a bench, as in: limit bo sand (or: limit none)"
  workers = "Choose from ada, bo, cleo, dev, effie."
  benches = "Choose from saw, carve, drill, sand, glue, paint, oil, wrap."
  for line in ["limit", "limit bo", "limit zed sand dev"] { expect player.say(line) == usage }
  expect player.say("limit zed sand") == "There's no worker \"zed\". {workers}"
  expect player.say("limit none sand") == "There's no worker \"none\". {workers}"
  expect player.say("limit bo lathe") == "There's no bench \"lathe\". {benches}"
  expect player.say("limit bo sa") == "\"sa\" could be saw or sand."
  expect player.say("limit bo sand b lathe") == "Bo can't have two limits."
  expect player.say("limit bo lathe bo sand") == "There's no bench \"lathe\". {benches}"
  expect player.say("plan") == opening_plan_with("Limit: Bo to glue")
}

test "limits stand from day to day, at work or at home, until they're all replaced" {
  var player = Player(1)
  _ = player.say("lineup bo ada")
  expect player.say("limit dev saw bo sand") == "Limit: Bo to sand, Dev to saw"
  expect player.say("run").contains("(wages 170)\n  Limit: Bo to sand, Dev to saw\n  Fill:")
  expect player.say("limit ada wrap") == "Limit: Ada to wrap"
  expect player.say("plan").contains("\n  Limit: Ada to wrap\n")
  expect player.say("limit none") == "Limit: none" and not player.say("plan").contains("Limit")
}

test "a shift isn't run while the last worker's limit would keep it from ending" {
  var player = Player(1)
  bench = each("saw", "oil")
  lines: List<Text> = ["limit bo {bench}", each("lineup bo", "lineup ada bo")]
  player.type_lines(each(lines, lines.reversed()))
  expect player.say("run")
    == "Bo is last in the lineup, so no toy could get past {bench}. Change the limit or the lineup."
  expect player.say("report") == "Run a shift first."

  _ = player.say(each("limit none", "limit bo wrap", "lineup bo ada", "lineup ada"))
  expect player.say("run").starts_with("--- Report on day 1")
}

test "changing the limits doesn't change the last report" {
  var player = Player(1)
  (before, after) = each(("limit none", "limit bo sand"), ("limit bo sand", "limit none"))
  player.type_lines([before, "run"])
  report = player.say("report")
  (_, some(remarks)) = report.cut_text("Marta says") else panic("toys came back")
  expect remarks.contains("waited") == (before == "limit none")
  expect player.say(after).starts_with("Limit:")
  expect player.say("report") == report
}

test "a player who copies Marta ties with her" {
  var player = Player.against_marta(each(1..4))
  player.type_lines(["lineup dev ada effie cleo bo", "inspect wrap", "fill all"])
  for _ in 0..7 { _ = player.say("run") }
  expect player.game.season.coins() == player.game.martas_coins
}

test "a time that can't be watched isn't offered in the refusal" {
  // This shift ends on the stroke of the bell, so its last minute is 15:59.
  var player = Player(1)
  player.type_plan(Plan { lineup: [:bo], mix: [2, 1, 0, 2], inspections: [:carve, :drill, :sand] })
  _ = player.say("run")
  expect player.say("watch 16:00").ends_with("from 08:00 to 15:59.")
}

test "a refusal's range has just the times, or the toys, that can be looked at" {
  // A lone worker whose toys are inspected early is often empty-handed at the bell.
  seed = each(0..40)
  var player = Player(seed)
  player.type_plan(Plan { lineup: [:bo], mix: [1, 0, 0, 0], inspections: [:saw] })
  _ = player.say("run")

  for verb, requests in Map.of_pairs([("watch", every_time()), ("card", toy_numbers())]) {
    refusal = player.say("{verb} {requests[0]}")
    shown = requests.filter(request => player.say("{verb} {request}") != refusal)
    expect refusal.ends_with(" {shown[0]} to {shown[shown.size - 1]}.")
  }
}

fn every_time() -> List<Text> {
  List.filled_by(24 * 60, minute => "{(minute / 60).zero_pad(2)}:{(minute % 60).zero_pad(2)}")
}

fn toy_numbers() -> List<Text> { List.filled_by(200, number => "{number}") }
