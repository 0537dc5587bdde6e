import random
import ./crew { hire }
import ./expected { squeezed }
import ./model { Choices, Diary }
import ./orders { draw_orders }
import ./plan { Fill, Limits, Lineup, Mix, Share, no_limits }
import ./workshop { Bench, Kind, kind_count }

type Move =
  | show(Screen)
  | lineup(Lineup)
  | limit(Limits)
  | fill(Fill)
  | mix(Mix)
  | inspect(List<Bench>)
  | card(Int)
  | watch(Int)
  | run

fn to_command(move: Move) -> Command {
  match move {
    :show(screen) => :show(screen)
    :lineup(lineup) => :lineup(lineup)
    :limit(limits) => :limit(limits)
    :fill(fill) => :fill(fill)
    :mix(mix) => :mix(mix)
    :inspect(benches) => :inspect(benches)
    :card(number) => :card(number)
    :watch(minute) => :watch(minute)
    :run => :run
  }
}

test "every command gets an answer, whatever the plan and the seed" (seed: Int, moves: List<Move>) {
  set_time_limit(120s)

  // Marta's season is left out, since it would take most of the time.
  var game = Game { seed, season: Season(seed), martas_coins: 3000 }
  for move in moves + [:run, :show(:defects), :card(1), :watch(0)] {
    answer = game.obey(to_command(move)) catch refusal { refusal.message }
    expect not answer.is_blank()
  }
}

test "there's nothing to look back at before the first shift" {
  var game = Game(1)
  expect game.answer(each("report", "defects", "card 1", "watch")) == "Run a shift first."
}

test "the last shift can still be studied after the season, but the plan is closed" {
  var game = Game(1), last = ""
  for _ in 0..7 { last = game.answer("run") else panic("run has an answer") }
  expect game.answer("report") is some(report) and last.starts_with(report)
  expect game.answer("card 999") is some(refusal)
    and refusal.starts_with("The last shift's toys are")
  for line in [
    "lineup bo", "limit bo saw", "limit none", "fill all", "fill none", "fill 99", "mix top",
    "inspect saw", "orders", "run",
  ] {
    expect game.answer(line) == "The workshop has closed for the holiday. Look around, or quit."
  }

  // A mistake in the list itself is pointed out first.
  expect game.answer("fill 9 9") == "The list names order 9 twice."
  expect game.answer("limit bo saw bo saw") == "Bo can't have two limits."
}

fn Game.say(edit self, line: Str) -> Text { @answer(line) else panic("the line isn't blank") }

test "only open orders can be listed, and each drops off once it has gone out" {
  var game = Game(1)
  expect game.say("fill 3 1 6") == "Fill: 3, 1, 6"
  expect game.say(each("fill 1 7", "fill 0", "fill -1")) == "The open orders are numbered 1 to 6."
  expect game.say("run").contains("Fill: 3, 6\n")
  expect game.say("fill 2") == "The open orders are numbered 3 to 8."
  expect game.say("run").contains("Fill: 6\n")
  expect game.say("run").contains("Fill: none\n")
  expect game.say("fill all") == "Fill: all" and game.say("run").contains("Fill: all\n")
}

test "changing the list doesn't change the last report" {
  var game = Game(1)
  _ = game.say("fill 4 2")
  _ = game.say("run")
  report = game.say("report")
  expect report.contains("Order 4, The Children's Ward")
  expect game.say(each("fill none", "fill all", "fill 5 4")).starts_with("Fill:")
  expect game.say("report") == report
}

test "limits stand from day to day, at work or at home, until they're all replaced" {
  var game = Game(1)
  _ = game.say("lineup bo ada")
  expect game.say("limit dev saw bo sand") == "Limit: Bo to sand, Dev to saw"
  expect game.say("run").contains("(wages 170)\n  Limit: Bo to sand, Dev to saw\n  Fill:")
  expect game.say("limit ada wrap") == "Limit: Ada to wrap"
  expect game.say("plan").contains("\n  Limit: Ada to wrap\n")
  expect game.say("limit none") == "Limit: none" and not game.say("plan").contains("Limit")
}

test "a shift isn't run while the last worker's limit would keep it from ending" {
  var game = Game { seed: 1, season: Season(1), martas_coins: 3000 }
  bench = each("saw", "oil")
  lines: List<Text> = ["limit bo {bench}", each("lineup bo", "lineup ada bo")]
  for line in each(lines, lines.reversed()) { _ = game.say(line) }
  expect game.say("run")
    == "Bo is last in the lineup, so no toy could get past {bench}. Change the limit or the lineup."
  expect game.say("report") == "Run a shift first."

  _ = game.say(each("limit none", "limit bo wrap", "lineup bo ada", "lineup ada"))
  expect game.say("run").starts_with("--- Report on day 1")
}

test "changing the limits doesn't change the last report" {
  var game = Game(1)
  (before, after) = each(("limit none", "limit bo sand"), ("limit bo sand", "limit none"))
  _ = game.say(before)
  _ = game.say("run")
  report = game.say("report")
  (_, some(remarks)) = report.cut_text("Marta says") else panic("toys came back")
  expect remarks.contains("waited") == (before == "limit none")
  expect game.say(after).starts_with("Limit:")
  expect game.say("report") == report
}

test "a player who copies Marta ties with her" {
  var game = Game(each(1..4))
  for line in ["lineup dev ada effie cleo bo", "inspect wrap", "fill all"] { _ = game.say(line) }
  for _ in 0..7 { _ = game.say("run") }
  expect game.season.coins() == game.martas_coins
}

test "the welcome and the help explain fill" {
  var game = Game(1)
  expect game.opening().contains("\nTo make toys for the orders, soonest first, type: fill all\n\n")
  expect game.say("help").contains(each("fill 3 1 4", "fill none", "too late to be replaced"))
}

test "the help explains limit" {
  var game = Game(1)
  expect game.say("help").contains(each("limit bo sand", "limit none", "free to reach wrap"))
}

const readme: [u8] = embed "../README.md"

test "the help and the README both give the rules that can cost coins, or the season" {
  var game = Game { seed: 1, season: Season(1), martas_coins: 3000 }
  page: Text = each(game.say("help"), readme.utf8_lossy())
  rule = each(
    "the one furthest along the lineup starts the toy",
    "the first may get little to do",
    "The mix can't be turned off",
    "left after day 7 are worth nothing",
    "The game isn't saved",
    "ends the season for good",
  )
  expect squeezed(page).join(" ").contains(rule)
}

test "the help speaks of everything that a day charges the player for" (
  seed: Int,
  choices: Choices,
) {
  set_time_limit(120s)
  var game = Game { seed, season: Season(seed), martas_coins: 3000 }
  game.type_in(choices.plan())
  (_, some(rest)) = game.say("run").cut_text("\nCoins\n") else panic("the report has the coins")
  (entries, _) = rest.cut_text("The day's profit")
  help = game.say("help").lower_ascii()
  for charge in squeezed(entries).filter(entry => entry.contains(" -")) {
    // The first letters are enough, so that "an apology" can stand for "Apologies".
    expect help.contains(" " + charge[..4].lower_ascii())
  }
}

fn Game.type_in(edit self, plan: Plan) {
  _ = @say("lineup " + plan.lineup.map(person => person.name).join(" "))
  limits = Person.all.filter_map(
    person => plan.limits[Int(person)].map(bench => "{person.name} {bench.name}")
  )
  _ = @say("limit " + if limits.is_empty() { "none" } else { limits.join(" ") })
  _ = @say(match plan.fill {
    :all => "fill all"
    :only([]) => "fill none"
    :only(numbers) => "fill " + numbers.map(number => "{number}").join(" ")
  })

  _ = @say("mix " + Kind.all.map(kind => "{plan.mix[Int(kind)]} {kind.name}").join(" "))
  benches = plan.inspections.map(bench => bench.name).join(" ")
  _ = @say("inspect " + if benches.is_empty() { "none" } else { benches })
}

test "a time that can't be watched isn't offered in the refusal" {
  // This shift ends on the stroke of the bell, so its last minute is 15:59.
  var game = Game(1)
  game.type_in(Plan { lineup: [:bo], mix: [2, 1, 0, 2], inspections: [:carve, :drill, :sand] })
  _ = game.say("run")
  expect game.say("watch 16:00").ends_with("from 08:00 to 15:59.")
}

test "a refusal's range has just the times, or the toys, that can be looked at" {
  // A lone worker whose toys are inspected early is often empty-handed at the bell.
  seed = each(0..40)
  var game = Game { seed, season: Season(seed), martas_coins: 3000 }
  game.type_in(Plan { lineup: [:bo], mix: [1, 0, 0, 0], inspections: [:saw] })
  _ = game.say("run")

  for verb, requests in Map.of_pairs([("watch", every_time()), ("card", toy_numbers())]) {
    refusal = game.say("{verb} {requests[0]}")
    shown = requests.filter(request => game.say("{verb} {request}") != refusal)
    expect refusal.ends_with(" {shown[0]} to {shown[shown.size - 1]}.")
  }
}

fn every_time() -> List<Text> {
  List.filled_by(24 * 60, minute => "{(minute / 60).zero_pad(2)}:{(minute % 60).zero_pad(2)}")
}

fn toy_numbers() -> List<Text> { List.filled_by(200, number => "{number}") }

// Types in and runs each plan, and compares what the game then prints with what the model saw.
fn expect_the_truth(seed: Int, plans: [Plan]) {
  var game = Game { seed, season: Season(seed), martas_coins: 3000 }
  var luck = random.new(seed), crew = hire(edit luck)
  orders = draw_orders(edit luck)
  var books = expected.Books {}
  for index, plan in plans {
    day = index + 1
    expect squeezed(game.say("orders")) == books.order_book(orders, day, game.plan.fill)
    game.type_in(plan)
    expect squeezed(game.say("orders")) == books.order_book(orders, day, plan.fill)
    printed = game.say("run")
    listed = model.listed_orders(orders, day, plan.fill)
    diary = model.work_a_shift(plan, listed, books.shelf, edit crew, edit luck)

    report = game.say("report")
    expect printed.starts_with(report)
    (tables, advice) = report.cut_text("Marta says")
    expect squeezed(tables)
      == expected.shift_report(diary, day) + books.settle(diary, orders, day, plan.fill)
    remarks = squeezed(advice else "")
    topics = expected.topics(diary)
    expect remarks.size == topics.size
    for nth, remark in remarks {
      expect remark.contains(topics[nth]) and expected.keeps_to_her_routine(remark)
      expect expected.is_true_remark(diary, remark) and expected.is_news(diary, remark)
    }

    expect printed.contains(": {books.coins} coins")
    expect squeezed(game.say("crew")).ends_with(expected.skills(crew))
    if day == 7 {
      expect books.totals().all(line => squeezed(printed).has(line))
    }

    expect squeezed(game.say("defects")) == expected.defects(diary)
    for number in 0..=diary.toys.size + 1 {
      expect squeezed(game.say("card {number}")) == expected.card(diary, number)
    }

    for minute in 0..diary.minutes.size by 30 {
      expect squeezed(game.say("watch {8 + minute / 60}:{minute % 60}"))[1..]
        == expected.replay(diary, minute)
    }
  }
}

test "what's printed about a shift is what happened, whatever the plans and the seed" (
  seed: Int,
  first: Choices,
  second: Choices,
) {
  set_time_limit(120s)
  expect_the_truth(seed, [first.plan(), second.plan(day: 2)])
}

test "the same goes for a whole season, with a new lineup and new inspections each day" {
  expect_the_truth(each(2, 3), [
    Plan { lineup: [:dev, :ada, :effie, :cleo, :bo], mix: [1, 1, 1, 1], inspections: [] },
    Plan { lineup: [:bo, :cleo, :effie, :ada, :dev], mix: [5, 0, 0, 1], inspections: [:saw] },
    Plan { lineup: [:effie, :bo], mix: [1, 0, 0, 0], inspections: [:drill, :glue] },
    Plan { lineup: [:ada], mix: [0, 0, 0, 1], inspections: [:wrap] },
    Plan { lineup: [:ada, :effie, :cleo, :bo], mix: [0, 3, 2, 0], inspections: Bench.all.list() },
    Plan { lineup: [:cleo, :dev, :bo], mix: [999, 1, 999, 1], inspections: [:carve, :oil] },
    Plan { lineup: [:dev, :effie, :cleo, :bo], mix: [1, 2, 3, 4], inspections: [:sand] },
  ])
}

test "the same goes for a whole season with a new list each day" {
  fills: List<Fill> = [
    :only([5, 6]),
    :only([8, 7, 6, 5, 4, 3]),
    :only([]),
    :all,
    :only([14, 9]),
    :only([13]),
    :all,
  ]
  lineup: Lineup = [:dev, :ada, :effie, :cleo, :bo]
  inspections: List<Bench> = if each(false, true) { [:carve, :oil] } else { [] }
  plans = fills.map(fill => Plan { lineup, fill, mix: [3, 1, 0, 1], inspections })
  expect_the_truth(each(1, 7), plans)
}

test "the same goes for a whole season with new limits each day" {
  week: List<Limits> = [
    [:saw, :carve, :drill, :sand, none],
    [:saw, :saw, :saw, :saw, :wrap],
    [:oil, :paint, :sand, :carve, none],  // Each is held back by the limit of the one ahead.
    [none, none, none, none, none],
    [:oil, :oil, :oil, :oil, none],
    [:wrap, :wrap, :wrap, :wrap, :wrap],
    [none, :sand, none, none, none],
  ]
  inspections: List<Bench> = if each(false, true) { [:saw, :sand, :oil] } else { [] }
  lineup: Lineup = [:ada, :bo, :cleo, :dev, :effie]
  expect_the_truth(4, week.map(limits => Plan { lineup, limits, mix: [2, 1, 1, 1], inspections }))
}

test "the same goes for any day with no limits, when Marta may speak of waiting" (
  seed: Int,
  choices: Choices,
) {
  set_time_limit(120s)
  expect_the_truth(seed, [Plan { ..choices.plan(), limits: no_limits }])
}

test "the same goes for a full line in order of speed, which makes one kind of toy" {
  var mix: [Share; kind_count] = [0; kind_count]
  mix[each(0..kind_count)] = 1
  plan = Plan { lineup: [:dev, :ada, :effie, :cleo, :bo], mix, inspections: [] }
  expect_the_truth(each(1, 6, 10), [plan])
}
