// Types plans into the game, and compares all that it prints with what happens in the model.
import random
import ./crew { hire }
import ./expected { Books, squeezed }
import ./helpers { Player }
import ./model { Choices, Diary }
import ./orders { draw_orders }
import ./plan { Fill, Limits, Lineup, Plan, Weight, no_limits }
import ./workshop { Bench, kind_count }

// Runs each plan for a day, in both the game and the model.
fn expect_game_matches_model(seed: Int, plans: [Plan]) {
  var player = Player(seed), books = Books {}, standing_fill: Fill = :only([])
  var luck = random.new(seed), crew = hire(edit luck)
  orders = draw_orders(edit luck)
  for index, plan in plans {
    day = index + 1
    expect squeezed(player.say("orders")) == books.order_book(orders, day, standing_fill)
    player.type_plan(plan)
    expect squeezed(player.say("orders")) == books.order_book(orders, day, plan.fill)

    printed = player.say("run")
    listed = model.listed_orders(orders, day, plan.fill)
    diary = model.work_a_shift(plan, listed, books.shelf, edit crew, edit luck)
    standing_fill = model.fill_after(orders, day, plan.fill)

    report = player.say("report")
    expect printed.starts_with(report)
    accounts = books.settle(diary, orders, day, plan.fill)
    expect squeezed(report)
      == expected.shift_report(diary, day) + accounts + expected.remarks(diary)
    expect printed.contains(": {books.coins} coins")
    expect squeezed(player.say("crew")).ends_with(expected.skills(crew))
    if day == 7 {
      expect books.totals().all(line => squeezed(printed).has(line))
    }

    expect_looking_back_matches(edit player, diary)
  }
}

// Compares the defects, every job card and the whole replay.
fn expect_looking_back_matches(edit player: Player, diary: Diary) {
  expect squeezed(player.say("defects")) == expected.defects(diary)
  for number in 0..=diary.toys.size + 1 {
    expect squeezed(player.say("card {number}")) == expected.card(diary, number)
  }

  for minute in 0..diary.minutes.size by 30 {
    expect squeezed(player.say("watch {8 + minute / 60}:{minute % 60}"))[1..]
      == expected.replay(diary, minute)
  }
}

test "any two days are printed as they went in the model" (
  seed: Int,
  first: Choices,
  second: Choices,
) {
  set_time_limit(120s)
  expect_game_matches_model(seed, [first.plan(), second.plan(day: 2)])
}

test "a season with a new lineup and new inspections each day is printed as in the model" {
  expect_game_matches_model(each(2, 3), [
    Plan { lineup: [:dev, :ada, :effie, :cleo, :bo], mix: [1, 1, 1, 1], inspections: [] },
    Plan { lineup: [:bo, :cleo, :effie, :ada, :dev], mix: [5, 0, 0, 1], inspections: [:saw] },
    Plan { lineup: [:effie, :bo], mix: [1, 0, 0, 0], inspections: [:drill, :glue] },
    Plan { lineup: [:ada], mix: [0, 0, 0, 1], inspections: [:wrap] },
    Plan { lineup: [:ada, :effie, :cleo, :bo], mix: [0, 3, 2, 0], inspections: Bench.all.list() },
    Plan { lineup: [:cleo, :dev, :bo], mix: [999, 1, 999, 1], inspections: [:carve, :oil] },
    Plan { lineup: [:dev, :effie, :cleo, :bo], mix: [1, 2, 3, 4], inspections: [:sand] },
  ])
}

test "a season with a new list each day is printed as in the model" {
  fills: List<Fill> = [
    :only([5, 6]),
    :only([8, 7, 6, 5, 4, 3]),
    :only([]),
    :all,
    :only([14, 9]),
    :only([13]),
    :all,
  ]
  lineup: Lineup = [:dev, :ada, :effie, :cleo, :bo]
  inspections: List<Bench> = if each(false, true) { [:carve, :oil] } else { [] }
  plans = fills.map(fill => Plan { lineup, fill, mix: [3, 1, 0, 1], inspections })
  expect_game_matches_model(each(1, 7), plans)
}

test "a season with new limits each day is printed as in the model" {
  week: List<Limits> = [
    [:saw, :carve, :drill, :sand, none],
    [:saw, :saw, :saw, :saw, :wrap],
    [:oil, :paint, :sand, :carve, none],  // Each is held back by the limit of the one ahead.
    [none, none, none, none, none],
    [:oil, :oil, :oil, :oil, none],
    [:wrap, :wrap, :wrap, :wrap, :wrap],
    [none, :sand, none, none, none],
  ]
  inspections: List<Bench> = if each(false, true) { [:saw, :sand, :oil] } else { [] }
  lineup: Lineup = [:ada, :bo, :cleo, :dev, :effie]
  expect_game_matches_model(4, week.map(limits => Plan {
    lineup,
    limits,
    mix: [2, 1, 1, 1],
    inspections,
  }))
}

test "any day with no limits, when Marta may speak of waiting, is printed as in the model" (
  seed: Int,
  choices: Choices,
) {
  set_time_limit(120s)
  expect_game_matches_model(seed, [Plan { ..choices.plan(), limits: no_limits }])
}

test "a full line in order of speed that makes one kind of toy is printed as in the model" {
  var mix: [Weight; kind_count] = [0; kind_count]
  mix[each(0..kind_count)] = 1
  plan = Plan { lineup: [:dev, :ada, :effie, :cleo, :bo], mix, inspections: [] }
  expect_game_matches_model(each(1, 6, 10), [plan])
}
