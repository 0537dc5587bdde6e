import ./plan { Lineup, Mix }
import ./workshop { Bench }

type Move =
  | show(Screen)
  | lineup(Lineup)
  | mix(Mix)
  | inspect(List<Bench>)
  | card(Int)
  | watch(Int)
  | run

fn to_command(move: Move) -> Command {
  match move {
    :show(screen) => :show(screen)
    :lineup(lineup) => :lineup(lineup)
    :mix(mix) => :mix(mix)
    :inspect(benches) => :inspect(benches)
    :card(number) => :card(number)
    :watch(minute) => :watch(minute)
    :run => :run
  }
}

test "every command gets an answer, whatever the plan and the seed" (seed: Int, moves: List<Move>) {
  set_time_limit(120s)

  // Marta's season is left out, since it would take most of the time.
  var game = Game { seed, season: Season(seed), martas_coins: 3000 }
  for move in moves + [:run, :show(:defects), :card(1), :watch(0)] {
    answer = game.obey(to_command(move)) catch refusal { refusal.message }
    expect not answer.is_blank()
  }
}

test "there's nothing to look back at before the first shift" {
  var game = Game(1)
  expect game.answer(each("report", "defects", "card 1", "watch")) == "Run a shift first."
}

test "the last shift can still be studied after the season, but the plan is closed" {
  var game = Game(1), last = ""
  for _ in 0..7 { last = game.answer("run") else panic("run has an answer") }
  expect game.answer("report") is some(report) and last.starts_with(report)
  expect game.answer("card 999") is some(refusal)
    and refusal.starts_with("The last shift's toys are")
  for line in ["lineup bo", "mix top", "inspect saw", "orders", "run"] {
    expect game.answer(line) == "The workshop has closed for the holiday. Look around, or quit."
  }
}
