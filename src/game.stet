// Answers each line that the player types. Nothing here uses a port.
import ./commands { Command, Refusal, Screen }
import ./crew { Person }
import ./layout { paragraphs }
import ./plan { Change, Plan, opening_mix }
import ./replay
import ./report
import ./rival
import ./screens
import ./season { Day, Season }
import ./times { clock }
import ./tracing

pub type Game {
  seed: Int,
  season: Season,
  martas_coins: Int,
  plan: Plan = Plan { lineup: Person.all.list(), mix: opening_mix, inspections: [] },
  pub readonly has_quit: Bool = false,
}

pub fn Game.new(seed: Int) -> Game {
  claim terminates  // This plays the whole of Marta's season.

  Game { seed, season: Season(seed), martas_coins: rival.martas_coins(seed) }
}

pub fn Game.opening(self) -> Text {
  paragraphs([screens.welcome(@seed, @martas_coins), screens.show_crew(@season.crew), @status()])
}

// Returns the lines to print, or none for a blank line.
pub fn Game.answer(edit self, line: Str) -> Text? {
  // No line can hang the game.
  claim terminates

  command = commands.parse(line) catch refusal { return refusal.message }
  @obey(try command) catch refusal { refusal.message }
}

fn Game.obey(edit self, command: Command) -> Text {
  // A command that's refused changes nothing.
  claim if fails { identical(self, old self) }

  // Nothing but a shift changes anyone's skill, the shelf or the cash box.
  claim if command is not :run { identical(@season, old @season) }

  // While the workshop is open, a shift is only refused if the last worker has to stop before wrap.
  claim if command is :run and not (old @season).is_over() {
    plan = old @plan
    fails
      == (plan.lineup.last() is some(last)
        and plan.limits[Int(last)] is some(limit)
        and limit != :wrap)
  }

  match command {
    :show(screen) => @show(screen)
    :change(change) => @change_plan(change)
    :card(number) => {
      @check_toy(number)
      tracing.show_card(@last_day().shift, number)
    }
    :watch(minute) => {
      @check_minute(minute)
      replay.show_replay(@last_day().shift, minute)
    }
    :run => @run_shift()
    :quit => {
      @has_quit = true
      "You lock up with {@season.coins()} coins. To play this season again: --seed {@seed}"
    }
  }
}

fn Game.show(self, screen: Screen) -> Text {
  match screen {
    :help => screens.help()
    :plan => screens.show_plan(@plan)
    :orders => {
      @check_open()
      screens.show_orders(@season, @plan)
    }
    :crew => screens.show_crew(@season.crew)
    :toys => screens.show_toys()
    :report => report.show_day(@last_day())
    :defects => tracing.show_defects(@last_day().shift)
  }
}

fn Game.change_plan(edit self, change: Change) -> Text {
  @check_open()
  if change is :fill(:only(numbers)) { @check_orders(numbers) }
  @plan.apply(change)
  screens.confirmation(@plan, change)
}

fn Game.run_shift(edit self) -> Text {
  @check_open()
  @check_way_out()
  @season.work_a_day(@plan)
  @drop_sent_orders()
  paragraphs([report.show_day(@season.days[@season.days.size - 1]), @status()])
}

// An order drops off the list once it has gone out, whole or not, and the rest keep their order.
fn Game.drop_sent_orders(edit self) {
  if @plan.fill is :only(numbers) {
    @plan.fill = :only(numbers.filter(number => @season.is_open(number)))
  }
}

fn Game.last_day(self) -> read Day {
  @season.days.last() else fail Refusal { message: "Run a shift first." }
}

fn Game.status(self) -> Text {
  if @season.is_over() {
    screens.ending(@season, @martas_coins)
  } else {
    screens.morning(@season, @plan)
  }
}

fn Game.check_open(self) {
  if @season.is_over() {
    fail Refusal { message: "The workshop has closed for the holiday. Look around, or quit." }
  }
}

// A shift only ends once its toys are off the line.
fn Game.check_way_out(self) {
  bench = @plan.dead_end() else return
  last = @plan.last_worker().title
  fail Refusal {
    message: "{last} is last in the lineup, so no toy could get past {bench.name}. Change the limit or the lineup.",
  }
}

fn Game.check_orders(self, numbers: [Int]) {
  if numbers.all(number => @season.is_open(number)) { return }
  open = @season.open_orders()
  fail Refusal {
    message: "The open orders are numbered {open[0].number} to {open[open.size - 1].number}.",
  }
}

fn Game.check_toy(self, number: Int) {
  started = @last_day().shift.line.started
  if 1 <= number <= started { return }
  fail Refusal { message: "The last shift's toys are numbered 1 to {started}." }
}

fn Game.check_minute(self, minute: Int) {
  last_minute = @last_day().shift.timesheet.snapshots.size - 1
  if 0 <= minute <= last_minute { return }
  fail Refusal {
    message: "You can watch the last shift from {clock(0)} to {clock(60 * last_minute)}.",
  }
}
