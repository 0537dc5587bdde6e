// What the player reads while planning a shift.
import ./crew { Person, Worker }
import ./layout { bench_heading, bench_row, columns, indented, or_dot, paragraphs }
import ./orders { day_count }
import ./plan { Change, Plan, no_limits }
import ./rival { judge }
import ./season { Season, apology_for }
import ./toy { seconds_to_inspect }
import ./workshop { Bench, Kind }

pub fn welcome(seed: Int, martas_coins: Int) -> Text {
  """
    THE WOODEN TOY LINE (seed {seed})

    The holiday is {day_count} days away. You have eight benches, five workers and a pile
    of orders. Each worker carries a toy from bench to bench. Whoever finishes one
    walks back and takes over the previous worker's toy, and that worker does the
    same, until the first one starts afresh at the saw. Nobody may overtake, and
    people only get better at the steps that they end up doing.

    Marta, who ran the place last year, would clear {martas_coins} coins. Can you beat her?
    Set the lineup, the mix and where to inspect, then run. Type help to see how.
    To make toys for the orders, soonest first, type: fill all
    """
}

pub fn help() -> Text {
  """
    Plan the shift (the plan stands until you change it, and names can be shortened)
      lineup dev ada cleo   who works, from the saw end; the rest stay home unpaid
      limit bo sand         the furthest bench for each worker that you name, or: limit none
      fill 3 1 4            the orders to work on, most important first, or: fill all, fill none
      mix 3 tops 1 train    which toys to start when no listed order is short, in proportion
      inspect sand wrap     check each toy after these steps, or: inspect none
      run                   work the shift, and send out the day's orders

    Look around
      plan, orders, crew, toys, help, quit

    Look back at the last shift
      report                handoffs, waiting, learning, defects and coins
      defects               each defect, and the step that caused it
      card 12               who did what to toy 12
      watch 10:30           half an hour of the line, minute by minute

    When several empty-handed workers are at the saw, the one furthest along the lineup
    starts the toy. So the first may get little to do, and is still paid full wages.

    At their limit, a worker does the step and any inspection, and then waits with the
    toy until it's taken over. Nobody takes over from the last worker, who has to be
    free to reach wrap. New limits replace all the old ones: limit bo sand dev saw

    An inspection takes {seconds_to_inspect} seconds, finds every defect made so far, and scraps the
    toy if it has any. A faulty toy that gets out comes back, and costs an apology.

    Toys go to the listed orders first, and then to the others by number, so tonight's
    order can go short for a later one that's ahead of it. Each toy is started for the
    first listed order that's short. A scrapped toy is replaced until the bell, but
    returned toys come back in the evening, too late to be replaced.

    The mix can't be turned off: whenever no listed order is short, toys are started for
    it until the bell. You pay for the wood of every toy that's started. Spare toys stay
    on the shelf for later orders, but any left after day {day_count} are worth nothing.

    The game isn't saved, so quit, or the end of input, ends the season for good.
    """
}

pub fn morning(season: Season, plan: Plan) -> Text {
  paragraphs([
    "=== Day {season.today()} of {day_count}: {season.coins()} coins ===",
    show_orders(season, plan),
    show_plan(plan),
  ])
}

pub fn ending(season: Season, martas_coins: Int) -> Text {
  deliveries = season.days.flat_map(day => day.deliveries)
  filled = deliveries.count(delivery => delivery.is_complete())
  sent = deliveries.sum(delivery => delivery.sent)
  verdict = judge(season.coins(), martas_coins)
  """
    === The season is over: {season.coins()} coins, against Marta's {martas_coins} ===

      You filled {filled} of {deliveries.size} orders, and {sent.with_noun("good toy", "good toys")} went out.
      Left on the shelf: {shelf_contents(season)}

      {verdict.stars} {verdict.words}

    Type crew to see how far everyone has come, or quit.
    """
}

pub fn show_plan(plan: Plan) -> Text {
  var lines: List<Text> = [lineup_line(plan)]
  if plan.limits != no_limits { lines.push(limit_line(plan)) }
  "The plan\n" + indented(lines + [fill_line(plan), mix_line(plan), inspections_line(plan)])
}

// Returns the line of the plan that `change` has just set.
pub fn confirmation(plan: Plan, change: Change) -> Text {
  match change {
    :lineup(_) => lineup_line(plan)
    :limit(_) => limit_line(plan)
    :fill(_) => fill_line(plan)
    :mix(_) => mix_line(plan)
    :inspect(_) => inspections_line(plan)
  }
}

fn lineup_line(plan: Plan) -> Text {
  names = plan.lineup.map(person => "{person.title}").join(" > ")
  "Lineup: {names} (wages {plan.lineup.sum(person => person.wage)})"
}

fn limit_line(plan: Plan) -> Text {
  limits = Person.all.filter_map(
    person => plan.limits[Int(person)].map(bench => "{person.title} to {bench.name}")
  )
  if limits.is_empty() { return "Limit: none" }
  "Limit: " + limits.sorted().join(", ")
}

fn fill_line(plan: Plan) -> Text {
  :only(numbers) = plan.fill else return "Fill: all"
  if numbers.is_empty() { return "Fill: none" }
  "Fill: " + numbers.map(number => "{number}").join(", ")
}

fn mix_line(plan: Plan) -> Text {
  kinds = Kind.all.filter(kind => plan.mix[Int(kind)] > 0)
  "Mix: " + kinds.map(kind => kind.counted(plan.mix[Int(kind)])).join(", ")
}

fn inspections_line(plan: Plan) -> Text {
  if plan.inspections.is_empty() { return "Inspect: none" }
  "Inspect: after " + plan.inspections.map(bench => "{bench.name}").join(", ")
}

pub fn show_orders(season: Season, plan: Plan) -> Text {
  var rows: List<List<Text>> = [["#", "due", "for", "order", "to make", "pays", "bonus"]]
  for (order, to_make) in season.backlog(plan.fill) {
    rows.push([
      "{order.number}",
      if order.due == season.today() { "tonight" } else { "day {order.due}" },
      order.customer,
      order.kind.counted(order.count),
      or_dot(to_make),
      "{order.count * order.kind.price}",
      "{order.bonus}",
    ])
  }

  "Orders (paid by the toy, and the bonus is for a whole order on its day)\n"
    + columns(rows, text_columns: 4)
    + "\n  On the shelf: {shelf_contents(season)}"
}

fn shelf_contents(season: Season) -> Text {
  kinds = Kind.all.filter(kind => season.shelf.count(kind) > 0)
  if kinds.is_empty() { return "nothing" }
  kinds.map(kind => kind.counted(season.shelf.count(kind))).join(", ")
}

pub fn show_crew(crew: [Worker]) -> Text {
  var people = List<List<Text>>()
  var paces = [bench_heading()].list()
  var risks = [bench_heading()].list()
  for worker in crew {
    person = worker.person
    people.push([person.title, person.about, "{person.wage} a shift"])
    paces.push(bench_row(person.title, bench => "{worker.pace(bench)}"))
    risks.push(bench_row(person.title, bench => (F64(worker.slip_risk(bench)) / 100.0).to_fixed(1)))
  }

  paragraphs([
    "The crew\n" + columns(people, text_columns: 2),
    "Pace at each step (100 is standard)\n" + columns(paces),
    "Slips in 1,000 minutes' worth of work\n" + columns(risks),
  ])
}

pub fn show_toys() -> Text {
  var rows = [bench_heading() + ["total"]].list()
  var costs: List<List<Text>> = [["", "price", "wood", "apology"]]
  for kind in Kind.all {
    minutes = bench_row(kind.name, (bench: Bench) => or_dot(kind.minutes[Int(bench)]))
    rows.push(minutes + ["{kind.total_minutes()}"])
    costs.push([kind.name, "{kind.price}", "{kind.wood}", "{apology_for(kind)}"])
  }

  paragraphs([
    "Minutes at each step, at a pace of 100 (a shift is 480)\n" + columns(rows),
    "Coins for each toy\n" + columns(costs),
  ])
}
