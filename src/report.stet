// The report on a day's work.
import ./advice
import ./layout { bench_heading, bench_row, columns, indented, or_dot, paragraphs }
import ./line { Activity, Fate, Post }
import ./orders { Delivery }
import ./queue { share_for }
import ./season { Day }
import ./shift { Shift }
import ./times { clock, to_minutes }
import ./workshop { Bench, Kind }

pub fn show_day(day: Day) -> Text {
  paragraphs([
    "--- Report on day {day.number}: the last toy came off at {clock(day.shift.last_toy_off)} ---",
    handoffs(day.shift),
    time_spent(day.shift),
    learning(day.shift),
    defects(day.shift),
    output(day.shift),
    purposes(day),
    accounts(day),
    remarks(day.shift),
  ])
}

fn handoffs(shift: Shift) -> Text {
  posts = shift.line.posts
  if posts.size == 1 {
    return "No handoffs: {posts[0].worker.person.title} worked alone."
  }

  var rows = [bench_heading() + ["total"]].list()
  for place in 1..posts.size {
    giver = posts[place - 1].worker.person
    made = shift.line.handoffs.filter(handoff => handoff.giver == giver)
    label = "{giver.title} > {posts[place].worker.person.title}"
    counts = bench_row(label, bench => or_dot(made.count(handoff => handoff.bench == bench)))
    rows.push(counts + ["{made.size}"])
  }

  "Handoffs, by where they happened\n" + columns(rows)
}

fn time_spent(shift: Shift) -> Text {
  sheet = shift.timesheet
  var rows: List<List<Text>> = [
    [""] + Activity.all.map(activity => activity.name) + ["waited most at"],
  ]
  for post in shift.line.posts {
    person = post.worker.person
    minutes = Activity.all.map(activity => or_dot(to_minutes(sheet.seconds_on(person, activity))))
    has_waited = to_minutes(sheet.seconds_on(person, :waiting)) > 0
    waited_most_at = if has_waited { sheet.bench_with_most_waiting(person).name } else { "." }
    rows.push([person.title] + minutes + [waited_most_at])
  }

  "Minutes spent\n" + columns(rows)
}

fn learning(shift: Shift) -> Text {
  rows = shift.line.posts.map(
    post => bench_row(post.worker.person.title, bench => progress(post, bench))
  )
  "Who learned what (pace this morning + gain, at the steps that they worked on)\n"
    + columns([bench_heading()] + rows)
}

fn progress(post: Post, bench: Bench) -> Text {
  if post.work_today(bench) == 0 { return "." }
  before = post.this_morning.pace(bench)
  "{before}+{post.worker.pace(bench) - before}"
}

fn defects(shift: Shift) -> Text {
  all = shift.line.finished.flat_map(done => done.toy.defects)
  if all.is_empty() { return "No defects at all!" }

  var rows = [bench_heading() + ["total"]].list()
  for post in shift.line.posts {
    own = all.filter(defect => defect.person == post.worker.person)
    counts = bench_row(
      post.worker.person.title,
      bench => or_dot(own.count(defect => defect.bench == bench)),
    )
    rows.push(counts + [or_dot(own.size)])
  }

  "Defects, by the step that caused them\n" + columns(rows)
}

fn output(shift: Shift) -> Text {
  var rows: List<List<Text>> = [["", "good", "scrapped", "returned"]]
  for kind in Kind.all {
    counts = Fate.all.map(fate => shift.count(kind, fate))
    if counts.sum() > 0 {
      rows.push([kind.plural()] + counts.map(count => or_dot(count)))
    }
  }

  "Toys\n" + columns(rows)
}

fn purposes(day: Day) -> Text {
  if day.shift.listed.is_empty() { return "" }

  var rows: List<List<Text>> = [["", "started", "short"]]
  for place, order in day.shift.listed {
    rows.push([
      "Order {order.number}, {order.customer}",
      or_dot(day.shift.started_for[place]),
      or_dot(share_for(order, day.shares).shortfall()),
    ])
  }

  rows.push(["The mix", or_dot(day.shift.started_for_mix), "."])
  "Toys started, by what they were for\n" + columns(rows)
}

fn accounts(day: Day) -> Text {
  var rows: List<List<Text>> =
    day.deliveries.map(delivery => [describe(delivery), "{delivery.payment()}"])
  rows.push(["Wages", "{-day.wages()}"])
  rows.push(["Wood", "{-day.wood()}"])
  if day.apologies() > 0 {
    rows.push(["Apologies for returned toys", "{-day.apologies()}"])
  }

  rows.push(["The day's profit", "{day.profit()}"])
  "Coins\n" + columns(rows)
}

fn remarks(shift: Shift) -> Text {
  lines = advice.remarks(shift)
  if lines.is_empty() { "" } else { "Marta says\n" + indented(lines) }
}

fn describe(delivery: Delivery) -> Text {
  order = delivery.order
  toys = order.kind.counted(order.count)
  if delivery.is_complete() {
    "{order.customer}: all {toys}, with the bonus"
  } else {
    "{order.customer}: {delivery.sent} of {toys}"
  }
}
