// What the game should print about a shift, worked out from the model's diary. Spacing is left to
// the tests that hold whole screens.
import ./crew { Worker }
import ./model { Diary, Event, Glimpse, Hand, Piece, lacking, open_orders, queued_orders }
import ./orders { Order }
import ./plan { Fill }
import ./workshop { Bench, Kind }

const benches = "saw carve drill sand glue paint oil wrap"

// Returns the lines that aren't blank, with one space between words.
pub fn squeezed(text: Str) -> List<Text> {
  text.lines().filter(line => not line.is_blank()).map(line => line.words().list().join(" "))
}

fn time_of(second: Int) -> Text {
  "{(8 + second / 3600).zero_pad(2)}:{(second / 60 % 60).zero_pad(2)}"
}

fn cell(number: Int) -> Text {
  if number == 0 { "." } else { "{number}" }
}

fn by_bench(text_for: fn(Bench) -> Text) -> Text { Bench.all.map(text_for).join(" ") }

fn Hand.title(self) -> Text { @worker.person.title }

fn blame(slip: Event) -> Text {
  "{slip.person.title} left {slip.bench.defect} at {slip.bench.name}"
}

fn outcome(toy: Piece) -> Text {
  (_, bench) = toy.came_off else panic("the line is cleared")
  match toy.outcome {
    "good" => "a good toy"
    "scrapped" => "scrapped after {bench.name}"
    else => "returned"
  }
}

pub fn defects(diary: Diary) -> List<Text> {
  var lines = List<Text>()
  for index, toy in diary.toys {
    for slip in toy.slips() {
      lines.push("{toy.kind.name} #{index + 1} {time_of(slip.second)} {blame(slip)} {outcome(toy)}")
    }
  }

  if lines.is_empty() { return ["No toy had a defect."] }
  ["Defects (for one toy's story, type card and its number)"] + lines
}

pub fn card(diary: Diary, number: Int) -> List<Text> {
  toy = diary.toys.get(number - 1)
    else return ["The last shift's toys are numbered 1 to {diary.toys.size}."]
  var lines: List<Text> = [
    "Job card for {toy.kind.name} #{number}, in minutes' worth of work",
    benches,
  ]
  for hand in diary.hands {
    minutes = by_bench(bench => match toy.work.get((hand.worker.person, bench)) {
      some(work) => (F64(work) / 6000.0).to_fixed(2)
      none => "."
    })

    if minutes != by_bench(_ => ".") { lines.push("{hand.title()} {minutes}") }
  }

  lines
    + toy.events.map(event => "{time_of(event.second)} {told(event, toy)}")
    + ["Outcome: {outcome(toy)}"]
}

fn told(event: Event, toy: Piece) -> Text {
  :takeover(giver, done) = event.what else return blame(event)
  minutes = Int(toy.kind.minutes[Int(event.bench)])
  progress = if minutes == 0 { "on the way past" } else { "{done / (60 * minutes)}% done" }
  "{event.person.title} took over from {giver.title} at {event.bench.name}, {progress}"
}

// All of the report that doesn't depend on the shelf.
pub fn shift_report(diary: Diary, day: Int) -> List<Text> {
  last_off = diary.toys.filter_map(toy => toy.came_off?.0).max() else panic("a toy was made")
  ["--- Report on day {day}: the last toy came off at {time_of(last_off + 1)} ---"]
    + handoff_table(diary)
    + time_table(diary)
    + learning_table(diary)
    + defect_table(diary)
    + toy_table(diary)
}

fn handoff_table(diary: Diary) -> List<Text> {
  if diary.hands is [only] { return ["No handoffs: {only.title()} worked alone."] }

  takeovers = diary.toys.flat_map(toy => toy.events.filter(event => event.what is not :slip))
  var lines: List<Text> = ["Handoffs, by where they happened", "{benches} total"]
  for place in 1..diary.hands.size {
    taker = diary.hands[place]
    total = takeovers.count(event => event.person == taker.worker.person)
    lines.push(
      "{diary.hands[place - 1].title()} > {taker.title()} {tally(takeovers, taker)} {total}"
    )
  }

  lines
}

fn time_table(diary: Diary) -> List<Text> {
  activities: List<Text> = ["making", "inspecting", "walking", "waiting", "tidying"]
  var lines: List<Text> = ["Minutes spent", "{activities.join(" ")} waited most at"]
  for hand in diary.hands {
    minutes = activities.map(doing => (seconds_by_bench(diary, hand, doing).sum() + 30) / 60)
    waits = seconds_by_bench(diary, hand, "waiting")
    worst = waits.find_max_by(seconds => seconds) else panic("there are benches")
    place = if waits.sum() < 30 { "." } else { Bench.all[worst].name }
    lines.push("{hand.title()} {minutes.map(each => cell(each)).join(" ")} {place}")
  }

  lines
}

fn seconds_by_bench(diary: Diary, hand: Hand, doing: Text) -> List<Int> {
  Bench.all.map(bench => diary.spent.get((hand.worker.person, bench, doing)) else 0)
}

fn learning_table(diary: Diary) -> List<Text> {
  var lines: List<Text> = [
    "Who learned what (pace this morning + gain, at the steps that they worked on)",
    benches,
  ]
  for hand in diary.hands {
    gains = by_bench(bench => {
      if not diary.spent.has((hand.worker.person, bench, "making")) { return "." }
      "{hand.this_morning.pace(bench)}+{hand.worker.pace(bench) - hand.this_morning.pace(bench)}"
    })

    lines.push("{hand.title()} {gains}")
  }

  lines
}

fn toy_table(diary: Diary) -> List<Text> {
  var lines: List<Text> = ["Toys", "good scrapped returned"]
  for kind in Kind.all {
    made = diary.toys.filter(toy => toy.kind == kind)
    counts =
      ["good", "scrapped", "returned"].map(fate => cell(made.count(toy => toy.outcome == fate)))
    if not made.is_empty() { lines.push("{kind.name}s {counts.join(" ")}") }
  }

  lines
}

fn defect_table(diary: Diary) -> List<Text> {
  slips = diary.toys.flat_map(toy => toy.slips())
  if slips.is_empty() { return ["No defects at all!"] }

  ["Defects, by the step that caused them", "{benches} total"] + diary.hands.map(
    hand => "{hand.title()} {tally(slips, hand)} {cell(slips.count(slip => slip.person == hand.worker.person))}"
  )
}

fn purpose_table(diary: Diary, lacks: Map<Int, Int>) -> List<Text> {
  if diary.listed.is_empty() { return [] }

  rows = diary.listed.map(order => {
    started = diary.toys.count(toy => toy.started_for == order.number)
    "Order {order.number}, {order.customer} {cell(started)} {cell(lacks[order.number])}"
  })

  ["Toys started, by what they were for", "started short"]
    + rows
    + ["The mix {cell(diary.toys.count(toy => toy.started_for is none))} ."]
}

// Counts one worker's events at each bench.
fn tally(events: [Event], hand: Hand) -> Text {
  by_bench(
    bench => cell(
      events.count(event => event.person == hand.worker.person and event.bench == bench)
    )
  )
}

// The shelf and the cash box, kept a toy at a time.
pub data Books {
  shelf: List<Kind> = [],
  coins: Int = 0,
  toys_sent: Int = 0,
  orders_filled: Int = 0,
}

// Enters a day in the books, and returns the rest of the report's tables.
pub fn Books.settle(
  edit self,
  diary: Diary,
  orders: [Order],
  today: Int,
  fill: Fill,
) -> List<Text> {
  @shelf += diary.toys.filter(toy => toy.outcome == "good").map(toy => toy.kind)
  var entries = List<(Text, Int)>()
  lacks = lacking(@shelf, queued_orders(orders, today, fill))
  for order in orders.filter(each => each.due == today) {
    sent = order.count - lacks[order.number]
    for _ in 0..sent {
      _ = @shelf.remove(@shelf.find(order.kind) else panic("the toy is there"))
    }

    @toys_sent += sent
    if sent == order.count { @orders_filled += 1 }
    toys = "{order.count} {order.kind.name}s"
    entries.push(
      if sent == order.count {
        ("{order.customer}: all {toys}, with the bonus", sent * order.kind.price + order.bonus)
      } else {
        ("{order.customer}: {sent} of {toys}", sent * order.kind.price)
      }
    )
  }

  entries.push(("Wages", -diary.hands.sum(hand => hand.worker.person.wage)))
  entries.push(("Wood", -diary.toys.sum(toy => toy.kind.wood)))
  refunds = diary.toys.filter(toy => toy.outcome == "returned").sum(toy => toy.kind.price)
  if refunds > 0 { entries.push(("Apologies for returned toys", -refunds)) }

  profit = entries.sum(entry => entry.1)
  @coins += profit
  purpose_table(diary, lacks)
    + ["Coins"]
    + entries.map(((what, coins)) => "{what} {coins}")
    + ["The day's profit {profit}"]
}

fn Books.stock(self) -> Text {
  counts = Kind.all.filter(kind => @shelf.has(kind)).map(kind => {
    count = @shelf.count(toy => toy == kind)
    if count == 1 { "1 {kind.name}" } else { "{count} {kind.name}s" }
  })

  if counts.is_empty() { "nothing" } else { counts.join(", ") }
}

// The orders that are known on the morning of `today`.
pub fn Books.order_book(self, orders: [Order], today: Int, fill: Fill) -> List<Text> {
  var lines: List<Text> = [
    "Orders (paid by the toy, and the bonus is for a whole order on its day)",
    "# due for order to make pays bonus",
  ]
  lacks = lacking(@shelf, queued_orders(orders, today, fill))
  for order in open_orders(orders, today) {
    due = if order.due == today { "tonight" } else { "day {order.due}" }
    terms = "{cell(lacks[order.number])} {order.count * order.kind.price} {order.bonus}"
    lines.push("{order.number} {due} {order.customer} {order.count} {order.kind.name}s {terms}")
  }

  lines + ["On the shelf: {@stock()}"]
}

// The totals at the end of the season, which come before the verdict.
pub fn Books.totals(self) -> List<Text> {
  [
    "You filled {@orders_filled} of 14 orders, and {@toys_sent} good toys went out.",
    "Left on the shelf: {@stock()}",
  ]
}

// The crew's screen, from the table of paces on.
pub fn skills(crew: [Worker]) -> List<Text> {
  var paces: List<Text> = ["Pace at each step (100 is standard)", benches]
  var slips: List<Text> = ["Slips in 1,000 minutes' worth of work", benches]
  for worker in crew {
    paces.push("{worker.person.title} " + by_bench(bench => "{worker.pace(bench)}"))
    slips.push(
      "{worker.person.title} " + by_bench(bench => {
        (F64(worker.slip_risk(bench)) * 1000.0 / 100_000.0).to_fixed(1)
      })
    )
  }

  paces + slips
}

// The replay from `minute` on, without its key.
pub fn replay(diary: Diary, minute: Int) -> List<Text> {
  var lines: List<Text> = [benches]
  for offset, glimpses in diary.minutes[minute..].first_items(30) {
    row = by_bench(bench => {
      here = glimpses.filter(glimpse => glimpse.bench == bench)
      if here.is_empty() { "." } else { here.map(glimpse => marker(glimpse)).join(" ") }
    })

    lines.push("{time_of(60 * (minute + offset))} {row}")
  }

  lines
}

fn marker(glimpse: Glimpse) -> Text {
  mark = match glimpse.doing {
    "waiting" => "!"
    "inspecting" => "?"
    else => ""
  }

  number = glimpse.holds else return "{glimpse.person.name[..1]}{mark}"
  "{glimpse.person.title[..1]}{number}{mark}"
}

// The end of the report, word for word, or nothing if Marta has no remark to make.
pub fn remarks(diary: Diary) -> List<Text> {
  lines = [remark_on_waiting(diary), remark_on_returns(diary)].filter_map(remark => remark)
  if lines.is_empty() { [] } else { ["Marta says"] + lines }
}

fn remark_on_returns(diary: Diary) -> Text? {
  count = diary.toys.count(toy => toy.outcome == "returned")
  if count < 3 { return none }
  "{count} toys came back. Inspecting after wrap would have caught them all."
}

fn remark_on_waiting(diary: Diary) -> Text? {
  waits = diary.hands.map(hand => seconds_by_bench(diary, hand, "waiting").sum())
  place = waits.find_max_by(seconds => seconds) else panic("someone is at work")
  if waits[place] < 90 * 60 or diary.hands.any(hand => hand.furthest is not none) { return none }

  waiter = diary.hands[place]
  slow = diary.hands[place + 1..].filter(
    hand => hand.rank() < waiter.rank() and lag(diary, hand, waiter) >= 60
  )
  advice = if slow.max_by(hand => lag(diary, hand, waiter)) is some(slowest) {
    "Quick hands are wasted behind slow ones like {slowest.title()}'s."
  } else if diary.toys.all(toy => toy.kind == diary.toys[0].kind) {
    "Fewer workers would jam less."
  } else {
    "Fewer workers, or toys of a like size, would jam less."
  }

  "{waiter.title()} waited {(waits[place] + 30) / 60} minutes. {advice}"
}

// Where Marta ranks them, counting from the slowest.
fn Hand.rank(self) -> Int {
  ["Dev", "Ada", "Effie", "Cleo", "Bo"].find(@title()) else panic("she ranks everyone")
}

// How much longer the work on the job cards in `slow`'s name takes them than it would take `quick`,
// counting whole seconds at each step.
fn lag(diary: Diary, slow: Hand, quick: Hand) -> Int {
  var seconds = 0
  for bench in Bench.all {
    work = diary.toys.sum(toy => toy.work.get((slow.worker.person, bench)) else 0)
    seconds += work / slow.worker.pace(bench) - work / quick.worker.pace(bench)
  }

  seconds
}
