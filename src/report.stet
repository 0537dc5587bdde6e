// The report on a day's work.
import ./layout { columns, or_dot, paragraphs }
import ./line { Fate }
import ./orders { Delivery }
import ./season { Day }
import ./shift { Shift, clock }
import ./workshop { Kind }

pub fn show_day(day: Day) -> Text {
  paragraphs([
    "--- Report on day {day.number}: the last toy came off at {clock(day.shift.seconds)} ---",
    output(day.shift),
    accounts(day),
  ])
}

fn output(shift: Shift) -> Text {
  var rows: List<List<Text>> = [["", "good", "scrapped", "returned"]]
  for kind in Kind.all {
    counts = Fate.all.map(fate => shift.count(kind, fate))
    if counts.sum() > 0 {
      rows.push([kind.plural()] + counts.map(count => or_dot(count)))
    }
  }

  "Toys\n" + columns(rows)
}

fn accounts(day: Day) -> Text {
  var rows: List<List<Text>> =
    day.deliveries.map(delivery => [describe(delivery), "{delivery.payment()}"])
  rows.push(["Wages", "{-day.wages()}"])
  rows.push(["Wood", "{-day.wood()}"])
  if day.apologies() > 0 {
    rows.push(["Apologies for returned toys", "{-day.apologies()}"])
  }

  rows.push(["The day's profit", "{day.profit()}"])
  "Coins\n" + columns(rows)
}

fn describe(delivery: Delivery) -> Text {
  order = delivery.order
  toys = order.kind.counted(order.count)
  if delivery.is_complete() {
    "{order.customer}: all {toys}, with the bonus"
  } else {
    "{order.customer}: {delivery.sent} of {toys}"
  }
}
