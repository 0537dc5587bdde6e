import ./crew { Person }
import ./workshop { Bench }

fn even_plan(lineup: List<Person>) -> Plan {
  Plan { lineup, mix: [1, 1, 1, 1], inspections: [:sand] }
}

test "practice carries over to the next day, and a day off teaches nothing" {
  var season = Season(1)
  hired = season.crew
  season.work_a_day(even_plan([:effie, :bo]))
  trained = season.crew
  season.work_a_day(even_plan([:ada, :effie]))

  expect trained[Int(Person.effie)].mastery(:saw) > 0
  expect season.days[1].shift.line.posts[1].this_morning == trained[Int(Person.effie)]
  expect season.crew[Int(Person.bo)] == trained[Int(Person.bo)]
  expect season.crew[Int(Person.cleo)] == hired[Int(Person.cleo)]
}

test "orders come in two days ahead, and each goes out once, on its day" {
  var season = Season(1)
  expect season.open_orders().map(order => order.due) == [1, 1, 2, 2, 3, 3]
  while not season.is_over() { season.work_a_day(even_plan([:cleo])) }

  expect season.open_orders().is_empty()
  expect season.days.flat_map(day => day.deliveries.map(delivery => delivery.order))
    == season.orders
  expect season.days.all(day => day.deliveries.all(delivery => delivery.order.due == day.number))
}

test "tonight's order goes short while toys stay on the shelf for one that's ahead of it" {
  // Order 1 is for 24 tops tonight, and order 5 for 65 on day 3.
  var season = Season(1)
  season.work_a_day(Plan { lineup: [:bo], fill: :only([5]), mix: [1, 0, 0, 0], inspections: [] })
  made = season.days[0].shift.count(:top, :good)
  expect made > 0 and season.shelf.count(:top) == made and season.days[0].deliveries[0].sent == 0

  // No toy is tied to order 5, so order 4 can have them instead.
  expect season.backlog(:only([5]))[1..3].map(row => row.1) == [32, 65 - made]
  expect season.backlog(:only([]))[1..3].map(row => row.1) == [32 - made, 65]
}

test "the cash box matches a count made toy by toy" {
  var season = Season(each(1..4)), coins = 0, shelved = List<Kind>()
  while not season.is_over() { season.work_a_day(even_plan([:dev, :effie, :cleo, :bo])) }

  for day in season.days {
    coins -= 30 + 50 + 100 + 110
    for done in day.shift.line.finished {
      coins -= done.toy.kind.wood
      if done.toy.defects.is_empty() {
        shelved.push(done.toy.kind)
      } else if done.toy.defects.all(defect => Int(defect.bench) > Int(Bench.sand)) {
        coins -= done.toy.kind.price
      }
    }

    for order in season.orders.filter(each => each.due == day.number) {
      var sent = 0
      while sent < order.count and shelved.find(order.kind) is some(at) {
        coins += shelved.remove(at).price
        sent += 1
      }

      if sent == order.count { coins += order.bonus }
    }
  }

  expect season.coins() == coins
}
