// A whole game: the crew, the orders and the cash box, from one day to the next.
part ledger

import random
import ./crew { Person, Worker, hire, person_count }
import ./line { Finished, Line }
import ./orders { Delivery, Order, Shelf, day_count, days_of_notice, draw_orders }
import ./plan { Fill, Plan }
import ./queue { Queue, Share, is_shared_out, nobody_jumps_the_queue, share_for, share_out }
import ./shift { Shift }
import ./workshop { Bench, Kind }

pub data Day {
  number: Int,
  shift: Shift,
  shares: List<Share>,  // of the evening's shelf, for every open order, before anything was sent
  deliveries: List<Delivery>,  // for just the orders that were due
}

pub fn Day.takings(self) -> Int {
  claim result
    == @deliveries.sum(delivery => delivery.sent * delivery.order.kind.price) + bonuses(self)

  @deliveries.sum(delivery => delivery.payment())
}

pub fn Day.wages(self) -> Int { @shift.line.posts.sum(post => post.worker.person.wage) }

pub fn Day.wood(self) -> Int { @shift.line.finished.sum(done => done.toy.kind.wood) }

pub fn Day.apologies(self) -> Int {
  Kind.all.sum(kind => @shift.count(kind, :returned) * apology_for(kind))
}

pub fn Day.profit(self) -> Int {
  claim result == exact_profit(self)

  proof sales_by_kind(@deliveries)
  proof worth_by_kind(@shift.line.finished)
  @takings() - @wages() - @wood() - @apologies()
}

// What it costs to make amends for a faulty toy that left the workshop.
pub fn apology_for(kind: Kind) -> Int { kind.price }

pub type Season {
  pub readonly crew: List<Worker>,  // in the order of `Person.all`
  pub readonly shelf: Shelf,
  pub readonly days: List<Day> = [],  // those that have been worked
  orders: List<Order>,
  luck: random.Rng,
}
  claim @crew.size == person_count and every place, worker in @crew { Int(worker.person) == place }
  // Each toy with no defects is either on the shelf or has been delivered, once. No other toy is.
  claim every kind: Kind {
    @shelf.count(kind) + @days.sum(day => sent_of(day.deliveries, kind))
      == @days.sum(day => sound_toys(day.shift, kind))
  }
  // No order is empty, so no bonus is paid without a toy being sent.
  claim every order in @orders { order.count > 0 }
  // Each order goes out once, on its own day.
  claim every index, day in @days {
    day.number == index + 1
      and are_for(day.deliveries, @orders.filter(order => order.due == day.number))
  }
  // A day that has been worked stays as it was, and so do the orders.
  claim every method {
    @orders == old @orders
      and @days.size >= old @days.size
      and every index, day in old @days { identical(@days[index], day) }
  }

pub fn Season.new(seed: Int) -> Season {
  var luck = random.new(seed)
  crew = hire(edit luck)
  orders = draw_orders(edit luck)
  Season { crew, shelf: Shelf(), orders, luck }
}

pub fn Season.today(self) -> Int { @days.size + 1 }

pub fn Season.is_over(self) -> Bool { @days.size >= day_count }

pub fn Season.coins(self) -> Int {
  // The cash box holds what the toys were worth, apart from those that are unsold, plus the bonuses
  // and less the wages.
  claim result
    == @days.sum(day => worth_of_toys(day) + bonuses(day) - wage_bill(day))
      - at_list_price(kind => @shelf.count(kind))

  // It never holds more than the toys with no defects and the filled orders could have earned.
  claim result
    <= @days.sum(day => at_list_price(kind => sound_toys(day.shift, kind)) + bonuses(day))

  proof profits_add_up(@days)
  prove every day in @days {
    worth_of_toys(day) - wage_bill(day) <= at_list_price(kind => sound_toys(day.shift, kind))
  } by {
    worth_by_kind(day.shift.line.finished)
  }

  @days.sum(day => day.profit())
}

// The orders that have come in and aren't past, soonest first.
pub fn Season.open_orders(self) -> List<Order> {
  @orders.filter(order => @today() <= order.due <= @today() + days_of_notice)
}

pub fn Season.is_open(self, number: Int) -> Bool {
  @open_orders().any(order => order.number == number)
}

// Each open order by number, and how short it is when the shelf is shared out along the queue.
pub fn Season.backlog(self, fill: Fill) -> List<(Order, Int)> {
  open = @open_orders()
  shares = share_out(@shelf, Queue(open, fill).orders())
  open.map(order => (order, share_for(order, shares).shortfall()))
}

// Runs today's shift, shelves the good toys and sends out the orders that are due.
pub fn Season.work_a_day(edit self, plan: Plan) {
  require not @is_over()
  proved require plan.dead_end() is none

  // A day adds to a worker's practice exactly their work on that day's toys, and a day off adds
  // none.
  claim @days.size == old @days.size + 1
  claim every person: Person, step: Bench {
    @crew[Int(person)].practice_at(step) - (old @crew)[Int(person)].practice_at(step)
      == if plan.lineup.has(person) {
        @days[@days.size - 1].shift.line.finished.sum(done => done.toy.work_by(person, step))
      } else {
        0
      }
  }

  // Nobody gains skill at a step beyond the limit that the player gave them.
  claim every person: Person, step: Bench {
    if plan.limits[Int(person)] is some(limit) and Int(step) > Int(limit) {
      @crew[Int(person)].practice_at(step) == (old @crew)[Int(person)].practice_at(step)
    }
  }

  // The day is worked with the player's lineup, limits and inspections.
  claim @days.last() is some(day)
    and day.shift.line.inspections == plan.inspections
    and day.shift.line.posts.size == plan.lineup.size
    and every place, person in plan.lineup {
      day.shift.line.posts[place].worker.person == person
        and day.shift.line.posts[place].limit == plan.limits[Int(person)]
    }

  // Its toys are chosen by the player's list and the morning's shelf.
  claim @days.last() is some(day)
    and day.shift.listed == Queue((old self).open_orders(), plan.fill).listed
    and day.shift.shelf == old @shelf

  // In the evening, the shelf and the day's good toys are shared out along the player's queue.
  claim @days.last() is some(day)
    and is_shared_out(
      day.shares,
      Queue((old self).open_orders(), plan.fill).orders(),
      kind => (old @shelf).count(kind) + sound_toys(day.shift, kind),
    )
    and nobody_jumps_the_queue(day.shares)

  // Each order that goes out is sent just its share.
  claim @days.last() is some(day)
    and every delivery in day.deliveries { is_its_share(delivery, day.shares) }

  number = @today()
  queue = Queue(@open_orders(), plan.fill)
  worked = shift.run(plan, @crew, queue.listed, @shelf, edit @luck)

  // Those on the line are the plan's lineup.
  prove every person: Person {
    plan.lineup.has(person) == worked.line.posts.any(post => post.worker.person == person)
  }

  // Each of them began the shift with yesterday's skill.
  prove every post in worked.line.posts { post.this_morning == @crew[Int(post.worker.person)] }
  keep_skills(edit @crew, worked.line)
  shelve(edit @shelf, worked)
  shares = share_out(@shelf, queue.orders())
  deliveries = deliver(edit @shelf, shares, @orders.filter(order => order.due == number))
  @days.push(Day { number, shift: worked, shares, deliveries })
}

// Those who were on the line keep what they learned there, and nobody else changes.
fn keep_skills(edit crew: List<Worker>, line: Line) {
  proved require crew.size == person_count

  claim crew.size == person_count
  claim every post in line.posts { crew[Int(post.worker.person)] == post.worker }
  claim every person: Person {
    line.posts.any(post => post.worker.person == person)
      or crew[Int(person)] == (old crew)[Int(person)]
  }

  for post in line.posts { crew[Int(post.worker.person)] = post.worker }
}

fn shelve(edit shelf: Shelf, worked: Shift) {
  // Only toys with no defects are shelved.
  claim every kind: Kind {
    shelf.count(kind) == (old shelf).count(kind) + sound_toys(worked, kind)
  }

  for kind in Kind.all { shelf.add(kind, worked.count(kind, :good)) }
}

// Sends each order that's due its share of the shelf.
fn deliver(edit shelf: Shelf, shares: [Share], due: [Order]) -> List<Delivery> {
  proved require every share in shares { share.count <= share.order.count }

  // Each toy is sold at most once.
  claim every kind: Kind {
    shelf.count(kind) + sent_of(result, kind) == (old shelf).count(kind)
  }

  claim are_for(result, due)
  claim every delivery in result { is_its_share(delivery, shares) }

  var deliveries = List<Delivery>()
  for order in due {
    share = share_for(order, shares)
    shelf.remove(order.kind, share.count)
    deliveries.push(Delivery { order, sent: share.count })
  }

  deliveries
}
