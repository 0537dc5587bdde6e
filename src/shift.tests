import ./crew { Person, hire }
import ./helpers { first_day }
import ./model
import ./orders { draw_orders }
import ./plan { no_limits }
import ./season { Season }
import ./times { clock }

expect clock(seconds_until_bell) == "16:00"

fn run_novices(lineup: List<Person>) -> Shift {
  var luck = random.new(1)
  plan = Plan { lineup, mix: [1, 1, 1, 1], inspections: [] }
  run(plan, Person.all.map(person => Worker(person)), [], Shelf(), edit luck)
}

test "slowest first makes more toys, with less waiting, than quickest first" {
  rising = run_novices([:dev, :ada, :cleo, :bo])
  falling = run_novices([:bo, :cleo, :ada, :dev])
  expect rising.line.finished.size > falling.line.finished.size
  expect rising.timesheet.seconds_on(:bo, :waiting) < falling.timesheet.seconds_on(:bo, :waiting)
}

test "the lineup decides who learns what" {
  shift = run_novices([:dev, :ada, :cleo, :bo])
  first = shift.line.posts[0].worker
  last = shift.line.posts[3].worker
  expect Bench.all.map(bench => first.mastery(bench)) == [17, 4, 0, 0, 0, 0, 0, 0]
  expect Bench.all.map(bench => last.mastery(bench)) == [0, 1, 0, 11, 27, 29, 24, 22]
}

test "any plan's shift ends, with every toy and every second accounted for" (
  seed: u32,
  choices: model.Choices,
) {
  set_time_limit(120s)

  // Few of the plans that are drawn have no limits, so each is also tried with no limits or list.
  plan = each(choices.plan(), Plan { ..choices.plan(), limits: no_limits, fill: :only([]) })
  lineup = plan.lineup
  staff = Season(seed).crew
  shift = first_day(plan, seed).shift
  toys = shift.line.finished.map(done => done.toy)

  // Limits can leave most of the work to one slow worker. Even so, the shift has to end before
  // midnight, since `watch` takes no later time.
  max_overtime_hours = if plan.limits == no_limits { 4 } else { 8 }
  expect seconds_until_bell <= shift.seconds < seconds_until_bell + max_overtime_hours * 3600
  expect toys.size > 0
    and toys.map(toy => toy.number).sorted() == List.filled_by(toys.size, n => n + 1)
  for place, person in lineup {
    expect Activity.all.sum(activity => shift.timesheet.seconds_on(person, activity))
      == shift.seconds
    for bench in Bench.all {
      learned =
        shift.line.posts[place].worker.practice_at(bench) - staff[Int(person)].practice_at(bench)
      expect learned == toys.sum(toy => toy.work_by(person, bench))
      expect (learned > 0) == (shift.timesheet.seconds_at(person, bench, :making) > 0)
    }
  }

  // A toy only goes to the next worker, and the work before a handoff stays with those before it.
  for handoff in shift.line.handoffs {
    giver = lineup.find(handoff.giver) else panic("the giver is in the lineup")
    toy = toys.first_where(each => each.number == handoff.toy_number) else panic("a toy was lost")
    expect lineup[giver + 1] == handoff.taker
    expect lineup[..giver + 1].sum(person => toy.work_by(person, handoff.bench)) == handoff.done
  }
}

fn expect_model_agrees(seed: Int, plan: Plan, shelved: [Kind] = []) {
  var luck = random.new(seed), crew = hire(edit luck), shelf = Shelf()
  listed = model.listed_orders(draw_orders(edit luck), 1, plan.fill)
  for kind in shelved { shelf.add(kind, 1) }
  var same_luck = copy luck
  shift = run(plan, crew, listed, shelf, edit luck)
  diary = model.work_a_shift(plan, listed, shelved, edit crew, edit same_luck)

  expect shift.started_for_mix == diary.toys.count(toy => toy.started_for is none)
  expect shift.started_for
    == listed.map(order => diary.toys.count(toy => toy.started_for == order.number))

  expect shift.seconds == diary.seconds and shift.line.finished.size == diary.toys.size
  expect shift.line.posts.map(post => post.worker) == diary.hands.map(hand => hand.worker)
  for done in shift.line.finished {
    piece = diary.toys[done.toy.number - 1]
    expect done.toy.kind == piece.kind and done.fate.name == piece.outcome
    expect done.toy.defects.map(defect => (defect.second, defect.person, defect.bench))
      == piece.slips().map(slip => (slip.second, slip.person, slip.bench))
    for person in Person.all {
      for bench in Bench.all {
        expect done.toy.work_by(person, bench) == (piece.work.get((person, bench)) else 0)
      }
    }
  }

  for person in Person.all {
    for bench in Bench.all {
      expect Activity.all.map(activity => shift.timesheet.seconds_at(person, bench, activity))
        == Activity.all.map(activity => diary.spent.get((person, bench, activity.name)) else 0)
    }
  }
}

test "any shift goes just as it does in a plain model" (
  seed: u32,
  choices: model.Choices,
  shelved: List<Kind>,
) {
  set_time_limit(120s)
  expect_model_agrees(seed, choices.plan(), shelved)
}

test "a full line goes as in the model, either way round, with no inspections or all of them" {
  rising: List<Person> = [:dev, :ada, :effie, :cleo, :bo]
  lineup = each(rising, rising.reversed())
  inspections = if each(false, true) { Bench.all.list() } else { [] }
  expect_model_agrees(1, Plan { lineup, mix: [3, 1, 1, 2], inspections })
}

test "nobody is ever past their limit, or learns a step beyond it" (
  seed: u32,
  choices: model.Choices,
) {
  set_time_limit(120s)
  var luck = random.new(seed)
  crew = hire(edit luck)
  plan = choices.plan()
  shift = run(plan, crew, [], Shelf(), edit luck)
  for post in shift.line.posts {
    person = post.worker.person
    limit = plan.limits[Int(person)] else continue
    for beyond in Bench.all[Int(limit) + 1..] {
      expect post.worker.practice_at(beyond) == crew[Int(person)].practice_at(beyond)
      expect Activity.all.all(activity => shift.timesheet.seconds_at(person, beyond, activity) == 0)
    }
  }
}

// Careless Bo works alone, with an order for 12 tops, and a mix of boats and horses.
fn make_tops(inspections: List<Bench>, on_shelf: Size = 0) -> Shift {
  var luck = random.new(3), shelf = Shelf()
  shelf.add(:top, on_shelf)
  order = Order { number: 1, customer: "The Mayor", kind: :top, count: 12, due: 1, bonus: 10 }
  plan = Plan { lineup: [:bo], mix: [0, 1, 1, 0], inspections }
  run(plan, Person.all.map(person => Worker(person)), [order], shelf, edit luck)
}

test "a scrapped toy is replaced, and the mix's pattern waits until it's used" {
  shift = make_tops([:wrap])
  scrapped = shift.count(:top, :scrapped)
  expect scrapped > 0 and shift.count(:top, :good) == 12 and shift.started_for == [12 + scrapped]
  expect shift.line.finished[12 + scrapped..].first_items(3).map(done => done.toy.kind)
    == [:boat, :horse, :boat]
}

test "a faulty toy that no inspection catches isn't replaced" {
  shift = make_tops([])
  expect shift.count(:top, :returned) > 0 and shift.started_for == [12]
}

test "toys on the shelf don't have to be made" {
  expect make_tops([], on_shelf: 11).started_for == [1]
  expect make_tops([], on_shelf: each(12, 13)).started_for == [0]
}

test "a crowded line with a list, whose toys are scrapped early, goes as it does in the model" {
  // When a toy is scrapped at the saw, someone behind can start another in the same second.
  plan = Plan {
    lineup: [:cleo, :effie, :bo],
    fill: :all,
    mix: [1, 1, 1, 1],
    inspections: [:saw, :carve],
  }

  expect_model_agrees(each(0..20), plan)
}
