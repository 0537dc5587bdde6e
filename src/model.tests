// A slow, plain workshop, written from NOTES.md, for tests to compare the game with. It notes each
// event as it happens, and shares nothing with the line, its toys or the shift. A worker's pace and
// slips, and the mix's pattern, are the game's own, and have their own tests.
import random
import ./crew { Person, Worker }
import ./orders { Order }
import ./plan { Fill, Limits, Lineup, Mix, Plan }
import ./workshop { Bench, Kind }

type OpenOrder = Int where 0 <= it < 6  // counted from the first that's due tonight

// What a test generates. Few lists of people are lineups, so repeats are dropped afterward, as they
// are from the list of orders. With no `picks`, it's `fill all`. The last worker's limit is moved
// to wrap, since `run` refuses any other.
pub data Choices {
  first: Person,
  others: List<Person>,
  limits: Limits,
  picks: List<OpenOrder>?,
  mix: Mix,
  inspections: List<Bench>,
}

fn Choices.fill(self, day: Int) -> Fill {
  picks = @picks else return :all
  var numbers = List<Int>()
  for pick in picks { numbers.push_unique(2 * day - 1 + pick) }
  :only(numbers)
}

pub fn Choices.plan(self, day: Int = 1) -> Plan {
  var lineup: List<Person> = [@first]
  for person in @others { lineup.push_unique(person) }
  var limits = @limits
  if edit limits[Int(lineup[lineup.size - 1])] is some(limit) { limit = :wrap }
  Plan { lineup, limits, fill: @fill(day), mix: @mix, inspections: @inspections }
}

// `all` has the whole season's orders, in each of these.
pub fn open_orders(all: [Order], today: Int) -> List<Order> {
  all.filter(order => order.due - today is 0..=2)
}

pub fn listed_orders(all: [Order], today: Int, fill: Fill) -> List<Order> {
  match fill {
    :all => open_orders(all, today)
    :only(numbers) => numbers.map(number => all[number - 1])
  }
}

pub fn queued_orders(all: [Order], today: Int, fill: Fill) -> List<Order> {
  var queue = listed_orders(all, today, fill)
  for order in open_orders(all, today) { queue.push_unique(order) }
  queue
}

// Returns what's left of the list once the orders that are due `today` have gone out.
pub fn fill_after(all: [Order], today: Int, fill: Fill) -> Fill {
  :only(numbers) = fill else return :all
  :only(numbers.filter(number => all[number - 1].due > today))
}

// Gives each toy to the first order that still needs it, and returns how many each order lacks, by
// its number.
pub fn lacking(toys: [Kind], queue: [Order]) -> Map<Int, Int> {
  var lacks: Map<Int, Int> = Map.of(queue, order => (order.number, Int(order.count)))
  for toy in toys {
    if queue.first_where(order => order.kind == toy and lacks[order.number] > 0) is some(taker) {
      lacks[taker.number] -= 1
    }
  }

  lacks
}

pub type Happening = slip | takeover(from: Person, done: Int)

// `person` is whoever slipped, or took the toy over.
pub data Event { second: Int, person: Person, bench: Bench, what: Happening }

pub data Piece {
  kind: Kind,
  started_for: Int?,  // an order's number, or none for the mix
  work: Map<(Person, Bench), Int> = Map(),
  events: List<Event> = [],
  outcome: Text = "",  // good, scrapped or returned
  came_off: (Int, Bench)? = none,
  done: Int = 0,  // at its present bench, as is `inspected`
  inspected: Int = 0,
}

pub fn Piece.slips(self) -> List<Event> { @events.filter(event => event.what is :slip) }

// `holds` is a toy's number, and `at` counts benches from the saw.
pub data Hand {
  worker: Worker,
  this_morning: Worker,
  furthest: Bench?,
  at: Int = 0,
  holds: Int? = none,
  walked: Int = 0,
}

pub data Glimpse { person: Person, bench: Bench, holds: Int?, doing: Text }

pub data Diary {
  hands: List<Hand>,
  listed: List<Order>,
  shelf: List<Kind>,       // this morning's
  toys: List<Piece> = [],  // in the order that they were started
  seconds: Int = 0,
  spent: Map<(Person, Bench, Text), Int> = Map(),
  minutes: List<List<Glimpse>> = [],
}

// Works a shift, and leaves `crew` with what they've learned.
pub fn work_a_shift(
  plan: Plan,
  listed: [Order],
  shelf: [Kind],
  edit crew: List<Worker>,
  edit luck: random.Rng,
) -> Diary {
  kinds = plan.sequence()
  var diary = Diary {
    hands: plan.lineup.map(person => Hand {
      worker: crew[Int(person)],
      this_morning: crew[Int(person)],
      furthest: plan.limits[Int(person)],
    }),
    listed,
    shelf,
  }

  while not diary.has_bell_rung() or diary.hands.any(hand => hand.holds is not none) {
    if diary.seconds % 60 == 0 { diary.minutes.push([]) }
    for place in reverse 0..diary.hands.size {
      doing = if diary.hands[place].holds is some(number) {
        diary.get_on(place, number, plan.inspections, edit luck)
      } else {
        diary.look_for_work(place, kinds)
      }

      diary.note(place, doing)
    }

    diary.seconds += 1
  }

  for hand in diary.hands { crew[Int(hand.worker.person)] = hand.worker }
  diary
}

fn Diary.has_bell_rung(self) -> Bool { @seconds >= 28_800 }

fn Diary.is_taken(self, at: Int) -> Bool {
  @hands.any(hand => hand.at == at and hand.holds is not none)
}

fn Diary.note(edit self, place: Int, doing: Str) {
  hand = @hands[place]
  glimpse = Glimpse {
    person: hand.worker.person,
    bench: Bench.all[hand.at],
    holds: hand.holds,
    doing,
  }

  @spent.increment((glimpse.person, glimpse.bench, glimpse.doing))
  if @seconds % 60 == 0 { @minutes[@seconds / 60].insert(0, glimpse) }
}

fn Diary.get_on(
  edit self,
  place: Int,
  number: Int,
  inspections: [Bench],
  edit luck: random.Rng,
) -> Text {
  at = @hands[place].at
  bench = Bench.all[at]
  is_blocked = @is_taken(at + 1) or @hands[place + 1..].any(ahead => ahead.at <= at)
  edit hand = @hands[place]
  edit toy = @toys[number - 1]
  person = hand.worker.person

  work = min(hand.worker.pace(bench), Int(toy.kind.minutes[at]) * 6000 - toy.done)
  if work > 0 {
    if hand.worker.slips(bench, work, edit luck) {
      toy.events.push(Event { second: @seconds, person, bench, what: :slip })
    }

    hand.worker.practise(bench, work)
    toy.work.get_or_insert((person, bench), 0) += work
    toy.done += work
    return "making"
  }

  if inspections.has(bench) and toy.inspected < 90 {
    toy.inspected += 1
    return "inspecting"
  }

  is_faulty = toy.slips().size > 0
  is_caught = is_faulty and inspections.has(bench)
  if is_caught or bench == :wrap {
    toy.outcome = if is_caught { "scrapped" } else if is_faulty { "returned" } else { "good" }
    toy.came_off = (@seconds, bench)
    hand.holds = none
  } else if is_blocked or (hand.furthest is some(furthest) and at + 1 > Int(furthest)) {
    return "waiting"
  } else {
    hand.at += 1
    toy.done = 0
    toy.inspected = 0
  }

  "walking"
}

fn Diary.next_piece(self, kinds: [Kind]) -> Piece {
  today = @toys.filter(toy => toy.outcome != "scrapped").map(toy => toy.kind)
  lacks = lacking(@shelf + today, @listed)
  if @listed.first_where(order => lacks[order.number] > 0) is some(short) {
    return Piece { kind: short.kind, started_for: short.number }
  }

  from_mix = @toys.count(toy => toy.started_for is none)
  Piece { kind: kinds[from_mix % kinds.size], started_for: none }
}

fn Diary.look_for_work(edit self, place: Int, kinds: [Kind]) -> Text {
  if @has_bell_rung() and not @hands[..place].any(hand => hand.holds is not none) {
    return "tidying"
  }

  at = @hands[place].at
  is_beside_previous = place > 0 and @hands[place - 1].at == at
  if is_beside_previous and @hands[place - 1].holds.take() is some(number) {
    edit toy = @toys[number - 1]
    toy.events.push(Event {
      second: @seconds,
      person: @hands[place].worker.person,
      bench: Bench.all[at],
      what: :takeover(@hands[place - 1].worker.person, toy.done),
    })

    @hands[place].holds = number
    @hands[place].walked = 0
  } else if at == 0 {
    if @is_taken(0) { return "waiting" }
    @toys.push(@next_piece(kinds))
    @hands[place].holds = @toys.size
  } else {
    if is_beside_previous { return "waiting" }
    edit hand = @hands[place]
    hand.walked = (hand.walked + 1) % 10
    if hand.walked == 0 { hand.at -= 1 }
  }

  "walking"
}
