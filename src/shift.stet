// Runs the line for a whole shift.
import random
import ./crew { Worker }
import ./line {
  Activity, Fate, Line, are_within_a_bench, effort_left, may_idle, someone_can_act, unscrapped_toys,
}
import ./orders { Order, Shelf }
import ./plan { Plan }
import ./queue { first_short, is_first_short }
import ./timesheet { Timesheet }
import ./workshop { Bench, Kind }

pub const seconds_until_bell = 8 * 3600

pub type Shift {
  pub readonly line: Line,
  pub readonly listed: List<Order>,      // the orders to make toys for, most important first
  pub readonly shelf: Shelf,             // as it was this morning
  pub readonly started_for: List<Size>,  // each of the listed orders
  pub readonly started_for_mix: Size = 0,
  pub readonly seconds: Size = 0,
  // This is before the bell if the line was empty when it rang.
  pub readonly last_toy_off: Size = 0,
  pub readonly timesheet: Timesheet = Timesheet(),
}
  // Each toy was started for one order, or for the mix.
  claim @started_for.size == @listed.size and @started_for.sum() + @started_for_mix == @line.started
  claim every method { @listed == old @listed and @shelf == old @shelf }

// `crew` is everyone on the staff, in the order of `Person.all`.
pub fn run(
  plan: Plan,
  crew: [Worker],
  listed: [Order],
  shelf: Shelf,
  edit luck: random.Rng,
) -> Shift {
  proved require every place, worker in crew { Int(worker.person) == place }
  proved require plan.dead_end() is none

  // The line never jams.
  claim terminates

  // No toy is left on the line overnight.
  claim result.line.finished.size == result.line.started

  // The toys that come off are the ones that were started, each of them once.
  claim every number: Int {
    result.line.finished.count(done => done.toy.number == number)
      == if 1 <= number <= result.line.started { 1 } else { 0 }
  }

  // The inspections are the ones that the player chose.
  claim result.line.inspections == plan.inspections

  // Every toy is chosen by `Shift.turn`, from this list and this shelf.
  claim never uses Line.turn except [Shift.turn]
  claim result.listed == listed and result.shelf == shelf

  // What each worker learns is exactly their work on the toys that came off.
  claim every post in result.line.posts, step: Bench {
    post.worker.practice_at(step) - post.this_morning.practice_at(step)
      == result.line.finished.sum(done => done.toy.work_by(post.worker.person, step))
  }

  // Those in the lineup take their places with the skill that they already had, and their limits.
  claim result.line.posts.size == plan.lineup.size
  claim every place, person in plan.lineup {
    result.line.posts[place].this_morning == crew[Int(person)]
      and result.line.posts[place].limit == plan.limits[Int(person)]
  }

  sequence = plan.sequence()
  var shift = Shift {
    line: Line(plan.lineup.map(person => crew[Int(person)]), plan.inspections, plan.limits),
    listed,
    shelf,
    started_for: List.filled(listed.size, 0),
  }

  while shift.seconds < seconds_until_bell or not shift.line.is_clear() {
    decreases (max(seconds_until_bell - shift.seconds, 0), effort_left(shift.line.posts))

    shift.tick(sequence, edit luck)
  }

  shift
}

// The front of the line moves first, so that a bench is free as soon as its toy has left.
fn Shift.tick(edit self, sequence: [Kind], edit luck: random.Rng) {
  // Nobody moves more than one bench in a second.
  claim are_within_a_bench(old @line.posts, @line.posts)

  // After the bell, no toy is started, and every second brings the line closer to being clear.
  claim @seconds == old @seconds + 1
  claim if old @seconds >= seconds_until_bell {
    @line.started == old @line.started
      and ((old @line).is_clear() or effort_left(@line.posts) < effort_left(old @line.posts))
  }

  // Nor does the line stand still before the bell. Every second starts a toy or makes headway.
  claim if old @seconds < seconds_until_bell and @line.posts.size > 0 {
    @line.started > old @line.started or effort_left(@line.posts) < effort_left(old @line.posts)
  }

  finished_before = @line.finished.size
  var activities = List.filled(@line.posts.size, Activity.waiting)
  for place in reverse 0..@line.posts.size {
    invariant every behind in 0..place {
      @line.posts[behind].bench == (old @line.posts)[behind].bench
    }

    invariant @line.started >= old @line.started
    invariant @line.started > old @line.started
      or effort_left(@line.posts) < effort_left(old @line.posts)
      or (@line.posts == old @line.posts
        and every ahead in place..@line.posts.size { may_idle(old @line.posts, ahead) }
        and not (place == 0 < @line.posts.size
          and @seconds < seconds_until_bell
          and (old @line).is_clear()))

    activities[place] = @turn(place, sequence, edit luck)
  }

  proof someone_can_act(old @line.posts)
  @timesheet.record(@seconds, @line.posts, activities)
  @seconds += 1
  if @line.finished.size > finished_before { @last_toy_off = @seconds }
}

// Gives the worker at `place` one second. The toy to start is chosen afresh for each of them, since
// someone further on may have scrapped one in this same second.
fn Shift.turn(edit self, place: Size, sequence: [Kind], edit luck: random.Rng) -> Activity {
  // A toy that's started is the one that was next, and is put down to its order, or to the mix.
  claim if @line.started > old @line.started {
    (kind, short) = (old self).next_toy(sequence)
    @line.posts[place].toy is some(toy)
      and toy.kind == kind
      and @started_for_mix == old @started_for_mix + Int(short is none)
      and every at, count in @started_for { count == (old @started_for)[at] + Int(short == at) }
  } else {
    @started_for == old @started_for and @started_for_mix == old @started_for_mix
  }

  may_start = @seconds < seconds_until_bell and @line.posts[place].toy is none
  if not may_start { return @line.turn(place, @seconds, none, edit luck) }

  (next, short) = @next_toy(sequence)
  started_before = @line.started
  activity = @line.turn(place, @seconds, next, edit luck)
  if @line.started > started_before {
    if short is some(at) { @started_for[at] += 1 } else { @started_for_mix += 1 }
  }

  activity
}

// Returns the kind of toy to start, and its order's place in the list, or none if it's for the mix.
fn Shift.next_toy(self, sequence: [Kind]) -> (Kind, Size?) {
  // It's for the first listed order that's short, and for the mix only if none is.
  claim is_first_short(
    result.1,
    @listed,
    kind => @shelf.count(kind) + unscrapped_toys(@line.posts, @line.finished, kind),
  )
  claim result.0
    == if result.1 is some(at) {
      @listed[at].kind
    } else {
      sequence[@started_for_mix % sequence.size]
    }

  var toys = copy @shelf
  for kind in Kind.all { toys.add(kind, @line.unscrapped_count(kind)) }
  short = first_short(toys, @listed) else return (sequence[@started_for_mix % sequence.size], none)
  (@listed[short].kind, short)
}

// Two shifts start the same toy next if they've made and scrapped the same kinds, whatever defects
// their other toys have, and whether those turn out good or are returned.
pub proof fn hidden_defects_are_ignored(one: Shift, other: Shift, sequence: [Kind]) {
  require sequence.size > 0
  require one.listed == other.listed and one.shelf == other.shelf
  require one.started_for_mix == other.started_for_mix
  require one.line.posts.map(post => post.toy?.kind) == other.line.posts.map(post => post.toy?.kind)
  require one.line.finished.map(done => (done.toy.kind, done.fate == :scrapped))
    == other.line.finished.map(done => (done.toy.kind, done.fate == :scrapped))

  claim one.next_toy(sequence) == other.next_toy(sequence)

  // The same toys count in both, since the counts can be made from just what they have in common.
  prove every kind: Kind {
    unscrapped_toys(one.line.posts, one.line.finished, kind)
      == unscrapped_toys(other.line.posts, other.line.finished, kind)
  } by {
    prove one.line.posts.count(post => post.toy is some(held) and held.kind == kind)
      == one.line.posts.map(post => post.toy?.kind).count(held => held == kind)
    prove one.line.finished.count(done => done.toy.kind == kind and done.fate != :scrapped)
      == one.line.finished
        .map(done => (done.toy.kind, done.fate == :scrapped))
        .count(seen => seen == (kind, false))
  }
}

pub fn Shift.count(self, kind: Kind, fate: Fate) -> Size {
  @line.finished.count(done => done.toy.kind == kind and done.fate == fate)
}
