// Runs the line for a whole shift.
part next_toy

import random
import ./crew { Worker }
import ./line {
  Activity, Fate, Line, are_within_a_bench, effort_left, may_idle, someone_can_act, unscrapped_toys,
}
import ./orders { Order, Shelf }
import ./plan { Plan }
import ./queue { first_short, is_first_short }
import ./timesheet { Timesheet }
import ./workshop { Bench, Kind }

pub const seconds_until_bell = 8 * 3600

pub type Shift {
  pub readonly line: Line,
  pub readonly listed: List<Order>,      // the orders to make toys for, most important first
  pub readonly shelf: Shelf,             // as it was this morning
  pub readonly started_for: List<Size>,  // how many toys were started for each order in `listed`
  pub readonly started_for_mix: Size = 0,
  pub readonly seconds: Size = 0,
  // This is before the bell if the line was empty when it rang.
  pub readonly last_toy_off: Size = 0,
  pub readonly timesheet: Timesheet = Timesheet(),
}
  // Each toy was started for one order, or for the mix.
  claim @started_for.size == @listed.size and @started_for.sum() + @started_for_mix == @line.started
  claim every method { @listed == old @listed and @shelf == old @shelf }

// `crew` is everyone on the staff, in the order of `Person.all`.
pub fn run(
  plan: Plan,
  crew: [Worker],
  listed: [Order],
  shelf: Shelf,
  edit luck: random.Rng,
) -> Shift {
  proved require every place, worker in crew { Int(worker.person) == place }
  proved require plan.dead_end() is none

  // The line never jams.
  claim terminates

  // No toy is left on the line overnight.
  claim result.line.finished.size == result.line.started

  // The toys that come off are the ones that were started, each of them once.
  claim every number: Int {
    result.line.finished.count(done => done.toy.number == number)
      == if 1 <= number <= result.line.started { 1 } else { 0 }
  }

  // The inspections are the ones that the player chose.
  claim result.line.inspections == plan.inspections

  // Every toy is chosen by `Shift.turn`, from this list and this shelf.
  claim never uses Line.turn except [Shift.turn]
  claim result.listed == listed and result.shelf == shelf

  // What each worker learns is exactly their work on the toys that came off.
  claim every post in result.line.posts, step: Bench {
    post.worker.practice_at(step) - post.this_morning.practice_at(step)
      == result.line.finished.sum(done => done.toy.work_by(post.worker.person, step))
  }

  // Those in the lineup take their places with the skill that they already had, and their limits.
  claim result.line.posts.size == plan.lineup.size
  claim every place, person in plan.lineup {
    result.line.posts[place].this_morning == crew[Int(person)]
      and result.line.posts[place].limit == plan.limits[Int(person)]
  }

  sequence = plan.sequence()
  var shift = Shift {
    line: Line(plan.lineup.map(person => crew[Int(person)]), plan.inspections, plan.limits),
    listed,
    shelf,
    started_for: List.filled(listed.size, 0),
  }

  while shift.seconds < seconds_until_bell or not shift.line.is_clear() {
    decreases (max(seconds_until_bell - shift.seconds, 0), effort_left(shift.line.posts))

    shift.tick(sequence, edit luck)
  }

  shift
}

// The front of the line moves first, so that a bench is free as soon as its toy has left.
fn Shift.tick(edit self, sequence: [Kind], edit luck: random.Rng) {
  // Nobody moves more than one bench in a second.
  claim are_within_a_bench(old @line.posts, @line.posts)

  // After the bell, no toy is started, and every second brings the line closer to being clear.
  claim @seconds == old @seconds + 1
  claim if old @seconds >= seconds_until_bell {
    @line.started == old @line.started
      and ((old @line).is_clear() or effort_left(@line.posts) < effort_left(old @line.posts))
  }

  // Nor does the line stand still before the bell. Every second starts a toy or makes headway.
  claim if old @seconds < seconds_until_bell and @line.posts.size > 0 {
    @line.started > old @line.started or effort_left(@line.posts) < effort_left(old @line.posts)
  }

  finished_before = @line.finished.size
  var activities = List.filled(@line.posts.size, Activity.waiting)
  for place in reverse 0..@line.posts.size {
    invariant every behind in 0..place {
      @line.posts[behind].bench == (old @line.posts)[behind].bench
    }

    invariant @line.started >= old @line.started
    invariant @line.started > old @line.started
      or effort_left(@line.posts) < effort_left(old @line.posts)
      or (@line.posts == old @line.posts
        and every ahead in place..@line.posts.size { may_idle(old @line.posts, ahead) }
        and not (place == 0 < @line.posts.size
          and @seconds < seconds_until_bell
          and (old @line).is_clear()))

    activities[place] = @turn(place, sequence, edit luck)
  }

  proof someone_can_act(old @line.posts)
  @timesheet.record(@seconds, @line.posts, activities)
  @seconds += 1
  if @line.finished.size > finished_before { @last_toy_off = @seconds }
}

// Gives the worker at `place` one second. The toy to start is chosen afresh for each of them, since
// someone further on may have scrapped one in this same second.
fn Shift.turn(edit self, place: Size, sequence: [Kind], edit luck: random.Rng) -> Activity {
  // A toy that's started is the one that was next, and is put down to its order, or to the mix.
  claim if @line.started > old @line.started {
    chosen = (old self).next_toy(sequence)
    @line.posts[place].toy is some(toy)
      and toy.kind == chosen.kind
      and @started_for_mix == old @started_for_mix + Int(chosen.order_place is none)
      and every at, count in @started_for {
        count == (old @started_for)[at] + Int(chosen.order_place == at)
      }
  } else {
    @started_for == old @started_for and @started_for_mix == old @started_for_mix
  }

  may_start = @seconds < seconds_until_bell and @line.posts[place].toy is none
  if not may_start { return @line.turn(place, @seconds, none, edit luck) }

  next = @next_toy(sequence)
  started_before = @line.started
  activity = @line.turn(place, @seconds, next.kind, edit luck)
  if @line.started > started_before {
    if next.order_place is some(at) { @started_for[at] += 1 } else { @started_for_mix += 1 }
  }

  activity
}

pub fn Shift.count(self, kind: Kind, fate: Fate) -> Size {
  @line.finished.count(done => done.toy.kind == kind and done.fate == fate)
}
