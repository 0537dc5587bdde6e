// The assembly line, a second at a time. Workers carry toys forward, and walk back for more.
part clearing

import random
import ./crew { Person, Worker }
import ./plan { Limits, no_limits }
import ./toy { Defect, Toy, seconds_to_inspect }
import ./workshop { Bench, Kind, Work, bench_count, kind_count }

pub const seconds_between_benches = 10

// What a worker spends a second on. `walking` includes picking a toy up and putting it down.
pub type Activity = making | inspecting | walking | waiting | tidying

// A worker, where they stand and what they hold. A toy on the line is always in someone's hands.
pub type Post {
  pub readonly worker: Worker,
  pub readonly this_morning: Worker,  // the same worker, as they were when the shift began
  pub readonly limit: Bench?,         // the furthest that they may go today
  pub readonly bench: Bench = :saw,
  pub readonly toy: Toy? = none,
  seconds_walked: Size = 0,  // toward the bench before this one
}
  claim if @toy is some(held) { held.bench == @bench }
  claim @worker.person == @this_morning.person
  claim @seconds_walked < seconds_between_benches
  // Nobody goes past their limit, or gains skill at a step beyond it.
  claim if @limit is some(limit) {
    Int(@bench) <= Int(limit) and every step: Bench {
      if Int(step) > Int(limit) { @worker.practice_at(step) == @this_morning.practice_at(step) }
    }
  }

pub fn Post.work_today(self, bench: Bench) -> Work {
  @worker.practice_at(bench) - @this_morning.practice_at(bench)
}

// `returned` is a faulty toy that no inspection caught, and which a customer sent back.
pub type Fate = good | scrapped | returned

pub type Finished { pub readonly toy: Toy, pub readonly fate: Fate }
  claim (@fate == :good) == @toy.defects.is_empty()
  // No toy comes off partway through a step, and only one with every step done leaves the workshop.
  claim @toy.work_left() == 0 and (@fate == :scrapped or @toy.bench == :wrap)

// `done` is the work that had been done at `bench` when the toy changed hands.
pub data Handoff {
  second: Int,
  toy_number: Int,
  bench: Bench,
  giver: Person,
  taker: Person,
  done: Int,
}

pub type Line {
  pub readonly posts: List<Post>,  // in the lineup's order, from the saw end
  pub readonly inspections: List<Bench>,
  pub readonly started: Size = 0,
  pub readonly finished: List<Finished> = [],
  pub readonly handoffs: List<Handoff> = [],
  unscrapped: [Size; kind_count] = [0; kind_count],
}
  // Workers never overtake one another.
  claim every behind in 0..@posts.size, ahead in behind + 1..@posts.size {
    Int(@posts[behind].bench) <= Int(@posts[ahead].bench)
  }
  // A bench holds one toy at a time.
  claim every behind in 0..@posts.size, ahead in behind + 1..@posts.size {
    if @posts[behind].toy is some(one) and @posts[ahead].toy is some(other) {
      one.bench != other.bench
    }
  }
  // Every toy that was started is either finished or in someone's hands.
  claim @started == @finished.size + @posts.count(post => post.toy is not none)
  // Each toy that was started is in exactly one place, and there are no other toys.
  claim every number: Int {
    toys_numbered(@posts, @finished, number) == if 1 <= number <= @started { 1 } else { 0 }
  }
  // A toy counts from when it's started until the moment that it's scrapped.
  claim every kind: Kind {
    @unscrapped[Int(kind)] == unscrapped_toys(@posts, @finished, kind)
  }
  // Nobody stands in two places.
  claim every behind in 0..@posts.size, ahead in behind + 1..@posts.size {
    @posts[behind].worker.person != @posts[ahead].worker.person
  }
  // What a worker has learned today is exactly the work in their name on the toys' job cards. So
  // skill comes from nowhere else, and no work drops off a card as toys change hands.
  claim every place in 0..@posts.size, step: Bench {
    @posts[place].worker.practice_at(step) - @posts[place].this_morning.practice_at(step)
      == work_on_cards(@posts, @finished, @posts[place].worker.person, step)
  }
  // Nobody who stayed at home is on a job card, so none of them can be blamed for a defect.
  claim every person: Person, step: Bench {
    @posts.any(post => post.worker.person == person)
      or work_on_cards(@posts, @finished, person, step) == 0
  }
  // A faulty toy never gets past an inspection.
  claim every post in @posts {
    if post.toy is some(held) { was_sound_when_inspected(held, @inspections) }
  }
  claim every done in @finished {
    was_sound_when_inspected(done.toy, @inspections)
      and (done.fate == :scrapped) == (@inspections.has(done.toy.bench) and done.toy.is_faulty())
  }
  // A toy has its whole inspection before it's carried on or comes off the line.
  claim every post in @posts {
    if post.toy is some(held) { was_inspected_in_full(held, @inspections) }
  }
  claim every done in @finished {
    was_inspected_in_full(done.toy, @inspections)
      and done.toy.seconds_inspected_at(done.toy.bench) == seconds_due(done.toy.bench, @inspections)
  }
  // Nobody takes over from the last worker, so they have to be free to finish a toy.
  claim if @posts.last() is some(last) { last.limit is none or last.limit == :wrap }
  claim every method { @inspections == old @inspections }
  // Everyone keeps their place in the lineup, and their limit.
  claim every method {
    @posts.size == (old @posts).size and every place in 0..@posts.size {
      @posts[place].this_morning == (old @posts)[place].this_morning
        and @posts[place].limit == (old @posts)[place].limit
    }
  }
  // Nobody skips a bench.
  claim every method { are_within_a_bench(old @posts, @posts) }
  // A finished toy stays as it was, and so does the record of a handoff.
  claim every method {
    @finished.starts_with(old @finished) and @handoffs.starts_with(old @handoffs)
  }

pub spec fn are_within_a_bench(before: [Post], after: [Post]) -> Bool {
  before.size == after.size and every place in 0..before.size {
    -1 <= Int(after[place].bench) - Int(before[place].bench) <= 1
  }
}

spec fn toys_numbered(posts: [Post], finished: [Finished], number: Int) -> Int {
  posts.count(post => post.toy is some(held) and held.number == number)
    + finished.count(done => done.toy.number == number)
}

pub spec fn unscrapped_toys(posts: [Post], finished: [Finished], kind: Kind) -> Int {
  posts.count(post => post.toy is some(held) and held.kind == kind)
    + finished.count(done => done.toy.kind == kind and done.fate != :scrapped)
}

spec fn work_on_cards(posts: [Post], finished: [Finished], person: Person, step: Bench) -> Int {
  posts.sum(post => if post.toy is some(held) { held.work_by(person, step) } else { 0 })
    + finished.sum(done => done.toy.work_by(person, step))
}

// Whether each of the toy's defects came after every inspection that it has been carried past.
spec fn was_sound_when_inspected(toy: Toy, inspections: [Bench]) -> Bool {
  every defect in toy.defects, inspection in inspections {
    if Int(inspection) < Int(toy.bench) { Int(inspection) < Int(defect.bench) }
  }
}

spec fn seconds_due(bench: Bench, inspections: [Bench]) -> Int {
  if inspections.has(bench) { seconds_to_inspect } else { 0 }
}

// Whether the toy had exactly the inspection that was due at each bench that it has left, and any
// at its own bench began after the work there was done.
spec fn was_inspected_in_full(toy: Toy, inspections: [Bench]) -> Bool {
  every step: Bench {
    seconds = toy.seconds_inspected_at(step)
    if Int(step) < Int(toy.bench) {
      seconds == seconds_due(step, inspections)
    } else {
      seconds <= seconds_due(step, inspections) and (seconds == 0 or toy.work_left() == 0)
    }
  }
}

// Whether `after` is the same toy as `before`, once `person` has spent this second on `activity`.
// Any new work or defect is theirs, at the step that the toy was at.
spec fn is_a_second_on(
  before: Toy,
  after: Toy,
  person: Person,
  activity: Activity,
  second: Int,
) -> Bool {
  slip = Defect { bench: before.bench, person, second }
  after.number == before.number
    and after.kind == before.kind
    and (after.defects == before.defects
      or (activity == :making and after.defects == before.defects + [slip]))
    and after.seconds_inspected_at(before.bench)
      == before.seconds_inspected_at(before.bench) + Int(activity == :inspecting)
    and every anyone: Person, step: Bench {
      if activity == :making and anyone == person and step == before.bench {
        after.work_by(anyone, step) > before.work_by(anyone, step)
      } else {
        after.work_by(anyone, step) == before.work_by(anyone, step)
      }
    }
}

// Whether someone ahead is at the same bench, or has a toy at the next.
spec fn is_blocked(posts: [Post], place: Size) -> Bool {
  any ahead in place + 1..posts.size {
    gap = Int(posts[ahead].bench) - Int(posts[place].bench)
    gap == 0 or (gap == 1 and posts[ahead].toy is not none)
  }
}

spec fn is_record_of(handoff: Handoff, giver: Post, taker: Post, second: Int) -> Bool {
  taker.toy is some(toy)
    and handoff.second == second
    and handoff.toy_number == toy.number
    and handoff.bench == giver.bench == taker.bench
    and handoff.giver == giver.worker.person
    and handoff.taker == taker.worker.person
    and handoff.done == toy.done_at(toy.bench)
}

pub fn Line.new(lineup: [Worker], inspections: [Bench], limits: Limits = no_limits) -> Line {
  require every behind in 0..lineup.size, ahead in behind + 1..lineup.size {
    lineup[behind].person != lineup[ahead].person
  }

  proved require if lineup.last() is some(last) and limits[Int(last.person)] is some(limit) {
    limit == :wrap
  }

  posts =
    lineup.map(worker => Post { worker, this_morning: worker, limit: limits[Int(worker.person)] })
  Line { posts, inspections }
}

// How many toys of this kind have been started and not scrapped, whether or not they're finished.
pub fn Line.unscrapped_count(self, kind: Kind) -> Size { @unscrapped[Int(kind)] }

pub fn Line.is_clear(self) -> Bool { @posts.all(post => post.toy is none) }

// Gives the worker at `place` one second. `next` is the toy to start if they're free to, or none
// once the bell has rung.
pub fn Line.turn(
  edit self,
  place: Size,
  second: Int,
  next: Kind?,
  edit luck: random.Rng,
) -> Activity {
  require place < @posts.size

  // A worker only goes forward with a toy, and only goes back without one.
  claim if (old @posts)[place].toy is none {
    Int(@posts[place].bench) <= Int((old @posts)[place].bench)
  } else {
    Int(@posts[place].bench) >= Int((old @posts)[place].bench)
  }

  // A toy in hand stays in hand, or comes off the line as it was.
  claim if (old @posts)[place].toy is some(before) {
    if @posts[place].toy is some(after) {
      is_a_second_on(before, after, @posts[place].worker.person, result, second)
    } else {
      @finished.last() is some(done) and done.toy == before
    }
  }

  // A worker only waits with a toy that's ready to go on, and only at their limit or while the way
  // is blocked. So a limit delays no step, inspection or scrapping, and one of wrap holds nobody
  // back.
  claim if result == :waiting and @posts[place].toy is some(ready) {
    ready.work_left() == 0
      and ready.seconds_inspected_at(ready.bench) == seconds_due(ready.bench, @inspections)
      and not (@inspections.has(ready.bench) and ready.is_faulty())
      and ready.bench != :wrap
      and (@posts[place].limit == ready.bench or is_blocked(@posts, place))
  }

  // Empty hands either start the next toy, or take the previous worker's exactly as it was. The
  // list of handoffs gets each one that happens, and no others.
  claim if (old @posts)[place].toy is none and @posts[place].toy is some(toy) {
    if @started > old @started {
      toy.number == @started
        and toy.kind == next
        and toy.bench == :saw
        and @handoffs == old @handoffs
    } else {
      place > 0
        and (old @posts)[place - 1].toy == toy
        and @handoffs.size == (old @handoffs).size + 1
        and is_record_of(@handoffs[@handoffs.size - 1], @posts[place - 1], @posts[place], second)
    }
  } else {
    @started == old @started and @handoffs == old @handoffs
  }

  // Nobody else moves or learns, and their toys are left alone, apart from one that's taken over.
  claim every other in 0..@posts.size {
    if other != place {
      was_taken = other == place - 1 and @handoffs.size > (old @handoffs).size
      @posts[other].bench == (old @posts)[other].bench
        and @posts[other].worker == (old @posts)[other].worker
        and @posts[other].toy == if was_taken { none } else { (old @posts)[other].toy }
    }
  }

  // A turn starts a toy or brings the line closer to being clear, or else it's an idle one.
  claim @started > old @started
    or (@started == old @started and is_headway_or_idle(old @posts, @posts, place))

  // On an empty line, the first worker goes and starts a toy if there's one to start.
  claim if place == 0 and next is not none and (old self).is_clear() {
    @started > old @started or effort_left(@posts) < effort_left(old @posts)
  }

  held = @posts[place].toy else return @fetch(place, second, next)
  if held.work_left() > 0 {
    @work(place, second, edit luck)
    :making
  } else if @awaits_inspection(held) {
    if edit @posts[place].toy is some(inspected) { inspected.inspect_for_a_second() }
    :inspecting
  } else if not @fails_inspection(held) and held.bench.next() is some(bench) {
    @carry(place, bench)
  } else {
    @finish(place)
    :walking
  }
}

fn Line.awaits_inspection(self, toy: Toy) -> Bool {
  @inspections.has(toy.bench) and not toy.is_inspected()
}

fn Line.fails_inspection(self, toy: Toy) -> Bool { @inspections.has(toy.bench) and toy.is_faulty() }

fn Line.has_toy_at(self, bench: Bench) -> Bool {
  @posts.any(post => post.bench == bench and post.toy is not none)
}

fn Line.work(edit self, place: Size, second: Int, edit luck: random.Rng) {
  proved require place < @posts.size and @posts[place].toy is some(toy) and toy.work_left() > 0

  claim effort_left(@posts) < effort_left(old @posts)

  edit post = @posts[place]
  edit held = post.toy else panic("only a worker with a toy works")
  held.work(edit post.worker, second, edit luck)
  proof one_post_changed(old @posts, @posts, place)
}

// Takes a toy on to the next bench, unless that has a toy on it, or it would mean passing someone
// or the worker's own limit.
fn Line.carry(edit self, place: Size, bench: Bench) -> Activity {
  proved require place < @posts.size and @posts[place].toy is some(toy) and toy.work_left() == 0
  proved require Int(bench) == Int(@posts[place].bench) + 1
  proved require @posts[place].toy is some(sound)
    and not @awaits_inspection(sound)
    and not @fails_inspection(sound)

  claim is_headway_or_idle(old @posts, @posts, place)

  is_at_limit = @posts[place].limit == @posts[place].bench
  would_overtake = @posts.get(place + 1) is some(ahead) and ahead.bench == @posts[place].bench
  if is_at_limit or would_overtake or @has_toy_at(bench) { return :waiting }

  edit post = @posts[place]
  edit held = post.toy else panic("only a worker with a toy carries one")
  held.carry_to(bench)
  post.bench = bench
  proof one_post_changed(old @posts, @posts, place)
  :walking
}

// Takes a toy off the line, because it has failed an inspection or has been wrapped.
fn Line.finish(edit self, place: Size) {
  proved require place < @posts.size
    and @posts[place].toy is some(held)
    and held.work_left() == 0
    and not @awaits_inspection(held)
    and (held.bench == :wrap or @fails_inspection(held))

  claim effort_left(@posts) < effort_left(old @posts)

  toy = @posts[place].toy else panic("only a worker with a toy finishes one")
  fate: Fate = if @fails_inspection(toy) {
    :scrapped
  } else if toy.is_faulty() {
    :returned
  } else {
    :good
  }

  if fate == :scrapped { @unscrapped[Int(toy.kind)] -= 1 }
  @finished.push(Finished { toy, fate })
  @posts[place].toy = none
  proof one_post_changed(old @posts, @posts, place)
}

// An empty-handed worker walks back until they meet the previous worker, or reach the saw.
fn Line.fetch(edit self, place: Size, second: Int, next: Kind?) -> Activity {
  proved require place < @posts.size and @posts[place].toy is none

  claim @started > old @started
    or (@started == old @started and is_headway_or_idle(old @posts, @posts, place))
  claim if place == 0 and next is not none and (old self).is_clear() {
    @started > old @started or effort_left(@posts) < effort_left(old @posts)
  }

  if next is none and @posts[..place].all(post => post.toy is none) { return :tidying }

  bench = @posts[place].bench
  has_met = place > 0 and @posts[place - 1].bench == bench
  if has_met and @posts[place - 1].toy is not none {
    @take_over(place, second)
  } else if bench.previous() is some(previous) {
    if has_met { return :waiting }
    @posts[place].walk_to(previous)
    proof one_post_changed(old @posts, @posts, place)
  } else {
    if @has_toy_at(bench) { return :waiting }
    kind = next else panic("after the bell, a worker at an empty saw is tidying")
    @started += 1
    @unscrapped[Int(kind)] += 1
    @posts[place].pick_up(Toy(@started, kind))
  }

  :walking
}

fn Line.take_over(edit self, place: Size, second: Int) {
  proved require 0 < place < @posts.size and @posts[place].bench == @posts[place - 1].bench
  proved require @posts[place].toy is none and @posts[place - 1].toy is not none

  // The toy changes hands exactly as it was, with all of its work and all of its defects.
  claim @posts[place].toy == (old @posts)[place - 1].toy and @posts[place - 1].toy is none
  claim effort_left(@posts) < effort_left(old @posts)

  toy = @posts[place - 1].toy.take() else panic("only a worker with a toy hands one over")
  @handoffs.push(Handoff {
    second,
    toy_number: toy.number,
    bench: toy.bench,
    giver: @posts[place - 1].worker.person,
    taker: @posts[place].worker.person,
    done: toy.done_at(toy.bench),
  })

  spec between = @posts
  @posts[place].pick_up(toy)
  proof one_post_changed(old @posts, between, place - 1)
  proof one_post_changed(between, @posts, place)
}

fn Post.pick_up(edit self, take toy: Toy) {
  proved require @toy is none and toy.bench == @bench

  @toy = toy
  @seconds_walked = 0
}

fn Post.walk_to(edit self, previous: Bench) {
  proved require @toy is none and Int(previous) == Int(@bench) - 1

  @seconds_walked += 1
  if @seconds_walked == seconds_between_benches {
    @bench = previous
    @seconds_walked = 0
  }
}
