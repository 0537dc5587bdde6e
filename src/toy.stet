// One toy, and the job card that travels with it.
import random
import ./crew { Person, Worker, person_count }
import ./workshop { Bench, Kind, Work, bench_count, work_per_minute }

pub const seconds_to_inspect = 90

// `second` counts from the start of the shift.
pub data Defect { bench: Bench, person: Person, second: Int }

pub type Toy {
  pub readonly number: Int,
  pub readonly kind: Kind,
  pub readonly bench: Bench = :saw,
  pub readonly defects: List<Defect> = [],
  seconds_inspected: [Size; bench_count] = [0; bench_count],
  card: [[Work; person_count]; bench_count] = [[0; person_count]; bench_count],
}
  // No work is skipped, done twice or done ahead of time.
  claim every step: Bench {
    if Int(step) < Int(@bench) {
      @card[Int(step)].sum() == @kind.work_at(step)
    } else if step == @bench {
      @card[Int(step)].sum() <= @kind.work_at(step)
    } else {
      @card[Int(step)].sum() == 0
    }
  }
  // Nor is an inspection made ahead of time.
  claim every step: Bench {
    if Int(step) > Int(@bench) { @seconds_inspected[Int(step)] == 0 }
  }
  // Nobody is blamed for a step that they didn't work on.
  claim every defect in @defects { @card[Int(defect.bench)][Int(defect.person)] > 0 }
  // A toy stays the toy that was started.
  claim every method { @number == old @number and @kind == old @kind }
  // A defect is never dropped or rewritten.
  claim every method { @defects.starts_with(old @defects) }

pub fn Toy.new(number: Int, kind: Kind) -> Toy { Toy { number, kind } }

pub fn Toy.work_by(self, person: Person, bench: Bench) -> Work { @card[Int(bench)][Int(person)] }

pub fn Toy.done_at(self, bench: Bench) -> Int { @card[Int(bench)].sum() }

// The work that's left at the bench that it's on.
pub fn Toy.work_left(self) -> Int {
  // The line's claims go by this, so it's tied to the card and to the table of kinds.
  claim result + @card[Int(@bench)].sum() == Int(@kind.minutes[Int(@bench)]) * work_per_minute

  @kind.work_at(@bench) - @done_at(@bench)
}

pub fn Toy.is_faulty(self) -> Bool { not @defects.is_empty() }

pub fn Toy.seconds_inspected_at(self, bench: Bench) -> Size { @seconds_inspected[Int(bench)] }

pub fn Toy.is_inspected(self) -> Bool { @seconds_inspected_at(@bench) >= seconds_to_inspect }

// Does a second's work on the current step. All of a shift's practice and defects come from here.
pub fn Toy.work(edit self, edit worker: Worker, second: Int, edit luck: random.Rng) {
  proved require @work_left() > 0

  // The step advances at the worker's pace, until it's done.
  claim @work_left() == max((old self).work_left() - (old worker).pace(@bench), 0)

  // The worker gains exactly the practice that the card gains in their name.
  claim worker.person == old worker.person
  claim every step: Bench {
    worker.practice_at(step) - (old worker).practice_at(step)
      == @work_by(worker.person, step) - (old self).work_by(worker.person, step)
  }

  claim every person: Person, step: Bench {
    if person != worker.person or step != @bench {
      @work_by(person, step) == (old self).work_by(person, step)
    }
  }

  // A new defect names this step, this worker and this moment, and earlier ones stay as they were.
  claim @defects == old @defects
    or @defects == old @defects + [Defect { bench: @bench, person: worker.person, second }]

  // Luck is tried once, on just this second's work, and every slip leaves a defect.
  claim Worker.slips.calls.size == 1
  claim before Worker.slips(who, step, amount, _) {
    who == old worker
      and step == old @bench
      and amount == min(who.pace(step), (old self).work_left())
  }

  claim (@defects.size > old @defects.size) == (Worker.slips returned true)

  work = min(worker.pace(@bench), @work_left())
  if worker.slips(@bench, work, edit luck) {
    @defects.push(Defect { bench: @bench, person: worker.person, second })
  }

  worker.practise(@bench, work)
  @card[Int(@bench)][Int(worker.person)] += work
}

pub fn Toy.inspect_for_a_second(edit self) { @seconds_inspected[Int(@bench)] += 1 }

pub fn Toy.carry_to(edit self, next: Bench) {
  proved require @work_left() == 0 and Int(next) == Int(@bench) + 1

  @bench = next
}
