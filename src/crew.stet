// The workers, and how practice changes their pace and their care.
import random
import ./workshop { Bench, Work, bench_count, work_per_minute }

type Trait = Int where 1 <= it <= 200

// `speed` is a percentage. `clumsiness` scales the chance of a slip. `hours_to_learn` is the
// practice that it takes to get halfway to mastering a step. `known_steps` is how many neighbouring
// steps they know at the start of the season. `wage` is in coins a shift.
pub table Person | title: Str | speed: Trait | clumsiness: Trait | hours_to_learn: Trait
    | known_steps: Int | wage: Int | about: Str {
  ada   | "Ada"   | 70  | 2  | 12 | 4 | 60  | "an old hand: unhurried, and hardly ever slips"
  bo    | "Bo"    | 165 | 10 | 6  | 2 | 110 | "very quick, and very careless"
  cleo  | "Cleo"  | 125 | 4  | 6  | 2 | 100 | "brisk and tidy"
  dev   | "Dev"   | 50  | 5  | 6  | 2 | 30  | "slow, but cheap"
  effie | "Effie" | 100 | 6  | 2  | 0 | 50  | "the apprentice: knows nothing, learns fast"
}

pub const person_count = 5

const work_per_hour = 60 * work_per_minute
const hours_of_a_known_step = 20

pub type Mastery = Int where 0 <= it < 100
pub type Pace = Int where 1 <= it <= 300

pub type Worker {
  pub readonly person: Person,
  pub readonly practice: [Work; bench_count] = [0; bench_count],
}

pub fn Worker.new(person: Person) -> Worker { Worker { person } }

// Returns everyone as they are on the first morning, in the order of `Person.all`.
pub fn hire(edit luck: random.Rng) -> List<Worker> {
  var crew = List<Worker>()
  for person in Person.all {
    var worker = Worker(person)
    first = luck.between(0, bench_count - person.known_steps)
    for bench in Bench.all[first..first + person.known_steps] {
      worker.practise(bench, hours_of_a_known_step * work_per_hour)
    }

    crew.push(worker)
  }

  crew
}

pub fn Worker.practice_at(self, bench: Bench) -> Work { @practice[Int(bench)] }

pub fn Worker.practise(edit self, bench: Bench, work: Work) { @practice[Int(bench)] += work }

// The first hours at a step teach the most, and nobody ever quite reaches 100.
pub fn Worker.mastery(self, bench: Bench) -> Mastery {
  practice = @practice_at(bench)
  100 * practice / (practice + @person.hours_to_learn * work_per_hour)
}

// The work done in a second: 60% of the worker's speed at a new step, rising toward 140%.
pub fn Worker.pace(self, bench: Bench) -> Pace { @person.speed * (300 + 4 * @mastery(bench)) / 500 }

// The chance of a slip in a minute's worth of work, in 100,000.
pub fn Worker.slip_risk(self, bench: Bench) -> Int {
  @person.clumsiness * (220 - 2 * @mastery(bench))
}

pub fn Worker.slips(self, bench: Bench, work: Work, edit luck: random.Rng) -> Bool {
  luck.below(100_000 * work_per_minute) < work * @slip_risk(bench)
}

// A worker's pace and care at a step depend on their practice at that step alone, and more of it
// never makes them worse.
pub proof fn practice_never_hurts(before: Worker, after: Worker, bench: Bench) {
  require before.person == after.person
  require before.practice_at(bench) <= after.practice_at(bench)

  claim before.pace(bench) <= after.pace(bench)
  claim before.slip_risk(bench) >= after.slip_risk(bench)
}
