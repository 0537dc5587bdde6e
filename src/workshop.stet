// The benches of the line, and the toys that are made on them.

// In the order that a toy visits them. Each bench is one step of the job.
pub table Bench | defect: Str {
  saw           | "a crooked cut"
  carve         | "a split in the grain"
  drill         | "an off-centre hole"
  sand          | "a splinter"
  glue          | "a loose joint"
  paint         | "a smudge"
  oil           | "a sticky patch"
  wrap          | "a dent"
}

pub const bench_count = 8

pub fn Bench.next(self) -> Bench? {
  claim if result is some(next) { Int(next) == Int(self) + 1 } else { self == :wrap }

  Bench.all.get(Int(self) + 1)
}

pub fn Bench.previous(self) -> Bench? {
  claim if result is some(previous) { Int(previous) == Int(self) - 1 } else { self == :saw }

  Bench.all.get(Int(self) - 1)
}

// Work is counted in whole units, so that a handoff has nothing to round. A worker at a pace of
// 100 does 100 units a second.
pub type Work = Size

pub const work_per_minute = 6000

// `minutes` is the time at each bench, at a pace of 100. `wood` and `price` are in coins.
pub table Kind | minutes: [u8; bench_count] | wood: Int | price: Int {
  top          | [3, 4, 0, 3, 0, 3, 2, 1]   | 2         | 10
  boat         | [4, 2, 2, 4, 4, 2, 4, 2]   | 3         | 16
  horse        | [4, 7, 2, 5, 2, 6, 3, 3]   | 4         | 22
  train        | [5, 3, 7, 4, 7, 6, 4, 4]   | 6         | 29
}

pub const kind_count = 4

pub fn Kind.plural(self) -> Text { "{@name}s" }

pub fn Kind.counted(self, count: Int) -> Text { count.with_noun(@name, @plural()) }

pub fn Kind.work_at(self, bench: Bench) -> Work { Int(@minutes[Int(bench)]) * work_per_minute }

pub fn Kind.total_minutes(self) -> Int { @minutes.sum(minutes => Int(minutes)) }

expect Bench.all.size == bench_count and Kind.all.size == kind_count
expect Kind.train.work_at(:drill) == 42_000 and Kind.top.work_at(:glue) == 0
expect Kind.all.map(kind => kind.total_minutes()) == [16, 24, 32, 40]
