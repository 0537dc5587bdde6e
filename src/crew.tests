expect Person.all.size == person_count

test "practice speeds up the step that was practised, and no other" {
  var cleo = Worker(:cleo)
  expect cleo.pace(:glue) == 75 and cleo.slip_risk(:glue) == 880

  cleo.practise(:glue, 6 * work_per_hour)
  expect cleo.mastery(:glue) == 50 and cleo.pace(:glue) == 125 and cleo.slip_risk(:glue) == 480
  expect Bench.all.all(bench => bench == :glue or cleo.pace(bench) == 75)
}

test "with practice, anyone's pace goes from 60% toward 140%, and their slips toward a tenth" {
  person = each(Person.all)
  bench = each(Bench.all)
  novice = Worker(person)
  var master = Worker(person)
  master.practise(bench, 10_000 * work_per_hour)

  expect novice.pace(bench) == person.speed * 60 / 100
  expect person.speed * 139 / 100 <= master.pace(bench) <= person.speed * 140 / 100
  expect master.slip_risk(bench) * 10 == novice.slip_risk(bench) > 0
}

test "everyone starts with their number of known steps" (seed: u32) {
  var luck = random.new(seed)
  crew = hire(edit luck)
  expect crew.map(worker => worker.person) == Person.all.list()
  expect crew.map(worker => worker.practice.count(work => work > 0)) == [4, 2, 2, 2, 0]
}

test "slips come as often as the risk says" {
  var luck = random.new(1), slips = 0
  bo = Worker(:bo)
  for _ in 0..100_000 {
    if bo.slips(:saw, work_per_minute, edit luck) { slips += 1 }
  }

  expect bo.slip_risk(:saw) == 2200 and 2050 < slips < 2350
}
