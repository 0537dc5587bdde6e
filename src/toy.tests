test "two workers share a step, and each learns from their own part" {
  var luck = random.new(1), top = Toy(1, :top), ada = Worker(:ada), bo = Worker(:bo)
  for second in 0..10 { top.work(edit ada, second, edit luck) }
  expect top.work_left() == 18_000 - 10 * 42

  while top.work_left() > 0 { top.work(edit bo, 10, edit luck) }
  expect top.work_by(:ada, :saw) == 420 and top.work_by(:bo, :saw) == 17_580
  expect ada.practice == [420, 0, 0, 0, 0, 0, 0, 0] and bo.practice == [17_580, 0, 0, 0, 0, 0, 0, 0]
}

test "a defect names the step and the worker that caused it" {
  var luck = random.new(1), defects = 0
  for number in 1..=100 {
    var horse = Toy(number, :horse), ada = Worker(:ada), bo = Worker(:bo)
    while horse.work_left() > 0 { horse.work(edit ada, 1, edit luck) }
    horse.carry_to(:carve)
    while horse.work_left() > 0 { horse.work(edit bo, 2, edit luck) }

    sawing = Defect { bench: :saw, person: :ada, second: 1 }
    carving = Defect { bench: :carve, person: :bo, second: 2 }
    expect horse.defects.all(defect => defect == sawing or defect == carving)
    defects += horse.defects.size
  }

  expect defects > 5
}

test "an inspection counts for one bench only" {
  var luck = random.new(1), top = Toy(1, :top), ada = Worker(:ada)
  while top.work_left() > 0 { top.work(edit ada, 0, edit luck) }
  for _ in 0..seconds_to_inspect {
    expect not top.is_inspected()
    top.inspect_for_a_second()
  }

  expect top.is_inspected()
  top.carry_to(:carve)
  expect not top.is_inspected()
}
