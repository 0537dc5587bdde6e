// Runs the line for these seconds, making only `next`, and returns what each worker did last.
fn Line.play(edit self, from: Int, to: Int, next: Kind?) -> List<Activity> {
  var luck = random.new(from), activities = List.filled(@posts.size, Activity.waiting)
  for second in from..to {
    for place in reverse 0..@posts.size {
      activities[place] = @turn(place, second, next, edit luck)
    }
  }

  activities
}

fn novices(people: [Person]) -> List<Worker> { people.map(person => Worker(person)) }

test "a worker alone makes a whole toy, and walks back for the next" {
  // At a pace of 75, a top's steps take 240 + 320 + 240 + 240 + 160 + 80 seconds. Picking it up,
  // seven carries and putting it down take one each.
  var line = Line(novices([:cleo]), [])
  _ = line.play(0, 1288, :top)
  expect line.finished.is_empty()

  _ = line.play(1288, 1289, :top)
  expect line.finished.size == 1 and line.finished[0].toy.work_by(:cleo, :carve) == 24_000

  _ = line.play(1289, 1359, :top)
  expect line.posts[0].bench == :saw and line.started == 1
  _ = line.play(1359, 1360, :top)
  expect line.started == 2
}

test "whoever finishes takes over from the previous worker, who does the same" {
  var line = Line(novices([:dev, :ada, :bo]), [])
  _ = line.play(0, 3300, :train)
  expect line.finished.map(done => done.toy.number) == [1]
  expect line.handoffs.map(handoff => (handoff.toy_number, handoff.giver, handoff.taker))
    == [(2, :ada, :bo), (3, :dev, :ada)]
  expect line.posts.map(post => post.toy?.number) == [4, 3, 2]
}

test "a quick worker waits behind a slow one" {
  var line = Line(novices([:bo, :dev]), [])
  expect line.play(0, 900, :top) == [:waiting, :making]
  expect line.posts.map(post => post.bench) == [:saw, :carve]
}

test "after the bell, the line is cleared and everyone tidies up" {
  var line = Line(novices([:dev, :ada, :bo]), [])
  _ = line.play(0, 1500, :boat)
  expect line.play(1500, 9000, none) == [:tidying, :tidying, :tidying]
  expect line.is_clear() and line.started == 3 and line.finished.size == 3
}

test "an inspection scraps what went wrong before it, and misses what goes wrong after it" {
  var line = Line(novices([:bo]), [:sand])
  _ = line.play(0, 100_000, :horse)
  for done in line.finished {
    expected: Fate = match done.toy.defects.first() {
      none => :good
      some(defect) => if Int(defect.bench) <= Int(Bench.sand) { :scrapped } else { :returned }
    }

    expect done.fate == expected
    expect done.toy.bench == if expected == :scrapped { :sand } else { :wrap }
  }

  expect Fate.all.all(fate => line.finished.any(done => done.fate == fate))
}

test "a worker at their limit finishes the step and its inspection, and holds the toy" {
  var line = Line(novices([:ada, :dev]), [:carve], [:carve, none, none, none, none])
  expect line.play(0, 6000, :train) == [:waiting, :making]
  expect line.posts.map(post => post.bench) == [:carve, :paint]
  expect line.posts[0].toy is some(held) and held.work_left() == 0 and held.is_inspected()

  // Dev comes back for it, even after the bell.
  expect line.play(6000, 20_000, none) == [:tidying, :tidying]
  expect line.handoffs.map(handoff => (handoff.toy_number, handoff.bench)) == [(2, :carve)]
  expect line.finished.map(done => done.toy.bench) == [:wrap, :wrap]
}

test "a worker at their limit still scraps a toy that fails its inspection" {
  var line = Line(novices([:bo, :ada]), [:sand], [none, :sand, none, none, none])
  for second in 0..100_000 {
    if line.play(second, second + 1, :horse)[0] == :waiting and line.posts[0].toy is some(held) {
      expect held.bench != :sand or not held.is_faulty()
    }
  }

  // Ada scraps some too, when she takes over before the inspection has ended.
  expect line.finished.any(done => {
    done.fate == :scrapped
      and done.toy.work_by(:bo, :sand) > 0
      and not line.handoffs.any(handoff => handoff.toy_number == done.toy.number)
  })
}

test "a toy can be taken over before the limit" {
  var line = Line(novices([:dev, :bo]), [], [none, none, none, :oil, none])
  _ = line.play(0, 1500, :top)
  expect line.handoffs[0].bench == :carve
}
