// Marta's remarks on a shift, on long waits and on toys that came back. They're rules of thumb, and
// needn't be about what cost the most.
import ./crew { Person, Worker }
import ./line { Post }
import ./rival { rank }
import ./shift { Shift }
import ./times { to_minutes }
import ./workshop { Bench, Kind }

// Less than this isn't worth a remark.
const notable_wait = 90 * 60
const notable_lag = 60
const notable_returns = 3

pub fn remarks(shift: Shift) -> List<Text> {
  [on_waiting(shift), on_returns(shift)].filter_map(remark => remark)
}

fn on_waiting(shift: Shift) -> Text? {
  posts = shift.line.posts

  // A player who sets a limit may mean someone to wait.
  if posts.any(post => post.limit is not none) { return none }

  place = posts.find_max_by(post => shift.timesheet.seconds_on(post.worker.person, :waiting))
    else panic("a lineup isn't empty")
  waiter = posts[place].worker
  seconds = shift.timesheet.seconds_on(waiter.person, :waiting)
  if seconds < notable_wait { return none }

  waited = "{waiter.person.title} waited {to_minutes(seconds)} minutes"
  if slow_hands(posts[place + 1..], waiter) is some(slow) {
    "{waited}. Quick hands are wasted behind slow ones like {slow.worker.person.title}'s."
  } else if has_several_kinds(shift) {
    "{waited}. Fewer workers, or toys of a like size, would jam less."
  } else {
    "{waited}. Fewer workers would jam less."
  }
}

fn has_several_kinds(shift: Shift) -> Bool {
  Kind.all.count(kind => shift.line.finished.any(done => done.toy.kind == kind)) > 1
}

// Whether `one` comes before `other` in Marta's own lineup, which runs from slowest to quickest.
// It's written out, and doesn't call `rank`, so that the claims below check that function too.
spec fn ranks_slower(one: Person, other: Person) -> Bool {
  ranking: [Person; 5] = [:dev, :ada, :effie, :cleo, :bo]
  any low in 0..5, high in low + 1..5 { ranking[low] == one and ranking[high] == other }
}

// Returns the worker whom Marta blames for holding up `waiter`, if there is one. It has to be
// someone ahead whom she ranks slower, and whose day's work really took longer than it would take
// `waiter`.
fn slow_hands(ahead: [Post], waiter: Worker) -> Post? {
  // Nobody is called slow unless they were the slower one at a step that they worked on today.
  claim if result is some(slow) {
    any step: Bench {
      slow.work_today(step) > 0 and slow.worker.pace(step) < waiter.pace(step)
    }
  }

  // She names whoever lost the most time of those whom she ranks slower, if any lost enough.
  claim if result is some(slow) {
    ahead.has(slow)
      and ranks_slower(slow.worker.person, waiter.person)
      and seconds_lost(slow, waiter) >= notable_lag
  }

  claim every post in ahead {
    if ranks_slower(post.worker.person, waiter.person)
        and seconds_lost(post, waiter) >= notable_lag {
      result is some(slow) and seconds_lost(slow, waiter) >= seconds_lost(post, waiter)
    }
  }

  slower = ahead.filter(post => rank(post.worker.person) < rank(waiter.person))
  slowest = try slower.max_by(post => seconds_lost(post, waiter))
  if seconds_lost(slowest, waiter) >= notable_lag { slowest } else { none }
}

// How much longer the day's work at `post` takes its worker than it would take `other`.
fn seconds_lost(post: Post, other: Worker) -> Int {
  Bench.all.sum(bench => {
    work = post.work_today(bench)
    work / post.worker.pace(bench) - work / other.pace(bench)
  })
}

fn on_returns(shift: Shift) -> Text? {
  // No toy comes back from a line that inspects at wrap, so her remark is true, and is always news.
  claim if shift.line.inspections.has(:wrap) {
    result is none and every done in shift.line.finished { done.fate != :returned }
  }

  returned = shift.line.finished.count(done => done.fate == :returned)
  if returned < notable_returns { return none }
  "{returned} toys came back. Inspecting after wrap would have caught them all."
}
