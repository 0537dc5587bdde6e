// Marta's remarks on a shift, which point the player at what cost the most.
import ./shift { Shift, to_minutes }
import ./workshop { Bench }

// Less than this isn't worth a remark.
const notable_wait = 90 * 60
const notable_returns = 3

pub fn remarks(shift: Shift) -> List<Text> {
  [on_waiting(shift), on_returns(shift)].filter_map(remark => remark)
}

fn on_waiting(shift: Shift) -> Text? {
  people = shift.line.posts.map(post => post.worker.person)
  place = try people.find_max_by(person => shift.seconds_on(person, :waiting))
  waiter = people[place]
  seconds = shift.seconds_on(waiter, :waiting)
  if seconds < notable_wait { return none }

  waited = "{waiter.title} waited {to_minutes(seconds)} minutes"
  if people[place + 1..].min_by(person => person.speed) is some(slow)
      and slow.speed < waiter.speed {
    "{waited}. Quick hands are wasted behind slow ones like {slow.title}'s."
  } else {
    "{waited}. Fewer workers, or toys of a like size, would jam less."
  }
}

fn on_returns(shift: Shift) -> Text? {
  returned = shift.line.finished.filter(done => done.fate == :returned)
  if returned.size < notable_returns { return none }

  // A toy's defects are in the line's order, so an inspection at its first would have caught it.
  firsts = returned.map(done => Int(done.toy.defects[0].bench)).sorted()
  caught_by = firsts[firsts.size / 2]
  caught = firsts.count(first => first <= caught_by)
  "{returned.size} toys came back. Inspecting after {Bench.all[caught_by].name} would have caught {caught} of them."
}
