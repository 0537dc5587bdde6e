// Records where each worker's time went during a shift.
import ./crew { Person }
import ./line { Activity, Post }
import ./workshop { Bench }

// Where a worker was at one moment, and what they were doing.
pub data Sighting { person: Person, bench: Bench, toy_number: Int?, activity: Activity }

pub type Timesheet {
  pub readonly snapshots: List<List<Sighting>> = [],  // one a minute, each in the lineup's order
  seconds_spent: Map<(Person, Bench, Activity), Int> = Map(),
}

pub fn Timesheet.new() -> Timesheet { Timesheet {} }

// `activities` has what the worker at each post spent this second of the shift on.
pub fn Timesheet.record(edit self, second: Size, posts: [Post], activities: [Activity]) {
  sightings = List.filled_by(activities.size, place => {
    post = posts[place]
    Sighting {
      person: post.worker.person,
      bench: post.bench,
      toy_number: post.toy?.number,
      activity: activities[place],
    }
  })

  for seen in sightings {
    @seconds_spent.increment((seen.person, seen.bench, seen.activity))
  }

  if second % 60 == 0 { @snapshots.push(sightings) }
}

pub fn Timesheet.seconds_at(self, person: Person, bench: Bench, activity: Activity) -> Int {
  @seconds_spent.get((person, bench, activity)) else 0
}

pub fn Timesheet.seconds_on(self, person: Person, activity: Activity) -> Int {
  Bench.all.sum(bench => @seconds_at(person, bench, activity))
}

// Returns the bench where all of the person's waits add up to the most.
pub fn Timesheet.bench_with_most_waiting(self, person: Person) -> Bench {
  Bench.all.max_by(bench => @seconds_at(person, bench, :waiting)) else panic("there are benches")
}
