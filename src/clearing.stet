// Why the line can't jam. Each turn starts a toy, lowers `effort_left`, or changes nothing because
// the worker is idle. While a toy is on the line, they can't all be idle.
part of line

// This is more than a step's work, its inspection and the walk back from it, even if the step has
// the 255 minutes that the table of kinds can hold.
const effort_per_bench = 2_000_000

// Adds up all that could still be done with no new toys: work, inspecting, handoffs and walking.
pub spec fn effort_left(posts: [Post]) -> Int {
  claim result >= 0

  range_list(0, posts.size).sum(place => effort_of(posts[place], posts.size - place))
}

// Taking a toy over forgets a part-done walk, so each possible handoff has to count as a whole one.
spec fn effort_of(post: Post, places_to_go: Int) -> Int {
  walk = (Int(post.bench) + 1) * seconds_between_benches - post.seconds_walked
  toy = post.toy else return walk
  walk
    + toy.work_left()
    + max(seconds_to_inspect - toy.seconds_inspected_at(toy.bench), 0)
    + (bench_count - Int(toy.bench)) * effort_per_bench
    + places_to_go * seconds_between_benches
}

// Whether the worker has a reason to stand still. One with a toy may be blocked, or be holding it
// at their limit for the next worker. One without may have nothing to go back for.
pub spec fn may_idle(posts: [Post], place: Int) -> Bool {
  if not 0 <= place < posts.size { return false }

  bench = posts[place].bench
  if posts[place].toy is none {
    not (place > 0 and posts[place - 1].toy is not none)
  } else {
    (place + 1 < posts.size and (posts[place + 1].bench == bench or posts[place].limit == bench))
      or any ahead in place + 1..posts.size { posts[ahead].toy is not none }
  }
}

pub spec fn is_headway_or_idle(before: [Post], after: [Post], place: Int) -> Bool {
  effort_left(after) < effort_left(before) or (after == before and may_idle(before, place))
}

// While a toy is on the line, someone has no reason to stand still.
pub proof fn someone_can_act(posts: [Post]) {
  claim posts.all(post => post.toy is none)
    or any place in 0..posts.size { not may_idle(posts, place) }

  if posts.find_last_where(post => post.toy is not none) is some(foremost) {
    // Whoever has the foremost toy can only be waiting for someone who is free to come and take it.
    prove not may_idle(posts, foremost)
      or (foremost + 1 < posts.size and not may_idle(posts, foremost + 1))
  }
}

// A change to one post changes the effort that's left by that post's part of it.
proof fn one_post_changed(before: [Post], after: [Post], place: Int) {
  require 0 <= place < before.size == after.size
  require every other in 0..before.size { other == place or before[other] == after[other] }

  claim effort_left(after) - effort_left(before)
    == effort_of(after[place], before.size - place) - effort_of(before[place], before.size - place)

  sum_differs_at(
    range_list(0, before.size),
    place,
    at => if 0 <= at < before.size { effort_of(before[at], before.size - at) } else { 0 },
    at => if 0 <= at < after.size { effort_of(after[at], after.size - at) } else { 0 },
  )
}
