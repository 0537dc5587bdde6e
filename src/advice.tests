import ./helpers { first_day }
import ./model { Choices }
import ./plan { Plan }

fn first_remarks(plan: Plan, seed: Int = 1) -> List<Text> { remarks(first_day(plan, seed).shift) }

test "Marta points out a quick worker who is stuck behind a slow one" {
  plan = Plan { lineup: [:ada, :bo, :cleo, :dev, :effie], mix: [24, 0, 19, 0], inspections: [] }
  expect first_remarks(plan) == [
    "Cleo waited 265 minutes. Quick hands are wasted behind slow ones like Dev's.",
    "10 toys came back. Inspecting after wrap would have caught them all.",
  ]
}

test "Marta doesn't call Dev slow when practice has made him the quicker one" {
  // Dev only saws and carves, at a pace of 60 or more. Ada's pace at both is 42.
  plan = Plan { lineup: [:ada, :dev, :bo, :cleo, :effie], mix: [1, 0, 0, 0], inspections: [] }
  expect first_remarks(plan, seed: 6)[0].starts_with("Ada waited")
  expect not first_remarks(plan, seed: 6)[0].contains("slow ones")
}

test "Marta doesn't ask for toys of a like size when they're all tops" {
  plan = Plan { lineup: [:dev, :ada, :effie, :cleo, :bo], mix: [1, 0, 0, 0], inspections: [:wrap] }
  expect first_remarks(plan) is [remark]
    and remark.starts_with("Dev waited")
    and not remark.contains("like size")
}

test "Marta has nothing to say when nobody waits and nothing comes back" {
  expect first_remarks(Plan { lineup: [:bo], mix: [1, 0, 0, 0], inspections: [:wrap] }).is_empty()
}

test "Marta says nothing of waiting if anyone at work has a limit, even one of wrap" {
  var plan = Plan { lineup: [:bo, :cleo, :ada], mix: [1, 1, 1, 1], inspections: [] }
  [waiting, returns] = first_remarks(plan, seed: 5) else panic("she makes both remarks")

  plan.limits = [none, none, none, :saw, none]  // Dev is at home.
  expect first_remarks(plan, seed: 5) == [waiting, returns]

  plan.limits[each(0..3)] = :wrap
  expect first_remarks(plan, seed: 5) == [returns]
}

test "a player who inspects just where Marta says gets no toy back" (seed: Int, choices: Choices) {
  set_time_limit(120s)
  plan = choices.plan()
  said = first_remarks(plan, seed).join(" ")
  named = Bench.all.filter(bench => said.contains(bench.name))
  if named.is_empty() { return }

  again = first_day(Plan { ..plan, inspections: named }, seed).shift
  expect again.line.finished.count(done => done.fate == :returned) == 0
}
