import ./plan { Plan }
import ./season { Season }

fn first_remarks(plan: Plan) -> List<Text> {
  var season = Season(1)
  season.work_a_day(plan)
  remarks(season.days[0].shift)
}

test "Marta points out a quick worker who is stuck behind a slow one" {
  plan = Plan { lineup: [:ada, :bo, :cleo, :dev, :effie], mix: [24, 0, 19, 0], inspections: [] }
  expect first_remarks(plan) == [
    "Cleo waited 265 minutes. Quick hands are wasted behind slow ones like Dev's.",
    "10 toys came back. Inspecting after sand would have caught 7 of them.",
  ]
}

test "she has nothing to say when nobody waits and nothing comes back" {
  expect first_remarks(Plan { lineup: [:bo], mix: [1, 0, 0, 0], inspections: [:wrap] }).is_empty()
}
