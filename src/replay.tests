import ./helpers { Player, first_day }
import ./plan { Plan }

const sample_plan = Plan { lineup: [:effie, :cleo, :bo], mix: [24, 0, 19, 0], inspections: [:sand] }

test "a symbol says who it is, what they hold and what they're doing" {
  bo = Sighting { person: :bo, bench: :saw, toy_number: 7, activity: :making }
  expect symbol(bo) == "B7" and symbol(Sighting { ..bo, activity: :inspecting }) == "B7?"
  expect symbol(Sighting { ..bo, toy_number: none, activity: :waiting }) == "b!"
}

test "every minute of a shift can be watched, and shows the workers in the lineup's order" {
  shift = first_day(sample_plan).shift
  minutes = shift.seconds.ceil_div(60)
  for from in 0..minutes {
    rows = show_replay(shift, from).lines()[2..].list()
    expect rows.size == min(30, minutes - from) and rows[0].starts_with("  {clock(60 * from)}")
    expect rows[0].lower_ascii().bytes.filter(byte => byte.is_letter()) == "ecb".bytes
  }
}

test "watch takes each minute of a shift, and not the one before it or the one after" {
  minutes = first_day(sample_plan).shift.seconds.ceil_div(60)
  var player = Player(1)
  player.type_plan(sample_plan)
  _ = player.say("run")
  for minute in -1..=minutes {
    expect player.say("watch {clock(60 * minute)}").starts_with("B7 is") == (0 <= minute < minutes)
  }
}
