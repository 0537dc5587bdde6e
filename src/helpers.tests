// What the tests share, for typing into a game and for working a day without one.
import ./crew { Person }
import ./game { Game, quick_game }
import ./plan { Plan }
import ./season { Day, Season }
import ./workshop { Kind }

pub data Player { game: Game }

// Marta's score is made up in this player's game. For her real one, use `Player.against_marta`.
pub fn Player.new(seed: Int) -> Player { Player { game: quick_game(seed) } }

pub fn Player.against_marta(seed: Int) -> Player { Player { game: Game(seed) } }

// Types a line, and returns the game's answer.
pub fn Player.say(edit self, line: Str) -> Text {
  @game.answer(line) else panic("the line isn't blank")
}

// Types these lines, and ignores the answers.
pub fn Player.type_lines(edit self, lines: [Text]) {
  for line in lines { _ = @say(line) }
}

// Types the five commands that set this plan.
pub fn Player.type_plan(edit self, plan: Plan) {
  _ = @say("lineup " + plan.lineup.map(person => person.name).join(" "))
  limits = Person.all.filter_map(
    person => plan.limits[Int(person)].map(bench => "{person.name} {bench.name}")
  )
  _ = @say("limit " + if limits.is_empty() { "none" } else { limits.join(" ") })
  _ = @say(match plan.fill {
    :all => "fill all"
    :only([]) => "fill none"
    :only(numbers) => "fill " + numbers.map(number => "{number}").join(" ")
  })

  _ = @say("mix " + Kind.all.map(kind => "{plan.mix[Int(kind)]} {kind.name}").join(" "))
  benches = plan.inspections.map(bench => bench.name).join(" ")
  _ = @say("inspect " + if benches.is_empty() { "none" } else { benches })
}

// Returns the paragraph that begins with `heading`, or "" if there's none. If several do, it
// returns them all, so that comparing it with one fails.
pub fn paragraph(printed: Str, heading: Str) -> Text {
  printed.split_text("\n\n").filter(part => part.starts_with(heading)).join("\n\n")
}

pub fn first_day(plan: Plan, seed: Int = 1) -> Day {
  var season = Season(seed)
  season.work_a_day(plan)
  season.days[0]
}
