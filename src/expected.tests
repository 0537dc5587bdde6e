// What the game should print about a shift, worked out from the model's diary. Spacing is left to
// the tests that hold whole screens.
import ./model { Diary, Event, Hand, Piece }
import ./workshop { Bench }

const benches = "saw carve drill sand glue paint oil wrap"

// Returns the lines that aren't blank, with one space between words.
pub fn squeezed(text: Str) -> List<Text> {
  text.lines().filter(line => not line.is_blank()).map(line => line.words().list().join(" "))
}

fn time_of(second: Int) -> Text {
  "{(8 + second / 3600).zero_pad(2)}:{(second / 60 % 60).zero_pad(2)}"
}

fn cell(number: Int) -> Text {
  if number == 0 { "." } else { "{number}" }
}

fn by_bench(text_for: fn(Bench) -> Text) -> Text { Bench.all.map(text_for).join(" ") }

fn Hand.title(self) -> Text { @worker.person.title }

fn blame(slip: Event) -> Text {
  "{slip.person.title} left {slip.bench.defect} at {slip.bench.name}"
}

fn outcome(toy: Piece) -> Text {
  (_, bench) = toy.came_off else panic("the line is cleared")
  match toy.outcome {
    "good" => "a good toy"
    "scrapped" => "scrapped after {bench.name}"
    else => "returned"
  }
}

pub fn defects(diary: Diary) -> List<Text> {
  var lines = List<Text>()
  for index, toy in diary.toys {
    for slip in toy.slips() {
      lines.push("{toy.kind.name} #{index + 1} {time_of(slip.second)} {blame(slip)} {outcome(toy)}")
    }
  }

  if lines.is_empty() { return ["No toy had a defect."] }
  ["Defects (for one toy's story, type card and its number)"] + lines
}

pub fn card(diary: Diary, number: Int) -> List<Text> {
  toy = diary.toys.get(number - 1)
    else return ["The last shift's toys are numbered 1 to {diary.toys.size}."]
  var lines: List<Text> = [
    "Job card for {toy.kind.name} #{number}, in minutes' worth of work",
    benches,
  ]
  for hand in diary.hands {
    minutes = by_bench(bench => match toy.work.get((hand.worker.person, bench)) {
      some(work) => (F64(work) / 6000.0).to_fixed(2)
      none => "."
    })

    if minutes != by_bench(_ => ".") { lines.push("{hand.title()} {minutes}") }
  }

  lines
    + toy.events.map(event => "{time_of(event.second)} {told(event, toy)}")
    + ["Outcome: {outcome(toy)}"]
}

fn told(event: Event, toy: Piece) -> Text {
  :takeover(giver, done) = event.what else return blame(event)
  minutes = Int(toy.kind.minutes[Int(event.bench)])
  progress = if minutes == 0 { "on the way past" } else { "{done / (60 * minutes)}% done" }
  "{event.person.title} took over from {giver.title} at {event.bench.name}, {progress}"
}

pub fn defect_table(diary: Diary) -> List<Text> {
  slips = diary.toys.flat_map(toy => toy.slips())
  if slips.is_empty() { return ["No defects at all!"] }

  ["Defects, by the step that caused them", "{benches} total"] + diary.hands.map(
    hand => "{hand.title()} {tally(slips, hand)} {cell(slips.count(slip => slip.person == hand.worker.person))}"
  )
}

// Counts one worker's events at each bench.
fn tally(events: [Event], hand: Hand) -> Text {
  by_bench(
    bench => cell(
      events.count(event => event.person == hand.worker.person and event.bench == bench)
    )
  )
}
