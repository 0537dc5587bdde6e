// Follows single toys back through a shift: who made them, and what went wrong.
import ./layout { bench_heading, bench_row, columns, indented }
import ./line { Finished, Handoff }
import ./shift { Shift }
import ./times { clock }
import ./toy { Defect, Toy }
import ./workshop { Bench, work_per_minute }

// Lists every defect, with its cause and what became of the toy.
pub fn show_defects(shift: Shift) -> Text {
  var rows = List<List<Text>>()
  for done in shift.line.finished.sorted_by(each => each.toy.number) {
    for defect in done.toy.defects {
      rows.push([name_of(done.toy), clock(defect.second), cause(defect), ending(done)])
    }
  }

  if rows.is_empty() { return "No toy had a defect." }
  "Defects (for one toy's story, type card and its number)\n" + columns(rows, text_columns: 4)
}

pub fn show_card(shift: Shift, number: Int) -> Text {
  require 1 <= number <= shift.line.started

  done = shift.line.finished.first_where(each => each.toy.number == number)
    else panic("every toy that's started comes off the line")
  var rows = [bench_heading()].list()
  for post in shift.line.posts {
    person = post.worker.person
    if Bench.all.any(bench => done.toy.work_by(person, bench) > 0) {
      rows.push(bench_row(person.title, bench => in_minutes(done.toy.work_by(person, bench))))
    }
  }

  "Job card for {name_of(done.toy)}, in minutes' worth of work\n{columns(rows)}\n\n"
    + indented(story(shift, done))
}

fn story(shift: Shift, done: Finished) -> List<Text> {
  toy = done.toy
  handoffs = shift.line.handoffs.filter(handoff => handoff.toy_number == toy.number)
  events = handoffs.map(handoff => (handoff.second, describe(handoff, toy)))
    + toy.defects.map(defect => (defect.second, cause(defect)))
  events.sorted().map(((second, what)) => "{clock(second)}  {what}") + ["Outcome: {ending(done)}"]
}

fn describe(handoff: Handoff, toy: Toy) -> Text {
  needed = toy.kind.work_at(handoff.bench)
  progress = if needed == 0 { "on the way past" } else { "{100 * handoff.done / needed}% done" }
  "{handoff.taker.title} took over from {handoff.giver.title} at {handoff.bench.name}, {progress}"
}

fn name_of(toy: Toy) -> Text { "{toy.kind.name} #{toy.number}" }

fn cause(defect: Defect) -> Text {
  "{defect.person.title} left {defect.bench.defect} at {defect.bench.name}"
}

fn ending(done: Finished) -> Text {
  match done.fate {
    :good => "a good toy"
    :scrapped => "scrapped after {done.toy.bench.name}"
    :returned => "returned"
  }
}

fn in_minutes(work: Int) -> Text {
  if work == 0 { "." } else { (F64(work) / F64(work_per_minute)).to_fixed(2) }
}
