// Plays back part of a shift, with a line for each minute.
import ./layout { bench_heading, bench_row, columns }
import ./shift { Shift }
import ./times { clock }
import ./timesheet { Sighting }

const minutes_shown = 30

// `from` is in minutes since the shift began.
pub fn show_replay(shift: Shift, from: Int) -> Text {
  require 0 <= from < shift.timesheet.snapshots.size

  var rows = [bench_heading()].list()
  for offset, sightings in shift.timesheet.snapshots[from..].first_items(minutes_shown) {
    rows.push(bench_row(clock(60 * (from + offset)), bench => {
      here = sightings.filter(sighting => sighting.bench == bench)
      if here.is_empty() { "." } else { here.map(sighting => symbol(sighting)).join(" ") }
    }))
  }

  "B7 is Bo with toy 7, b is Bo empty-handed, ! is waiting and ? is inspecting.\n"
    + columns(rows, text_columns: rows[0].size)
}

fn symbol(sighting: Sighting) -> Text {
  initial = sighting.person.title[..1]
  who = if sighting.toy_number is some(number) {
    "{initial}{number}"
  } else {
    initial.lower_ascii()
  }

  match sighting.activity {
    :waiting => "{who}!"
    :inspecting => "{who}?"
    :making | :walking | :tidying => who
  }
}
