// Marta, who ran the workshop last year. Some seasons are much harder than others, so the player is
// judged against what her routine earns with the same crew and orders.
import ./plan { Mix, Plan, Share }
import ./season { Season }
import ./workshop { kind_count }

// The minutes' worth of good toys that she counts on before she has seen a shift.
const first_guess = 1250

pub fn martas_coins(seed: Int) -> Int {
  var season = Season(seed)
  while not season.is_over() { season.work_a_day(martas_plan(season)) }
  season.coins()
}

// She lines everyone up from slowest to quickest, and inspects only at the end.
fn martas_plan(season: Season) -> Plan {
  lineup = season.crew.map(worker => worker.person).sorted_by(person => person.speed)
  Plan { lineup, mix: martas_mix(season), inspections: [:wrap] }
}

// She makes tonight's orders, and as much of the later ones as she expects to have time for.
fn martas_mix(season: Season) -> Mix {
  var shares: [Share; kind_count] = [0; kind_count], minutes_left = expected_minutes(season)
  for (order, to_make) in season.backlog(:all) {
    minutes_each = order.kind.total_minutes()
    count = if order.due == season.today() {
      to_make
    } else {
      min(to_make, max(minutes_left, 0) / minutes_each)
    }

    minutes_left -= count * minutes_each
    shares[Int(order.kind)] += count
  }

  Mix.of(shares) else [1, 1, 1, 1]  // With every order on the shelf, it doesn't matter.
}

fn expected_minutes(season: Season) -> Int {
  yesterday = season.days.last() else return first_guess
  yesterday.shift.line.finished.sum(done => if done.fate == :good {
    done.toy.kind.total_minutes()
  } else {
    0
  })
}

pub table Verdict | stars: Str | words: Str {
  poor            | "[   ]"    | "Marta quietly takes back her keys."
  fair            | "[*  ]"    | "Marta nods: the workshop will see another winter."
  close           | "[** ]"    | "Marta counts the cash box twice, and looks a little worried."
  better          | "[***]"    | "Marta hangs up her apron. The workshop is yours."
}

pub fn judge(coins: Int, martas: Int) -> Verdict {
  if coins > martas {
    :better
  } else if 5 * coins >= 4 * martas {
    :close
  } else if 2 * coins >= martas {
    :fair
  } else {
    :poor
  }
}
