// Marta, who ran the workshop last year. Some seasons are much harder than others, so the player is
// judged against what her routine earns with the same crew and orders.
import ./crew { Person }
import ./plan { Plan, opening_mix }
import ./season { Season }

pub fn martas_coins(seed: Int) -> Int {
  var season = Season(seed)
  while not season.is_over() { season.work_a_day(martas_plan()) }
  season.coins()
}

// Marta ranks people by their natural speed, whatever they've learned, and a higher rank is
// quicker. Her lineup and her remarks both go by this, so that she never talks a player out of her
// own order.
pub fn rank(person: Person) -> Int { person.speed }

// She lines everyone up from slowest to quickest, fills every order, and inspects only at the end.
fn martas_plan() -> Plan {
  lineup = Person.all.sorted_by(person => rank(person))
  Plan { lineup, fill: :all, mix: opening_mix, inspections: [:wrap] }
}

pub table Verdict | stars: Str | words: Str {
  poor            | "[   ]"    | "Marta quietly takes back her keys."
  fair            | "[*  ]"    | "Marta nods: the workshop will see another winter."
  close           | "[** ]"    | "Marta counts the cash box twice, and looks a little worried."
  better          | "[***]"    | "Marta hangs up her apron. The workshop is yours."
}

pub fn judge(coins: Int, martas: Int) -> Verdict {
  if coins > martas {
    :better
  } else if 5 * coins >= 4 * martas {
    :close
  } else if 2 * coins >= martas {
    :fair
  } else {
    :poor
  }
}
