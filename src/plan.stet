// What the player chooses before a shift: the lineup, how far each worker goes, the orders to work
// on, the product mix and where to inspect.
import ./crew { Person, person_count }
import ./workshop { Bench, Kind, kind_count }

// From the saw end to the wrapping end.
pub type Lineup = List<Person>
  where it.size > 0
    and every behind in 0..it.size, ahead in behind + 1..it.size { it[behind] != it[ahead] }

// Each worker's furthest bench, if they've been given one, in the order of `Person.all`.
pub type Limits = [Bench?; person_count]

pub const no_limits: Limits = [none; person_count]

pub const max_weight = 999

pub type Weight = Int where 0 <= it <= max_weight

// A weight for each kind, in the order of `Kind.all`. Toys are started in proportion to them.
pub type Mix = [Weight; kind_count] where it.any(weight => weight > 0)

pub const opening_mix: Mix = [1, 1, 1, 1]

// The orders to work on: every open one, or those with these numbers, most important first.
pub type Fill = all | only(numbers: List<Int>)

pub data Plan {
  lineup: Lineup,
  limits: Limits = no_limits,
  fill: Fill = :only([]),
  mix: Mix,
  inspections: List<Bench>,
}

// A new value for one part of the plan.
pub type Change = lineup(Lineup) | limit(Limits) | fill(Fill) | mix(Mix) | inspect(List<Bench>)

pub fn Plan.apply(edit self, change: Change) {
  match change {
    :lineup(lineup) => @lineup = lineup
    :limit(limits) => @limits = limits
    :fill(fill) => @fill = fill
    :mix(mix) => @mix = mix
    :inspect(benches) => @inspections = benches
  }
}

// Returns the bench where toys would be held for ever, if there is one. That's the last worker's
// limit, if it's short of wrap, since nobody takes a toy over from them.
pub fn Plan.dead_end(self) -> Bench? {
  limit = @limits[Int(@last_worker())]
  if limit == :wrap { none } else { limit }
}

pub fn Plan.last_worker(self) -> Person { @lineup[@lineup.size - 1] }

// Returns the order that the mix's toys are started in, over and over. Each kind is spread evenly
// through it, so that a shift that ends partway through still has about the right proportions.
pub fn Plan.sequence(self) -> List<Kind> {
  var slots = List<(F64, Kind)>()
  for kind in Kind.all {
    weight = @mix[Int(kind)]
    for nth in 0..weight { slots.push(((F64(nth) + 0.5) / F64(weight), kind)) }
  }

  slots.sorted_by(((position, _)) => position).map(((_, kind)) => kind)
}
