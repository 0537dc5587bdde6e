// Reads a line that the player typed.
import printf
import ./crew { Person }
import ./plan { Change, Fill, Limits, Lineup, Mix, Weight, max_weight, no_limits }
import ./times { opening_hour }
import ./workshop { Bench, Kind, kind_count }

// The screens that are shown by typing just their name.
pub type Screen = help | plan | orders | crew | toys | report | defects

pub type Command =
  | show(Screen)
  | change(Change)
  | card(Int)
  | watch(minute: Int)  // since the shift began
  | run
  | quit

// A line that can't be carried out, and what to tell the player.
pub data Refusal { message: Text }

// Returns none for a blank line. Case doesn't matter, and a comma counts as a space.
pub fn parse(line: Str) -> Command? {
  tidied = line.lower_ascii().replace(",", " ")
  words = tidied.words().list()
  verb = try words.first()
  rest = words[1..]
  match verb {
    "lineup" => :change(:lineup(parse_lineup(rest)))
    "limit" => :change(:limit(parse_limits(rest)))
    "fill" => :change(:fill(parse_fill(rest)))
    "mix" => :change(:mix(parse_mix(rest)))
    "inspect" => :change(:inspect(parse_inspections(rest)))
    "card" => :card(parse_toy_number(rest))
    "watch" => :watch(parse_time(rest))
    else => {
      command = bare_command(verb)
      if not rest.is_empty() { fail Refusal { message: "Type {verb} by itself." } }
      command
    }
  }
}

fn bare_command(verb: Str) -> Command {
  if Screen.from_name(verb) is some(screen) { return :show(screen) }
  match verb {
    "run" => :run
    "quit" => :quit
    else => fail Refusal { message: "There's no command {quoted(verb)}. Type help for the list." }
  }
}

fn parse_lineup(words: [Str]) -> Lineup {
  var people = List<Person>()
  for word in words {
    person = parse_person(word)
    if people.has(person) {
      fail Refusal { message: "{person.title} can't stand in two places." }
    }

    people.push(person)
  }

  Lineup.of(people)
    else fail Refusal { message: "Name the workers from the saw end, as in: lineup ada cleo bo" }
}

fn parse_limits(words: [Str]) -> Limits {
  if words is ["none"] { return no_limits }
  if words.is_empty() or words.size % 2 == 1 {
    fail Refusal { message: "Give each worker and a bench, as in: limit bo sand (or: limit none)" }
  }

  var limits = no_limits
  for pair in words.chunks(2) {
    person = parse_person(pair[0])
    if limits[Int(person)] is not none {
      fail Refusal { message: "{person.title} can't have two limits." }
    }

    limits[Int(person)] = parse_bench(pair[1])
  }

  limits
}

// Whether the numbers are those of open orders is left to the game.
fn parse_fill(words: [Str]) -> Fill {
  if words is ["all"] { return :all }
  if words is ["none"] { return :only([]) }

  numbers = words.filter_map(word => word.to_int())
  if words.is_empty() or numbers.size < words.size {
    fail Refusal { message: "Give the orders' numbers, as in: fill 3 1 (or: fill all, fill none)" }
  }

  var named = Set<Int>()
  for number in numbers {
    if named.has(number) {
      fail Refusal { message: "The list names order {number} twice." }
    }

    named.add(number)
  }

  :only(numbers)
}

// Each toy may have a number before it, and has a weight of 1 if it doesn't.
fn parse_mix(words: [Str]) -> Mix {
  usage = Refusal { message: "Put a number before each toy to make, as in: mix 3 tops 1 train" }
  var weights: [Weight; kind_count] = [0; kind_count], named = List<Kind>(), number: Weight? = none
  for word in words {
    if word.bytes.any(byte => byte.is_digit()) {
      if number is not none { fail usage }
      number = parse_weight(word)
      continue
    }

    kind = choose(word, "toy", Kind.all, each => each.plural())
    if named.has(kind) {
      fail Refusal { message: "The mix names {kind.plural()} twice." }
    }

    named.push(kind)
    weights[Int(kind)] = number.take() else 1
  }

  if number is not none { fail usage }
  Mix.of(weights) else fail usage
}

fn parse_weight(word: Str) -> Weight {
  if word.to_int() is some(number) and Weight.of(number) is some(weight) { return weight }
  fail Refusal { message: "{quoted(word)} isn't a whole number from 0 to {max_weight}." }
}

// Returns the benches in the line's order.
fn parse_inspections(words: [Str]) -> List<Bench> {
  if words is ["none"] { return [] }
  if words.is_empty() {
    fail Refusal { message: "Name the benches, as in: inspect sand wrap (or: inspect none)" }
  }

  chosen = words.map(word => parse_bench(word))
  Bench.all.filter(bench => chosen.has(bench))
}

fn parse_toy_number(words: [Str]) -> Int {
  if words is [word] and word.trim_prefix("#").to_int() is some(number) { return number }
  fail Refusal { message: "Give a toy's number, as in: card 12" }
}

// Reads "14" or "14:30", and returns the minutes since the shift began.
fn parse_time(words: [Str]) -> Int {
  if words.is_empty() { return 0 }

  (hours, minutes) = words[0].cut(':')
  if words.size == 1
      and hours.to_int() is some(hour)
      and 0 <= hour < 24
      and (minutes else "0").to_int() is some(minute)
      and 0 <= minute < 60 {
    return 60 * (hour - opening_hour) + minute
  }

  fail Refusal { message: "Give a time of day, as in: watch 14:30" }
}

fn parse_person(word: Str) -> Person { choose(word, "worker", Person.all, each => each.name) }

fn parse_bench(word: Str) -> Bench { choose(word, "bench", Bench.all, each => each.name) }

// Returns the one option whose name begins with `word`.
fn choose<T: Plain>(word: Str, noun: Str, options: [T], name_of: fn(T) -> Text) -> T {
  matches = options.filter(option => name_of(option).starts_with(word))
  if matches is [only] { return only }

  fail Refusal {
    message: if matches.is_empty() {
      "There's no {noun} {quoted(word)}. Choose from {options.map(name_of).join(", ")}."
    } else {
      "{quoted(word)} could be {matches.map(name_of).join(" or ")}."
    },
  }
}

fn quoted(word: Str) -> Text { "\"{printf.replace_control_chars(word)}\"" }
