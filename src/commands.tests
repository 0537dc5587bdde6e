fn refusal(line: Str) -> Text {
  _ = parse(line) catch e { return e.message }
  "accepted"
}

expect parse("") is none and parse(" \t, ") is none
expect parse(" RUN ") == :run and parse("crew") == :show(:crew)
expect parse("card #12") == :card(12) and refusal("card") == "Give a toy's number, as in: card 12"

test "names can be shortened, and separated by commas" {
  expect parse("lineup Dev, ada,BO") == :change(:lineup([:dev, :ada, :bo]))
  expect parse("lineup e d c b a") == :change(:lineup([:effie, :dev, :cleo, :bo, :ada]))
  expect parse("inspect w san wrap") == :change(:inspect([:sand, :wrap]))
  expect parse("inspect none") == :change(:inspect([]))
}

test "a limit is a worker and then a bench" {
  expect parse("limit dev saw, B san") == :change(:limit([none, :sand, none, :saw, none]))
  expect parse("limit c c d d") == :change(:limit([none, none, :carve, :drill, none]))
  expect parse("LIMIT NONE") == :change(:limit(no_limits))
}

test "limits that aren't in pairs are refused, before any name is looked up" {
  rest = each("", "bo", "no", "zed sand dev", "bo sand bo", "none bo sand")
  expect refusal("limit {rest}")
    == "Give each worker and a bench, as in: limit bo sand (or: limit none)"
}

test "of the other mistakes in a limit, the first from the left is explained" {
  expect refusal("limit none none").starts_with("There's no worker \"none\".")
  expect refusal("limit sand bo").starts_with("There's no worker \"sand\".")
  expect refusal("limit bo lathe bo sand").starts_with("There's no bench \"lathe\".")
  expect refusal("limit bo sa zed saw") == "\"sa\" could be saw or sand."
  expect refusal("limit bo wrap b {each("wrap", "lathe")}") == "Bo can't have two limits."
}

test "a mix takes a number before each toy" {
  expect parse("mix 3 tops 1 train") == :change(:mix([3, 0, 0, 1]))
  expect parse("mix horse, 999 b, 0 tr") == :change(:mix([0, 999, 1, 0]))
}

test "a list is all, none, or the orders' numbers" {
  expect parse("fill 3, 1 4") == :change(:fill(:only([3, 1, 4])))
  expect parse("FILL ALL") == :change(:fill(:all))
    and parse("fill none") == :change(:fill(:only([])))
}

test "any other list is refused, before a repeated number is looked for" {
  rest =
    each("", "tops", "all 2", "1 none", "all all", "#3", "1.5", "9 9 x", "99999999999999999999")
  expect refusal("fill {rest}")
    == "Give the orders' numbers, as in: fill 3 1 (or: fill all, fill none)"
}

expect refusal("fill 9 2 9") == "The list names order 9 twice."
expect refusal("fill 1 2 02 1") == "The list names order 2 twice."

test "a mistake is explained" {
  expect refusal("dance") == "There's no command \"dance\". Type help for the list."
  expect refusal("run 3") == "Type run by itself."
  expect refusal("lineup") == "Name the workers from the saw end, as in: lineup ada cleo bo"
  expect refusal("lineup ada bo a") == "Ada can't stand in two places."
  expect refusal("lineup zed")
    == "There's no worker \"zed\". Choose from ada, bo, cleo, dev, effie."
  expect refusal("inspect sa") == "\"sa\" could be saw or sand."
  expect refusal("inspect") == "Name the benches, as in: inspect sand wrap (or: inspect none)"
  expect refusal("mix 2 t") == "\"t\" could be tops or trains."
  expect refusal("mix none") == "There's no toy \"none\". Choose from tops, boats, horses, trains."
  expect refusal("mix 1 top 2 tops") == "The mix names tops twice."
}

test "a mix has to make something, and every number has to belong to a toy" {
  line = each("mix", "mix 0 tops", "mix top 2", "mix top 2 train 1", "mix 1 2 tops")
  expect refusal(line) == "Put a number before each toy to make, as in: mix 3 tops 1 train"
}

test "a time is on the 24-hour clock" {
  expect parse("watch") == :watch(0) and parse("watch 9") == :watch(60)
  expect parse("watch 14:30") == :watch(390)
  time = each("noon", "24", "9:60", "9:", "9 30", "9223372036854775807")
  expect refusal("watch {time}") == "Give a time of day, as in: watch 14:30"
}

test "a weight is checked as it's read" {
  number = each("1000", "-1", "1.5", "99999999999999999999")
  expect refusal("mix {number} tops") == "\"{number}\" isn't a whole number from 0 to 999."
}

test "no line makes the parser panic, or sends a control character back" (rest: Text) {
  verb = each("", "lineup ", "limit ", "limit bo ", "fill ", "mix ", "inspect ", "card ", "watch ")
  expect refusal(verb + rest).bytes.all(byte => byte >= ' ')
}
