// Recorded games that show when Marta adds a remark to the report, and what she says.
import ../helpers { Player, paragraph }

// Returns what `run` prints on day 1, once these lines have been typed.
fn first_evening(seed: Int, typed: [Text]) -> Text {
  var player = Player(seed)
  player.type_lines(typed)
  player.say("run")
}

test "Marta sends the player to wrap when toys come back" {
  evening = first_evening(1, ["lineup dev ada effie cleo bo", "fill all"])
  expect paragraph(evening, "Marta says") == """
    Marta says
      Dev waited 455 minutes. Fewer workers, or toys of a like size, would jam less.
      13 toys came back. Inspecting after wrap would have caught them all.
    """
  expect paragraph(evening, "===") == "=== Day 2 of 7: -334 coins ==="
}

test "Marta sends the player to wrap whatever else is inspected, even once the plan has changed" {
  var player = Player(1)
  player.type_lines(["lineup dev ada effie cleo bo", "fill all", "inspect paint"])
  evening = player.say("run")
  expect paragraph(evening, "Marta says") == """
    Marta says
      Dev waited 426 minutes. Fewer workers, or toys of a like size, would jam less.
      7 toys came back. Inspecting after wrap would have caught them all.
    """
  expect paragraph(evening, "===") == "=== Day 2 of 7: -122 coins ==="

  _ = player.say("inspect wrap")
  expect paragraph(player.say("report"), "Marta says") == paragraph(evening, "Marta says")
}

test "Marta remarks on three returned toys" {
  evening = first_evening(2, ["lineup ada cleo", "fill all"])
  expect paragraph(evening, "Marta says") == """
    Marta says
      3 toys came back. Inspecting after wrap would have caught them all.
    """
  expect paragraph(evening, "===") == "=== Day 2 of 7: 136 coins ==="
}

test "Marta says nothing of two returned toys" {
  evening = first_evening(4, ["lineup ada cleo", "fill all"])
  expect paragraph(evening, "Toys\n") == """
    Toys
              good  scrapped  returned
      boats     20         .         2
      trains     7         .         .
    """
  expect not evening.contains("Marta says")
  expect paragraph(evening, "===") == "=== Day 2 of 7: 223 coins ==="
}

test "Marta doesn't call Dev quick and Ada slow in her own lineup" {
  evening = first_evening(6, ["lineup dev ada effie cleo bo", "fill all", "inspect wrap"])
  expect paragraph(evening, "Marta says") == """
    Marta says
      Dev waited 246 minutes. Fewer workers, or toys of a like size, would jam less.
    """
  expect paragraph(evening, "===") == "=== Day 2 of 7: 451 coins ==="
}

test "Marta just asks for fewer workers when Dev waits behind Ada, and every toy is a top" {
  evening = first_evening(10, ["lineup dev ada bo cleo", "mix 1 tops", "inspect wrap"])
  expect paragraph(evening, "Marta says") == """
    Marta says
      Dev waited 167 minutes. Fewer workers would jam less.
    """
  expect paragraph(evening, "===") == "=== Day 2 of 7: -460 coins ==="
}

test "of two workers whom Marta ranks slower, she names the one who lost more time" {
  evening = first_evening(5, ["lineup dev cleo bo effie ada", "fill all", "inspect wrap"])
  expect paragraph(evening, "Marta says") == """
    Marta says
      Bo waited 161 minutes. Quick hands are wasted behind slow ones like Ada's.
    """
  expect paragraph(evening, "===") == "=== Day 2 of 7: 239 coins ==="
}

test "a limit only keeps Marta quiet about waiting once its worker is in the lineup" {
  var player = Player(5)
  expect player.say("lineup bo cleo ada") == "Lineup: Bo > Cleo > Ada (wages 270)"
  expect player.say("limit dev saw") == "Limit: Dev to saw"
  first = player.say("run")
  expect first.starts_with("--- Report on day 1: the last toy came off at 16:29 ---\n")
  expect paragraph(first, "Marta says") == """
    Marta says
      Bo waited 136 minutes. Quick hands are wasted behind slow ones like Ada's.
      9 toys came back. Inspecting after wrap would have caught them all.
    """

  // Bringing Dev in changes the next report, and not the last.
  expect player.say("lineup dev bo cleo ada") == "Lineup: Dev > Bo > Cleo > Ada (wages 300)"
  expect first.starts_with(player.say("report") + "\n\n=== Day 2")
  second = player.say("run")
  expect second.starts_with("--- Report on day 2: the last toy came off at 16:37 ---\n")
  expect paragraph(second, "Marta says") == """
    Marta says
      5 toys came back. Inspecting after wrap would have caught them all.
    """
}
