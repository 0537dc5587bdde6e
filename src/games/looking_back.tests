// Recorded games that look back at a shift, with `defects`, `card`, `watch` and `crew`.
import ../helpers { Player, paragraph }

fn after_one_shift() -> Player {
  var player = Player(3)
  player.type_lines(["lineup effie bo", "inspect sand", "run"])
  player
}

test "card shows a toy of the last shift, and refuses any other number" {
  var player = after_one_shift()
  expect player.say("card") == "Give a toy's number, as in: card 12"
  expect player.say("card 0") == "The last shift's toys are numbered 1 to 37."
  expect player.say("card 999") == "The last shift's toys are numbered 1 to 37."
  expect player.say("card #1") == """
    Job card for top #1, in minutes' worth of work
           saw  carve  drill  sand  glue  paint   oil  wrap
      Bo  3.00   4.00      .  3.00     .   3.00  2.00  1.00

      Outcome: a good toy
    """
}

test "watch begins at 08:00 unless it's given a time, and stops when the shift did" {
  var player = after_one_shift()
  expect player.say("watch noon") == "Give a time of day, as in: watch 14:30"
  expect player.say("watch 7:59") == "You can watch the last shift from 08:00 to 16:18."
  expect player.say("watch 23") == "You can watch the last shift from 08:00 to 16:18."
  expect player.say("watch").lines()[2] == "  08:00  e! B1  .      .      .     .     .      .    ."
  expect player.say("watch 16") == """
    B7 is Bo with toy 7, b is Bo empty-handed, ! is waiting and ? is inspecting.
             saw  carve  drill  sand  glue  paint  oil    wrap
      16:00  E37  .      .      B36   .     .      .      .
      16:01  E37  .      .      B36   .     .      .      .
      16:02  E37  .      .      B36?  .     .      .      .
      16:03  .    E37    .      .     B36   .      .      .
      16:04  .    E37    .      .     B36   .      .      .
      16:05  .    E37    .      .     B36   .      .      .
      16:06  .    E37    .      .     B36   .      .      .
      16:07  .    .      .      E37   .     B36    .      .
      16:08  .    .      .      E37   .     B36    .      .
      16:09  .    .      .      E37   .     B36    .      .
      16:10  .    .      .      E37   .     .      B36    .
      16:11  .    .      .      E37?  .     .      B36    .
      16:12  .    .      .      .     .     E37    B36    .
      16:13  .    .      .      .     .     E37    .      B36
      16:14  .    .      .      .     .     E37    .      B36
      16:15  .    .      .      .     .     E37    .      B36
      16:16  .    .      .      .     .     E37    .      B36
      16:17  .    .      .      .     .     .      e B37  .
      16:18  .    .      .      .     .     .      e      B37
    """
}

test "a day with no defects says so, and crew shows what was learned" {
  var player = Player(1)
  player.type_lines(["lineup ada", "mix 1 tops"])
  expect player.say("run").contains("\n\nNo defects at all!\n\n")
  expect player.say("defects") == "No toy had a defect."

  // Ada began the day with 42 or 76 at each step. A top needs no drilling or gluing.
  expect paragraph(player.say("crew"), "Pace") == """
    Pace at each step (100 is standard)
             saw  carve  drill  sand  glue  paint  oil  wrap
      Ada     45     46     42    77    76     77   77    43
      Bo      99     99     99   199   199     99   99    99
      Cleo    75     75     75    75   151    151   75    75
      Dev     30     30     60    60    30     30   30    30
      Effie   60     60     60    60    60     60   60    60
    """
}
