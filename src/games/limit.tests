// Recorded games that show what a limit does to a shift.
import ../helpers { Player, paragraph }

test "a limit keeps Effie to the first four steps, day after day" {
  var player = Player(1)
  player.type_lines(["lineup dev ada effie cleo bo", "fill all", "inspect wrap"])
  expect player.say("limit effie sand") == "Limit: Effie to sand"

  first = player.say("run")
  expect paragraph(first, "Who learned") == """
    Who learned what (pace this morning + gain, at the steps that they worked on)
               saw  carve  drill   sand   glue  paint    oil   wrap
      Dev     30+1      .      .      .      .      .      .      .
      Ada    42+10   42+1      .      .      .      .      .      .
      Effie  60+20  60+52  60+36   60+8      .      .      .      .
      Cleo    75+0   75+8   75+5  75+37  151+2  151+2   75+1      .
      Bo      99+0   99+1   99+0  199+1  199+1  99+36  99+40  99+35
    """
  expect paragraph(first, "===") == "=== Day 2 of 7: 366 coins ==="

  second = player.say("run")
  expect paragraph(second, "Who learned") == """
    Who learned what (pace this morning + gain, at the steps that they worked on)
               saw   carve  drill    sand   glue   paint     oil    wrap
      Dev     31+2    30+0      .       .      .       .       .       .
      Ada     52+7    43+2      .       .      .       .       .       .
      Effie  80+17  112+12  96+13    68+9      .       .       .       .
      Cleo    75+2    83+3   80+2  112+18  153+1   153+2    76+1       .
      Bo      99+2   100+0   99+3   200+0  200+0  135+20  139+24  134+21
    """
  expect paragraph(second, "===") == "=== Day 3 of 7: 1130 coins ==="
  expect not (first + second).contains("Marta says")
}

test "a toy is inspected at the limit, and then scrapped or held" {
  var player = Player(4)
  player.type_lines(["lineup bo cleo ada", "inspect carve wrap", "fill 2 1"])
  expect player.say("limit bo carve cleo paint") == "Limit: Bo to carve, Cleo to paint"
  evening = player.say("run")
  expect paragraph(evening, "Handoffs") == """
    Handoffs, by where they happened
                  saw  carve  drill  sand  glue  paint  oil  wrap  total
      Bo > Cleo     .     20      .     .     .      .    .     .     20
      Cleo > Ada    .      .      .     .     .     21    .     .     21
    """
  expect paragraph(evening, "Minutes") == """
    Minutes spent
            making  inspecting  walking  waiting  tidying  waited most at
      Bo       146          33        4      302       28           carve
      Cleo     370           2       15      113       14           paint
      Ada      471          35        9        .        .               .
    """
  expect not evening.contains("Marta says")

  // Bo scraps trains 4 and 15 at his limit, and Cleo holds train 2 at hers.
  expect player.say("defects") == """
    Defects (for one toy's story, type card and its number)
      train #4   09:22  Bo left a split in the grain at carve  scrapped after carve
      train #5   10:22  Ada left a dent at wrap                scrapped after wrap
      train #6   10:08  Cleo left an off-centre hole at drill  scrapped after wrap
      train #9   11:19  Cleo left an off-centre hole at drill  scrapped after wrap
      train #9   11:25  Cleo left a splinter at sand           scrapped after wrap
      train #15  13:16  Bo left a crooked cut at saw           scrapped after carve
      train #16  13:34  Cleo left an off-centre hole at drill  scrapped after wrap
    """
  expect player.say("card 2") == """
    Job card for train #2, in minutes' worth of work
             saw  carve  drill  sand  glue  paint   oil  wrap
      Cleo  5.00   3.00   7.00  4.00  7.00   6.00     .     .
      Ada      .      .      .     .     .      .  4.00  4.00

      09:16  Ada took over from Cleo at paint, 100% done
      Outcome: a good toy
    """

  // Lifting the limits doesn't change the report.
  expect player.say("limit none") == "Limit: none"
  expect evening.starts_with(player.say("report") + "\n\n=== Day 2")
}

test "a toy is held at a limit where it needs no work, even after the bell" {
  // A top needs no drilling.
  var player = Player(6)
  player.type_lines(["lineup cleo effie bo", "mix 1 top"])
  expect player.say("limit cleo wrap effie drill") == "Limit: Cleo to wrap, Effie to drill"
  evening = player.say("run")
  expect paragraph(evening, "Minutes") == """
    Minutes spent
             making  inspecting  walking  waiting  tidying  waited most at
      Cleo      458           .       15       12       12             saw
      Effie      41           .       12      438        6           drill
      Bo        434           .       63        .        .               .
    """
  expect paragraph(evening, "Marta says") == """
    Marta says
      11 toys came back. Inspecting after wrap would have caught them all.
    """
  expect player.say("card 5").ends_with("""
    \n
      08:32  Effie took over from Cleo at carve, 82% done
      08:41  Bo took over from Effie at drill, on the way past
      Outcome: a good toy
    """)
  expect player.say("watch 15:50") == """
    B7 is Bo with toy 7, b is Bo empty-handed, ! is waiting and ? is inspecting.
             saw  carve  drill   sand  glue  paint  oil  wrap
      15:50  .    C65    E64!    .     .     .      B63  .
      15:51  .    C65    E64!    .     .     b      .    .
      15:52  C66  .      E65!    B64   .     .      .    .
      15:53  C66  .      E65!    B64   .     .      .    .
      15:54  C66  .      E65!    .     .     B64    .    .
      15:55  .    C66    E65!    .     .     B64    .    .
      15:56  .    C66    E65!    .     .     .      B64  .
      15:57  .    C66    E65!    .     .     .      .    B64
      15:58  .    C66    E65!    b     .     .      .    .
      15:59  C67  .      E66!    B65   .     .      .    .
      16:00  C67  .      E66!    B65   .     .      .    .
      16:01  C67  .      E66!    .     .     B65    .    .
      16:02  .    C67    E66!    .     .     B65    .    .
      16:03  .    C67    E66!    .     .     .      B65  .
      16:04  .    C67    E66!    .     .     .      .    b
      16:05  .    .      c E67!  B66   .     .      .    .
      16:06  .    .      c E67!  B66   .     .      .    .
      16:07  .    .      c E67!  .     .     B66    .    .
      16:08  .    .      c E67!  .     .     B66    .    .
      16:09  .    .      c E67!  .     .     B66    .    .
      16:10  .    .      c E67!  .     .     .      B66  .
      16:11  .    .      c E67!  .     .     b      .    .
      16:12  .    .      c e     B67   .     .      .    .
      16:13  .    .      c e     B67   .     .      .    .
      16:14  .    .      c e     .     .     B67    .    .
      16:15  .    .      c e     .     .     B67    .    .
      16:16  .    .      c e     .     .     .      B67  .
      16:17  .    .      c e     .     .     .      .    B67
    """
}

test "run refuses a last worker's limit, unless it's wrap" {
  var player = Player(3)
  _ = player.say("lineup ada cleo")
  expect player.say("limit cleo paint") == "Limit: Cleo to paint"
  expect player.say("run")
    == "Cleo is last in the lineup, so no toy could get past paint. Change the limit or the lineup."

  _ = player.say("lineup cleo ada")
  expect player.say("limit ada wrap") == "Limit: Ada to wrap"
  evening = player.say("run")
  expect paragraph(evening, "Minutes") == """
    Minutes spent
            making  inspecting  walking  waiting  tidying  waited most at
      Cleo     298           .       13      184        2           drill
      Ada      486           .       12        .        .               .
    """
  expect paragraph(evening, "===") == "=== Day 2 of 7: -106 coins ==="

  // Even a limit of wrap keeps Marta quiet about Cleo's waiting.
  expect not evening.contains("Marta says")
}
