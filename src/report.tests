import ./crew { Person }
import ./helpers { first_day }
import ./plan { Plan }

test "a worker alone has no handoffs, never waits, and learns only the steps that tops have" {
  day = first_day(Plan { lineup: [:effie], mix: [1, 0, 0, 0], inspections: [] })
  expect handoffs(day.shift) == "No handoffs: Effie worked alone."
  expect day.shift.timesheet.seconds_on(:effie, :waiting) == 0
  expect Bench.all.filter(bench => progress(day.shift.line.posts[0], bench) == ".")
    == [:drill, :glue]
}

test "the last toy comes off before the bell if a lone worker is then walking back" {
  day = first_day(Plan { lineup: [:bo], mix: [2, 1, 0, 2], inspections: [:carve, :drill, :sand] })
  expect clock(day.shift.seconds) == "16:00"
  expect show_day(day).starts_with("--- Report on day 1: the last toy came off at 15:59 ---")
}

test "a whole report" {
  lineup: List<Person> = [:dev, :ada, :effie, :cleo, :bo]
  expect show_day(first_day(Plan { lineup, mix: [24, 0, 19, 0], inspections: [:sand] })) == """
    --- Report on day 1: the last toy came off at 16:28 ---

    Handoffs, by where they happened
                    saw  carve  drill  sand  glue  paint  oil  wrap  total
      Dev > Ada      22      .      .     .     .      .    .     .     22
      Ada > Effie    31     22      .     .     .      .    .     .     53
      Effie > Cleo    7     31      2    16     .      4    .     .     60
      Cleo > Bo       .      7      3    22     .      6    .    22     60

    Minutes spent
             making  inspecting  walking  waiting  tidying  waited most at
      Dev       109           .        .      371       29             saw
      Ada       309           .        5      168       27             saw
      Effie     417           8       16       49       19             saw
      Cleo      335          38       31       92       14           drill
      Bo        432          50       27        .        .               .

    Who learned what (pace this morning + gain, at the steps that they worked on)
               saw  carve  drill   sand   glue  paint    oil   wrap
      Dev     30+3      .      .      .      .      .      .      .
      Ada     42+6   42+2      .      .      .      .      .      .
      Effie  60+32  60+48  60+16  60+16      .   60+0      .      .
      Cleo    75+1  75+20   75+1  75+19      .  151+1  75+10      .
      Bo      99+0   99+3   99+5  199+2  199+1  99+40  99+26  99+29

    Defects, by the step that caused them
             saw  carve  drill  sand  glue  paint  oil  wrap  total
      Dev      1      .      .     .     .      .    .     .      1
      Ada      .      .      .     .     .      .    .     .      .
      Effie    1      .      .     1     .      .    .     .      2
      Cleo     .      2      .     2     .      .    .     .      4
      Bo       .      1      .     .     .      2    2     1      6

    Toys
              good  scrapped  returned
      tops      30         3         2
      horses    21         4         3

    Coins
      Holly Lane School: all 24 tops, with the bonus     350
      Pemberton's Store: all 19 horses, with the bonus   578
      Wages                                             -350
      Wood                                              -182
      Apologies for returned toys                        -86
      The day's profit                                   310

    Marta says
      Dev waited 371 minutes. Fewer workers, or toys of a like size, would jam less.
      5 toys came back. Inspecting after wrap would have caught them all.
    """
}
