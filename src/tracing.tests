import ./helpers { Player, first_day }
import ./plan { Plan }

const sample_plan = Plan {
  lineup: [:dev, :ada, :effie, :cleo, :bo],
  mix: [24, 0, 19, 0],
  inspections: [:sand],
}

test "a job card shows each worker's part of each step, and what went wrong" {
  expect show_card(first_day(sample_plan).shift, 4) == """
    Job card for horse #4, in minutes' worth of work
              saw  carve  drill  sand  glue  paint  oil  wrap
      Effie  4.00      .      .     .     .      .    .     .
      Cleo      .   7.00   0.49     .     .      .    .     .
      Bo        .      .   1.51  5.00     .      .    .     .

      08:24  Cleo took over from Effie at carve, 0% done
      08:24  Cleo left a split in the grain at carve
      08:29  Cleo left a split in the grain at carve
      08:33  Bo took over from Cleo at drill, 24% done
      Outcome: scrapped after sand
    """
}

test "every toy has a card, and no other number does" {
  started = first_day(sample_plan).shift.line.started
  var player = Player(1)
  player.type_plan(sample_plan)
  _ = player.say("run")
  for number in -1..100 {
    expect player.say("card {number}").starts_with("Job card") == (1 <= number <= started)
  }
}

test "every defect is listed with its cause" {
  shift = first_day(sample_plan).shift
  listing = show_defects(shift)
  expect listing.lines().size == 1 + shift.line.finished.sum(done => done.toy.defects.size)
  expect listing.lines()[1]
    == "  top #1     08:13  Bo left a smudge at paint                returned"
}
