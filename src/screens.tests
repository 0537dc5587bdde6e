// What the game tells a new player: the welcome, the help, the table of toys and the README.
import ./expected { squeezed }
import ./helpers { Player }
import ./model { Choices }

const readme: [u8] = embed "../README.md"

test "the welcome gives Marta's score, and suggests fill all" {
  expect Player.against_marta(1).game.opening().starts_with("""
    THE WOODEN TOY LINE (seed 1)

    The holiday is 7 days away. You have eight benches, five workers and a pile
    of orders. Each worker carries a toy from bench to bench. Whoever finishes one
    walks back and takes over the previous worker's toy, and that worker does the
    same, until the first one starts afresh at the saw. Nobody may overtake, and
    people only get better at the steps that they end up doing.

    Marta, who ran the place last year, would clear 6617 coins. Can you beat her?
    Set the lineup, the mix and where to inspect, then run. Type help to see how.
    To make toys for the orders, soonest first, type: fill all\n\n
    """)
}

test "the help explains each command, and then the rules" {
  var player = Player(1)
  expect player.say("help") == """
    Plan the shift (the plan stands until you change it, and names can be shortened)
      lineup dev ada cleo   who works, from the saw end; the rest stay home unpaid
      limit bo sand         the furthest bench for each worker that you name, or: limit none
      fill 3 1 4            the orders to work on, most important first, or: fill all, fill none
      mix 3 tops 1 train    which toys to start when no listed order is short, in proportion
      inspect sand wrap     check each toy after these steps, or: inspect none
      run                   work the shift, and send out the day's orders

    Look around
      plan, orders, crew, toys, help, quit

    Look back at the last shift
      report                handoffs, waiting, learning, defects and coins
      defects               each defect, and the step that caused it
      card 12               who did what to toy 12
      watch 10:30           half an hour of the line, minute by minute

    When several empty-handed workers are at the saw, the one furthest along the lineup
    starts the toy. So the first may get little to do, and is still paid full wages.

    At their limit, a worker does the step and any inspection, and then waits with the
    toy until it's taken over. Nobody takes over from the last worker, who has to be
    free to reach wrap. New limits replace all the old ones: limit bo sand dev saw

    An inspection takes 90 seconds, finds every defect made so far, and scraps the
    toy if it has any. A faulty toy that gets out comes back, and costs an apology.

    Toys go to the listed orders first, and then to the others by number, so tonight's
    order can go short for a later one that's ahead of it. Each toy is started for the
    first listed order that's short. A scrapped toy is replaced until the bell, but
    returned toys come back in the evening, too late to be replaced.

    The mix can't be turned off: whenever no listed order is short, toys are started for
    it until the bell. You pay for the wood of every toy that's started. Spare toys stay
    on the shelf for later orders, but any left after day 7 are worth nothing.

    The game isn't saved, so quit, or the end of input, ends the season for good.
    """
}

test "the help and the README both give the rules that can cost coins, or the season" {
  page: Text = each(help(), readme.utf8_lossy())
  rule = each(
    "the one furthest along the lineup starts the toy",
    "the first may get little to do",
    "The mix can't be turned off",
    "left after day 7 are worth nothing",
    "The game isn't saved",
    "ends the season for good",
  )
  expect squeezed(page).join(" ").contains(rule)
}

test "the help speaks of everything that a day charges the player for" (
  seed: Int,
  choices: Choices,
) {
  set_time_limit(120s)
  var player = Player(seed)
  player.type_plan(choices.plan())
  (_, some(rest)) = player.say("run").cut_text("\nCoins\n") else panic("the report has the coins")
  (entries, _) = rest.cut_text("The day's profit")
  page = player.say("help").lower_ascii()
  for charge in squeezed(entries).filter(entry => entry.contains(" -")) {
    // The first letters are enough, so that "an apology" can stand for "Apologies".
    expect page.contains(" " + charge[..4].lower_ascii())
  }
}

test "toys gives each kind's minutes at each step, and its coins" {
  var player = Player(1)
  expect player.say("toys") == """
    Minutes at each step, at a pace of 100 (a shift is 480)
             saw  carve  drill  sand  glue  paint  oil  wrap  total
      top      3      4      .     3     .      3    2     1     16
      boat     4      2      2     4     4      2    4     2     24
      horse    4      7      2     5     2      6    3     3     32
      train    5      3      7     4     7      6    4     4     40

    Coins for each toy
             price  wood  apology
      top       10     2       10
      boat      16     3       16
      horse     22     4       22
      train     29     6       29
    """
}

test "the README's first day prints what it shows" {
  page = readme.utf8_lossy()
  (_, some(rest)) = page.cut_text("## A first day\n") else panic("the README has the example")
  (section, _) = rest.cut_text("\n## ")
  blocks = section.split_text("\n\n")
    .filter(part => part.starts_with("    "))
    .map(block => block.lines().map(line => "{line[4..]}").join("\n"))

  // The first block starts the game, the second is typed, and the rest are printed.
  expect blocks.size > 2 and blocks[0].ends_with("--seed 1")
  var player = Player(1), printed = ""
  for line in blocks[1].lines() { printed += player.say(line) + "\n\n" }
  for shown in blocks[2..] { expect printed.contains("\n\n{shown}\n\n") }
}
