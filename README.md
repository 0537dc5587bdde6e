# The Wooden Toy Line

This is a game for the terminal, about how the order of the workers on a line decides who learns what. You run a toy workshop for the seven days before the holiday, with eight benches, five workers and a pile of orders.

Each worker carries a toy from bench to bench. Whoever finishes one walks back and takes over the previous worker's toy, and that worker does the same. Nobody may overtake, and people only get better at the steps that they end up doing. Your aim is to end the week with more coins than Marta, last year's foreman, would make from the same crew and orders.

## A first day

Build the game, and start it. A seed always gives the same crew and orders, and without `--seed` you get new ones.

    stet build
    tmp/main --seed 1

The game shows you the crew, the orders and the plan. Type these four lines, which put the slowest workers first, make toys for every order, check each toy once it's wrapped, and work the shift:

    lineup dev ada effie cleo bo
    fill all
    inspect wrap
    run

The game prints a report on the day. This part of it shows that Dev only ever sawed, while Effie learned a great deal about carving:

    Who learned what (pace this morning + gain, at the steps that they worked on)
               saw  carve  drill   sand   glue  paint    oil   wrap
      Dev     30+1      .      .      .      .      .      .      .
      Ada    42+10   42+1      .      .      .      .      .      .
      Effie  60+20  60+52  60+36   60+8      .      .      .      .
      Cleo    75+0   75+8   75+5  75+37  151+2  151+2   75+1      .
      Bo      99+0   99+1   99+0  199+1  199+1  99+36  99+40  99+35

The report ends with the day's coins and a remark from Marta, and then the next day begins:

    Coins
      Holly Lane School: all 24 tops, with the bonus     350
      Pemberton's Store: all 19 horses, with the bonus   578
      Wages                                             -350
      Wood                                              -212
      The day's profit                                   366

    Marta says
      Dev waited 421 minutes. Fewer workers, or toys of a like size, would jam less.

    === Day 2 of 7: 366 coins ===

## Playing a season

Each morning, change whatever you like in the plan, and type `run`. The rest of the plan stands from the day before. Each evening, the two orders that are due go out. They pay for each toy that's sent, with a bonus if the order is whole. You pay for wages and wood, and a faulty toy that no inspection catches comes back and costs you its price.

After the seventh day, Marta gives her verdict. You get one star for half of her coins, two for four fifths and three for beating her.

Type one command to a line. `help` shows how to write each of them.

| Command | What it does |
|-|-|
| `lineup` | Chooses who works, from the saw end. The rest stay home unpaid. |
| `limit` | Gives workers a furthest bench, where they hold the toy until it's taken over, or `none`. The last in the lineup has to be free to reach wrap, or `run` is refused. |
| `fill` | Lists the orders to make toys for, most important first, or `all` or `none`. They have first call on the shelf too. |
| `mix` | Chooses which toys to start when no listed order is short, in proportion. |
| `inspect` | Chooses the steps after which toys are checked, or `none`. |
| `run` | Works the shift, sends out the day's orders and prints the report. |
| `plan`, `orders`, `crew`, `toys`, `help` | Show what you have to work with. |
| `report` | Shows the last shift's handoffs, waiting, learning, faulty toys, what toys were started for, and coins. |
| `defects`, `card` | Trace each defect to its step, and show who did what to one toy. |
| `watch` | Replays half an hour of the line, a minute to a row. |
| `quit` | Ends the game. |

Some rules can cost you coins, or the season:

- When several empty-handed workers are at the saw, the one furthest along the lineup starts the toy. So the first may get little to do, and is still paid full wages.
- The mix can't be turned off: whenever no listed order is short, toys are started for it until the bell at 16:00. You pay for the wood of every toy that's started. Spare toys stay on the shelf for later orders, but any left after day 7 are worth nothing.
- The game isn't saved, so `quit`, or the end of input, ends the season for good.

Marta may add a remark to the report, on waiting or on toys that came back. Her remarks are rules of thumb, and following them may not earn more.

## What's proved

The compiler proves that these rules hold for any plan and any luck. The proofs are about the game's own records, and take the tables of toys and workers as given. They don't rule out a crash, since some indexes and arithmetic are checked as the game runs, and a failed check would stop it. `stet prove` checks the proofs.

On the line:

- Workers never overtake one another, and no bench ever has two toys. A worker moves at most one bench in a second, forward only with a toy and back only without one.
- A handoff passes a toy unchanged to the next worker, at the same bench, and is recorded as it happened. No work is skipped or done twice.
- A worker's practice at a step grows by exactly the work that they do there, so a day off adds none. Practice never makes them slower or more careless at that step, and changes no other step.
- Nobody goes past their limit, or gains practice at a step beyond it.
- A worker with a toy is only counted as waiting at their limit or while the way is blocked, and never at wrap. By then the step is done, and the toy has passed any inspection there.
- Every slip leaves a defect that names the step and the worker, and that record never changes.
- At a bench that you inspect, each toy has its whole inspection once the step is done. A toy with a defect never gets past it, and no other toy is scrapped.
- Every toy that's started comes off the line in the same shift, once, and isn't changed afterward.
- The line never jams: in every second, someone gets on with something. Every shift ends.

Orders and coins:

- The open orders form a queue, with each in it once. Those that you list with `fill` come first, in your order.
- Each evening the shelf is shared out from the front of the queue, and each order gets what it needs of the toys that are left. So no toy counts toward two orders, and an order is short only if its kind has run out.
- An order goes out once, on its day, with just its share.
- Every finished toy with no defects is either on the shelf or has been delivered, once. No faulty toy is shelved or delivered.
- A toy is started for the first listed order that's short. If none is, it's the mix's next toy. No toy is started from 16:00 on.
- To see which orders are short during a shift, the game counts the morning's shelf and all of the day's toys that haven't been scrapped. So a defect that no inspection has found never changes which toy is started.
- Your coins are the price of the toys delivered and the bonuses for whole orders, less wages, wood and the price of each returned toy.

Marta's remarks:

- She only calls someone slow if she ranks them slower than the one who waited, and they were slower at a step that they worked on that day.
- No toy comes back on a day when you inspect after wrap, and she then says nothing of returns.

Commands:

- No line that you type can hang the game.
- Until the season is over, `run` is refused if the last worker in the lineup has a limit short of wrap, and for no other reason.
- A command that's refused changes nothing, and only `run` changes the crew, the shelf or the coins. A day that has been worked stays as it was.

## What's only tested

`stet test --scripts` runs the tests. The widest of them type generated plans into the game, and compare what it prints with a plain model of the workshop. They check these things:

- A shift is run with the plan that you typed, and what's printed matches what happened.
- Workers walk back to the right person at the right moment, each step takes the right time, and each toy is of the right kind.
- A worker who stands idle with a toy is always counted as waiting.
- Everything in `report`, `defects`, `card` and `watch` is right, including who's blamed for each defect. So are the skills in `crew` and the season's totals.
- `orders` shows the open orders and what's left to make, and an order drops off the list once it has gone out.
- Marta speaks when she should, and in the right words. She finds who waited longest and who was ahead of them, names no bench but wrap, and says nothing of waiting when anyone at work has a limit.

Other tests check these:

- The crew's starting skills, the orders, paces, slip rates and the mix's proportions are right. The model shares those with the game, so they have tests of their own.
- Commands are read and refused as they should be, and very long lines still get an answer.
- Marta lines the crew up by the ranking that her remarks use, and a player who copies her plan ties with her.
- The help gives the rules above that can cost you, and mentions everything that a day charges for.
- The example on this page, and a set of recorded games, print what they're shown to print. The other screens are only checked in those games and a few other examples.

Nothing checks whether Marta's advice would earn more.

## The code

All of it is in src/, where only `main` reads or prints.

| Files | What they do |
|-|-|
| `workshop`, `crew`, `toy` | Describe the benches and the kinds of toy, the workers, and one toy with its job card. |
| `line`, `clearing` | Move the line a second at a time, and prove that it can't jam. |
| `plan` | Holds the player's five choices. |
| `shift`, `next_toy`, `timesheet` | Run the line for a day, choose each toy to start, and record where the time went. |
| `orders`, `queue` | Draw the orders, and work out each one's share of the toys. |
| `season`, `ledger` | Go from day to day, deliver the orders, and prove that the shelf and the coins add up. |
| `rival`, `advice` | Play Marta's season, and make her remarks. |
| `commands`, `game` | Read a typed line, and carry it out. |
| `screens`, `report`, `tracing`, `replay` | Write what the player reads, with help from `layout` and `times`. |

A module's own tests are in the .tests file of the same name. These are the others:

| Files | What they do |
|-|-|
| `model`, `expected`, `comparison` | Work a shift the plain way, say what the game should print, and compare the two. |
| games/ | Play recorded games, with a file for each subject. |
| `helpers` | Type into a game, or work a first day, for the other tests. |
| test/play.sh | Plays the built program, on a whole season and on very large input. |

NOTES.md has the rules that must always hold, and the finer rules that this page leaves out.
