# The Wooden Toy Line

A game for the terminal. You run a toy workshop for the seven days before the holiday, with eight benches, five workers and a pile of orders.

Each worker carries a toy from bench to bench. Whoever finishes one walks back and takes over the previous worker's toy, and that worker does the same. People only get better at the steps that they end up doing, so the lineup decides who learns what. Try to end the week with more coins than Marta, last year's foreman, would make from the same crew and orders.

## Playing

    stet build
    tmp/main --seed 1

Without `--seed`, you get a new season. Type one command to a line:

    lineup dev ada effie cleo bo
    limit effie sand
    fill 2 1
    mix 3 tops 1 train
    inspect wrap
    run
    defects
    card 4
    watch 10:30
    quit

| Command | What it does |
|-|-|
| `lineup` | Chooses who works, from the saw end. The rest stay home unpaid. |
| `limit` | Gives workers a furthest bench, where they hold the toy until it's taken over, or `none`. The last in the lineup has to be free to reach wrap, or `run` is refused. |
| `fill` | Lists the orders to make toys for, most important first, or `all` or `none`. They have first call on the shelf too. |
| `mix` | Chooses which toys to start when no listed order is short, in proportion. |
| `inspect` | Chooses the steps after which toys are checked, or `none`. |
| `run` | Works the shift, sends out the day's orders and prints the report. |
| `plan`, `orders`, `crew`, `toys`, `help` | Show what you have to work with. |
| `report` | Shows the last shift's handoffs, waiting, learning, faulty toys, what toys were started for, and coins. |
| `defects`, `card` | Trace each defect to its step, and show who did what to one toy. |
| `watch` | Replays half an hour of the line, a minute to a row. |

Some rules can cost you coins, or the season:

- When several empty-handed workers are at the saw, the one furthest along the lineup starts the toy. So the first may get little to do, and is still paid full wages.
- The mix can't be turned off: whenever no listed order is short, toys are started for it until the bell at 16:00. You pay for the wood of every toy that's started. Spare toys stay on the shelf for later orders, but any left after day 7 are worth nothing.
- The game isn't saved, so `quit`, or the end of input, ends the season for good.

Marta may add a remark to the report, on waiting or on toys that came back. Her remarks are rules of thumb, and following them may not earn more.

## What's proved

These hold for any plan and any luck.

On the line:

- Workers never overtake one another, and no bench ever has two toys. A worker moves at most one bench in a second, forward only with a toy and back only without one.
- A handoff passes a toy unchanged to the next worker, at the same bench, and is recorded as it happened. No work is skipped or done twice.
- A worker's practice at a step grows by exactly the work that they do there, so a day off adds none. Practice never makes them slower or more careless at that step, and changes no other step.
- Nobody goes past their limit, or gains practice at a step beyond it.
- A worker with a toy is only counted as waiting at their limit or while the way is blocked, and never at wrap. By then the step is done, and the toy has passed any inspection there. It's only tested that a worker who stands idle with a toy is always counted as waiting.
- Every slip leaves a defect that names the step and the worker, and that record never changes.
- At a bench that you inspect, each toy has its whole inspection once the step is done. A toy with a defect never gets past it, and no other toy is scrapped.
- Every toy that's started comes off the line in the same shift, once, and isn't changed afterward.
- The line never jams: in every second, someone gets on with something. Every shift ends.

Orders and coins:

- The open orders form a queue, with each in it once. Those that you list with `fill` come first, in your order.
- Each evening the shelf is shared out from the front of the queue, and each order gets what it needs of the toys that are left. So no toy counts toward two orders, and an order is short only if its kind has run out.
- An order goes out once, on its day, with just its share.
- Every finished toy with no defects is either on the shelf or has been delivered, once. No faulty toy is shelved or delivered.
- A toy is started for the first listed order that's short. If none is, it's the mix's next toy. No toy is started from 16:00 on.
- To see which orders are short during a shift, the game counts the morning's shelf and all of the day's toys that haven't been scrapped. So a defect that no inspection has found never changes which toy is started.
- Your coins are the price of the toys delivered and the bonuses for whole orders, less wages, wood and the price of each returned toy.

Marta's remarks:

- She only calls someone slow if she ranks them slower than the one who waited, and they were slower at a step that they worked on that day. Finding who waited longest, and who was ahead of them, is only tested.
- No toy comes back on a day when you inspect after wrap, and she then says nothing of returns. That she names no other bench is only tested.

Commands:

- No line that you type can hang the game. How soon it answers is only tested.
- Until the season is over, `run` is refused if the last worker in the lineup has a limit short of wrap, and for no other reason.
- A command that's refused changes nothing, and only `run` changes the crew, the shelf or the coins. A day that has been worked stays as it was.

The proofs are about the game's own records. It's only tested that a shift is run with the plan that you typed, and that what's printed matches those records. The proofs take the tables of toys and workers as given. They don't rule out a crash: some indexes and arithmetic are checked as the game runs, and a failed check would stop it.

## What's only tested

Generated games are typed in and compared with a plain model of the workshop, in src/model.tests. That covers who walks back to whom and when, how long things take, which kind each toy is, and all that `report`, `defects`, `card` and `watch` print, including who's blamed for each defect. It also covers `orders`, with which of them are open and what's left to make, the skills in `crew` and the season's totals. Of Marta's remarks, it checks when she makes them, the facts, that she keeps to her own bench and her own ranking, that she says nothing of waiting when anyone at work has a limit, and that she suggests no change that you've already made. Whether her advice would earn more isn't checked.

The model shares the game's hiring, orders, pace, slip rates and the mix's proportions, which have tests of their own. So do the commands, the orders' numbers, how an order drops off the list, and Marta's score. The help is checked for the rules under "Playing" that can cost you, and for a word on each thing that a day charges for. The other screens are only spot-checked. That a game with no limits plays as it did before there were any, apart from Marta's remarks, is tested on games recorded then, in src/main.tests.

## The code

In src/, `line` has the rules of the line, over `toy`, `crew` and `workshop`. `shift` runs it for a day from a `plan`, and `season` adds the `orders` and the coins. `queue` shares toys out among the orders, for both of them. `game` answers `commands` with `screens`, `report`, `tracing` and `replay`. Marta is `rival` and `advice`. Only `main` reads or prints.

`clearing` has the proof that the line can't jam, and `ledger` has the proofs about the shelf and the coins. For the tests, `expected` works out from the `model` what the game should print.
