# The Wooden Toy Line

A game for the terminal. You run a toy workshop for the seven days before the holiday, with eight benches, five workers and a pile of orders.

Each worker carries a toy from bench to bench. Whoever finishes one walks back and takes over the previous worker's toy, and that worker does the same. People only get better at the steps that they end up doing, so the lineup decides who learns what. Try to end the week with more coins than Marta, last year's foreman, would make from the same crew and orders.

## Playing

    stet build
    tmp/main --seed 1

Without `--seed`, you get a new season. Type one command to a line:

    lineup dev ada effie cleo bo
    limit effie sand
    fill 2 1
    mix 3 tops 1 train
    inspect wrap
    run
    defects
    card 4
    watch 10:30
    quit

| Command | What it does |
|-|-|
| `lineup` | Chooses who works, from the saw end. The rest stay home unpaid. |
| `limit` | Gives workers a furthest bench, where they hold the toy until it's taken over, or `none`. The last in the lineup has to be free to reach wrap, or `run` is refused. |
| `fill` | Lists the orders to make toys for, most important first, or `all` or `none`. They have first call on the shelf too. |
| `mix` | Chooses which toys to start when no listed order is short, in proportion. |
| `inspect` | Chooses the steps after which toys are checked, or `none`. |
| `run` | Works the shift, sends out the day's orders and prints the report. |
| `plan`, `orders`, `crew`, `toys`, `help` | Show what you have to work with. |
| `report` | Shows the last shift's handoffs, waiting, learning, faulty toys, what toys were started for, and coins. |
| `defects`, `card` | Trace each defect to its step, and show who did what to one toy. |
| `watch` | Replays half an hour of the line, a minute to a row. |

## What's proved

For any lineup, limits, list, mix, inspections and luck:

- Workers keep their order along the line, and no bench ever has two toys. A worker moves at most one bench in a second, forward only with a toy and back only without one.
- A handoff passes a toy unchanged to the next worker, at the same bench, and is recorded as it happened. No step's work is skipped or done twice.
- The practice that a worker gains at a step is exactly their work at that step on the day's toys, and a day off adds none. Pace and care at a step depend on no other practice, and never get worse with more.
- Nobody goes past their limit, or gains practice at a step beyond it. A worker only waits with a toy once its step is done and it has passed any inspection there, and only at their limit or while the way is blocked. Nobody waits with a toy at wrap.
- Every slip is recorded as a defect, with the step being worked and the worker doing it, and nothing done to the toy afterward changes that record.
- A toy has its whole inspection, after the work at that bench, before it's carried on or comes off. A toy with a defect is never carried past an inspection, and no other toy is scrapped.
- The toys that come off in a shift are the ones that were started, each once. A finished toy stays as it was, and so does a day that has been worked.
- Every toy with no defects is either on the shelf or has been delivered, once, and no other toy is. An order goes out once, on its day.
- The queue has each open order once, with the listed ones first, in the list's order. In the evening the shelf is shared out along it, and an order that's due is sent just its share. No toy counts toward two orders, and none goes to an order while one ahead of it still needs it. An order is short only if every toy of its kind has been shared out.
- A toy is started for the first listed order that's short, and for the mix only if none is. That counts the morning's shelf and all of the day's toys that haven't been scrapped, so the choice never depends on a defect that no inspection has found. The mix's pattern moves on only when it's used, and no toy is started after the bell.
- The coins are the price of the toys delivered and the bonuses for whole orders, less wages, wood and the price of each returned toy. A faulty toy earns nothing.
- The line never jams: in every second of a shift, someone gets on with something. Every shift ends, and the game finishes answering any line that's typed. How soon is only tested.
- While the workshop is open, `run` is refused if the last worker in the lineup has a limit short of wrap, and for no other reason.
- A command that's refused changes nothing, and only `run` changes the crew, the shelf or the coins.

The proofs are about the game's own records, and stop short of the text that's read and printed. They take the tables of toys and workers as given. Indexes and arithmetic that the compiler couldn't prove safe are checked at run time, and it isn't proved that those checks never stop the game.

## What's only tested

Generated games are typed in and compared with a plain model of the workshop, in src/model.tests. That covers who walks back to whom and when, how long things take, which kind each toy is, and all that `report`, `defects`, `card` and `watch` print, including who's blamed for each defect. It also covers `orders`, with which of them are open and what's left to make, the skills in `crew` and the season's totals. Of Marta's remarks, it checks the facts, that whoever she calls slow is slow, that she says nothing of waiting when anyone at work has a limit, and that she suggests no change that you've already made. Whether her advice would earn more isn't checked.

The model shares the game's hiring, orders, pace, slip rates and the mix's proportions, which have tests of their own. So do the commands, the orders' numbers, how an order drops off the list, and Marta's score. The other screens are only spot-checked. That a game with no limits plays as it did before there were any is tested on games recorded then, in src/main.tests.

## The code

In src/, `line` has the rules of the line, over `toy`, `crew` and `workshop`. `shift` runs it for a day from a `plan`, and `season` adds the `orders` and the coins. `queue` shares toys out among the orders, for both of them. `game` answers `commands` with `screens`, `report`, `tracing` and `replay`. Marta is `rival` and `advice`. Only `main` reads or prints.

`clearing` has the proof that the line can't jam, and `ledger` has the proofs about the shelf and the coins. For the tests, `expected` works out from the `model` what the game should print.
