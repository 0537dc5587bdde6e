# The Wooden Toy Line

A game for the terminal. You run a toy workshop for the seven days before the holiday, with eight benches, five workers and a pile of orders.

Each worker carries a toy from bench to bench. Whoever finishes one walks back and takes over the previous worker's toy, and that worker does the same. People only get better at the steps that they end up doing, so the lineup decides who learns what. Try to end the week with more coins than Marta, last year's foreman, would make from the same crew and orders.

## Playing

    stet build
    tmp/main --seed 1

Without `--seed`, you get a new season. Type one command to a line:

    lineup dev ada effie cleo bo
    mix 24 tops 19 horses
    inspect sand
    run
    defects
    card 4
    watch 10:30
    quit

| Command | What it does |
|-|-|
| `lineup` | Chooses who works, from the saw end. The rest stay home unpaid. |
| `mix` | Chooses which toys to start, in proportion. |
| `inspect` | Chooses the steps after which toys are checked, or `none`. |
| `run` | Works the shift, sends out the day's orders and prints the report. |
| `plan`, `orders`, `crew`, `toys`, `help` | Show what you have to work with. |
| `report` | Shows the last shift's handoffs, waiting, learning, faulty toys and coins. |
| `defects`, `card` | Trace each defect to its step, and show who did what to one toy. |
| `watch` | Replays half an hour of the line, a minute to a row. |

## What's proved

For any lineup, mix, inspections and luck:

- Workers keep their order along the line, and no bench ever has two toys.
- A handoff passes a toy on unchanged. No step's work is skipped or done twice.
- The practice that a worker gains at a step is exactly their work at that step on the day's toys, and a day off adds none. Pace and care at a step depend on no other practice, and never get worse with more.
- A defect is recorded with the step being worked and the worker doing it, and nothing done to the toy afterward changes that record.
- A toy with a defect is never carried past an inspection. Only toys with no defects are shelved, and each is delivered at most once.
- When a shift ends, as many toys have come off the line as were started.

## What's only tested

That every shift does end, who walks back to whom, how long things take, how often slips happen, the mix's proportions, the coins, the commands and all that's printed. Indexes and arithmetic that the compiler couldn't prove safe are checked at run time.

## The code

In src/, `line` has the rules of the line, over `toy`, `crew` and `workshop`. `shift` runs it for a day from a `plan`, and `season` adds the `orders` and the coins. `game` answers `commands` with `screens`, `report`, `tracing` and `replay`. Marta is `rival` and `advice`. Only `main` reads or prints.
