# Notes

## Open questions about the spec
- The brief doesn't say what an inspection does with a faulty toy. Here it finds every defect made so far, and the toy is scrapped.
- It doesn't say what becomes of unfinished toys when a shift ends. Here no toy is started after the bell, and the crew finishes those on the line, so that a new lineup never inherits a half-made toy.
- It doesn't say who starts a toy when several empty-handed workers are at the saw. Here it's the one furthest along the lineup, so on a crowded line the first worker can be paid for a whole shift and never touch a toy. If the first worker always started it, they'd get some practice.
- It gives no goal or ending. Here the game is a short season of orders, scored in coins.

## Rules that must always hold
1. Workers never overtake one another, and move one bench at a time.
2. A bench holds one toy at a time.
3. A handoff preserves exactly the work already done: nothing is redone, and nothing is skipped.
4. Skill grows only from steps performed, and never shrinks.
5. Each defect is traced to the step that caused it, and to the worker whose hands were on the toy.
6. No toy vanishes or is counted twice, and a faulty toy never gets past an inspection or earns money.
7. A toy has its whole inspection before it's carried on or scrapped.
8. The line never stands still, and every shift ends.

## Other rules that a player would notice
- A shift starts at 08:00 with everyone at the saw, and the bell is at 16:00. Clearing the line after it costs no extra wages.
- Walking back takes 10 seconds a bench. Carrying a toy on, picking it up or putting it down takes one.
- Waiting is standing with a finished step while the way is blocked, or empty-handed with nothing to take. Tidying is having nothing left to take after the bell.
- A toy visits every bench, even one where it needs no work, and can be inspected there.
- Whoever holds the toy inspects it. That teaches nothing, and a handoff keeps a part-done inspection.
- Skill is kept for each step, whatever the toy. Pace rises from 60% toward 140% of a worker's speed, and slips fall toward a tenth.
- A share in the mix is a whole number from 0 to 999. The kinds are spread evenly, and the pattern starts afresh each morning.
- Two orders fall due each day, and are known two days ahead. Each goes out on its own evening with whatever the shelf has, and the rest of it lapses.
- Spare good toys stay on the shelf for later orders, and are worth nothing after day 7.
- Wood is paid for every toy started. A faulty toy that leaves the line comes back the same day, fills no order and costs its price.
- Coins can go below zero, and the game goes on.
- The seed decides which steps each worker knows at first, the orders and the slips. Nothing is saved.
- Marta calls a worker slow only if the one who waited behind them would do their day's work sooner, at the paces that `crew` shows that evening.
- The verdict is one star for half of Marta's coins, two for four fifths and three for beating her.
- A mistaken command is explained on standard output and changes nothing. The end of input ends the game.
