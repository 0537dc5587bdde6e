# Notes

## Open questions about the spec
None.

## Rules that must always hold
1. Workers never overtake one another, and move one bench at a time.
2. A bench holds one toy at a time.
3. A handoff preserves exactly the work already done: nothing is redone, and nothing is skipped.
4. Skill grows only from steps performed, and never shrinks.
5. Each defect is traced to the step that caused it, and to the worker whose hands were on the toy.
6. No toy vanishes or is counted twice, and a faulty toy never gets past an inspection or earns money.
7. A toy has its whole inspection before it's carried on or scrapped.
8. The line never stands still, and every shift ends.
9. A toy is started for the first listed order that's short, and for the mix only if none is. That choice never depends on a defect that no inspection has found.
10. No toy counts toward two orders, and an order never gets a toy that one ahead of it in the queue still needs.
11. Nobody carries a toy past their limit, or gains skill at a step beyond it.
12. Marta's remarks are true, and never go against her own routine: she names no bench but wrap, and calls nobody slow whom she ranks quicker than the one who waited.

## Other rules that a player would notice

### The line
- **The shift** starts at 08:00 with everyone at the saw. After the bell, the crew finishes the toys that are on the line, for no extra wages.
- **Moving** back takes 10 seconds a bench. Carrying a toy on, picking it up or putting it down takes one. A toy visits every bench, even one where it needs no work, and can be inspected there.
- **Waiting** is standing with a finished step while the way is blocked or at one's limit, or empty-handed with nothing to take. Tidying is having nothing left to take after the bell.
- **An inspection** is made by whoever holds the toy, and finds every defect made so far. It teaches nothing, and a handoff keeps a part-done one.
- **Skill** is kept for each step, whatever the toy. Pace rises from 60% toward 140% of a worker's speed, and slips fall toward a tenth.
- **Limits** are all replaced by each `limit`. A game begins with none, and someone who's at home can have one. At their limit, a worker still does the step and any inspection, and scraps a toy that fails. A toy can be taken over sooner, and a limit of wrap holds nobody back. `limit` and `lineup` accept a plan that `run` would refuse, so they can be typed in either order, and `run` refuses it even for a worker who's alone. Limits are shown in alphabetical order, under the plan's lineup, and only while there are any.

### Orders and coins
- **Orders** are numbered 1 to 14 as they fall due. An order is open from two days ahead until it goes out.
- **The list** is replaced by each `fill`, and an order drops off it once it has gone out. `fill all` lists every open order by number, each morning. A game begins with `fill none`.
- **The queue** has the other open orders by number, after the listed ones. No toy is tied to an order, so `to make` is how short an order is when the shelf is shared out afresh. What an order lacks on its night lapses, even if toys stay on the shelf for a later order that's ahead of it. The rows of `orders`, and of the report's coins, stay in number order.
- **The mix** has a whole number from 0 to 999 for each kind. The kinds are spread evenly, and the pattern starts afresh each morning. It moves on only when a toy is started for the mix.
- **A faulty toy** that leaves the line comes back that evening, too late to be replaced.
- **Coins** can go below zero, and the game goes on.
- **The seed** decides which steps each worker knows at first, the orders and the slips.

### Marta
- **Her routine** is `fill all` with the opening mix, no limits and `inspect wrap`. She ranks the crew Dev, Ada, Effie, Cleo, Bo, from slowest to quickest, and lines them all up that way.
- **Her remark on waiting** is about whoever waited longest, if that's 90 minutes or more, and nobody at work has a limit, even of wrap. She calls a worker slow if they were ahead of the one who waited, she ranks them slower, and the one who waited would do their day's work at least a minute sooner, at the paces that `crew` shows that evening. Of several, she names the one who lost the most time. If there's nobody, she suggests fewer workers.
- **Her remark on returns** is made when three or more toys come back. She says that inspecting after wrap would have caught them all, whatever else is inspected.

### Commands
- **The report** on a day with a list gives the toys started for each listed order and for the mix, and how short each order is that evening. Changing the plan afterward doesn't change a report.
- **A mistaken command** is explained on standard output.
- **`limit` refuses,** in this order: no words or an odd number of them, apart from `none`; the first word from the left that's unknown, ambiguous or a worker already named; a closed workshop.
- **`fill` refuses,** in this order: any form but numbers, `all` or `none`; a number given twice; a closed workshop; a number that isn't open. It reads a number as `card` does, but with no #, so -1 isn't open, and one too long for 64 bits is a mistake of form.
