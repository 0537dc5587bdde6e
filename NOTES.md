# Notes

## Open questions about the spec
None.

## Rules that must always hold
1. Workers never overtake one another, and move one bench at a time.
2. A bench holds one toy at a time.
3. A handoff preserves exactly the work already done: nothing is redone, and nothing is skipped.
4. Skill grows only from steps performed, and never shrinks.
5. Each defect is traced to the step that caused it, and to the worker whose hands were on the toy.
6. No toy vanishes or is counted twice, and a faulty toy never gets past an inspection or earns money.
7. A toy has its whole inspection before it's carried on or scrapped.
8. The line never stands still, and every shift ends.
9. A toy is started for an order only if that's the first listed order that's short, and for the mix only if none is.
10. No toy counts toward two orders, and an order never gets a toy that one ahead of it in the queue still needs.
11. Which toy is started never depends on a defect that no inspection has found.
12. Nobody carries a toy past their limit, or gains skill at a step beyond it.
13. With no limits, a seed and its commands give the same shifts, reports and coins as they did before there were limits, apart from Marta's remarks.
14. Marta's remarks are true, and never go against her own routine: she names no bench but wrap, and calls nobody slow whom she ranks quicker than the one who waited.

## Other rules that a player would notice
- A shift starts at 08:00 with everyone at the saw, and the bell is at 16:00. No toy is started after it, even for a short order. The crew finishes those on the line, for no extra wages.
- Walking back takes 10 seconds a bench. Carrying a toy on, picking it up or putting it down takes one.
- Waiting is standing with a finished step while the way is blocked or at one's limit, or empty-handed with nothing to take. Tidying is having nothing left to take after the bell.
- A toy visits every bench, even one where it needs no work, and can be inspected there.
- An inspection finds every defect made so far, and a toy that has any is scrapped.
- Whoever holds the toy inspects it. That teaches nothing, and a handoff keeps a part-done inspection.
- `limit bo sand dev saw` gives each named worker a furthest bench, and replaces all earlier limits. A game begins with `limit none`. Limits stand from day to day, and someone who's at home can have one.
- At their limit a worker does the step and any inspection, scraps a toy that fails, and holds any other until it's taken over. It can still be taken over sooner. A limit of wrap holds nobody back.
- Limits are shown in alphabetical order. The plan has them under the lineup, but only while there are any.
- `limit` refuses, in this order: no words or an odd number of them, apart from `none`; the first word from the left that's unknown, ambiguous or a worker already named; a closed workshop.
- `run` is refused while the last worker in the lineup has a limit short of wrap, even one who works alone. `limit` and `lineup` still accept that plan, so they can be typed in either order.
- Skill is kept for each step, whatever the toy. Pace rises from 60% toward 140% of a worker's speed, and slips fall toward a tenth.
- A share in the mix is a whole number from 0 to 999. The kinds are spread evenly, and the pattern starts afresh each morning. It moves on only when a toy is started for the mix.
- Two orders fall due each day, and are numbered 1 to 14 as they do. An order is open from two days ahead until it goes out.
- `fill 3 1 4` replaces the list, and an order drops off it once it has gone out. `fill all` lists every open order by number, each morning. A game begins with `fill none`.
- `fill` refuses, in this order: any other form, a number given twice, a closed workshop, a number that isn't open. It reads a number as `card` does, but with no #, so -1 isn't open, and one too long for 64 bits is a mistake of form.
- The queue is the listed orders, in the list's order, and then the other open ones by number. Each takes what it needs of its kind from the toys that are left, and is short if it gets too few. No toy is tied to an order.
- To choose a toy to start, the morning's shelf is shared out with all of today's toys that haven't been scrapped, finished or not. A toy stops counting the moment that it's scrapped, and a faulty one that isn't caught counts all shift.
- In the evening the shelf is shared out, with the day's good toys. An order due that night is sent just its share, even if toys stay on the shelf for a later order that's ahead of it, and the rest of it lapses.
- `to make` is how short an order is when the shelf is shared out along the queue. The rows of `orders`, and of the report's coins, stay in number order.
- On a day with a list, the report gives the toys started for each listed order and for the mix, and how short each order is that evening. Changing the list afterward doesn't change it.
- A faulty toy that leaves the line comes back that evening, fills no order and costs its price.
- Coins can go below zero, and the game goes on.
- The seed decides which steps each worker knows at first, the orders and the slips.
- When three or more toys come back, Marta says that inspecting after wrap would have caught them all, whatever else is inspected.
- Marta remarks on whoever waited longest, if that's 90 minutes or more.
- She ranks the crew Dev, Ada, Effie, Cleo, Bo, from slowest to quickest.
- She calls a worker slow only if they were ahead of the one who waited, she ranks them slower, and the one who waited would do their day's work at least a minute sooner, at the paces that `crew` shows that evening. Of several, she names the one who lost the most time. If there's nobody, she suggests fewer workers.
- Marta makes no remark on waiting on a day when anyone working has a limit, even of wrap. Changing the limits afterward doesn't change that report.
- Marta plays `fill all` with the opening mix, everyone from slowest to quickest, no limits, and `inspect wrap`. A player who copies her ties with her.
- The verdict is one star for half of Marta's coins, two for four fifths and three for beating her.
- A mistaken command is explained on standard output and changes nothing.
