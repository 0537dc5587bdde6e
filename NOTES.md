# Notes

## Open questions about the spec
- The brief doesn't say what an inspection does with a faulty toy. Here it finds every defect made so far, and the toy is scrapped.
- It doesn't say what becomes of unfinished toys when a shift ends. Here no toy is started after the bell, and the crew finishes those on the line, so that a new lineup never inherits a half-made toy.
- It gives no goal or ending. Here the game is a short season of orders, scored in coins.

## Rules that must always hold
1. Workers never overtake one another.
2. A bench holds one toy at a time.
3. A handoff preserves exactly the work already done: nothing is redone, and nothing is skipped.
4. Skill grows only from steps performed, and never shrinks.
5. Each defect is traced to the step that caused it, and to the worker whose hands were on the toy.
6. No toy vanishes or is counted twice, and a faulty toy never gets past an inspection or earns money.
