# Reviews

## 2027-01-07, at 541b595 (after `limit`)

**No bug found.**

### What was tried
- 400 random seasons in the built game, with a new lineup, limits, list, mix and inspections each day. A separate script worked out the shelf, the queue and the coins from every job card, and checked the cards against the limits, the inspections, `report`, `defects` and `crew`. In every row of `watch`, the workers were in order and within their limits, with at most one toy to a bench.
- 1,500 shifts planned to run late, since `watch` takes no time after 23:59. The latest ended at 21:39.
- Copying Marta, which tied with her on 40 seeds, and the owner's 14 cases, which match byte for byte.
- Changing the limits and the list after a shift, a limit on the last or only worker, and repeated, ambiguous and odd words and numbers.
- The largest and smallest seeds, a CR LF line end, no last newline, a closed input, a folder as input, and piping one game into another.

### For the owner to decide
README.md or NOTES.md allows each of these, but they can cost a player. The examples are on day 1, and begin with `lineup dev ada effie cleo bo` unless they give another.

1. **Marta's remark on returned toys points at a poor place to inspect.** With seed 1, `fill all` and `run`, the day makes -334, and she says "Inspecting after paint would have caught 10 of them." That day makes -122 with `inspect paint`, and 366 with her own `inspect wrap`. On all of seeds 1 to 20, wrap beat the bench that she named, and on two of them her bench did worse than no inspection. What she says is true, and the last ticket calls the remark right as it is.
2. **The first worker can be paid to stand at the saw,** since an idle worker further along starts the toy. With seed 4, `fill all`, `inspect wrap` and `run`, which is Marta's own plan, Dev makes toys for 12 minutes and waits for 468. Neither the help nor README.md gives that rule.
3. **A listed order can lose its bonus while the crew moves on to the mix,** since a faulty toy that isn't caught counts all shift. With seed 1, `fill 1 2`, `mix train` and `run`, the orders end 3 and 4 toys short, and 18 trains are started. The help warns of it.
4. **Tonight's order can go short with its toys on the shelf.** With seed 1, `inspect wrap`, `fill 5` and `run`, order 1 gets 2 of its 24 tops, and 65 are kept for day 3. The help warns of this too.
5. **Overtime is free, and limits can make a lot of it.** With seed 849, `lineup ada cleo effie bo dev`, the first four limited to sand, `mix train` and every bench inspected, the last toy comes off at 21:39 for the usual wages.
6. **Nothing is saved.** `quit` or the end of input ends the season at once, and the only way back is to type it all again with the same seed.

## 2027-01-07, at 5131cbe (a second look at the same code)

**No bug found.**

### What was tried
- Marta's score on seeds 0 to 19,999, since the stars would make no sense if it were zero or less. It runs from 4,251 to 8,022. The stars were right in 800 whole seasons.
- 500 random seasons with no limits, against a build from before `limit` (b0d7497), which printed the same bytes. Another 500 with no list gave the same reports as a build from before `fill` (c5fec1d), leaving Marta's remark on waiting out of the comparison.
- The first 500 again, with things that should make no difference: limits of wrap, limits on those at home, a refused `run`, mistaken commands, plans that were replaced, and looking around. The shifts and coins didn't change.
- 2,000 random shifts, with and without limits. Each worker's minutes add up to the shift, and their time spent making fits their job cards and their paces in `crew`.
- How often people slip, against the rates in `crew`. Four workers were within 2% over those shifts. Effie's rate falls too fast on day 1 to check that way, so she was checked on 1,500 last days: 2,830 slips, for 2,828 expected.
- Acting on Marta's remark on waiting, which the last review didn't, on day 1 of 800 seeds. Sending the waiter home when she asks for fewer workers cut the waiting in 383 of 384 cases. For her other remark, see 1 below.
- A real terminal: resizing, stopping and resuming, arrow keys, Ctrl-D in the middle of a line, Ctrl-C, and pasting a whole season. Also a non-blocking input, a full output device, a byte order mark, odd spaces, odd options, and typing the plan's own lines back in.

### For the owner to decide
NOTES.md allows both of these. The six above still stand.

1. **Marta can call Dev quick, and steer a player away from her own lineup.** With seed 6, `lineup dev ada effie cleo bo`, `fill all`, `inspect wrap` and `run`, the day makes 451, and she says "Dev waited 246 minutes. Quick hands are wasted behind slow ones like Ada's." With the two swapped, it makes 183. She said this of her own plan on 38 of 400 seeds, and the swap lost coins that day on 37 of them. Dev is the quicker at the steps that Ada did, so it's true. With random lineups, swapping the two that she names earned more in 161 of 247 cases.
2. **On the last day the crew makes toys that nobody can buy.** Once the orders are covered they go on to the mix, and `mix none` and `mix 0 tops` are refused. With seed 123, the same plan and seven `run`s, day 7 starts 60 toys for the mix. Their wood is paid for, and 52 toys are left on the shelf, worth nothing. That plan reached the mix on day 7 on 65 of seeds 1 to 200. Neither the help nor README.md says that spare toys are worthless at the end.
