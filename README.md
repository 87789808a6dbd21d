# trunks

Sizes telephone links. Give it each link's hourly traffic, overflow route, equipment and blocking target. It reports the fewest whole modules that meet the target in every hour, their cost, the busiest hours, and the effect of losing each link. Blocking comes from the Erlang B recurrence, with a link and hour in each SIMD lane.

    stet release -o out/trunks
    out/trunks examples/city.csv
    out/trunks --target 0.001 < examples/city.csv
    out/trunks --bursts examples/city.csv
    out/trunks --csv examples/city.csv > sizes.csv

It exits with 1 if it refuses the network, with 2 for a wrong option or a file that it can't read, and with 3 if output was lost.

## Input
A CSV file with a row for each link, such as examples/city.csv:

```
link,overflow,module,price,target,09:00,10:00,14:00,20:00
north-south,north-tandem,24,900,0.1,38.5,46.2,41,22.4
north-east,north-tandem,24,900,0.1,14,19.5,23.8,12
north-tandem,backbone,30,1250,,9,12.5,11,15.2
airport-city,backbone,24,900,0.05,30.1,28,35.6,41.3
backbone,,30,2100.50,0.005,61,74.4,70.2,48
island,,12,640,,2.1,3.4,2.9,5.5
```

| Column | Holds |
|-|-|
| link | Its name. |
| overflow | The link that takes its blocked calls, or blank if they're lost. Routes that loop are refused. |
| module | The circuits in one module of its equipment, from 1 to a billion. |
| price | What one module costs, with up to 2 decimal places. |
| target | The share of calls that it may block, above 0 and below 1, with up to 9 decimal places. If it's blank, `--target` applies, which is 0.01 unless you set it. |
| the rest | Its own traffic in erlangs, from 0 to a billion. There's a column for each hour, with its name in the header. |

Every column after `target` must be an hour. A column of totals would be sized as one, so an hour named `total`, `grand total` or `sum` is refused, in any mix of capital and small ASCII letters. **Only those three names are caught.** Any other, such as `totals` or `total 10:00`, is taken for an hour.

## Output

```
Links         6
Circuits      306
Cost          15,692.00
Busiest hour  14:00, with 184.50 erlangs

Sizes, with each link's load and blocking in its busiest hour
link          overflow      modules  circuits     cost  busiest hour  erlangs  blocking  target
north-south   north-tandem   2 x 24        48  1800.00  10:00           46.20    8.668%     10%
north-east    north-tandem   2 x 24        48  1800.00  14:00           23.80    0.000%     10%
north-tandem  backbone       1 x 30        30  1250.00  10:00          ~16.50   ~0.087%      1%
airport-city  backbone       2 x 24        48  1800.00  20:00           41.30    3.954%      5%
backbone      -              4 x 30       120  8402.00  10:00          ~74.42   ~0.000%    0.5%
island        -              1 x 12        12   640.00  20:00            5.50    0.657%      1%

Losing a link: the extra traffic that's lost, and the other links that then miss their targets
link          erlang-hours  worst hour  erlangs  links over target  worst hit     blocking
backbone           ~255.57  10:00        ~74.42                  0  -                    -
island               13.86  20:00          5.46                  0  -                    -
airport-city         ~2.69  14:00         ~1.68                  1  backbone       ~1.585%
north-south          ~1.36  10:00         ~1.25                  2  north-tandem  ~50.472%
north-tandem         ~0.05  10:00         ~0.05                  0  -                    -
north-east           ~0.00  10:00         ~0.00                  1  north-tandem  ~24.196%

~ Overflow figures are approximate, and so are the sizes and costs that follow from them.
  Overflow is treated as random traffic, but it comes in bursts, so expect more blocking on
  the links that take it.
```

The second table has the most damaging loss first. `erlang-hours` is the traffic that the network would lose in all the hours, beyond what it loses anyway, and `erlangs` is the part in the worst hour. `worst hit` is the link that blocks most of those that would miss their targets.

## Allowing for bursts
Use `--bursts` (`-b`) if any link takes overflow. Without it, overflow is treated as random traffic, and such a link may come out far too small. Here 100 erlangs on 97 circuits overflow onto a link that would get 17 circuits, and would really block 17%:

```
Links         2
Circuits      129
Cost          5,480.00
For bursts    +15 circuits, +750.00
Busiest hour  10:00, with 100.00 erlangs

Sizes, with each link's load and blocking in its worst hour
link    overflow  modules  circuits  extra     cost  busiest hour  worst hour  erlangs  peakedness  blocking  target
direct  final      97 x 1        97     +0  3880.00  10:00         10:00        100.00        1.00    9.493%     10%
final   -          32 x 1        32    +15  1600.00  10:00         10:00         ~9.49       ~4.85   ~0.828%      1%
```

The option plans by Wilkinson's equivalent random method, which follows each load's variance as well as its mean, in outages too. **It's still approximate**, since those two don't say everything about overflow. A load under 0.001 erlangs counts as random, so a link may need many more circuits just above that than just below. NOTES.md has the formulas, and examples/city-bursts.txt is a whole report.

- `For bursts` and `extra` are the circuits and cost beyond those of the plan without the option. They can be negative, since a larger link passes on less.
- `worst hour` is the one with the most blocking, which may be quieter than the busiest, but burstier. The erlangs, peakedness and blocking are that hour's.
- `peakedness` is the load's variance over its mean. It's 1 for random traffic.

**A link that takes overflow may still block several times its target.** That's likeliest if it has a little traffic of its own, and takes rare overflow from a large link:

```
link,overflow,module,price,target,10:00
direct,final,24,900,0.01,300
final,,1,50,0.01,5
```

With `--bursts`, `final` gets 16 circuits, and is said to block 0.89%. Simulated calls see 3.8%, and need 25 circuits.

With `--bursts`, a real loss may also show as `~0.00` in the table of losses. The method can make it come out negative, and that counts as 0.

## Sizes for a spreadsheet
`--csv` (`-c`) prints the sizes as CSV in place of the report, with a row for each link in the input's order:

```
link,overflow,modules,module,circuits,cost,busiest hour,erlangs,blocking,target,note
north-south,north-tandem,2,24,48,1800.00,10:00,46.20,0.086681662,0.1,
north-east,north-tandem,2,24,48,1800.00,14:00,23.80,0.000004422,0.1,
north-tandem,backbone,1,30,30,1250.00,10:00,16.50,0.000865102,0.01,approximate: figures rest on overflow; may be far too small without --bursts
airport-city,backbone,2,24,48,1800.00,20:00,41.30,0.039536372,0.05,
backbone,,4,30,120,8402.00,10:00,74.42,0.000000286,0.005,approximate: figures rest on overflow; may be far too small without --bursts
island,,1,12,12,640.00,20:00,5.50,0.006566485,0.01,
```

- `modules` is how many to buy, and `module` is the circuits in one.
- Numbers are bare, so a spreadsheet can add them up. `blocking` and `target` are shares, as in the input, and not percentages.
- `note` says `no traffic` if a link gets no circuits. It says `approximate` where the report would have a `~`: that link takes overflow, so its load and blocking are approximate, and so are its size and cost. If it has any circuits, the note adds that it `may be far too small without --bursts`, or with that option, that it `may still block several times its target`.
- With `--bursts`, the rows give that plan, and gain the columns `extra`, `worst hour` and `peakedness`. Use it before you order, if any link takes overflow.
- Names are written as they were read, in UTF-8, and in quotes if they hold a comma, a quote or a line break. A spreadsheet may take a name such as `=1+1` for a formula, or `3-4` for a date, so import the columns of names as text.

## Speed
On four cores, for the whole run:

| Network | Time | Memory |
|-|-|-|
| 100,000 links in four tiers, 168 hours (100 MB, from `bench/national.py`) | 0.3 s | 91 MB |
| 10,000 such links | 0.05 s | 18 MB |
| 200,000 links with random routes, 24 hours, up to 100 erlangs each | 0.5 s | 91 MB |
| 5,000 links in one chain, 24 hours, about 100 erlangs each at a target of 0.9 | 0.6 s | under 15 MB |

With `--bursts`, the 100,000 links take 1.2 s and 175 MB, or 3 s without AVX-512. The 200,000 take 0.5 s and 205 MB, and the chain 2 s. A hub with a billion erlangs in each of 168 hours and 5,000 feeders takes 12 s.

`--csv` works out no outages, so the 100,000 links take 0.2 s, or 0.5 s with `--bursts`.

A chain's time grows with the square of its length if every loss is felt to its end, so 20,000 such links take about 14 s. Sizing takes a step for each circuit, which is about 2 s for a billion. A file is read in pieces, on all cores. Input from a pipe is first read whole, and a file with a line break in a cell is read whole and on one core.

The calculation takes four shortcuts:
- The recurrence starts far enough below a load that its start is forgotten, to 24 digits (src/erlang.stet).
- Sizing skips a quiet hour if its overflow is too small to change a bit of the load that it joins (`quiet_load` in src/erlang.stet).
- An outage is followed only in the hours that cheap bounds pick (src/screen.stet), and in more if the rest could change a figure or the order of the table (src/outage.stet).
- The recurrence is skipped for a load whose blocking is too small for a float (`unblocked_load` in src/erlang.stet).

The method for bursts takes only the first and the last. Its formulas are rearranged so that they keep their digits at a billion erlangs (src/wilkinson.stet).

## How far to trust it
The proofs are about the plan that's worked out, and hold whenever the program makes one. That it makes one for every valid network is only tested. So is printing it, and most of reading the input.

The first three lists are about a run without `--bursts`, though the input is read in the same way with it.

**Proved**
- Each link meets its target in every hour, to within one part in 10^12, and would miss it in its busiest hour with one module fewer. That's judged by a plain recurrence in floats, for one link and hour at a time (src/recurrence.stet), which counts a load or a blocking below 10^-12 as 10^-12. That it agrees with the textbook formula is only tested.
- A link is sized for its own traffic plus the overflow of its *feeders*, the links that overflow onto it. Each feeder is counted once, at its size in the plan. Its overflow is worked out with the first two shortcuts above and the last, and that they change no more than a last bit is only tested.
- Working out many loads side by side, in SIMD lanes, gives just what each would give alone from the same start. In sizing, each answer gets back to the right link and hour.
- A link's circuits are whole modules of its own size, and it costs exactly its modules times its own price. The total cost is the sum of the links'.
- A link's busiest hour is the first with the most load, as that's calculated in floats.
- No network that's accepted has an overflow loop, and a loop that's found is a real one. Naming the loop's links is only tested.
- Every link is in the plan just once.
- When a row is read the fast way, which is for plain numbers such as `46.25`, each hour gets the number in its own cell. Storing traffic doesn't change it. That leaves out turning hundredths back into erlangs, where a test tries all 65,536 values.
- When a link is lost, no link on its route passes on a negative amount of extra traffic, since that counts as 0. Some of the steps that pick which hours to follow round to the safe side (src/screen.stet). The figures in the table of losses are only tested.

**Checked on every run**
- The blocking that's reported for a size, or used for its overflow, meets the link's target, even though it comes from a shortcut. If it didn't, the program would stop with no report.

**Only tested**
- Circuit counts equal those of a textbook version (src/plain.tests). Loads and blocking agree with it to 11 digits, in every hour.
- The effect of losing a link agrees in every hour with working out the whole network again without it, and no traffic vanishes.
- The shortcuts change nothing: the report's tables equal those of a version that takes none (src/exhaustive.tests). Each shortcut's bound is also tested by itself, on links of a billion erlangs and less. The one known exception is that the first shortcut changes the last bit of the blocking for about one load in a billion.
- One module or hour of 30 million doesn't make a network of 3,000 links slow (test/slips.py). Such a slip takes about as long whether or not the links after it have idle hours (test/idle_overflow.py).
- Reading the rest of the input, and the report, including its marks on approximate figures. Scripts check the built program's report against separate calculations, on 5,000 links and on links of a billion erlangs, and that a file gets the same report in pieces as it does whole.

**Proved with `--bursts`**

Here blocking and overflow are judged by the program's own form of Wilkinson's method, for one link and hour at a time (`outcome_of` in src/wilkinson.stet). It shares most of its formulas and its shortcuts with the code, so the proofs wouldn't catch a mistake in those. That it's the method in NOTES.md is only tested.

- If any of a link's feeders is ever offered a call, the link meets its target in every hour, to within one part in 10^12, and would miss it in some hour with one module fewer. Its modules are its own kind, at its own price, and the total cost is the sum of the links'.
- A link that has no feeders, or only idle ones, has just the circuits and cost that it has in the plan without the option, where it's proved to meet the same rule by Erlang B.
- A link's load has its own traffic, plus the mean and variance of each feeder's overflow, counted once, at that feeder's size in this plan.
- No hour blocks more than a link's worst hour, ties go to the most load and then to the first, and the load and blocking in the plan are that hour's. Its busiest hour is the first with the most load.
- Working out many hours side by side gives just what each would give alone.
- No overflow is negative or smoother than random traffic, and no hour of an outage has a negative loss. That's because a figure below those limits is raised to them, so it doesn't show that the figure is right.

**Only tested with `--bursts`**
- Circuit counts equal those of a version that uses the formulas as they're written (src/plain_bursts.tests), and loads and blocking agree with it to 8 digits. Outages agree with working out the whole network again without the link.
- The built program's sizes and outages on links of a billion erlangs agree with those formulas in 60 digits (test/heavy_bursts.py).
- The report, its differences from the plan without the option, and that 100,000 links take under a minute.

**Proved with `--csv`**
- A row is made from its own link's modules, circuits and cost, and never another's. `extra` is the difference between that link's circuits in the two plans.
- A row counts as approximate if its link has feeders, and not otherwise.

**Only tested with `--csv`**
- The options choose the right plan, and each figure and remark is written in the right cell.
- Each row has the figures of the report with the same options, and a remark where that has a `~`. The circuits and costs add up to the report's totals, on 100,000 links too (test/national_csv.py).
- A row warns that its link may fall short just if the link has feeders and circuits. The report with the same options warns too.
- Read back as CSV, there's one row for each link, with its name intact and a cell for each heading.

**Lost output**

It's proved that nothing reaches standard output, not even the help, but through two functions in src/main.stet. That those report a loss and exit with 3 is only tested, on a full disk (test/extremes.sh).

The main claims are on `dimension` in src/plan.stet and in src/burst_plan.stet. src/proofs/ has only what their proofs need.
