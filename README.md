# trunks

`trunks` tells a switching engineer how many circuits each link of a telephone network needs, what they cost, and what would happen if a link were lost.

A link carries one call on each of its *circuits*, which are bought in *modules* of a fixed size. Its traffic is measured in *erlangs*, the average number of calls that would be in progress if none were turned away. A call that finds every circuit busy is *blocked*, and a link's *target* is the share of its calls that may be. Blocked calls are either lost or tried on another link, where they're called *overflow*. The links that overflow onto a link are its *feeders*, and its *load* is its own traffic plus their overflow.

The program gives each link the fewest whole modules that meet its target in every hour. It works out blocking by Erlang B, the standard formula for calls that arrive at random.

## Sizing a network
Build the program, and give it a CSV file with a row for each link:

```sh
stet release -o out/trunks
out/trunks examples/city.csv
```

That file holds:

```
link,overflow,module,price,target,09:00,10:00,14:00,20:00
north-south,north-tandem,24,900,0.1,38.5,46.2,41,22.4
north-east,north-tandem,24,900,0.1,14,19.5,23.8,12
north-tandem,backbone,30,1250,,9,12.5,11,15.2
airport-city,backbone,24,900,0.05,30.1,28,35.6,41.3
backbone,,30,2100.50,0.005,61,74.4,70.2,48
island,,12,640,,2.1,3.4,2.9,5.5
```

The program prints:

```
Links         6
Circuits      306
Cost          15,692.00
Busiest hour  14:00, with 184.50 erlangs

Sizes, with each link's load and blocking in its busiest hour
link          overflow      modules  circuits     cost  busiest hour  erlangs  blocking  target
north-south   north-tandem   2 x 24        48  1800.00  10:00           46.20    8.668%     10%
north-east    north-tandem   2 x 24        48  1800.00  14:00           23.80    0.000%     10%
north-tandem  backbone       1 x 30        30  1250.00  10:00          ~16.50   ~0.087%      1%
airport-city  backbone       2 x 24        48  1800.00  20:00           41.30    3.954%      5%
backbone      -              4 x 30       120  8402.00  10:00          ~74.42   ~0.000%    0.5%
island        -              1 x 12        12   640.00  20:00            5.50    0.657%      1%

Losing a link: the extra traffic that's lost, and the other links that then miss their targets
link          erlang-hours  worst hour  erlangs  links over target  worst hit     blocking
backbone           ~255.57  10:00        ~74.42                  0  -                    -
island               13.86  20:00          5.46                  0  -                    -
airport-city         ~2.69  14:00         ~1.68                  1  backbone       ~1.585%
north-south          ~1.36  10:00         ~1.25                  2  north-tandem  ~50.472%
north-tandem         ~0.05  10:00         ~0.05                  0  -                    -
north-east           ~0.00  10:00         ~0.00                  1  north-tandem  ~24.196%

~ Overflow figures are approximate, and so are the sizes and costs that follow from them.
  Overflow is treated as random traffic, but it comes in bursts, so expect more blocking on
  the links that take it.
```

The first table lists the links in the input's order. A link's busiest hour is the one with the most load.

The second table takes each link away in turn, with the most damaging loss first. All that the lost link was offered goes to its overflow link, and the others keep their sizes. `erlang-hours` is the traffic that the network would lose in all the hours, beyond what it loses anyway, and `erlangs` is the part in the worst hour. `worst hit` is the link that blocks most of those that would miss their targets.

**If any link takes overflow, use `--bursts` before you order.** The section on bursts says why.

| Option | What it does |
|-|-|
| `-t`, `--target SHARE` | It sets the target of each link whose own is blank. The default is 0.01. |
| `-b`, `--bursts` | It allows for the bursts that overflow comes in. |
| `-c`, `--csv` | It prints the sizes as CSV, in place of the report. |

If you name no file, the program reads standard input. It exits with 1 if it refuses the network, with 2 for a wrong option or a file that it can't read, and with 3 if output was lost.

## The input

| Column | What it holds |
|-|-|
| link | The link's name. |
| overflow | The one link that takes its blocked calls, or blank if they're lost. That link may overflow in turn, and may have any number of feeders. Routes that loop are refused. |
| module | The circuits in one module of its equipment, from 1 to a billion. |
| price | What one module costs, with up to 2 decimal places. |
| target | The share of calls that it may block, above 0 and below 1, with up to 9 decimal places. If it's blank, `--target` applies. |
| the rest | Its own traffic in erlangs, from 0 to a billion. There's a column for each hour, with the hour's name in the header. |

Every column after `target` must be an hour. A column of totals would be sized as one, so an hour named `total`, `grand total` or `sum` is refused, in any mix of capital and small ASCII letters. **Only those three names are caught.** Any other, such as `totals` or `total 10:00`, is taken for an hour.

## Allowing for bursts
Overflow only arrives while a feeder is full, so it comes in bursts. Without `--bursts` it's treated as random traffic, and a link that takes it may come out far too small. In this network, `final` would get 17 circuits without the option, and would really block 17% of its calls:

```sh
out/trunks --bursts <<END
link,overflow,module,price,target,10:00
direct,final,1,40,0.1,100
final,,1,50,,0
END
```

With the option, it gets 32:

```
Links         2
Circuits      129
Cost          5,480.00
For bursts    +15 circuits, +750.00
Busiest hour  10:00, with 100.00 erlangs

Sizes, with each link's load and blocking in its worst hour
link    overflow  modules  circuits  extra     cost  busiest hour  worst hour  erlangs  peakedness  blocking  target
direct  final      97 x 1        97     +0  3880.00  10:00         10:00        100.00        1.00    9.493%     10%
final   -          32 x 1        32    +15  1600.00  10:00         10:00         ~9.49       ~4.85   ~0.828%      1%

Losing a link: the extra traffic that's lost, and the other links that then miss their targets
link    erlang-hours  worst hour  erlangs  links over target  worst hit  blocking
direct        ~68.37  10:00        ~68.37                  1  final      ~68.452%
final          ~9.41  10:00         ~9.41                  0  -                 -

~ Overflow figures are approximate, and so are the sizes and costs that follow from them.
  Bursts of overflow are allowed for by the equivalent random method.
  A link that takes overflow may still block several times its target.
```

- `For bursts` and `extra` are the circuits and cost beyond those of the plan without the option. They can be negative, since a larger link passes on less.
- `worst hour` is the one with the most blocking, which may be quieter than the busiest, but burstier. The erlangs, peakedness and blocking are that hour's.
- `peakedness` is the load's variance over its mean. It's 1 for random traffic, and higher for bursts.

The option uses Wilkinson's equivalent random method, which follows each load's variance as well as its mean, and NOTES.md has its formulas. **It's still approximate**, since those two don't say everything about overflow. It can mislead in three ways:

- **A link that takes overflow may still block several times its target.** That's likeliest if it has a little traffic of its own, and takes rare overflow from a large link. With the rows `direct,final,24,900,0.01,300` and `final,,1,50,0.01,5`, `final` gets 16 circuits and is said to block 0.89%. Simulated calls see 3.8%, and need 25 circuits.
- A load under 0.001 erlangs counts as random, so a link may need many more circuits just above that than just below.
- A real loss may show as `~0.00` in the table of losses. The method can make it come out negative, and that counts as 0.

## Sizes for a spreadsheet
With `--csv`, the program prints a row for each link, in the input's order:

```sh
out/trunks --csv examples/city.csv
```

```
link,overflow,modules,module,circuits,cost,busiest hour,erlangs,blocking,target,note
north-south,north-tandem,2,24,48,1800.00,10:00,46.20,0.086681662,0.1,
north-east,north-tandem,2,24,48,1800.00,14:00,23.80,0.000004422,0.1,
north-tandem,backbone,1,30,30,1250.00,10:00,16.50,0.000865102,0.01,approximate: figures rest on overflow; may be far too small without --bursts
airport-city,backbone,2,24,48,1800.00,20:00,41.30,0.039536372,0.05,
backbone,,4,30,120,8402.00,10:00,74.42,0.000000286,0.005,approximate: figures rest on overflow; may be far too small without --bursts
island,,1,12,12,640.00,20:00,5.50,0.006566485,0.01,
```

- `modules` is how many to buy, and `module` is the circuits in one.
- Numbers are bare, so a spreadsheet can add them up. `blocking` and `target` are shares, as in the input, and not percentages.
- `note` says `no traffic` if a link gets no circuits. It says `approximate` where the report would have a `~`, because that link takes overflow. If such a link has any circuits, the note adds that it `may be far too small without --bursts`, or with that option, that it `may still block several times its target`.
- With `--bursts`, the rows give that plan, and gain the columns `extra`, `worst hour` and `peakedness`.
- Names are written as they were read, in UTF-8, and in quotes if they hold a comma, a quote or a line break. A spreadsheet may take a name such as `=1+1` for a formula, or `3-4` for a date, so import the columns of names as text.

## Speed
These figures are for the whole run of a release, on four Xeon cores with AVX-512. Each is the median of five runs or more. The scripts that make the networks are in bench/.

| Network | Made by | Without `--bursts` | With `--bursts` |
|-|-|-|-|
| 100,000 links in four tiers, 168 hours (100 MB) | `national.py` | 0.15 s, 93 MB | 2.1 s, 180 MB |
| 10,000 such links | `national.py 10000` | 0.02 s, 18 MB | 0.2 s, 25 MB |
| 200,000 links with random routes, 24 hours, up to 100 erlangs each | `shapes.py random` | 0.23 s, 97 MB | 0.6 s, 210 MB |
| 5,000 links in one chain, 24 hours, about 100 erlangs each at a target of 0.9 | `shapes.py chain` | 1.4 s, 8 MB | 2.9 s, 12 MB |
| A hub with a billion erlangs in each of 168 hours, and 5,000 feeders | `shapes.py hub` | 2.2 s, 16 MB | 2.5 s, 12 MB |

Without AVX-512, the 100,000 links take 5 s with `--bursts`. `--csv` works out no losses, so they take 0.12 s, or 0.5 s with `--bursts`. A chain's time grows with the square of its length if every loss is felt to its end, so 20,000 such links take about 23 s. Sizing takes a step for each circuit, which is about 2 s for a billion.

A file is read in pieces, on all cores. Input from a pipe is first read whole, and a file with a line break in a cell is read whole and on one core.

Erlang B is worked out by a *recurrence*, which adds one circuit at a time. The program runs many of those side by side, with a link and hour in each of the processor's SIMD lanes, and takes four shortcuts:

- The **late start** begins the recurrence just far enough below a load that its beginning is forgotten, to 24 digits.
- The **skipping of light loads** takes a blocking that's too small for a float as 0, without working it out.
- The **skipping of quiet hours** leaves out overflow that's too small to change a bit of the load that it joins.
- The **screen** uses cheap bounds to pick the hours in which to follow a lost link's traffic. More are followed if the rest could change a figure or the order of the table.

Their bounds are in src/shortcuts.stet and src/screen.stet. The method for bursts takes only the late start and the skipping of light loads.

## How far to trust it
The proofs are about the plan that's worked out, and hold whenever the program makes one. They show that it follows its formulas, and not that real overflow does.

### What's proved
Sizes:
- Each link meets its target in every hour, to within one part in 10^12, and would miss it in some hour with one module fewer.
  - Without `--bursts`, that's judged by a plain recurrence in floats, for one link and hour at a time (src/recurrence.stet), which counts a load or a blocking below 10^-12 as 10^-12.
  - With `--bursts`, a link whose feeders are ever offered a call is judged by the program's own form of Wilkinson's method (`outcome_of` in src/wilkinson.stet). That shares its formulas and shortcuts with the code, so the proofs wouldn't catch a mistake in those. Any other link has just the circuits and cost that it has without the option.
- A link's load is its own traffic plus the overflow of each feeder, counted once, at that feeder's size in the plan. The claims allow that overflow to come from the shortcuts. They share the code's bounds for the late start and for quiet hours. Without `--bursts` they have their own bound for light loads, so a slip in the code's fails a proof.
- Every link is in the plan just once. Its circuits are whole modules of its own size, and it costs exactly its modules times its own price. The plan's cost is the sum of the links'.
- A link's busiest hour is the first with the most load, as that's calculated in floats. With `--bursts`, no hour blocks more than its worst hour, ties go to the most load and then to the first, and the load and blocking in the plan are that hour's.
- Working out many loads side by side gives just what each would give alone from the same start. In sizing, each answer gets back to the right link and hour.

Input:
- No network that's accepted has an overflow loop, and a loop that's found is a real one.
- When a row is read the fast way, which is for plain numbers such as `46.25`, each hour gets the number in its own cell. Storing traffic doesn't change it, apart from turning hundredths back into erlangs, where a test tries all 65,536 values.

Output:
- A row of sizes, in the report or the CSV, is made from its own link's modules, circuits and cost. Its `extra` is the difference between that link's circuits in the two plans. It counts as approximate if the link has feeders, and not otherwise.
- Nothing reaches standard output, not even the help, but through two functions in src/main.stet.

Lost links, and limits:
- Without `--bursts`, no link passes on a negative part of a lost link's traffic. With it, no hour has a negative loss, and no overflow is negative or smoother than random traffic. These hold because a figure below the limit is raised to it, so they don't show that the figure is right.
- Some of the screen's steps round to the safe side.

One more rule is checked on every run. In the plan without bursts, the blocking that's reported for a size, or used for its overflow, meets the link's target even though it comes from a shortcut. If it didn't, the program would stop with no report.

The main claims are on `dimension` in src/plan.stet and in src/burst_plan.stet. src/proofs/ has only what the proofs need.

### What's only tested
- The program makes a plan for every valid network.
- The formulas are the right ones. Circuit counts equal those of a textbook Erlang B (src/plain.tests), and loads and blocking agree with it to 11 digits. With `--bursts`, the counts equal those of the formulas in NOTES.md (src/plain_bursts.tests), and the figures agree to 8 digits. Scripts check the built program against separate calculations, on 5,000 links and on links of a billion erlangs.
- The table of losses agrees with working out the whole network again without each link, and no traffic vanishes.
- The shortcuts change nothing. Without `--bursts`, the report's tables equal those of a version that takes none (src/exhaustive.tests). Each shortcut's bound is also tested by itself. The one known exception is that the late start changes the last bit of the blocking for about one load in a billion.
- The rest of the input is read rightly, a loop's links are named, and a file gets the same report in pieces as it does whole.
- The options choose the right plan, and each total, figure, mark and remark is printed in the right place. A row of the CSV warns that its link may fall short just if the link has feeders and circuits, and the report warns too.
- The CSV reads back with a row for each link, its name intact, and the report's figures. Its circuits and costs add up to the report's totals, on 100,000 links too.
- Output that's lost, as on a full disk, is reported, and the program exits with 3.
- One module or hour of 30 million doesn't make a network slow, even if the links after it have idle hours. With `--bursts`, 100,000 links take under a minute.

### Running the checks
`stet test` runs the tests in src/, and `stet prove` proves the claims. `stet test --thorough --scripts` also runs the scripts in test/ on an optimized build. Without `--thorough` they take several minutes, and skip the time limit for 100,000 links.
