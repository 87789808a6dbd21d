# Notes

## Open questions about the spec
- Should an hour in which a link's feeders are idle be judged just as it is without `--bursts`, even if they're busy in another? The two plans can round differently where a load's last bit decides a size. For `a,,1,1,0.5,1.0000000000020002,0` and `f,a,1,1,,0,1`, link `a` gets 1 circuit with the option, and 2 without. That's left as it is, since rule 9 doesn't cover it and other answers mustn't change.

## Rules that must always hold
1. Every link meets its blocking target in every hour, at its own traffic plus all that overflows onto it.
2. I never buy a module too many: with one fewer, the link would miss its target in some hour.
3. Circuits come in whole modules, and a link costs exactly its modules times their price.
4. The circuit counts are the ones that a plain calculation gives, one link and one hour at a time.
5. Overflow routes that loop are refused, and no others are refused as a loop.
6. Traffic never vanishes: with or without a lost link, what's offered is either carried or counted as lost.
7. The report tells me which figures rest on overflow, and that those are approximate. So does the CSV that takes its place.
8. With `--bursts`, every link meets its target in every hour, bursts included, and would miss it in some hour with one module fewer.
9. A link that has no feeders, or whose feeders are all idle, gets the same circuits and cost with `--bursts` as without it.
10. Without `--bursts`, every report is what it was before there was such an option, and as fast.
11. Every link has the same circuits and cost in the CSV as in the report with the same options, and those two columns add up to that report's totals.
12. Read back as CSV, the output of `--csv` has one row for each link, with its name intact and a cell for each heading.
13. Without `--csv`, every report is what it was before there was such an option, but for the warning that ends one with `--bursts`.
14. Whenever a link takes overflow and gets circuits, the output warns me that it may fall short, whatever the options.

## Other rules
- A link has at most one overflow link, which may have one of its own. Any number of links may overflow onto the same one.
- A target is for one link, at the load that the link is offered, and not for a call from end to end. A link that has somewhere to overflow has to meet its target too.
- Without `--bursts`, overflow is added to a link's own traffic as if it were random too.
- Each link has one kind of module. Its price only gives the cost, and never changes a size.
- A lost link has no circuits in any hour. All that it was offered goes to its overflow link, and the other links keep their sizes.
- An hour's traffic or a module above a billion is refused.
- Figures that include overflow are compared as they're calculated, to the last bit. So a link whose two feeders swap their traffic between two hours may have the later as its busiest or its worst, and the same goes for an outage's worst hour and its place in the table.
- Blocking that's within one part in 10^12 of the target meets it, so that rounding never buys a module at an exact tie.
- A link that's never offered a call gets no circuits. One that's offered any overflow, however little, gets at least one module, with no remark that it's nearly idle.
- A link's busiest hour is the one with the most load, including overflow. The network's is the one with the most of the links' own traffic. The first hour wins a tie, and the network's totals tie if they're within one part in 10^15.
- An outage's worst hour is the first of those that tie, and its worst hit link is the first on the overflow route of those that tie.
- Sizes are listed in the input's order, and so are losses that tie.
- In the report, blocking is shown as a percentage with 3 decimal places, or with as many as the longest target has.
- A loop is refused even if it would carry no traffic.
- Names are case-sensitive, and spaces around a cell's text are ignored. A space outside a cell's quotes is refused, and so is a line that has only spaces. No two links, and no two hours, may have the same name.
- Blank traffic is refused, and not taken as 0. So is a file with no links.
- A file needs no final line break, so one that's cut short inside a row's last cell is still read.
- A cost or a total above 92 quadrillion is refused, since it can't be added up exactly.

With `--bursts`:
- In each hour a load has a mean M and a variance V. A link's own traffic counts equally in both, and each link that overflows onto it adds that overflow's mean and variance. If M is then under 0.001 erlangs, V becomes M. The peakedness z is V/M.
- On n circuits, A = V + 3z(z − 1) and N = A(M + z)/(M + z − 1) − M − 1, unrounded. m starts as M, and for each k from 1 to n becomes Am/(N + k + m). The blocking is m/M, and the overflow has mean m and variance m(1 − m + A/(N + n + 1 + m − A)).
- A feeder is idle if it's offered no call in any hour, neither its own nor overflow.
- An hour with no load has no blocking, and a peakedness of 1.
- A link's worst hour is the one with the most blocking, then the most load, and then the first. Blocking that's too small for a float, below about 10^-308, ties at 0. Its busiest hour is still the one with the most load, in this plan.
- A lost link passes on its load's mean and variance, so one that's offered under 0.001 erlangs passes them on as random. If the network then loses less in some hour, that hour's extra loss counts as 0. A link along the way may pass on less than usual.
- `For bursts` and `extra` are differences from the plan without the option, and may be negative. In the report they always have a sign, zero has +, and the word is "circuits" even for one.
- The report ends with its warning even if no link takes overflow.
- A network is refused if the cost of either plan is too large to add up.

With `--csv`:
- A number can't carry the report's `~`, so rule 7 is kept in `note`. Just the links that are marked in the report's sizes have the remark `approximate: figures rest on overflow`. That includes one whose feeders are all idle.
- If such a link has any circuits, it's also warned of, even if its feeders are all idle. The remarks come in the order `no traffic`, `approximate` and the warning, with a semicolon and a space between them.
- A name is written as it was read, so without the spaces around it. Nothing in it is escaped, not even a control character or a leading `=`.
- A carriage return counts as a line break, so a cell that holds one is put in quotes.
