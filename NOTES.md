# Notes

## Rules that must always hold
1. Every link meets its blocking target in every hour, at its own traffic plus all that overflows onto it, and would miss it in some hour with one module fewer. With `--bursts`, that includes the overflow's bursts.
2. Circuits come in whole modules, and a link costs exactly its modules times their price.
3. The circuit counts are the ones that a plain calculation gives, one link and one hour at a time.
4. Overflow routes that loop are refused, and no others are refused as a loop.
5. Traffic never vanishes: with or without a lost link, what's offered is either carried or counted as lost.
6. Whatever the options, the output says which figures rest on overflow and that those are approximate, and warns that a link which takes overflow and gets circuits may fall short.
7. A link that has no feeders, or whose feeders are all idle, gets the same circuits and cost with `--bursts` as without it. Its *feeders* are the links that overflow onto it, and one is *idle* if it's offered no call in any hour, neither its own nor overflow.
8. Read back as CSV, the output of `--csv` has one row for each link, with its name intact and a cell for each heading. Each row has the circuits and cost that the report gives with the same options, and those two columns add up to the report's totals.

## Other rules
These are the ones that neither SPEC.md nor README.md gives.

Reading the input:
- Names are case-sensitive, and spaces around a cell's text are ignored. A space outside a cell's quotes is refused, and so is a line that has only spaces. No two links, and no two hours, may have the same name.
- Blank traffic is refused, and not taken as 0. So is a file with no links.
- A file needs no final line break, so one that's cut short inside a row's last cell is still read.
- A loop is refused even if it would carry no traffic.

Sizing:
- A target is for one link, at the load that the link is offered, and not for a call from end to end. A link that has somewhere to overflow has to meet its target too.
- Blocking that's within one part in 10^12 of the target meets it, so that rounding never buys a module at an exact tie.
- A module's price only gives the cost, and never changes a size.
- A link that's never offered a call gets no circuits. One that's offered any overflow, however little, gets at least one module, with no remark that it's nearly idle.
- A cost or a total above 92 quadrillion is refused, since it can't be added up exactly. With `--bursts`, that goes for the plan without the option too.

Ties and rounding:
- The network's busiest hour is the one with the most of the links' own traffic, and its totals tie if they're within one part in 10^15.
- Of hours that tie as a link's busiest, the network's busiest or an outage's worst, the first is named. An outage's worst hit link is the first on the overflow route of those that tie.
- Figures that include overflow are compared as they're calculated, to the last bit. So a link whose two feeders swap their traffic between two hours may have the later as its busiest or its worst, and the same goes for an outage's worst hour and its place in the table.
- Losses that tie are listed in the input's order.
- In the report, blocking is shown as a percentage with 3 decimal places, or with as many as the longest target has.

With `--bursts`:
- In each hour a load has a mean M and a variance V. A link's own traffic counts equally in both, and each link that overflows onto it adds that overflow's mean and variance. If M is then under 0.001 erlangs, V becomes M. The peakedness z is V/M.
- On n circuits, A = V + 3z(z − 1) and N = A(M + z)/(M + z − 1) − M − 1, unrounded. m starts as M, and for each k from 1 to n becomes Am/(N + k + m). The blocking is m/M, and the overflow has mean m and variance m(1 − m + A/(N + n + 1 + m − A)).
- If a link's feeders are busy in any hour, all of its hours are judged by this method, even where that rounds a last bit differently. So for `a,,1,1,0.5,1.0000000000020002,0` and `f,a,1,1,,0,1`, link `a` gets 1 circuit with the option, and 2 without.
- An hour with no load has no blocking, and a peakedness of 1.
- Of hours that tie as a link's worst, the one with the most load is named, and then the first. Blocking that's too small for a float, below about 10^-308, ties at 0. A link's busiest hour goes by its loads in this plan.
- A lost link passes on its load's mean and variance, so one that's offered under 0.001 erlangs passes them on as random. If the network then loses less in some hour, that hour's extra loss counts as 0. A link along the way may pass on less than usual.
- In the report, `For bursts` and `extra` always have a sign, zero has +, and the word is "circuits" even for one.
- The report ends with its warning even if no link takes overflow.

With `--csv`:
- A link whose feeders are all idle still has the remark `approximate`, as it has the report's `~`, and the warning too if it has any circuits.
- The remarks come in the order `no traffic`, `approximate` and the warning, with a semicolon and a space between them.
- A name is written without the spaces around it. Nothing in it is escaped, not even a control character.
- A carriage return counts as a line break, so a cell that holds one is put in quotes.
