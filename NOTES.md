# Notes

## Open questions about the spec
- **May a link overflow onto several others?** Here it has at most one overflow link, which may have one of its own. Any number of links may overflow onto the same one.
- **Is the target for a link, or for a call from end to end?** Here it's for each link, at the load that the link is offered. A link that has somewhere to overflow has to meet its target too, so give a high-usage link a looser one.
- **How approximate may overflow be?** Here overflow is added to a link's own traffic as if it were random too, since the spec names only Erlang B. Real overflow comes in bursts, so a link that takes it will block more than the report says.
- **What are the prices for?** Here each link has one kind of module, and its price only gives the cost. It never changes a size, since the spec asks for the smallest.
- **What does losing a link mean?** Here it has no circuits in any hour, all that it was offered goes to its overflow link, and the other links keep their sizes.
- **Is a billion erlangs enough?** The spec gives no limit, but each circuit takes a step, so a slip such as 1e30 would never finish. An hour's traffic or a module above a billion is refused.

## Rules that must always hold
1. Every link meets its blocking target in every hour, at its own traffic plus all that overflows onto it.
2. I never buy a module too many: with one fewer, the link would miss its target in some hour.
3. Circuits come in whole modules, and a link costs exactly its modules times their price.
4. The circuit counts are the ones that a plain calculation gives, one link and one hour at a time.
5. Overflow routes that loop are refused, and no others are refused as a loop.
6. Traffic never vanishes: with or without a lost link, what's offered is either carried or counted as lost.
7. The report tells me which figures rest on overflow, and that those are approximate.

## Other rules
- Blocking that's within one part in 10^12 of the target meets it, so that rounding never buys a module at an exact tie.
- A link that's never offered a call gets no circuits. One that's offered any overflow, however little, gets at least one module.
- A link's busiest hour is the one with the most load, including overflow. The network's is the one with the most of the links' own traffic. The first hour wins a tie, and the network's totals tie if they're within one part in 10^15.
- An outage's worst hour is the first of those that tie, and its worst hit link is the first on the overflow route of those that tie.
- Sizes are listed in the input's order, and so are losses that tie.
- Blocking is shown as a percentage with 3 decimal places, or with as many as the longest target has.
- A loop is refused even if it would carry no traffic.
- Names are case-sensitive, and spaces around a cell are ignored. No two links, and no two hours, may have the same name.
- Blank traffic is refused, and not taken as 0. So is a file with no links.
- A cost or a total above 92 quadrillion is refused, since it can't be added up exactly.
