# Notes

## Open questions about the spec
- **May a link overflow onto several others?** Here it has at most one overflow link, which may have one of its own. Any number of links may overflow onto the same one.
- **Is the target for a link, or for a call from end to end?** Here it's for each link, at the load that the link is offered. A link that has somewhere to overflow has to meet its target too, so give a high-usage link a looser one.
- **How approximate may overflow be?** Here overflow is added to a link's own traffic as if it were random too, since the spec names only Erlang B. Real overflow comes in bursts, so a link that takes it will block more than the report says. It can be far more: 100 erlangs on 97 circuits overflow by 9.49, which gets 17 circuits and a reported 0.9%. Those would really block 17% of it, and 1% would take 32. The alternative is to allow for the bursts, as Wilkinson's equivalent random method does.
- **What are the prices for?** Here each link has one kind of module, and its price only gives the cost. It never changes a size, since the spec asks for the smallest.
- **What does losing a link mean?** Here it has no circuits in any hour, all that it was offered goes to its overflow link, and the other links keep their sizes.
- **Is a billion erlangs enough?** The spec gives no limit, but each circuit takes a step, so a slip such as 1e30 would never finish. An hour's traffic or a module above a billion is refused.
- **Should figures that include overflow tie when only rounding parts them?** Here they're compared as they're calculated, to the last bit. So a link whose two feeders swap their traffic between two hours may have the later as its busiest, and the same goes for an outage's worst hour and its place in the table. The alternative is a tolerance, like the one for the network's busiest hour.

## Rules that must always hold
1. Every link meets its blocking target in every hour, at its own traffic plus all that overflows onto it.
2. I never buy a module too many: with one fewer, the link would miss its target in some hour.
3. Circuits come in whole modules, and a link costs exactly its modules times their price.
4. The circuit counts are the ones that a plain calculation gives, one link and one hour at a time.
5. Overflow routes that loop are refused, and no others are refused as a loop.
6. Traffic never vanishes: with or without a lost link, what's offered is either carried or counted as lost.
7. The report tells me which figures rest on overflow, and that those are approximate.

## Other rules
- Blocking that's within one part in 10^12 of the target meets it, so that rounding never buys a module at an exact tie.
- A link that's never offered a call gets no circuits. One that's offered any overflow, however little, gets at least one module.
- A link's busiest hour is the one with the most load, including overflow. The network's is the one with the most of the links' own traffic. The first hour wins a tie, and the network's totals tie if they're within one part in 10^15.
- An outage's worst hour is the first of those that tie, and its worst hit link is the first on the overflow route of those that tie.
- Sizes are listed in the input's order, and so are losses that tie.
- Blocking is shown as a percentage with 3 decimal places, or with as many as the longest target has.
- A loop is refused even if it would carry no traffic.
- Names are case-sensitive, and spaces around a cell's text are ignored. A space outside a cell's quotes is refused, and so is a line that has only spaces. No two links, and no two hours, may have the same name.
- Blank traffic is refused, and not taken as 0. So is a file with no links.
- A cost or a total above 92 quadrillion is refused, since it can't be added up exactly.
