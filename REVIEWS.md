# Reviews

## 2027-01-07, after `--csv`
I found no bug that a real network would meet, and one harmless one that takes a contrived load.

### What I tried
- About 6,900 random networks, with and without `--bursts`, as the report and as CSV, against a separate calculation in 70 digits. They had chains, stars, idle links and hours, and the extreme targets. Sizes, costs, totals, hours, notes and outages all agreed.
- 61,500 loads whose last digits decide whether they need another circuit. None made it stop. They found the bug below.
- Every Unicode character in a name, and 6,000 files of awkward link and hour names. Those that were accepted read back from the CSV. Also odd numbers, stray quotes and carriage returns, a repeated row or header, and its own CSV as input.
- 100,000 links from a file, from a pipe, with CRLF, read whole and on one core, which all gave the same bytes. Also a file cut short, one replaced during a run, one behind a symbolic link, and a full disk.
- A million links, 500,000 hours, a year for 3,000 links, and 100,000 feeders on one link: each under 5 s. A billion in one module or hour, in each tier of the 100,000 links: under 8 s.

### Bug
**At the very edge of the target's allowance, `--bursts` shrinks a link whose feeders are all idle.** It takes a load that's chosen to its last bit.

    link,overflow,module,price,target,h
    a,,1,1,0.5,1.0000000000020002
    idle,a,1,1,,0

Link `a` should get 2 circuits either way. The README says that such a link keeps its usual size, and one circuit misses the target by 1.0001 parts in 10^12, where 1 is allowed. It gets 2 without the option. With `--bursts` it gets 1, and an `extra` of -1.

### For the owner to decide
The README names the first three, so I don't count them as bugs, but each could hurt.

1. **Should the CSV's note say that a size may be far too small?** For `direct,final,1,40,0.1,100` and `final,,1,50,0.01,0`, `--csv` gives `final` 17 circuits, where `--bursts` gives 32. The report says to expect more blocking. The CSV, which is what you order from, says only `approximate: figures rest on overflow`.
2. **Is it acceptable that one slip takes 8 minutes?** Take 8,760 hours and two links with modules of 30. Link `a` has 1000000000 erlangs in the first hour and 20 in the rest, and overflows onto `b`, which has no traffic of its own. `--csv` took 482 s. With 0.01 in each of `b`'s hours, it took 3 s. A link that only takes overflow is common, so only the slip is unusual.
3. **Will names ever come from someone that you don't trust?** As you asked, the CSV has them unaltered. So `=1+1` reaches the spreadsheet as it is, and may run as a formula, and an escape code in a name reaches the terminal. The report replaces such codes.
4. **Should a file with no final line break get a warning?** One that's cut inside a row's last cell is still valid CSV. `a,,30,900,,120`, cut to `a,,30,900,,12`, gets 30 circuits in place of 150, and any later links are just missing.

## 2027-01-08, a second look at the same program
I found no new bug, and the one above is still there. But `--bursts`, though it follows its formulas, can leave an ordinary link well short of its target. That's question 5.

### What I tried
- Real blocking, and not just the formulas: 400 networks of 2 to 6 links, sized with `--bursts` and then simulated a call at a time. I also solved some two-link networks exactly, as Markov chains. The two ways agreed, and the exact one gives the 17% of the README's example.
- Sizes and the table of losses on 13,400 networks, with and without `--bursts`, against a separate calculation with no shortcuts. They straddled the sizes of lanes and batches, with up to 672 hours or 1,025 links, and routes on both sides of the screen's 8 hops. All agreed.
- Rules 10 and 13 of NOTES.md, on 2,000 networks: builds from before `--bursts` and before `--csv` gave the same bytes. So did the release build, and on 60 of them, that build under valgrind, which has no AVX-512.
- Those networks with their rows reversed. No size or cost changed. In 78, rounding tipped something that's harmless, such as which of two tied hours is named, or the worst hour of a loss of ~0.00.
- The report on 6,000 files with joined emoji, combining marks, direction marks and line breaks in their names. The cut between a file's pieces at every byte of a row, with LF and CRLF, and a refusal's line numbers across it.
- Odd options, a named pipe, standard input that's partly read or closed, and spreadsheets' exports: a byte-order mark, UTF-16, CR alone, decimal commas and `1E-05`. Each was read rightly or refused.
- Chains of 50,000 links, a loop of 100,000, and hubs with idle hours: each under 10 s. The slowest was 100,000 identical feeders on one link for 168 hours, at 20 s with `--bursts`.

### For the owner to decide
The README or NOTES.md allows each of these, so I don't count them as bugs. The worst is first.

5. **Is `--bursts` close enough to order from, and should the README say how far off it can be?** It says only that the method is still approximate, and its example is one where it does well: 0.83% reported, and 0.79% in fact. It does much worse where a link has a little traffic of its own, and takes rare overflow from a large one:

       link,overflow,module,price,target,h
       direct,final,24,900,0.01,300
       final,,1,50,0.01,5

   `final` gets 16 circuits, and is said to block 0.89%. With random calls and exponential holding times, it really blocks 3.78%, and needs 25. With 2 erlangs and a target of 0.001, it gets 20 and is said to block 0.056%, but blocks 2.39% and needs 37. The last link blocked over twice its target in 86 of the 384 simulated networks where its load was above 0.00. All gave it 20 erlangs of its own or less.
6. **Should a loss that the method can't estimate look like no loss?** Take `big,final,30,1,0.01,1000`, `small,final,24,1,0.1,5` and `final,,1,1,0.05,0`. With `--bursts`, losing `small` comes out negative, so it's shown as `~0.00`, with no worst hour. It really loses 0.14 erlangs, on top of the network's usual 0.24.
7. **Should a column named `total` be refused?** Every column after `target` is an hour. Add each row's sum to examples/city.csv, as a spreadsheet might, and it gets 774 circuits in place of 306. The only hint is that the busiest hour is `total`.
8. **Should a link that's offered next to nothing have a remark?** For `a,b,30,900,,2` and `b,,30,1250,,0`, `b` gets a module for about 10^-24 erlangs, which is over half of the cost. Its note says only that it's approximate.
