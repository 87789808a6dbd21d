# Reviews

## 2027-01-07, after `--csv`
I found no bug that a real network would meet, and one harmless one that takes a contrived load.

### What I tried
- About 6,900 random networks, with and without `--bursts`, as the report and as CSV, against a separate calculation in 70 digits. They had chains, stars, idle links and hours, and the extreme targets. Sizes, costs, totals, hours, notes and outages all agreed.
- 61,500 loads whose last digits decide whether they need another circuit. None made it stop. They found the bug below.
- Every Unicode character in a name, and 6,000 files of awkward link and hour names. Those that were accepted read back from the CSV. Also odd numbers, stray quotes and carriage returns, a repeated row or header, and its own CSV as input.
- 100,000 links from a file, from a pipe, with CRLF, read whole and on one core, which all gave the same bytes. Also a file cut short, one replaced during a run, one behind a symbolic link, and a full disk.
- A million links, 500,000 hours, a year for 3,000 links, and 100,000 feeders on one link: each under 5 s. A billion in one module or hour, in each tier of the 100,000 links: under 8 s.

### Bug
**At the very edge of the target's allowance, `--bursts` shrinks a link whose feeders are all idle.** It takes a load that's chosen to its last bit.

    link,overflow,module,price,target,h
    a,,1,1,0.5,1.0000000000020002
    idle,a,1,1,,0

Link `a` should get 2 circuits either way. The README says that such a link keeps its usual size, and one circuit misses the target by 1.0001 parts in 10^12, where 1 is allowed. It gets 2 without the option. With `--bursts` it gets 1, and an `extra` of -1.

### For the owner to decide
The README names the first three, so I don't count them as bugs, but each could hurt.

1. **Should the CSV's note say that a size may be far too small?** For `direct,final,1,40,0.1,100` and `final,,1,50,0.01,0`, `--csv` gives `final` 17 circuits, where `--bursts` gives 32. The report says to expect more blocking. The CSV, which is what you order from, says only `approximate: figures rest on overflow`.
2. **Is it acceptable that one slip takes 8 minutes?** Take 8,760 hours and two links with modules of 30. Link `a` has 1000000000 erlangs in the first hour and 20 in the rest, and overflows onto `b`, which has no traffic of its own. `--csv` took 482 s. With 0.01 in each of `b`'s hours, it took 3 s. A link that only takes overflow is common, so only the slip is unusual.
3. **Will names ever come from someone that you don't trust?** As you asked, the CSV has them unaltered. So `=1+1` reaches the spreadsheet as it is, and may run as a formula, and an escape code in a name reaches the terminal. The report replaces such codes.
4. **Should a file with no final line break get a warning?** One that's cut inside a row's last cell is still valid CSV. `a,,30,900,,120`, cut to `a,,30,900,,12`, gets 30 circuits in place of 150, and any later links are just missing.
