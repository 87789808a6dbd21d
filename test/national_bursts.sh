#!/bin/sh
# Checks that --bursts plans 100,000 links in four tiers by 168 hours in under a minute, and that
# the number of cores doesn't change its report.
set -eu

# Without --thorough, the program is a development build, which is far too slow for so many links.
# Only that kind has no .needs file beside it.
thousands=100
if [ ! -e "$PROGRAM.needs" ]; then thousands=2; fi

python3 "$(dirname "$0")/../bench/national.py" "${thousands}000" > national.csv
timeout 60 "$PROGRAM" --bursts national.csv > out
grep -q "^Links  *$thousands,000\$" out
grep -q '^For bursts  *+[1-9]' out

STET_CORES=1 "$PROGRAM" --bursts national.csv | cmp - out

if [ "$thousands" != 100 ]; then
  echo "it passed on 2,000 links, but the time limit for 100,000 needs --thorough" > "$SKIP_FILE"
fi
