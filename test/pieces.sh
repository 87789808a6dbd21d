#!/bin/sh
# Checks that a file of several pieces gets the same report however it's read, on real threads.
set -eu

python3 "$(dirname "$0")/../bench/national.py" 4000 > national.csv

# A blank line before the header makes the program read the text whole, with the CSV library.
{ echo; cat national.csv; } > whole.csv
"$PROGRAM" whole.csv > expected
grep -q '^Links  *4,000$' expected

"$PROGRAM" national.csv | cmp - expected
"$PROGRAM" < national.csv | cmp - expected
cat national.csv | "$PROGRAM" | cmp - expected
cat national.csv | "$PROGRAM" /dev/stdin | cmp - expected
STET_CORES=1 "$PROGRAM" national.csv | cmp - expected

# A reader that stops early ends it quietly.
{ "$PROGRAM" national.csv 2> err || echo $? > code; } | head -n 1 > out
test "$(cat code)" = 141
test ! -s err
