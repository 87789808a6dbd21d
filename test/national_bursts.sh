#!/bin/sh
# Checks that --bursts plans 100,000 links in four tiers by 168 hours in under a minute, and that
# the number of cores doesn't change its report.
set -eu

python3 "$(dirname "$0")/../bench/national.py" > national.csv
timeout 60 "$PROGRAM" --bursts national.csv > out || {
  echo "It exited with $?. Only an optimized build meets the time limit, so test with --thorough." >&2
  exit 1
}

grep -q '^Links  *100,000$' out
grep -q '^For bursts  *+[1-9]' out

STET_CORES=1 "$PROGRAM" --bursts national.csv | cmp - out
