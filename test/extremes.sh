#!/bin/sh
# Runs the built program on the heaviest load that it accepts, a long route and a full disk.
set -eu

header=link,overflow,module,price,target,noon

# So large a link is all but full, so it needs about 99% of its load, and 1 / 1% circuits more.
printf '%s\nhuge,,1,1,0.01,1000000000\n' "$header" | "$PROGRAM" > out
grep -q '^Circuits  *990,000,099$' out

# Even so large a number is bare in the CSV.
printf '%s\nhuge,,1,1,0.01,1e9\n' "$header" | "$PROGRAM" --csv > out
grep -qx 'huge,,990000099,1,990000099,990000099.00,noon,1000000000.00,0.010000000,0.01,' out

# Each link overflows onto the next, and the last onto the link that's named in $1.
chain() {
  echo "$header"
  awk -v last="$1" 'BEGIN { for (i = 1; i <= 20000; i++) print i "," (i < 20000 ? i + 1 : last) ",30,1,,10" }'
}

chain "" | "$PROGRAM" > out
grep -q '^Circuits  *600,000$' out

code=0
chain 1 | "$PROGRAM" > out 2> err || code=$?
test "$code" = 1
test ! -s out
grep -q 'line 2: overflow routes loop: 1 -> 2 -> 3' err

if [ -w /dev/full ]; then
  for option in "" --csv; do
    code=0
    chain "" | "$PROGRAM" $option > /dev/full 2> err || code=$?
    test "$code" = 3
    grep -q 'output was lost' err
  done

  for option in --help -h; do
    code=0
    "$PROGRAM" $option > /dev/full 2> err || code=$?
    test "$code" = 3
    grep -q 'output was lost' err
  done
fi
