#!/bin/sh
# Tests the output and exit codes of the built program, $PROGRAM. It runs in an empty folder.
set -eu

examples=$(dirname "$0")/../examples
cp "$examples/key.csv" "$examples/responses.csv" .

"$PROGRAM" responses.csv key.csv > report
grep -q 'SCALE 1: 160 students, 24 questions' report
grep -q 'q07: likely wrong key. The key says D, but stronger students prefer C.' report
cmp key.csv "$examples/key.csv"

# The order of the rows doesn't change anyone's estimate.
"$PROGRAM" responses.csv key.csv --csv abilities | sort > forward
{ head -n 1 responses.csv; tail -n +2 responses.csv | sort -r; } |
  "$PROGRAM" - key.csv --csv abilities | sort > backward
[ "$(wc -l < forward)" -eq 161 ]
cmp forward backward

# README.md's two terms.
grep -v autumn responses.csv > spring.csv
grep -v spring responses.csv > autumn.csv
"$PROGRAM" spring.csv key.csv --csv bank > bank1.csv
"$PROGRAM" autumn.csv key.csv --bank bank1.csv > report
grep -q 'autumn  *80  0.41    0.98        0.07' report
"$PROGRAM" autumn.csv key.csv --bank bank1.csv --csv bank > bank2.csv
head -n 16 bank2.csv | cmp - bank1.csv
[ "$(wc -l < bank2.csv)" -eq 23 ]

code=0
"$PROGRAM" missing.csv key.csv 2> errors || code=$?
[ "$code" = 2 ]
grep -q 'no such file or folder' errors

# Not every system has this device, which is always out of space.
if [ -w /dev/full ]; then
  code=0
  "$PROGRAM" responses.csv key.csv > /dev/full 2> errors || code=$?
  [ "$code" = 3 ]
  grep -q 'the output is incomplete' errors
fi

"$PROGRAM" --help | grep -q usage
