#!/bin/sh
# Tests the output and exit codes of the built program, $PROGRAM. It runs in an empty folder.
set -eu

examples=$(dirname "$0")/../examples
cp "$examples/key.csv" "$examples/responses.csv" .

"$PROGRAM" responses.csv key.csv > report
grep -q 'SCALE 1: 160 students, 24 questions' report
grep -q 'q07: likely wrong key. The key says D, but stronger students prefer C.' report
cmp key.csv "$examples/key.csv"

# The order of the rows doesn't change anyone's estimate.
"$PROGRAM" responses.csv key.csv --csv abilities | sort > forward
{ head -n 1 responses.csv; tail -n +2 responses.csv | sort -r; } |
  "$PROGRAM" - key.csv --csv abilities | sort > backward
[ "$(wc -l < forward)" -eq 161 ]
cmp forward backward

code=0
"$PROGRAM" missing.csv key.csv 2> errors || code=$?
[ "$code" = 2 ]
grep -q 'no such file or folder' errors

# Not every system has this device, which is always out of space.
if [ -w /dev/full ]; then
  code=0
  "$PROGRAM" responses.csv key.csv > /dev/full 2> errors || code=$?
  [ "$code" = 3 ]
  grep -q 'the output is incomplete' errors
fi

"$PROGRAM" --help | grep -q usage
