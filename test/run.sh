#!/bin/sh
# Tests the output and exit codes of the built program, $PROGRAM. It runs in an empty folder.
set -eu

printf 'question,answer\nq1,A\nq2,B\n' > key.csv
printf 'student,question,answer\nann,q1,A\nann,q2,B\nbo,q2,C\n' > responses.csv
"$PROGRAM" responses.csv key.csv > report
grep -q ann report

code=0
"$PROGRAM" missing.csv key.csv 2> errors || code=$?
[ "$code" = 2 ]
grep -q 'no such file or folder' errors

"$PROGRAM" --help | grep -q usage
