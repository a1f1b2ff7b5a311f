#!/bin/sh
# Runs the built program, $PROGRAM, on the examples, and compares all that it prints.
set -eu
project=$(cd "$(dirname "$0")/.." && pwd)
cp -R "$project/examples" .

"$PROGRAM" examples/*.xml --jumps examples/jumps.csv > report.txt
diff "$project/test/expected/report.txt" report.txt

code=0
"$PROGRAM" examples/*.xml > /dev/full 2> err || code=$?
test "$code" = 3
grep -q 'the output is incomplete' err
