#!/bin/sh
# Runs the built program, $PROGRAM, on the examples, and compares all that it prints.
set -eu
project=$(cd "$(dirname "$0")/.." && pwd)
cp -R "$project/examples" .

"$PROGRAM" examples/*.xml --jumps examples/jumps.csv > report.txt
diff "$project/test/expected/report.txt" report.txt

# README.md shows the report's last section.
sed -n '/^    Jumps: /,/^$/s/^    //p' "$project/README.md" > shown.txt
sed -n '/^Jumps: /,$p' report.txt | diff shown.txt -

code=0
"$PROGRAM" examples/*.xml > /dev/full 2> err || code=$?
test "$code" = 3
grep -q 'the output is incomplete' err

# A warning that can't be written changes neither the report nor the exit code.
printf 'station,time,up_mm,north\nHILL,2003-06-12,1,40\n' > misnamed.csv
"$PROGRAM" examples/*.xml --jumps misnamed.csv --min-mm 3 > warned.txt 2> err
grep -q 'misnamed.csv: warning' err
"$PROGRAM" examples/*.xml --jumps misnamed.csv --min-mm 3 > report.txt 2> /dev/full
diff warned.txt report.txt
