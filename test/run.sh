#!/bin/sh
# Tests the output and exit codes of the built program, $PROGRAM. It runs in an empty folder.
set -eu

printf 'time,player,points\n2027-01-07 20:00:00,Ann,2\n' > log.csv
"$PROGRAM" log.csv | grep -q 'Unfinished at 2 to 0'
"$PROGRAM" --help | grep -q usage

code=0
"$PROGRAM" missing.csv 2> err || code=$?
test "$code" = 2
grep -q 'no such file or folder' err
