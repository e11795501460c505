#!/bin/sh
# Tests the built program, $PROGRAM, on the sample log and on a whole season. It runs in an empty
# folder.
set -eu

cp -R "$(dirname "$0")/../samples" samples
"$PROGRAM" samples/thursday.csv > out
diff samples/thursday.txt out

# The two marks in README.md settle its doubt.
awk '{ print $0 "," (NR == 1 ? "known" : NR == 17 ? "crib" : NR == 20 ? "hand" : "") }' \
  samples/thursday.csv | "$PROGRAM" > out
grep -Eq '^   2  7-20   Ann +\| +3 +8 +28  \| +4 +7 +7 +26$' out
grep -Eq '^Ann +1 +1 +8 +0 +2.88 +9.86 +7.00$' out

# The sample game is played on 1,000 different days.
awk 'NR == 1 { print; next }
  { moves[NR] = substr($0, 11) }
  END {
    for (day = 0; day < 1000; day++)
      for (line = 2; line <= NR; line++)
        printf "%d-%02d-%02d%s\n", 2027 + day / 300, 1 + day % 300 / 25, 1 + day % 25, moves[line]
  }' samples/thursday.csv > season.csv
"$PROGRAM" < season.csv > out
test "$(grep -c '^Ann won, 121 to 111' out)" = 1000
grep -Eq '^Ann +1000 +1000 +8000 ' out

# The season's results take a line each, above the same averages.
"$PROGRAM" --results season.csv > results
test "$(head -n 1000 results | grep -c '^Game .* (season.csv): Ann won, 121 to 111\.$')" = 1000
test "$(tail -n +1001 results)" = "$(tail -n 6 out)"

# A board that logs each reset gives the same season.
awk -F, '{ print } NR > 1 && NR % 65 == 1 { print $1 ",Ann,-121"; print $1 ",Bob,-111" }' \
  season.csv | "$PROGRAM" > reset
test "$(grep -c 'sends the peg home$' reset)" = 2000
test "$(tail -n 3 reset)" = "$(tail -n 3 out)"

# So does one whose resets are wrong, and whose log begins with somebody else's.
awk -F, '{ print } NR == 1 { print "2026-12-31 23:00:00,Cy,-124" }
  NR > 1 && NR % 65 == 1 { print $1 ",Ann,-120"; print $1 ",Bob,-60"; print $1 ",Bob,-1" }' \
  season.csv | "$PROGRAM" > reset
test "$(grep -c 'sends the peg home$' reset)" = 3001
test "$(tail -n 3 reset)" = "$(tail -n 3 out)"

# A board that has gone wrong: one game of 5,000 moves, in which nobody gets anywhere.
awk 'BEGIN {
  print "time,player,points"
  split("3 -1 -2", points)
  for (i = 0; i < 5000; i++)
    printf "2027-01-07 %02d:%02d:%02d,%s,%d\n", i / 720, i / 12 % 60, i % 12 * 5,
      int(i / 3) % 2 ? "Bob" : "Ann", points[1 + i % 3]
}' > broken.csv
"$PROGRAM" broken.csv > out
grep -q '^Unfinished at 2 to 0' out

# Its marks are obeyed all the same, and an impossible one is found.
awk '{ print $0 "," (NR == 1 ? "known" : NR % 100 == 0 ? "hand" : NR % 100 == 50 ? "crib" : "") }' \
  broken.csv > marked.csv
"$PROGRAM" marked.csv > out
test "$(grep -c '(marked)$' out)" = 100

code=0
sed '2500s/$/;crib/' marked.csv | "$PROGRAM" > out 2> err || code=$?
test "$code" = 1
test ! -s out
grep -q 'line 2500: no legal reading' err

code=0
"$PROGRAM" missing.csv 2> err || code=$?
test "$code" = 2
grep -q 'no such file or folder' err

# A report that can't be written isn't passed off as complete.
if [ -w /dev/full ]; then
  code=0
  "$PROGRAM" samples/thursday.csv > /dev/full 2> err || code=$?
  test "$code" = 3
  grep -q 'the output is incomplete' err
fi
