#!/bin/sh
# Runs the longest game that a header can describe: 99 periods of 99:59, with a substitution and a
# goal every 10 seconds, and a correction of every hundredth goal.
set -eu

awk 'BEGIN {
  print "periods 99 99:59"
  print "limit 8.0"
  for (t = 0; t < 2; t++) {
    code = t ? "B" : "A"
    print "team " code
    print "start " code " 0 1 2 3"
    for (n = 0; n < 100; n++) print "player " code " " n " 2.0"
  }
  line = 206
  for (period = 1; period <= 99; period++) {
    for (left = 5990; left >= 0; left -= 10) {
      stamp = sprintf("P%d %d:%02d", period, left / 60, left % 60)
      print stamp " goal A"
      line++
      if (step % 100 == 0) { print "fix " line " " stamp " goal B"; line++ }
      print stamp " sub A off " step % 100 " on " (step + 4) % 100
      line++
      step++
    }
  }
  print "P99 0:00 end"
}' > log

"$PROGRAM" log > out
grep -qx 'A 58806, B 594' out
grep -qx 'Final, 9898:21 played' out
test "$(grep -c '^Total  *9898:21 ' out)" = 2
test "$(grep -c '^Line .* changed line ' out)" = 594

{ cat log; echo 'game Replay'; } > replay
"$PROGRAM" --circuit log replay > out
grep -qx 'Total  *2  19796:42  117612  *1188  +116424' out

# The same game, with each substitution typed as a lineup.
awk '$3 == "sub" {
  print $1, $2, "lineup A", ($6 + 1) % 100, ($6 + 2) % 100, ($6 + 3) % 100, $8
  next
} { print }' log > lineups
"$PROGRAM" log | grep -v ' sub A ' > expected
"$PROGRAM" lineups > out
test "$(grep -c ' lineup A ' out)" = 59400
grep -v ' lineup A ' out | cmp - expected
