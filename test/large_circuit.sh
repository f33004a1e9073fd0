#!/bin/sh
# Adds up a round robin of 64 teams, which is 2,016 games. The team with the higher number wins.
set -eu

awk 'BEGIN {
  for (a = 1; a <= 64; a++) for (b = 1; b < a; b++) {
    file = a "-" b ".txt"
    print "limit 8.0" > file
    for (t = 0; t < 2; t++) {
      code = "T" (t ? a : b)
      print "team " code "\nstart " code " 0 1 2 3" > file
      for (n = 0; n < 12; n++) print "player " code " " n " 2.0" > file
    }
    print "P1 4:00 goal T" a " 3\nP4 0:00 end" > file
    close(file)
  }
}'

"$PROGRAM" --circuit ./*.txt > out
tr -s ' ' < out > squeezed
grep -qx ' 1 T64 T64 63 63 0 0 63 0 +63 126' squeezed
grep -qx ' 64 T1 T1 63 0 0 63 0 63 -63 0' squeezed
test "$(grep -c '^0 1 2 3 63 2016:00 ' squeezed)" = 64
test "$(grep -c ' Final$' squeezed)" = 2016
