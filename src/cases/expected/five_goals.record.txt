A 4, B 1
Final, 32:00 played

Team  P1  P2  P3  P4
A      2   2   0   0
B      1   0   0   0

== Limit: 8.0 plus allowances ==
These lineups played OVER the limit:
Team  From     Lineup   Points  Allowed   Time  For  Against  +/-
A     P1 8:00  1 2 3 4     8.5      8.0  32:00    4        1   +3

== A: lineups ==
Lineup   Points  Allowed   Time  For  Against  +/-
1 2 3 4     8.5      8.0  32:00    4        1   +3  OVER
Total                     32:00    4        1   +3

== A: players ==
No.  Name  Class  Allowance   Time  In box  Goals  +/-
  1  Jo      1.5             32:00              0   +3
  2          2.0             32:00              1   +3
  3          2.0             32:00              0   +3
  4          3.0             32:00              2   +3

== B: lineups ==
Lineup   Points  Allowed   Time  For  Against  +/-
1 2 3 4     8.0      8.0  32:00    1        4   -3
Total                     32:00    1        4   -3

== B: players ==
No.  Name  Class  Allowance   Time  In box  Goals  +/-
  1          2.0             32:00              1   -3
  2          2.0             32:00              0   -3
  3          2.0             32:00              0   -3
  4          2.0             32:00              0   -3

== Play by play ==
P1  7:31  1-0  goal A 4
P1  7:31  1-1  goal B 1
P1  0:00  2-1  goal A
P2  8:00  3-1  goal A 2
P2  7:31  4-1  goal A 4
P4  0:00  4-1  end

== Corrections ==
Line 17 voided line 16, 'P1 7:31 goal A 4'
