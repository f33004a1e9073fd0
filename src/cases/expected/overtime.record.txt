Aces 1, Bears 2
Final, 14:00 played

Team  P1  P2  OT1  OT2
A      0   1    0    0
B      0   1    0    1

== Limit: 8.0 plus allowances, capped at 9.0 ==
These lineups played OVER the limit:
Team  From     Lineup   Points  Allowed  Time  For  Against  +/-
A     P1 3:00  1 2 4 5     9.5      9.0  0:30    0        0    0
A     P2 1:00  1 2 3 6     8.5      8.0  0:00    0        1   -1

== Aces: lineups ==
Lineup   Points  Allowed   Time  For  Against  +/-
1 2 3 4     8.0      8.0   7:30    0        0    0
2 3 5 6     8.0      9.0   5:00    1        1    0
1 3 5 6     9.0      9.0   1:00    0        0    0
1 2 4 5     9.5      9.0   0:30    0        0    0  OVER
1 2 3 6     8.5      8.0   0:00    0        1   -1  OVER
Total                     14:00    1        2   -1

== Aces: players ==
No.  Name  Class  Allowance   Time  In box  Goals  +/-
  1          3.5              9:00              0   -1
  2          2.5             13:00              0   -1
  3          1.5             13:30              0   -1
  4          0.5              8:00              0    0
  5          3.0        1.5   6:30              1    0
  6          1.0              6:00              0   -1

== Bears: lineups ==
Lineup   Points  Allowed   Time  For  Against  +/-
1 2 3 4     8.0      8.0  14:00    2        1   +1
Total                     14:00    2        1   +1

== Bears: players ==
No.  Name  Class  Allowance   Time  In box  Goals  +/-
  1          2.0             14:00              0   +1
  2          2.0             14:00              1   +1
  3          2.0             14:00              0   +1
  4          2.0             14:00              0   +1
  5          2.5              0:00              0    0

== Play by play ==
P1   4:00  0-0  lineup A 1 3 5 6
P1   3:00  0-0  lineup A 1 2 4 5
P1   2:30  0-0  lineup A 1 2 3 4
P2   1:00  0-0  sub A off 4 on 6
P2   1:00  0-1  goal B 2
P2   1:00  0-1  sub A off 1 on 5
P2   0:10  1-1  goal A 5
OT2  0:30  1-2  goal B
OT2  0:00  1-2  end
