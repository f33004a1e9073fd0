Aces 2, Bears 1
Final, 32:00 played

Team  P1  P2  P3  P4
A      0   1   1   0
B      0   1   0   0

== Limit: 8.0 ==
Every lineup that played was within its limit.

== Aces: lineups ==
Lineup   Points  Allowed   Time  For  Against  +/-
1 2 3 4     8.0      8.0  29:15    2        1   +1
2 3 4 5     7.5      8.0   2:45    0        0    0
Total                     32:00    2        1   +1

== Aces: players ==
No.  Name  Class  Allowance   Time  In box  Goals  +/-
  1          3.5             29:15    0:15      1   +1
  2          2.5             32:00    1:05      1   +1
  3          1.5             32:00              0   +1
  4          0.5             32:00              0   +1
  5          3.0              2:45    0:45      0    0
  6          1.0              0:00              0    0

== Bears: lineups ==
Lineup   Points  Allowed   Time  For  Against  +/-
1 2 3 4     8.0      8.0  32:00    1        2   -1
Total                     32:00    1        2   -1

== Bears: players ==
No.  Name  Class  Allowance   Time  In box  Goals  +/-
  1          2.0             32:00              1   -1
  2          2.0             32:00              0   -1
  3          2.0             32:00    1:00      0   -1
  4          2.0             32:00    0:05      0   -1
  5          2.5              0:00              0    0

== Play by play ==
P1  0:10  0-0  penalty A 2 0:40
P1  0:10  0-0  penalty A 2 0:40
P2  7:45  0-1  goal B 1
P2  7:05  1-1  goal A 2
P3  5:00  1-1  penalty B 3 1:00 full
P3  4:55  1-1  penalty B 4 0:40
P3  4:50  2-1  goal A 1
P4  3:00  2-1  penalty A 1 1:00
P4  2:45  2-1  release A 1
P4  2:45  2-1  sub A off 1 on 5
P4  2:45  2-1  penalty A 5 0:45
P4  0:00  2-1  end
