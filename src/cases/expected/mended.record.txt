Harbour Hawks 1, Valley Owls 0
Unfinished at P1 3:00, 5:00 played

Team  P1
HAW    1
OWL    0

== Limit: 8.0 plus allowances ==
Every lineup that played was within its limit.

== On court now ==
Team  Lineup    Points  Allowed
HAW   2 7 9 11     9.5      8.0  OVER
OWL   1 3 6 10     7.5      8.0

== Harbour Hawks: lineups ==
Lineup      Points  Allowed  Time  For  Against  +/-
2 7 9 none     7.0      8.0  3:00    1        0   +1
2 4 7 11       8.0      8.0  2:00    0        0    0
Total                        5:00    1        0   +1

== Harbour Hawks: players ==
No.  Name  Class  Allowance  Time  In box  Goals  +/-
  2          0.5             5:00              0   +1
  4          2.0             2:00              0    0
  5  Lena    1.0        0.5  0:00              0    0
  7          3.0             5:00              0   +1
  9          3.5             3:00              1   +1
 11          2.5             2:00              0    0
 12          1.5             0:00              0    0
 14          2.5             0:00              0    0

== Valley Owls: lineups ==
Lineup    Points  Allowed  Time  For  Against  +/-
1 3 6 8      8.0      8.0  4:00    0        1   -1
1 3 6 10     7.5      8.0  1:00    0        0    0
Total                      5:00    0        1   -1

== Valley Owls: players ==
No.  Name  Class  Allowance  Time  In box  Goals  +/-
  1          1.0             5:00              0   -1
  3          2.0             5:00              0   -1
  6          2.0             5:00              0   -1
  8          3.0             4:00              0   -1
 10          2.5             1:00              0    0

== Play by play ==
P1  6:00  0-0  lineup HAW 9 none 7 2
P1  5:00  1-0  goal HAW 9
P1  4:00  1-0  lineup OWL 10 6 3 1
P1  3:00  1-0  lineup HAW 2 7 9 11

== Corrections ==
Line 22 changed line 20 from 'P1 6:00 lineup HAW 2 4 7 7' to 'p1 6:00 LINEUP haw 09 NONE 7 2'
Line 24 inserted 'P1 4:00 lineup OWL 10 6 3 1' after line 21
