Harbour Hawks 1, Valley Owls 0
Final, 32:00 played

Team  P1  P2  P3  P4
HAW    1   0   0   0
OWL    0   0   0   0

== Limit: 8.0 plus allowances ==
Every lineup that played was within its limit.

== Harbour Hawks: lineups ==
Lineup     Points  Allowed   Time  For  Against  +/-
2 9 11 12     8.0      8.0  30:00    1        0   +1
2 4 7 11      8.0      8.0   2:00    0        0    0
Total                       32:00    1        0   +1

== Harbour Hawks: players ==
No.  Name  Class  Allowance   Time  In box  Goals  +/-
  2          0.5             32:00              0   +1
  4          2.0              2:00              0    0
  5  Lena    1.0        0.5   0:00              0    0
  7          3.0              2:00              0    0
  9          3.5             30:00              1   +1
 11          2.5             32:00              0   +1
 12          1.5             30:00              0   +1
 14          2.5              0:00              0    0

== Valley Owls: lineups ==
Lineup    Points  Allowed   Time  For  Against  +/-
1 3 6 10     7.5      8.0  24:00    0        0    0
1 3 6 8      8.0      8.0   8:00    0        1   -1
Total                      32:00    0        1   -1

== Valley Owls: players ==
No.  Name  Class  Allowance   Time  In box  Goals  +/-
  1          1.0             32:00              0   -1
  3          2.0             32:00              0   -1
  6          2.0             32:00              0   -1
  8          3.0              8:00              0   -1
 10          2.5             24:00              0    0

== Play by play ==
P1  6:00  0-0  lineup HAW 4 7 9 11
P1  6:00  0-0  sub HAW off 4 7 on 2 12
P1  5:30  1-0  goal HAW 9
P1  0:00  1-0  sub OWL off 1 on 10
P2  8:00  1-0  lineup OWL 1 3 6 10
P4  0:00  1-0  end
