Harbour Hawks 0, Valley Owls 1
Final, 32:00 played

Team  P1  P2  P3  P4
HAW    0   0   0   0
OWL    0   1   0   0

== Limit: 8.0 plus allowances ==
These lineups played OVER the limit:
Team  From     Lineup    Points  Allowed  Time  For  Against  +/-
OWL   P1 0:00  1 3 8 10     8.5      8.0  2:30    1        0   +1

== Harbour Hawks: lineups ==
Lineup    Points  Allowed   Time  For  Against  +/-
2 4 7 11     8.0      8.0  32:00    0        1   -1
Total                      32:00    0        1   -1

== Harbour Hawks: players ==
No.  Name  Class  Allowance   Time  In box  Goals  +/-
  2          0.5             32:00              0   -1
  4          2.0             32:00              0   -1
  5  Lena    1.0        0.5   0:00              0    0
  7          3.0             32:00              0   -1
  9          3.5              0:00              0    0
 11          2.5             32:00              0   -1
 12          1.5              0:00              0    0
 14          2.5              0:00              0    0

== Valley Owls: lineups ==
Lineup    Points  Allowed   Time  For  Against  +/-
1 3 6 8      8.0      8.0  29:30    0        0    0
1 3 8 10     8.5      8.0   2:30    1        0   +1  OVER
Total                      32:00    1        0   +1

== Valley Owls: players ==
No.  Name  Class  Allowance   Time  In box  Goals  +/-
  1          1.0             32:00              0   +1
  3          2.0             32:00              0   +1
  6          2.0             29:30              0    0
  8          3.0             32:00              0   +1
 10          2.5              2:30              1   +1

== Play by play ==
P1  0:00  0-0  lineup OWL 1 3 8 10
P2  8:00  0-0  lineup OWL 10 8 3 1
P2  7:00  0-1  goal OWL 10
P2  6:00  0-1  lineup OWL 1 3 8 10
P2  5:30  0-1  lineup OWL 1 3 6 8
P4  0:00  0-1  end
