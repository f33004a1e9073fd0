Harbour Hawks 3, Valley Owls 1
Final, 32:00 played

Team  P1  P2  P3  P4
HAW    2   1   0   0
OWL    1   0   0   0

== Limit: 8.0 plus allowances ==
Every lineup that played was within its limit.

== Harbour Hawks: lineups ==
Lineup     Points  Allowed   Time  For  Against  +/-
2 4 7 11      8.0      8.0  19:00    1        0   +1
2 9 11 12     8.0      8.0   8:00    1        0   +1
5 9 12 14     8.5      8.5   5:00    1        1    0
Total                       32:00    3        1   +2

== Harbour Hawks: players ==
No.  Name  Class  Allowance   Time  In box  Goals  +/-
  2          0.5             27:00              0   +2
  4          2.0             19:00              0   +1
  5  Lena    1.0        0.5   5:00              0    0
  7          3.0             19:00              1   +1
  9          3.5             13:00              1   +1
 11          2.5             27:00              1   +2
 12          1.5             13:00              0   +1
 14          2.5              5:00              0    0

== Valley Owls: lineups ==
Lineup   Points  Allowed   Time  For  Against  +/-
1 3 6 8     8.0      8.0  32:00    1        3   -2
Total                     32:00    1        3   -2

== Valley Owls: players ==
No.  Name  Class  Allowance   Time  In box  Goals  +/-
  1          1.0             32:00              0   -2
  3          2.0             32:00              0   -2
  6          2.0             32:00              0   -2
  8          3.0             32:00              1   -2
 10          2.5              0:00              0    0

== Play by play ==
P1  7:31  1-0  goal HAW 7
P1  5:00  1-0  lineup HAW 14 5 12 9
P1  4:40  2-0  goal HAW 9
P1  4:10  2-1  goal OWL 8
P2  8:00  2-1  lineup HAW 2 9 11 12
P2  3:00  3-1  goal HAW 11
P3  8:00  3-1  lineup HAW 11 7 4 2
P4  0:00  3-1  end
