== Standings ==
Place  Team  Name  Games  Won  Drawn  Lost  For  Against  +/-  Points
    1  A     A         2    1      0     1    7        5   +2       2
    2  C     C         2    1      0     1    5        6   -1       2
    3  B     B         2    1      0     1    2        3   -1       2

== Games ==
ab.txt  A  3  B  0  Final
-       B  2  C  0  Final
ca.txt  C  5  A  4  Final

== Limit ==
Every lineup that played was within its limit.

== A: lineups ==
Lineup   Games   Time  For  Against  +/-
1 2 3 4      2  64:00    7        5   +2
Total        2  64:00    7        5   +2

== A: players ==
No.  Name  Games   Time  In box  Goals  +/-
  1            2  64:00              3   +2
  2            2  64:00              4   +2
  3            2  64:00              0   +2
  4            2  64:00              0   +2

== C: lineups ==
Lineup   Games   Time  For  Against  +/-
1 2 3 4      2  64:00    5        6   -1
Total        2  64:00    5        6   -1

== C: players ==
No.  Name  Games   Time  In box  Goals  +/-
  1            2  64:00              5   -1
  2            2  64:00              0   -1
  3            2  64:00              0   -1
  4            2  64:00              0   -1

== B: lineups ==
Lineup   Games   Time  For  Against  +/-
1 2 3 4      2  64:00    2        3   -1
Total        2  64:00    2        3   -1

== B: players ==
No.  Name  Games   Time  In box  Goals  +/-
  1            2  64:00              2   -1
  2            2  64:00              0   -1
  3            2  64:00              0   -1
  4            2  64:00              0   -1
