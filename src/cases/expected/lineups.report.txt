== Standings ==
Place  Team  Name           Games  Won  Drawn  Lost  For  Against  +/-  Points
    1  HAW   Harbour Hawks      2    1      0     1    3        2   +1       2
    2  OWL   Valley Owls        2    1      0     1    2        3   -1       2

== Games ==
a.txt  HAW  3  OWL  1  Final
b.txt  HAW  0  OWL  1  Final  OVER

== Limit ==
These lineups played OVER the limit:
Log    Team  From     Lineup    Points  Allowed  Time  For  Against  +/-
b.txt  OWL   P1 0:00  1 3 8 10     8.5      8.0  2:30    1        0   +1

== Harbour Hawks: lineups ==
Lineup     Games   Time  For  Against  +/-
2 4 7 11       2  51:00    1        1    0
2 9 11 12      1   8:00    1        0   +1
5 9 12 14      1   5:00    1        1    0
Total          2  64:00    3        2   +1

== Harbour Hawks: players ==
No.  Name  Games   Time  In box  Goals  +/-
  2            2  59:00              0   +1
  4            2  51:00              0    0
  5  Lena      1   5:00              0    0
  7            2  51:00              1    0
  9            1  13:00              1   +1
 11            2  59:00              1   +1
 12            1  13:00              0   +1
 14            1   5:00              0    0

== Valley Owls: lineups ==
Lineup    Games   Time  For  Against  +/-
1 3 6 8       2  61:30    1        3   -2
1 3 8 10      1   2:30    1        0   +1  OVER
Total         2  64:00    2        3   -1

== Valley Owls: players ==
No.  Name  Games   Time  In box  Goals  +/-
  1            2  64:00              0   -1
  3            2  64:00              0   -1
  6            2  61:30              0   -2
  8            2  64:00              1   -1
 10            1   2:30              1   +1
