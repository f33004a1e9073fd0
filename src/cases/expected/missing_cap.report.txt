== Standings ==
Place  Team  Name           Games  Won  Drawn  Lost  For  Against  +/-  Points
    1  HAW   Harbour Hawks      2    2      0     0    2        0   +2       4
    2  OWL   Valley Owls        2    0      0     2    0        2   -2       0

== Games ==
a.txt  HAW  1  OWL  0  Final
b.txt  OWL  0  HAW  1  Final
c.txt  HAW  0  OWL  1  Unfinished at P1 7:00

== Limit ==
Every lineup that played was within its limit.

== Limit differences ==
Log    Limit   Cap
a.txt    8.0   9.5
b.txt    8.0   9.5
c.txt    8.0  none

== Harbour Hawks: lineups ==
Lineup    Games   Time  For  Against  +/-
2 4 7 11      2  64:00    2        0   +2
Total         2  64:00    2        0   +2

== Harbour Hawks: players ==
No.  Name  Games   Time  In box  Goals  +/-
  2  Tom       2  64:00              0   +2
  4  Kofi      2  64:00              1   +2
  7  Ravi      2  64:00              1   +2
 11  Al        2  64:00              0   +2

== Valley Owls: lineups ==
Lineup   Games   Time  For  Against  +/-
1 3 6 8      2  64:00    0        2   -2
Total        2  64:00    0        2   -2

== Valley Owls: players ==
No.  Name  Games   Time  In box  Goals  +/-
  1  Sam       2  64:00              0   -2
  3  Ian       2  64:00              0   -2
  6  Max       2  64:00              0   -2
  8  Dan       2  64:00              0   -2
 14  Yuki      0   0:00              0    0
