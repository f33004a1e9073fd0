== Standings ==
Place  Team  Name           Games  Won  Drawn  Lost  For  Against  +/-  Points
    1  OWL   Valley Owls        2    1      1     0    1        0   +1       3
    2  HAW   Harbour Hawks      2    0      1     1    0        1   -1       1
    3  ELK   Ridge Elks         0    0      0     0    0        0    0       0

== Games ==
off.txt     HAW  0  ELK  0  Ended early at P1 8:00
goal.txt    HAW  0  OWL  1  Ended early at P1 8:00
second.txt  HAW  0  OWL  0  Ended early at P1 7:59

== Limit ==
Every lineup that played was within its limit.

== Valley Owls: lineups ==
Lineup   Games  Time  For  Against  +/-
1 3 6 8      2  0:01    1        0   +1
Total        2  0:01    1        0   +1

== Valley Owls: players ==
No.  Name  Games  Time  In box  Goals  +/-
  1  Sam       2  0:01              0   +1
  3  Ian       2  0:01              0   +1
  6  Max       2  0:01              0   +1
  8  Dan       2  0:01              0   +1
 14  Yuki      0  0:00              0    0

== Harbour Hawks: lineups ==
Lineup    Games  Time  For  Against  +/-
2 4 7 11      2  0:01    0        1   -1
Total         2  0:01    0        1   -1

== Harbour Hawks: players ==
No.  Name  Games  Time  In box  Goals  +/-
  2  Tom       2  0:01              0   -1
  4  Kofi      2  0:01              0   -1
  7  Ravi      2  0:01              0   -1
 11  Al        2  0:01              0   -1

== Ridge Elks: lineups ==
Lineup  Games  Time  For  Against  +/-
Total       0  0:00    0        0    0

== Ridge Elks: players ==
No.  Name  Games  Time  In box  Goals  +/-
  1  Bo        0  0:00              0    0
  2  Cy        0  0:00              0    0
  3  Di        0  0:00              0    0
  4  Ed        0  0:00              0    0
