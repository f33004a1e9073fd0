== Standings ==
Place  Team  Name           Games  Won  Drawn  Lost  For  Against  +/-  Points
    1  HAW   Harbour Hawks      2    1      0     1    1        1    0       2
    1  OWL   Valley Owls        2    1      0     1    1        1    0       2

== Games ==
sun.txt  HAW  0  OWL  1  Final
sat.txt  HAW  1  OWL  0  Final

== Limit ==
Every lineup that played was within its limit.

== Limit differences ==
Log      Limit   Cap
sun.txt    8.5  none
sat.txt    8.0  none

== Roster differences ==
Team  No.  Log      Name         Class  Allowance
HAW     4  sun.txt  Kofi           2.0
HAW     4  sat.txt  Kofi Mensah    2.0

== Harbour Hawks: lineups ==
Lineup    Games   Time  For  Against  +/-
2 4 7 11      2  64:00    1        1    0
Total         2  64:00    1        1    0

== Harbour Hawks: players ==
No.  Name  Games   Time  In box  Goals  +/-
  2  Tom       2  64:00              0    0
  4  Kofi      2  64:00              0    0
  7  Ravi      2  64:00              1    0
 11  Al        2  64:00              0    0

== Valley Owls: lineups ==
Lineup    Games   Time  For  Against  +/-
1 3 6 8       2  40:00    0        1   -1
1 3 8 14      1  24:00    1        0   +1
Total         2  64:00    1        1    0

== Valley Owls: players ==
No.  Name  Games   Time  In box  Goals  +/-
  1  Sam       2  64:00              0    0
  3  Ian       2  64:00              0    0
  6  Max       2  40:00              0   -1
  8  Dan       2  64:00              0    0
 14  Yuki      1  24:00              1   +1
