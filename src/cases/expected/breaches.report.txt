== Standings ==
Place  Team  Name           Games  Won  Drawn  Lost  For  Against  +/-  Points
    1  HAW   Harbour Hawks      2    1      0     1    1        1    0       2
    1  OWL   Valley Owls        2    1      0     1    1        1    0       2
    3  FOX   City Foxes         0    0      0     0    0        0    0       0

== Games ==
a.txt  HAW  0  OWL  1  Ended early at P3 2:00  OVER
b.txt  OWL  0  FOX  1  Unfinished at P1 6:30   OVER
c.txt  OWL  0  HAW  1  Final

== Limit ==
These lineups played OVER the limit:
Log    Team  From     Lineup    Points  Allowed  Time  For  Against  +/-
a.txt  OWL   P1 6:20  1 3 8 14     8.5      8.0  1:35    1        0   +1
b.txt  OWL   P1 7:00  1 6 8 14     8.5      8.0  0:30    0        1   -1

== Limit differences ==
Log    Limit   Cap
a.txt    8.0  none
b.txt    8.0  none
c.txt    8.5  none

== Harbour Hawks: lineups ==
Lineup      Games   Time  For  Against  +/-
2 4 7 11        2  26:00    1        1    0
2 4 7 none      1   4:00    0        0    0
Total           2  30:00    1        1    0

== Harbour Hawks: players ==
No.  Name         Games   Time  In box  Goals  +/-
  2  Tom Reid         2  30:00              0    0
  4  Kofi Mensah      2  30:00              0    0
  7  Ravi Nair        2  30:00              1    0
  9  Joel Park        0   0:00              0    0
 11  Al Silva         2  26:00              0    0

== Valley Owls: lineups ==
Lineup    Games   Time  For  Against  +/-
1 3 6 8       1  20:25    0        0    0
1 3 8 14      2   9:35    1        1    0  OVER
Total         2  30:00    1        1    0

== Valley Owls: players ==
No.  Name       Games   Time  In box  Goals  +/-
  1  Sam Okoro      2  30:00              0    0
  3  Ian Ruiz       2  30:00              0    0
  6  Max Chen       1  20:25              0    0
  8  Dan Weiss      2  30:00              0    0
 14  Yuki Mori      2   9:35              1    0

== City Foxes: lineups ==
Lineup  Games  Time  For  Against  +/-
Total       0  0:00    0        0    0

== City Foxes: players ==
No.  Name     Games  Time  In box  Goals  +/-
  1  Bo Lind      0  0:00              0    0
  2  Cy Ward      0  0:00              0    0
  3  Ed Hall      0  0:00              0    0
  4  Jo Bell      0  0:00              0    0
