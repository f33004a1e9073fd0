== Standings ==
Place  Team  Name           Games  Won  Drawn  Lost  For  Against  +/-  Points
    1  OWL   Valley Owls        3    2      0     1    3        2   +1       4
    2  HAW   Harbour Hawks      3    2      0     1    9        2   +7       4
    3  ELK   ELK                3    1      0     2    2        7   -5       2
    4  FOX   City Foxes         3    1      0     2    2        5   -3       2

== Games ==
a.txt  HAW  5  ELK  0  Final
b.txt  OWL  2  HAW  1  Final
c.txt  HAW  3  FOX  0  Final
d.txt  FOX  1  OWL  0  Final
e.txt  OWL  1  ELK  0  Final
f.txt  FOX  1  ELK  2  Final

== Limit ==
Every lineup that played was within its limit.

== Valley Owls: lineups ==
Lineup   Games   Time  For  Against  +/-
1 3 6 8      3  96:00    3        2   +1
Total        3  96:00    3        2   +1

== Valley Owls: players ==
No.  Name       Games   Time  In box  Goals  +/-
  1  Sam Okoro      3  96:00              0   +1
  3  Ian Ruiz       3  96:00              0   +1
  6  Max Chen       3  96:00              0   +1
  8  Dan Weiss      3  96:00              0   +1
 14  Yuki Mori      0   0:00              0    0

== Harbour Hawks: lineups ==
Lineup    Games   Time  For  Against  +/-
2 4 7 11      3  96:00    9        2   +7
Total         3  96:00    9        2   +7

== Harbour Hawks: players ==
No.  Name         Games   Time  In box  Goals  +/-
  2  Tom Reid         3  96:00              0   +7
  4  Kofi Mensah      3  96:00              0   +7
  7  Ravi Nair        3  96:00              0   +7
  9  Joel Park        0   0:00              0    0
 11  Al Silva         3  96:00              0   +7

== ELK: lineups ==
Lineup   Games   Time  For  Against  +/-
5 6 7 8      3  96:00    2        7   -5
Total        3  96:00    2        7   -5

== ELK: players ==
No.  Name  Games   Time  In box  Goals  +/-
  5            3  96:00              0   -5
  6            3  96:00              0   -5
  7            3  96:00              0   -5
  8            3  96:00              0   -5

== City Foxes: lineups ==
Lineup   Games   Time  For  Against  +/-
1 2 3 4      3  96:00    2        5   -3
Total        3  96:00    2        5   -3

== City Foxes: players ==
No.  Name     Games   Time  In box  Goals  +/-
  1  Bo Lind      3  96:00              0   -3
  2  Cy Ward      3  96:00              0   -3
  3  Ed Hall      3  96:00              0   -3
  4  Jo Bell      3  96:00              0   -3
