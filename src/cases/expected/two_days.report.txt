== Standings ==
Place  Team  Name           Games  Won  Drawn  Lost  For  Against  +/-  Points
    1  HAW   Harbour Hawks      2    2      0     0    4        2   +2       4
    2  FOX   City Foxes         1    0      0     1    1        2   -1       0
    2  OWL   Valley Owls        1    0      0     1    1        2   -1       0

== Games ==
day1.txt  HAW  2  OWL  1  Final
day2.txt  FOX  1  HAW  2  Final

== Limit ==
Every lineup that played was within its limit.

== Harbour Hawks: lineups ==
Lineup    Games   Time  For  Against  +/-
2 4 7 11      2  46:00    2        2    0
2 7 9 11      2  21:00    2        0   +2
Total         2  67:00    4        2   +2

== Harbour Hawks: players ==
No.  Name         Games   Time  In box  Goals  +/-
  2  Tom Reid         2  67:00              0   +2
  4  Kofi Mensah      2  46:00    0:44      0    0
  7  Ravi Nair        2  67:00              2   +2
  9  Joel Park        2  21:00              1   +2
 11  Al Silva         2  67:00              1   +2

== City Foxes: lineups ==
Lineup   Games   Time  For  Against  +/-
1 2 3 4      1  35:00    1        2   -1
Total        1  35:00    1        2   -1

== City Foxes: players ==
No.  Name     Games   Time  In box  Goals  +/-
  1  Bo Lind      1  35:00              1   -1
  2  Cy Ward      1  35:00              0   -1
  3  Ed Hall      1  35:00              0   -1
  4  Jo Bell      1  35:00              0   -1

== Valley Owls: lineups ==
Lineup   Games   Time  For  Against  +/-
1 3 6 8      1  32:00    1        2   -1
Total        1  32:00    1        2   -1

== Valley Owls: players ==
No.  Name       Games   Time  In box  Goals  +/-
  1  Sam Okoro      1  32:00              0   -1
  3  Ian Ruiz       1  32:00              0   -1
  6  Max Chen       1  32:00              0   -1
  8  Dan Weiss      1  32:00              1   -1
 14  Yuki Mori      0   0:00              0    0
