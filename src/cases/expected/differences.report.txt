== Standings ==
Place  Team  Name           Games  Won  Drawn  Lost  For  Against  +/-  Points
    1  HAW   Harbour Hawks      2    0      2     0    3        3    0       2
    1  OWL   Valley Owls        2    0      2     0    3        3    0       2

== Games ==
sat.txt  HAW  1  OWL  1  Final
sun.txt  OWL  2  HAW  2  Final

== Limit ==
Every lineup that played was within its limit.

== Roster differences ==
Team  No.  Log      Name       Class  Allowance
HAW    11  sat.txt  Al Silva     2.5
HAW    11  sun.txt  Al Silva     2.0
OWL     3  sat.txt  Ian Ruiz     2.0
OWL     3  sun.txt  Ivo Rossi    2.0
OWL    14  sat.txt  Yuki Mori    2.5        0.5
OWL    14  sun.txt  Yuki Mori    2.5

== Harbour Hawks: lineups ==
Lineup    Games   Time  For  Against  +/-
2 4 7 11      2  64:00    3        3    0
Total         2  64:00    3        3    0

== Harbour Hawks: players ==
No.  Name         Games   Time  In box  Goals  +/-
  2  Tom Reid         2  64:00              0    0
  4  Kofi Mensah      2  64:00              0    0
  7  Ravi Nair        2  64:00              0    0
  9  Joel Park        0   0:00              0    0
 11  Al Silva         2  64:00              0    0

== Valley Owls: lineups ==
Lineup   Games   Time  For  Against  +/-
1 3 6 8      2  64:00    3        3    0
Total        2  64:00    3        3    0

== Valley Owls: players ==
No.  Name       Games   Time  In box  Goals  +/-
  1  Sam Okoro      2  64:00              0    0
  3  Ian Ruiz       2  64:00              0    0
  6  Max Chen       2  64:00              0    0
  8  Dan Weiss      2  64:00              0    0
 14  Yuki Mori      0   0:00              0    0
