== Standings ==
Place  Team  Name         Games  Won  Drawn  Lost  For  Against  +/-  Points
    1  ELK   ELK              0    0      0     0    0        0    0       0
    1  OWL   Valley Owls      0    0      0     0    0        0    0       0

== Games ==
now.txt  OWL  0  ELK  1  Unfinished at P1 7:40  OVER

== Limit ==
Every lineup that played was within its limit.

== ELK: lineups ==
Lineup  Games  Time  For  Against  +/-
Total       0  0:00    0        0    0

== ELK: players ==
No.  Name  Games  Time  In box  Goals  +/-
  5            0  0:00              0    0
  6            0  0:00              0    0
  7            0  0:00              0    0
  8            0  0:00              0    0

== Valley Owls: lineups ==
Lineup  Games  Time  For  Against  +/-
Total       0  0:00    0        0    0

== Valley Owls: players ==
No.  Name       Games  Time  In box  Goals  +/-
  1  Sam Okoro      0  0:00              0    0
  3  Ian Ruiz       0  0:00              0    0
  6  Max Chen       0  0:00              0    0
  8  Dan Weiss      0  0:00              0    0
 14  Yuki Mori      0  0:00              0    0
