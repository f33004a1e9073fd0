Aces 1, Bears 3
Ended early at P1 0:00, 8:00 played

Team  P1
A      1
B      3

== Limit: 8.0 ==
Every lineup that played was within its limit.

== Aces: lineups ==
Lineup   Points  Allowed  Time  For  Against  +/-
1 2 3 4     8.0      8.0  8:00    1        3   -2
Total                     8:00    1        3   -2

== Aces: players ==
No.  Name  Class  Allowance  Time  In box  Goals  +/-
  1          3.5             8:00              0   -2
  2          2.5             8:00              1   -2
  3          1.5             8:00              0   -2
  4          0.5             8:00              0   -2
  5          3.0             0:00              0    0
  6          1.0             0:00              0    0

== Bears: lineups ==
Lineup   Points  Allowed  Time  For  Against  +/-
1 2 3 4     8.0      8.0  8:00    3        1   +2
Total                     8:00    3        1   +2

== Bears: players ==
No.  Name  Class  Allowance  Time  In box  Goals  +/-
  1          2.0             8:00              1   +2
  2          2.0             8:00              1   +2
  3          2.0             8:00              1   +2
  4          2.0             8:00              0   +2
  5          2.5             0:00              0    0

== Play by play ==
P1  7:00  1-0  goal A 2
P1  6:00  1-1  goal B 1
P1  4:00  1-2  goal B 2
P1  3:00  1-3  goal B 3
P1  0:00  1-3  end

== Corrections ==
Line 20 changed line 17 from 'P1 7:00 goal A 1' to 'P1 7:00 goal A 2'
Line 22 voided line 21, 'fix 17 P1 7:00 goal A 3'
Line 24 voided line 23, 'void 18'
Line 26 voided line 25, 'fix 99'
Line 27 inserted 'P1 4:00 goal B 2' after line 19
Line 28 inserted 'P1 3:00 goal B 3' after line 19
Line 29 voided line 19, 'P1 5:00 goal A 2'
