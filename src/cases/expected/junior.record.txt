Match #3
A 1, Junior Bears 0
Final, 32:00 played

Team  P1  P2  P3  P4
A      1   0   0   0
B      0   0   0   0

== Limit: 18.0 plus allowances, capped at 18.0 ==
Every lineup that played was within its limit.

== A: lineups ==
Lineup   Points  Allowed   Time  For  Against  +/-
1 2 3 4    11.5     18.0  32:00    1        0   +1
Total                     32:00    1        0   +1

== A: players ==
No.  Name               Class  Allowance   Time  In box  Goals  +/-
  1  Junior Silva         4.5        2.0  32:00              0   +1
  2  Juniors Silva 2nd    2.0             32:00              0   +1
  3                       2.0             32:00              0   +1
  4                       3.0             32:00              1   +1

== Junior Bears: lineups ==
Lineup   Points  Allowed   Time  For  Against  +/-
1 2 3 4     8.0     18.0  32:00    0        1   -1
Total                     32:00    0        1   -1

== Junior Bears: players ==
No.  Name  Class  Allowance   Time  In box  Goals  +/-
  1          2.0             32:00              0   -1
  2          2.0             32:00              0   -1
  3          2.0             32:00              0   -1
  4          2.0             32:00              0   -1

== Play by play ==
P1  7:31  1-0  goal A 4
P4  0:00  1-0  end

== Corrections ==
Line 19 changed line 1 from 'limit 180' to 'limit 18'
