Spring Open, final
Harbour Hawks 6, Valley Owls 4
Final, 32:00 played

Team  P1  P2  P3  P4
HAW    2   1   1   2
OWL    2   1   1   0

== Limit: 8.0 plus allowances, capped at 9.5 ==
These lineups played OVER the limit:
Team  From     Lineup    Points  Allowed  Time  For  Against  +/-
OWL   P3 6:20  1 3 8 14     8.5      8.0  1:35    1        0   +1

== Harbour Hawks: lineups ==
Lineup     Points  Allowed   Time  For  Against  +/-
2 9 11 12     8.0      9.5  21:00    3        2   +1
2 4 7 11      8.0      9.0   8:00    2        2    0
4 5 9 11      9.0      9.5   3:00    1        0   +1
Total                       32:00    6        4   +2

== Harbour Hawks: players ==
No.  Name         Class  Allowance   Time  In box  Goals  +/-
  2  Tom Reid       0.5             29:00              0   +1
  4  Kofi Mensah    2.0             11:00    0:14      0   +1
  5  Lena Vogt      1.0        0.5   3:00              0   +1
  7  Ravi Nair      3.0              8:00              1    0
  9  Joel Park      3.5             24:00              3   +2
 11  Ana Silva      2.5        1.0  32:00              2   +2
 12  Bill Ames      1.5        0.5  21:00              0   +1

== Valley Owls: lineups ==
Lineup     Points  Allowed   Time  For  Against  +/-
1 3 6 8       8.0      9.0  17:40    3        3    0
3 8 10 14     8.0      8.0  12:45    0        3   -3
1 3 8 14      8.5      8.0   1:35    1        0   +1  OVER
Total                       32:00    4        6   -2

== Valley Owls: players ==
No.  Name        Class  Allowance   Time  In box  Goals  +/-
  1  Sam Okoro     1.0             19:15              0   +1
  3  Iñigo Ruiz    2.0             32:00              1   -2
  6  Mia Chen      2.0        1.0  17:40              1    0
  8  Dan Weiss     3.0             32:00    1:00      1   -2
 10  Eli Stone     0.5             12:45              0   -3
 14  Yuki Mori     2.5             14:20              1   -2

== Play by play ==
P1  7:31  1-0  goal HAW 7
P1  6:50  1-1  goal OWL 8
P1  4:12  1-1  penalty HAW 4 0:30
P1  3:58  1-2  goal OWL 6
P1  0:40  2-2  goal HAW 11
P2  8:00  2-2  sub HAW off 4 on 9
P2  8:00  2-2  sub HAW off 7 on 12
P2  5:15  3-2  goal HAW 9
P2  1:02  3-3  goal OWL 3
P3  6:20  3-3  sub OWL off 6 on 14
P3  5:05  3-4  goal OWL 14
P3  4:45  3-4  sub OWL off 1 on 10
P3  2:30  3-4  penalty OWL 8 1:00 full
P3  2:10  4-4  goal HAW 11
P4  6:33  5-4  goal HAW 9
P4  3:00  5-4  sub HAW off 2 12 on 5 4
P4  0:07  6-4  goal HAW 9
P4  0:00  6-4  end

== Corrections ==
Line 36 changed line 33 from 'P1 0:40 goal HAW 4' to 'P1 0:40 goal HAW 11'
Line 39 voided line 38, 'P2 5:15 goal HAW 9'
Line 48 inserted 'P4 6:33 goal HAW 9' after line 45
