# A short game, with one of everything. The Owls go over the limit in the third period.
game Spring Open, final
periods 4 8:00
limit 8.0
allowance female 0.5 for 0.5-1.5
allowance female 1.0 for 2.0-3.5
allowance veteran 0.5
cap 9.5

team HAW Harbour Hawks
player HAW 2 0.5 Tom Reid
player HAW 4 2.0 Kofi Mensah
player HAW 5 1.0 Lena Vogt +female
player HAW 7 3.0 Ravi Nair
player HAW 9 3.5 Joel Park
player HAW 11 2.5 Ana Silva +female
player HAW 12 1.5 Bill Ames +veteran
start HAW 2 4 7 11

team OWL Valley Owls
player OWL 1 1.0 Sam Okoro
player OWL 3 2.0 Iñigo Ruiz
player OWL 6 2.0 Mia Chen +female
player OWL 8 3.0 Dan Weiss
player OWL 10 0.5 Eli Stone
player OWL 14 2.5 Yuki Mori
start OWL 1 3 6 8

P1 7:31 goal HAW 7
P1 6:50 goal OWL 8
P1 4:12 penalty HAW 4
P1 3:58 goal OWL 6
P1 0:40 goal HAW 4
P2 8:00 sub HAW off 4 on 9     # 9.5 for a moment, which doesn't count
P2 8:00 sub HAW off 7 on 12
fix 33 P1 0:40 goal HAW 11
P2 5:15 goal HAW 9
P2 5:15 goal HAW 9
void 38
P2 1:02 goal OWL 3
P3 6:20 sub OWL off 6 on 14
P3 5:05 goal OWL 14
P3 4:45 sub OWL off 1 on 10
P3 2:30 penalty OWL 8 1:00 full
P3 2:10 goal HAW 11
P4 3:00 sub HAW off 2 12 on 5 4
P4 0:07 goal HAW 9
insert after 45 P4 6:33 goal HAW 9
P4 0:00 end
