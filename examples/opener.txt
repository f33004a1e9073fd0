limit 8.0
team HAW Harbour Hawks
player HAW 2 0.5 Tom Reid
player HAW 4 2.0 Kofi Mensah
player HAW 7 3.0 Ravi Nair
player HAW 8 2.5 Al Moss
player HAW 9 3.5 Joel Park
start HAW 2 4 7 8
team FOX City Foxes
player FOX 1 2.0 Bo Lind
player FOX 2 2.0 Cy Ward
player FOX 3 2.0 Ed Hall
player FOX 4 2.0 Jo Bell
start FOX 1 2 3 4
P1 7:31 goal HAW 7
P4 2:00 sub HAW off 7 on 9    # 8.5 points, which is over the limit
fix 15 P1 7:31 goal HAW 4     # line 15 had the wrong scorer
P4 0:00 end
