# A made-up storm on a small creek: a sharp peak, a second burst of rain, and a long recession.
minute,flow
0,0.2
120,0.2
180,0.5
240,1.8
300,5.5
345,10.5
375,12
420,9.5
480,5.8
570,3.2
660,2.4
720,3.6
765,4.4
840,3
960,1.7
1200,0.9
1560,0.5
2160,0.3
2880,0.2
