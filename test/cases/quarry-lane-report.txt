Quarry Lane

No pole in stock passes at A. The highest, 10 m, is shown.
A to B is 1.59 m too low at station 36.0 on the hot day.

Tightest spot in each span, with the 10 m pole
Span    Day   Station  Clearance  Required  To spare  Result
A to B  hot      36.0       4.91      6.50     -1.59  too low
A to B  cold     36.0       6.18      6.50     -0.32  too low
B to C  hot     102.5       6.38      5.20     +1.18  clear
B to C  cold    102.5       7.48      5.20     +2.28  clear

Poles in stock, and the spans beside A with each
Pole  Buried  Wire at  Spare, hot  Spare, cold  Result   Uplift
 9 m   1.5 m    7.2 m       -2.03        -0.76  too low  none
10 m   1.6 m    8.1 m       -1.59        -0.32  too low  none
11 m     3 m    7.7 m       -1.78        -0.51  too low  none

Wire 0.43 kg/m. Horizontal tension 1.3 kN hot, 3.6 kN cold. Lengths are in meters, and clearances are rounded down to whole centimeters.
Read from the job: poles 3, stock 3, ground points 4, crossings 1.
From 30 to 42, needs 6.50: Quarry Lane
