Mill Road crossing

Set the 11 m pole at P3, 1.7 m deep. It's the shortest in stock that passes hot and cold.
The cold wire would pull P3 upward with 45 N.

Tightest spot in each span, with the 11 m pole
Span      Day   Station  Clearance  Required  To spare  Result
P1 to P2  hot      41.0       6.16      5.20     +0.96  clear
P1 to P2  cold     41.0       7.30      5.20     +2.10  clear
P2 to P3  hot      95.0       6.51      5.20     +1.31  clear
P2 to P3  cold     89.9       7.81      5.20     +2.61  clear
P3 to P4  hot     173.7       6.51      6.50     +0.01  clear
P3 to P4  cold    168.0       7.97      6.50     +1.47  clear
P4 to P5  hot     262.0       6.07      5.80     +0.27  clear
P4 to P5  cold    262.0       7.51      5.80     +1.71  clear

Poles in stock, and the spans beside P3 with each
Pole  Buried  Wire at  Spare, hot  Spare, cold  Result   Uplift
 9 m   1.5 m    7.2 m       -1.14        +0.27  too low  215 N at P3
10 m   1.6 m    8.1 m       -0.54        +0.87  too low  130 N at P3
11 m   1.7 m      9 m       +0.01        +1.47  chosen   45 N at P3
12 m   1.8 m    9.9 m       +0.53        +2.07  passes   none
14 m     2 m   11.7 m       +1.54        +2.90  passes   none

Wire 0.43 kg/m. Horizontal tension 1.3 kN hot, 3.6 kN cold. Lengths are in meters, and clearances are rounded down to whole centimeters.
Read from the job: poles 5, stock 5, ground points 21, crossings 2.
From 168 to 184, needs 6.50: Mill Road
From 262 to 268, needs 5.80: Farm track
