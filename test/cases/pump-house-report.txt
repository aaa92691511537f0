Spur to the pump house

Set the 10 m pole at #13, 1.7 m deep. It's the shortest in stock that passes hot and cold.

Tightest spot in each span, with the 10 m pole
Span        Day   Station  Clearance  Required  To spare  Result
#11 to #12  hot      31.7       6.82      5.20     +1.62  clear
#11 to #12  cold     32.8       7.52      5.20     +2.32  clear
#12 to #13  hot     100.0       6.12      6.00     +0.12  clear
#12 to #13  cold    100.0       6.95      6.00     +0.95  clear

Poles in stock, and the spans beside #13 with each
Pole  Buried  Wire at  Spare, hot  Spare, cold  Result   Uplift
 9 m   1.9 m   6.85 m       -0.55        +0.28  too low  none
10 m   1.7 m   8.05 m       +0.12        +0.95  chosen   none
10 m   1.5 m   8.25 m       +0.23        +1.06  passes   none
11 m   1.8 m   8.95 m       +0.59        +1.44  passes   none

Wire 2.1 N/m. Horizontal tension 900 N hot, 2.4 kN cold. Lengths are in meters, and clearances are rounded down to whole centimeters.
Read from the job: poles 3, stock 4, ground points 4, crossings 1.
From 95 to 104, needs 6.00: Drive
