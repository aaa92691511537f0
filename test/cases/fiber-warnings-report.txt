Chapel Lane

Set the 11 m pole at B, 1.7 m deep. It's the shortest in stock that passes hot and cold.
Fiber: The cold wire would pull B upward with 49 N.
Fiber: The hot tension is above the cold one. Are they swapped?
Fiber: A tension is more than the weight of 5 km of this wire. Check the units.

Tightest spot in each span, with the 11 m pole
Wire   Span    Day   Station  Clearance  Required  To spare  Result
Top    A to B  hot      31.0       7.44      5.20     +2.24  clear
Top    A to B  cold     31.0       8.31      5.20     +3.11  clear
Top    B to C  hot      84.3       6.84      6.50     +0.34  clear
Top    B to C  cold     78.0       7.80      6.50     +1.30  clear
Top    C to D  hot     148.8       8.14      5.20     +2.94  clear
Top    C to D  cold    151.9       8.83      5.20     +3.63  clear
Fiber  A to B  hot      31.0       6.36      4.70     +1.66  clear
Fiber  A to B  cold     31.0       6.35      4.70     +1.65  clear
Fiber  B to C  hot      78.0       5.86      5.50     +0.36  clear
Fiber  B to C  cold     78.0       5.85      5.50     +0.35  clear
Fiber  C to D  hot     173.0       6.70      4.70     +2.00  clear
Fiber  C to D  cold    173.0       6.70      4.70     +2.00  clear

Least gap to the wire above, with the 11 m pole
Wire   Span    Day   Station   Gap  Required  To spare  Result
Fiber  A to B  hot      29.0  1.07      0.30     +0.77  clear
Fiber  A to B  cold     29.0  1.95      0.30     +1.65  clear
Fiber  B to C  hot      89.5  0.83      0.30     +0.53  clear
Fiber  B to C  cold     89.5  1.87      0.30     +1.57  clear
Fiber  C to D  hot     147.0  1.33      0.30     +1.03  clear
Fiber  C to D  cold    147.0  2.04      0.30     +1.74  clear

Poles in stock, and the spans beside B with each
Pole  Buried  Wire   Wire at  Spare, hot  Spare, cold  Spare, gap  Result   Uplift
 9 m   1.5 m  Top      7.2 m       -0.82        +0.07              too low  132 N at B
 9 m   1.5 m  Fiber    4.8 m       -0.87        -0.88       +0.53  too low  121 N at B
10 m   1.6 m  Top      8.1 m       -0.21        +0.68              too low  25 N at B
10 m   1.6 m  Fiber    5.7 m       -0.25        -0.26       +0.53  too low  85 N at B
11 m   1.7 m  Top        9 m       +0.34        +1.30              chosen   none
11 m   1.7 m  Fiber    6.6 m       +0.36        +0.35       +0.53  chosen   49 N at B
12 m   1.8 m  Top      9.9 m       +0.84        +1.86              passes   none
12 m   1.8 m  Fiber    7.5 m       +0.98        +0.97       +0.53  passes   14 N at B
13 m     2 m  Top     10.7 m       +1.23        +2.26              passes   none
13 m     2 m  Fiber    8.3 m       +1.40        +1.39       +0.53  passes   5 N at A

Top: Wire 0.43 kg/m. Horizontal tension 1.3 kN hot, 3.6 kN cold.
Fiber: Wire 0.14 N/m. Horizontal tension 1.5 kN hot, 1.2 kN cold.
Lengths are in meters, and clearances are rounded down to whole centimeters.
Read from the job: poles 4, stock 5, ground points 7, crossings 1, lower wires 1, fixed heights 0.
From 78 to 90, needs 6.50, 5.50 for Fiber: Chapel Lane
