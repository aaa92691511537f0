Chapel Lane

Set the 12 m pole at B, 1.8 m deep. It's the shortest in stock that passes hot and cold.

Tightest spot in each span, with the 12 m pole
Wire   Span    Day   Station  Clearance  Required  To spare  Result
Top    A to B  hot      23.4       8.31      5.20     +3.11  clear
Top    A to B  cold     13.4       9.09      5.20     +3.89  clear
Top    B to C  hot      90.0       7.78      6.50     +1.28  clear
Top    B to C  cold     90.0       8.81      6.50     +2.31  clear
Top    C to D  hot     148.8       8.14      5.20     +2.94  clear
Top    C to D  cold    151.9       8.83      5.20     +3.63  clear
Phone  A to B  hot      17.0       6.74      4.70     +2.04  clear
Phone  A to B  cold     12.9       6.83      4.70     +2.13  clear
Phone  B to C  hot      90.0       6.41      5.50     +0.91  clear
Phone  B to C  cold     90.0       6.54      5.50     +1.04  clear
Phone  C to D  hot     152.3       6.56      4.70     +1.86  clear
Phone  C to D  cold    154.1       6.65      4.70     +1.95  clear

Least gap to the wire above, with the 12 m pole
Wire   Span    Day   Station   Gap  Required  To spare  Result
Phone  A to B  hot      26.6  1.53      1.00     +0.53  clear
Phone  A to B  cold     14.4  2.26      1.00     +1.26  clear
Phone  B to C  hot      91.7  1.37      1.00     +0.37  clear
Phone  B to C  cold    102.9  2.24      1.00     +1.24  clear
Phone  C to D  hot     147.0  1.57      1.00     +0.57  clear
Phone  C to D  cold    147.0  2.18      1.00     +1.18  clear

Poles in stock, and the spans beside B with each
Pole  Buried  Wire   Wire at  Spare, hot  Spare, cold  Spare, gap  Result     Uplift
 9 m   1.5 m  Top      7.2 m       -0.21        +0.68              too low    25 N at B
 9 m   1.5 m  Phone    7.3 m       +0.91        +1.04       -1.31  too close  none
10 m   1.6 m  Top      8.1 m       +0.34        +1.30              clear      none
10 m   1.6 m  Phone    7.3 m       +0.91        +1.04       -0.66  too close  none
11 m   1.7 m  Top        9 m       +0.84        +1.86              clear      none
11 m   1.7 m  Phone    7.3 m       +0.91        +1.04       -0.10  too close  none
12 m   1.8 m  Top      9.9 m       +1.28        +2.31              chosen     none
12 m   1.8 m  Phone    7.3 m       +0.91        +1.04       +0.37  chosen     none
13 m     2 m  Top     10.7 m       +1.68        +2.71              passes     none
13 m     2 m  Phone    7.3 m       +0.91        +1.04       +0.70  passes     none

Top: Wire 0.43 kg/m. Horizontal tension 1.3 kN hot, 3.6 kN cold.
Phone: Wire 0.2 kg/m. Horizontal tension 1.8 kN hot, 2.4 kN cold.
Lengths are in meters, and clearances are rounded down to whole centimeters.
Read from the job: poles 4, stock 5, ground points 7, crossings 1, lower wires 1, fixed heights 1.
From 78 to 90, needs 6.50, 5.50 for Phone: Chapel Lane
