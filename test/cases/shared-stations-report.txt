Station Road

Set the 12 m pole at B, 1.8 m deep. It's the shortest in stock that passes hot and cold.

Tightest spot in each span, with the 12 m pole
Wire   Span    Day   Station  Clearance  Required  To spare  Result
Top    A to B  hot      23.6       8.50      5.20     +3.30  clear
Top    A to B  cold     15.5       9.06      5.20     +3.86  clear
Top    B to C  hot      94.0       8.31      7.00     +1.31  clear
Top    B to C  cold     94.0       8.93      7.00     +1.93  clear
Top    C to D  hot     145.7       8.58      5.20     +3.38  clear
Top    C to D  cold    149.0       8.93      5.20     +3.73  clear
Fiber  A to B  hot      24.4       7.55      4.50     +3.05  clear
Fiber  A to B  cold     23.6       7.70      4.50     +3.20  clear
Fiber  B to C  hot      94.0       7.35      7.00     +0.35  clear
Fiber  B to C  cold     94.0       7.51      7.00     +0.51  clear
Fiber  C to D  hot     145.4       7.69      4.50     +3.19  clear
Fiber  C to D  cold    145.7       7.78      4.50     +3.28  clear

Least gap to the wire above, with the 12 m pole
Wire   Span    Day   Station   Gap  Required  To spare  Result
Fiber  A to B  hot       0.0  0.80      0.80      0.00  clear
Fiber  A to B  cold      0.0  0.80      0.80      0.00  clear
Fiber  B to C  hot      60.0  0.80      0.80      0.00  clear
Fiber  B to C  cold     60.0  0.80      0.80      0.00  clear
Fiber  C to D  hot     120.2  0.80      0.80      0.00  clear
Fiber  C to D  cold    120.2  0.80      0.80      0.00  clear

Poles in stock, and the spans beside B with each
Pole  Buried  Wire   Wire at  Spare, hot  Spare, cold  Spare, gap  Result   Uplift
10 m   1.6 m  Top      8.1 m       +0.39        +0.98              clear    none
10 m   1.6 m  Fiber    7.3 m       -0.57        -0.41        0.00  too low  none
12 m   1.8 m  Top      9.9 m       +1.31        +1.93              chosen   none
12 m   1.8 m  Fiber    9.1 m       +0.35        +0.51        0.00  chosen   none
14 m     2 m  Top     11.7 m       +2.09        +2.71              passes   24 N at A
14 m     2 m  Fiber   10.9 m       +1.13        +1.29        0.00  passes   none

Top: Wire 4 N/m. Horizontal tension 1.6 kN hot, 3.6 kN cold.
Fiber: Wire 2 N/m. Horizontal tension 0.7 kN hot, 800 N cold.
Lengths are in meters, and clearances are rounded down to whole centimeters.
Read from the job: poles 4, stock 3, ground points 7, crossings 2, lower wires 1, fixed heights 0.
From 82 to 94, needs 6.50: Station Road
From 82 to 94, needs 7.00: Tramway
