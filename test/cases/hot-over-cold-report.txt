Station Road

No pole in stock passes at B. The highest, 10 m, is shown.
Neutral: With Top hot and this wire cold, the gap is only 0.24 m at station 30.0.
Phone: B to C is 0.11 m too low at station 82.8 on the hot day.

Tightest spot in each span, with the 10 m pole
Wire     Span    Day   Station  Clearance  Required  To spare  Result
Top      A to B  hot      39.5       7.57      5.20     +2.37  clear
Top      A to B  cold     51.3       8.05      5.20     +2.85  clear
Top      B to C  hot      83.5       7.39      6.50     +0.89  clear
Top      B to C  cold     82.0       7.98      6.50     +1.48  clear
Top      C to D  hot     145.7       8.58      5.20     +3.38  clear
Top      C to D  cold    149.0       8.93      5.20     +3.73  clear
Neutral  A to B  hot      39.5       6.67      5.00     +1.67  clear
Neutral  A to B  cold     52.5       7.17      5.00     +2.17  clear
Neutral  B to C  hot      83.5       6.49      5.50     +0.99  clear
Neutral  B to C  cold     82.0       7.10      5.50     +1.60  clear
Neutral  C to D  hot     145.7       7.68      5.00     +2.68  clear
Neutral  C to D  cold    149.3       8.05      5.00     +3.05  clear
Phone    A to B  hot      40.4       5.56      4.20     +1.36  clear
Phone    A to B  cold     46.1       5.85      4.20     +1.65  clear
Phone    B to C  hot      82.8       5.39      5.50     -0.11  too low
Phone    B to C  cold     82.0       5.72      5.50     +0.22  clear
Phone    C to D  hot     146.0       6.54      4.20     +2.34  clear
Phone    C to D  cold    147.6       6.74      4.20     +2.54  clear

Least gap to the wire above, with the 10 m pole
Wire     Span    Day   Station   Gap  Required  To spare  Result
Neutral  A to B  hot       0.0  0.90      0.60     +0.30  clear
Neutral  A to B  cold     30.0  0.87      0.60     +0.27  clear
Neutral  B to C  hot      60.0  0.90      0.60     +0.30  clear
Neutral  B to C  cold     90.1  0.87      0.60     +0.27  clear
Neutral  C to D  hot     120.2  0.90      0.60     +0.30  clear
Neutral  C to D  cold    143.1  0.88      0.60     +0.28  clear
Phone    A to B  hot      30.0  1.09      0.30     +0.79  clear
Phone    A to B  cold      0.0  1.20      0.30     +0.90  clear
Phone    B to C  hot      90.1  1.09      0.30     +0.79  clear
Phone    B to C  cold     60.0  1.20      0.30     +0.90  clear
Phone    C to D  hot     143.1  1.14      0.30     +0.84  clear
Phone    C to D  cold    120.2  1.20      0.30     +0.90  clear

Poles in stock, and the spans beside B with each
Pole  Buried  Wire     Wire at  Spare, hot  Spare, cold  Spare, gap  Result   Uplift
10 m   1.6 m  Top        8.1 m       +0.89        +1.48              clear    none
10 m   1.6 m  Neutral    7.2 m       +0.99        +1.60       +0.27  clear    none
10 m   1.6 m  Phone        6 m       -0.11        +0.22       +0.79  too low  none

Top: Wire 4 N/m. Horizontal tension 1.6 kN hot, 3.6 kN cold.
Neutral: Wire 4 N/m. Horizontal tension 1.6 kN hot, 3.8 kN cold.
Phone: Wire 2.5 N/m. Horizontal tension 1.1 kN hot, 1.7 kN cold.
Lengths are in meters, and clearances are rounded down to whole centimeters.
Read from the job: poles 4, stock 1, ground points 7, crossings 1, lower wires 2, fixed heights 0.
From 82 to 94, needs 6.50, 5.50 for Neutral, 5.50 for Phone: Station Road
