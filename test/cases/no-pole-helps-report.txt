Chapel Lane

No pole in stock passes at B. The highest, 13 m, is shown.
Phone: B to C is 0.90 m too low at station 78.0 on the hot day. A longer pole at B wouldn't help.
Phone: C to D is 0.30 m too close to Top at station 159.5 on the hot day. A longer pole at B wouldn't help.
Phone: With Top hot and this wire cold, the gap is only 0.62 m at station 158.1.

Tightest spot in each span, with the 13 m pole
Wire   Span    Day   Station  Clearance  Required  To spare  Result
Top    A to B  hot      19.1       8.60      5.20     +3.40  clear
Top    A to B  cold      1.6       9.19      5.20     +3.99  clear
Top    B to C  hot      90.0       8.18      6.50     +1.68  clear
Top    B to C  cold     90.0       9.21      6.50     +2.71  clear
Top    C to D  hot     148.8       8.14      5.20     +2.94  clear
Top    C to D  cold    151.9       8.83      5.20     +3.63  clear
Phone  A to B  hot      51.4       5.87      4.70     +1.17  clear
Phone  A to B  cold     58.0       5.90      4.70     +1.20  clear
Phone  B to C  hot      78.0       5.60      6.50     -0.90  too low
Phone  B to C  cold     78.0       5.72      6.50     -0.78  too low
Phone  C to D  hot     127.6       7.07      4.70     +2.37  clear
Phone  C to D  cold    121.1       7.09      4.70     +2.39  clear

Least gap to the wire above, with the 13 m pole
Wire   Span    Day   Station   Gap  Required  To spare  Result
Phone  A to B  hot       9.0  2.21      1.00     +1.21  clear
Phone  A to B  cold      0.0  2.30      1.00     +1.30  clear
Phone  B to C  hot     107.9  2.11      1.00     +1.11  clear
Phone  B to C  cold    121.0  2.30      1.00     +1.30  clear
Phone  C to D  hot     159.5  0.70      1.00     -0.30  too close
Phone  C to D  cold    173.0  0.90      1.00     -0.10  too close

Poles in stock, and the spans beside B with each
Pole  Buried  Wire   Wire at  Spare, hot  Spare, cold  Spare, gap  Result   Uplift
 9 m   1.5 m  Top      7.2 m       -0.21        +0.68              too low  25 N at B
 9 m   1.5 m  Phone    5.9 m       -0.90        -0.78       -0.33  too low  none
10 m   1.6 m  Top      8.1 m       +0.34        +1.30              clear    none
10 m   1.6 m  Phone    5.9 m       -0.90        -0.78       +0.17  too low  none
11 m   1.7 m  Top        9 m       +0.84        +1.86              clear    none
11 m   1.7 m  Phone    5.9 m       -0.90        -0.78       +0.59  too low  none
12 m   1.8 m  Top      9.9 m       +1.28        +2.31              clear    none
12 m   1.8 m  Phone    5.9 m       -0.90        -0.78       +0.91  too low  none
13 m     2 m  Top     10.7 m       +1.68        +2.71              clear    none
13 m     2 m  Phone    5.9 m       -0.90        -0.78       +1.11  too low  none

Top: Wire 0.43 kg/m. Horizontal tension 1.3 kN hot, 3.6 kN cold.
Phone: Wire 0.2 kg/m. Horizontal tension 1.8 kN hot, 2.4 kN cold.
Lengths are in meters, and clearances are rounded down to whole centimeters.
Read from the job: poles 4, stock 5, ground points 7, crossings 1, lower wires 1, fixed heights 2.
From 78 to 90, needs 6.50: Chapel Lane
