Chapel Lane

Set the 12 m pole at B, 1.8 m deep. It's the shortest in stock that passes hot and cold.
Neutral: With Top hot and this wire cold, the gap is only -0.13 m at station 89.5.
Phone: With Neutral hot and this wire cold, the gap is only 0.31 m at station 89.5.

Tightest spot in each span, with the 12 m pole
Wire     Span    Day   Station  Clearance  Required  To spare  Result
Top      A to B  hot      23.4       8.31      5.20     +3.11  clear
Top      A to B  cold     13.4       9.09      5.20     +3.89  clear
Top      B to C  hot      90.0       7.78      6.50     +1.28  clear
Top      B to C  cold     90.0       8.81      6.50     +2.31  clear
Top      C to D  hot     148.8       8.14      5.20     +2.94  clear
Top      C to D  cold    151.9       8.83      5.20     +3.63  clear
Neutral  A to B  hot      23.4       7.41      5.00     +2.41  clear
Neutral  A to B  cold     13.4       8.19      5.00     +3.19  clear
Neutral  B to C  hot      90.0       6.88      6.50     +0.38  clear
Neutral  B to C  cold     90.0       7.91      6.50     +1.41  clear
Neutral  C to D  hot     148.8       7.24      5.00     +2.24  clear
Neutral  C to D  cold    151.9       7.93      5.00     +2.93  clear
Phone    A to B  hot      21.0       6.60      4.50     +2.10  clear
Phone    A to B  cold     16.6       6.89      4.50     +2.39  clear
Phone    B to C  hot      90.0       6.17      5.20     +0.97  clear
Phone    B to C  cold     90.0       6.56      5.20     +1.36  clear
Phone    C to D  hot     149.5       6.37      4.50     +1.87  clear
Phone    C to D  cold    150.9       6.64      4.50     +2.14  clear

Least gap to the wire above, with the 12 m pole
Wire     Span    Day   Station   Gap  Required  To spare  Result
Neutral  A to B  hot       0.0  0.90      0.90      0.00  clear
Neutral  A to B  cold      0.0  0.90      0.90      0.00  clear
Neutral  B to C  hot      58.0  0.90      0.90      0.00  clear
Neutral  B to C  cold     58.0  0.90      0.90      0.00  clear
Neutral  C to D  hot     121.0  0.90      0.90      0.00  clear
Neutral  C to D  cold    121.0  0.90      0.90      0.00  clear
Phone    A to B  hot      29.0  0.79      0.70     +0.09  clear
Phone    A to B  cold      0.0  1.20      0.70     +0.50  clear
Phone    B to C  hot      89.5  0.71      0.70     +0.01  clear
Phone    B to C  cold     58.0  1.20      0.70     +0.50  clear
Phone    C to D  hot     147.0  0.87      0.70     +0.17  clear
Phone    C to D  cold    121.0  1.20      0.70     +0.50  clear

Poles in stock, and the spans beside B with each
Pole  Buried  Wire     Wire at  Spare, hot  Spare, cold  Spare, gap  Result   Uplift
 9 m   1.5 m  Top        7.2 m       -0.21        +0.68              too low  25 N at B
 9 m   1.5 m  Neutral    6.3 m       -1.11        -0.22        0.00  too low  25 N at B
 9 m   1.5 m  Phone      5.1 m       -0.59        -0.24       +0.01  too low  none
10 m   1.6 m  Top        8.1 m       +0.34        +1.30              clear    none
10 m   1.6 m  Neutral    7.2 m       -0.56        +0.40        0.00  too low  none
10 m   1.6 m  Phone        6 m       +0.01        +0.37       +0.01  clear    none
11 m   1.7 m  Top          9 m       +0.84        +1.86              clear    none
11 m   1.7 m  Neutral    8.1 m       -0.06        +0.96        0.00  too low  none
11 m   1.7 m  Phone      6.9 m       +0.52        +0.92       +0.01  clear    none
12 m   1.8 m  Top        9.9 m       +1.28        +2.31              chosen   none
12 m   1.8 m  Neutral      9 m       +0.38        +1.41        0.00  chosen   none
12 m   1.8 m  Phone      7.8 m       +0.97        +1.36       +0.01  chosen   none
13 m     2 m  Top       10.7 m       +1.68        +2.71              passes   none
13 m     2 m  Neutral    9.8 m       +0.78        +1.81        0.00  passes   none
13 m     2 m  Phone      8.6 m       +1.36        +1.76       +0.01  passes   none

Top: Wire 0.43 kg/m. Horizontal tension 1.3 kN hot, 3.6 kN cold.
Neutral: Wire 0.43 kg/m. Horizontal tension 1300 N hot, 3.6 kN cold.
Phone: Wire 2.5 N/m. Horizontal tension 1.1 kN hot, 1.7 kN cold.
Lengths are in meters, and clearances are rounded down to whole centimeters.
Read from the job: poles 4, stock 5, ground points 7, crossings 1, lower wires 2, fixed heights 0.
From 78 to 90, needs 6.50, 5.20 for Phone: Chapel Lane
