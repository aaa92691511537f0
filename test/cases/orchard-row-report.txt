Orchard Row

No pole in stock passes at B. The highest, 12 m, is shown.
Fiber: A to B is 0.18 m too close to Top at station 33.0 on the cold day.
Fiber: B to C is 0.35 m too close to Top at station 103.0 on the cold day.
Fiber: With Top hot and this wire cold, the gap is only -0.05 m at station 103.0.
Fiber: The cold wire would pull A upward with 40 N. That leaves out any span beyond it.
Fiber: The cold wire would pull C upward with 39 N. That leaves out any span beyond it.

Tightest spot in each span, with the 12 m pole
Wire   Span    Day   Station  Clearance  Required  To spare  Result
Top    A to B  hot      21.2       7.97      5.20     +2.77  clear
Top    A to B  cold     19.0       8.10      5.20     +2.90  clear
Top    B to C  hot     113.6       7.72      5.20     +2.52  clear
Top    B to C  cold    115.5       7.91      5.20     +2.71  clear
Fiber  A to B  hot      21.4       6.94      4.50     +2.44  clear
Fiber  A to B  cold      0.0       7.40      4.50     +2.90  clear
Fiber  B to C  hot     113.3       6.70      4.50     +2.20  clear
Fiber  B to C  cold    140.0       7.40      4.50     +2.90  clear

Least gap to the wire above, with the 12 m pole
Wire   Span    Day   Station   Gap  Required  To spare  Result
Fiber  A to B  hot       0.0  1.00      0.50     +0.50  clear
Fiber  A to B  cold     33.0  0.32      0.50     -0.18  too close
Fiber  B to C  hot      66.0  1.00      0.50     +0.50  clear
Fiber  B to C  cold    103.0  0.15      0.50     -0.35  too close

Poles in stock, and the spans beside B with each
Pole  Buried  Wire   Wire at  Spare, hot  Spare, cold  Spare, gap  Result     Uplift
10 m   1.6 m  Top      8.1 m       +1.73        +1.93              clear      none
10 m   1.6 m  Fiber    7.1 m       +1.40        +2.46       -0.35  too close  none
12 m   1.8 m  Top      9.9 m       +2.52        +2.71              clear      none
12 m   1.8 m  Fiber    8.9 m       +2.20        +2.90       -0.35  too close  40 N at A, 39 N at C

Top: Wire 0.43 kg/m. Horizontal tension 2.2 kN hot, 2.6 kN cold.
Fiber: Wire 0.1 kg/m. Horizontal tension 0.5 kN hot, 2.5 kN cold.
Lengths are in meters, and clearances are rounded down to whole centimeters.
Read from the job: poles 3, stock 2, ground points 3, crossings 0, lower wires 1, fixed heights 0.
