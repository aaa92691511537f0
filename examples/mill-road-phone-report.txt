Mill Road crossing

Set the 12 m pole at P3, 1.8 m deep. It's the shortest in stock that passes hot and cold.
Phone: With Top hot and this wire cold, the gap is only 0.14 m at station 181.0.

Tightest spot in each span, with the 12 m pole
Wire   Span      Day   Station  Clearance  Required  To spare  Result
Top    P1 to P2  hot      41.0       6.16      5.20     +0.96  clear
Top    P1 to P2  cold     41.0       7.30      5.20     +2.10  clear
Top    P2 to P3  hot      95.0       6.84      5.20     +1.64  clear
Top    P2 to P3  cold     79.6       8.02      5.20     +2.82  clear
Top    P3 to P4  hot     176.0       7.03      6.50     +0.53  clear
Top    P3 to P4  cold    170.6       8.57      6.50     +2.07  clear
Top    P4 to P5  hot     262.0       6.07      5.80     +0.27  clear
Top    P4 to P5  cold    262.0       7.51      5.80     +1.71  clear
Phone  P1 to P2  hot      41.0       4.79      4.40     +0.39  clear
Phone  P1 to P2  cold     41.0       5.46      4.40     +1.06  clear
Phone  P2 to P3  hot      92.3       5.50      4.40     +1.10  clear
Phone  P2 to P3  cold     82.0       6.15      4.40     +1.75  clear
Phone  P3 to P4  hot     176.0       5.96      5.50     +0.46  clear
Phone  P3 to P4  cold    172.7       6.85      5.50     +1.35  clear
Phone  P4 to P5  hot     262.0       4.97      4.60     +0.37  clear
Phone  P4 to P5  cold    262.0       5.80      4.60     +1.20  clear

Least gap to the wire above, with the 12 m pole
Wire   Span      Day   Station   Gap  Required  To spare  Result
Phone  P1 to P2  hot      26.2  1.30      0.60     +0.70  clear
Phone  P1 to P2  cold      0.0  1.50      0.60     +0.90  clear
Phone  P2 to P3  hot     112.1  1.24      0.60     +0.64  clear
Phone  P2 to P3  cold    142.0  1.50      0.60     +0.90  clear
Phone  P3 to P4  hot     181.1  1.06      0.60     +0.46  clear
Phone  P3 to P4  cold    142.0  1.50      0.60     +0.90  clear
Phone  P4 to P5  hot     257.5  1.09      0.60     +0.49  clear
Phone  P4 to P5  cold    220.0  1.50      0.60     +0.90  clear

Poles in stock, and the spans beside P3 with each
Pole  Buried  Wire   Wire at  Spare, hot  Spare, cold  Spare, gap  Result   Uplift
 9 m   1.5 m  Top      7.2 m       -1.14        +0.27              too low  215 N at P3
 9 m   1.5 m  Phone    5.7 m       -1.25        -0.44       +0.46  too low  66 N at P3
10 m   1.6 m  Top      8.1 m       -0.54        +0.87              too low  130 N at P3
10 m   1.6 m  Phone    6.6 m       -0.65        +0.17       +0.46  too low  19 N at P3
11 m   1.7 m  Top        9 m       +0.01        +1.47              clear    45 N at P3
11 m   1.7 m  Phone    7.5 m       -0.07        +0.77       +0.46  too low  none
12 m   1.8 m  Top      9.9 m       +0.53        +2.07              chosen   none
12 m   1.8 m  Phone    8.4 m       +0.46        +1.35       +0.46  chosen   none
14 m     2 m  Top     11.7 m       +1.54        +2.90              passes   none
14 m     2 m  Phone   10.2 m       +1.47        +1.90       +0.46  passes   none

Top: Wire 0.43 kg/m. Horizontal tension 1.3 kN hot, 3.6 kN cold.
Phone: Wire 0.3 kg/m. Horizontal tension 1.1 kN hot, 2 kN cold.
Lengths are in meters, and clearances are rounded down to whole centimeters.
Read from the job: poles 5, stock 5, ground points 21, crossings 2, lower wires 1, fixed heights 1.
From 168 to 184, needs 6.50, 5.50 for Phone: Mill Road
From 262 to 268, needs 5.80, 4.60 for Phone: Farm track
