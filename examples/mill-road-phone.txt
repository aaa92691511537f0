# The storm took down P3, beside Mill Road. Lengths are in meters.
title Mill Road crossing

weight 0.43 kg/m
hot 1.3 kN
cold 3.6 kN

clearance 5.2
clearance 6.5 from 168 to 184 Mill Road
clearance 5.8 from 262 to 268 Farm track

pole P1 at 0 wire 8.1
pole P2 at 68 wire 8.1
replace P3 at 142
pole P4 at 220 wire 8.6
pole P5 at 295 wire 8.1

attach 0.3 below top
stock 9 buried 1.5
stock 10 buried 1.6
stock 11 buried 1.7
stock 12 buried 1.8
stock 14 buried 2

# station, elevation
ground -10 104.3
ground 0 104.1
ground 22 103.4
ground 41 103.7
ground 68 103.2
ground 95 101.3
ground 118 99.2
ground 142 98.4
ground 158 98.3
ground 163 97.9  # the ditch
ground 168 99.9
ground 176 100.1
ground 184 99.9
ground 189 98.7
ground 200 100.2
ground 220 102.6
ground 244 103.1
ground 262 103.6
ground 268 103.6
ground 295 104.4
ground 305 104.5

wire Phone below 1.5
wire Phone gap 0.6
wire Phone weight 0.3 kg/m
wire Phone hot 1.1 kN
wire Phone cold 2 kN
wire Phone clearance 4.4
wire Phone clearance 5.5 from 168 to 184
wire Phone clearance 4.6 from 262 to 268
wire Phone at 6.3 on P2
