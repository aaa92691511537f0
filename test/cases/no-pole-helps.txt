title Chapel Lane
weight 0.43 kg/m
hot 1.3 kN
cold 3.6 kN
clearance 5.2
clearance 6.5 from 78 to 90 Chapel Lane
pole A at 0 wire 9.2
replace B at 58
pole C at 121 wire 9.4
pole D at 173 wire 9.1
attach 0.3 below top
stock 9 buried 1.5
stock 10 buried 1.6
stock 11 buried 1.7
stock 12 buried 1.8
stock 13 buried 2
ground 0 50
ground 31 49.7
ground 58 49.8
ground 78 50.1
ground 90 50.2
ground 121 50.1
ground 173 50.6
wire Phone below 2.3
wire Phone gap 1
wire Phone weight 0.2 kg/m
wire Phone hot 1.8 kN
wire Phone cold 2.4 kN
wire Phone clearance 4.7
wire Phone at 5.9 on B
wire Phone at 8.2 on D
