title Orchard Row
weight 0.43 kg/m
hot 2.2 kN
cold 2.6 kN
clearance 5.2
pole A at 0 wire 8.4
replace B at 66
pole C at 140 wire 8.4
attach 0.3 below top
stock 10 buried 1.6
stock 12 buried 1.8
ground 0 20
ground 66 20.4
ground 140 19.7
wire Fiber below 1
wire Fiber gap 0.5
wire Fiber weight 0.1 kg/m
wire Fiber hot 0.5 kN
wire Fiber cold 2.5 kN
wire Fiber clearance 4.5
