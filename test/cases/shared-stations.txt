title Station Road
weight 4 N/m
hot 1.6 kN
cold 3.6 kN
clearance 5.2
clearance 6.5 from 82 to 94 Station Road
clearance 7 from 82 to 94 Tramway
pole A at 0 wire 9.2
replace B at 60
pole C at 120.2 wire 9.4
pole D at 166 wire 9.1
attach 0.3 below top
stock 10 buried 1.6
stock 12 buried 1.8
stock 14 buried 2
ground 0 50
ground 33 49.8
ground 60 49.9
ground 82 50.1
ground 94 50.2
ground 120.2 50.1
ground 166 50.4
wire Fiber below 0.8
wire Fiber gap 0.8
wire Fiber weight 2 N/m
wire Fiber hot 0.7 kN
wire Fiber cold 800 N
wire Fiber clearance 4.5
