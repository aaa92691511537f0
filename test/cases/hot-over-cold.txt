title Station Road
weight 4 N/m
hot 1.6 kN
cold 3.6 kN
clearance 5.2
clearance 6.5 from 82 to 94 Station Road
pole A at 0 wire 9.2
replace B at 60
pole C at 120.2 wire 9.4
pole D at 166 wire 9.1
attach 0.3 below top
stock 10 buried 1.6
ground 0 50
ground 33 49.8
ground 60 49.9
ground 82 50.1
ground 94 50.2
ground 120.2 50.1
ground 166 50.4
wire Neutral below 0.9
wire Neutral gap 0.6
wire Neutral weight 4 N/m
wire Neutral hot 1.6 kN
wire Neutral cold 3.8 kN
wire Neutral clearance 5
wire Neutral clearance 5.5 from 82 to 94
wire Phone below 2.1
wire Phone gap 0.3
wire Phone weight 2.5 N/m
wire Phone hot 1.1 kN
wire Phone cold 1.7 kN
wire Phone clearance 4.2
wire Phone clearance 5.5 from 82 to 94
