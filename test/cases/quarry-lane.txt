title Quarry Lane
weight 0.43 kg/m
hot 1.3 kN
cold 3.6 kN
clearance 5.2
clearance 6.5 from 30 to 42 Quarry Lane
replace A at 0
pole B at 70 wire 8.1
pole C at 135 wire 8.1
attach 0.3 below top
stock 9 buried 1.5
stock 10 buried 1.6
stock 11 buried 3
ground 0 104.1
ground 36 105.4
ground 70 104.3
ground 135 103.2
