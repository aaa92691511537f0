# Typed on a laptop in the van
title Spur to the pump house
weight 2.1 N/m
hot 900 N
cold 2.4 kN
clearance 5.2
clearance 6 from 95 to 104 Drive  # gravel
pole #11 at 0 wire 8
pole #12 at 62 wire 7.9
replace #13 at 130
attach 0.25 below top
stock 11 buried 1.8
stock 9 buried 1.9
stock 10 buried 1.7
stock 10 buried 1.5
ground 0 40
ground 62 40.6
ground 100 41.3
ground 130 40.9
