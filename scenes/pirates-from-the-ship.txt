# From the ship, the pirate who cuts it off never changes its bearing. The others swing astern.
title Three pirates, from the ship
view from Ship across 18

Ship:    at 8,0 speed 1   heads 90
Blunt:   at 0,0 speed 1.4 chases Ship
Canny:   at 0,0 speed 1.4 chases Ship aiming 2 ahead
Cunning: at 0,0 speed 1.4 cuts off Ship
