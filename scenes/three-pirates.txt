# Three pirates with one speed and three habits. The cleverest gets there first.
title Three pirates

Ship:    at 8,0 speed 1   heads 90
Blunt:   at 0,0 speed 1.4 chases Ship
Canny:   at 0,0 speed 1.4 chases Ship aiming 2 ahead
Cunning: at 0,0 speed 1.4 cuts off Ship
