# Nobody is caught here. Everyone keeps a distance.
title The shepherd's round
until 44

Shepherd: at 7,0  speed 1   circles 0,0
Dog:      at 10,-6 speed 2  chases Shepherd keeping 4
Pup:      at 4,-10 speed 2  chases Dog keeping 3
Sheep:    at 1,4  speed 1.5 flees Dog keeping 3
