# Each dog runs exactly one side of the square before they all meet.
title Four dogs

Ada: at -5,-5 speed 1 chases Bo
Bo:  at 5,-5  speed 1 chases Cy
Cy:  at 5,5   speed 1 chases Dot
Dot: at -5,5  speed 1 chases Ada
